// The routes that show slopes with their findings.
import error
import json
import sql
import server/db { Page, Tx }
import server/http
import server/owned
import server/verbs { Verbs }
import ./access { Member, Slopes }
import ./districts { InDistrict }
import ./evidence { Evidence }
import ./long_reads
import ./slope_lists { InEpisode }
import ./slopes { Slope }
import ./spans { Span }

pub fn add_routes(edit router: http.Router<access.Bearer>) {
  router.with(long_reads.limits(), group => {
    group.read("GET /slopes/:id", show_slope)
    group.read("GET /slides", list_slides)
    group.read("GET /contradictions", list_contradictions)
  })
}

fn show_slope(_: Member, request: http.Request, id: Int) -> http.Response {
  long_reads.in_turn(:findings, () => {
    evidence = db.snapshot(tx => {
      slope = slopes.find(edit tx, id)
      Evidence.read(edit tx, [slope])
    })

    http.json(200, request.compute(() => json.encode(evidence.examine(evidence.slopes[0]))))
  })
}

type Paging = owned.Wanted<100>

fn list_slides(
  _: Member,
  request: http.Request,
  filter: InDistrict,
  span: Span,
  in_episode: InEpisode,
  paging: Paging,
) -> http.Response {
  span.validate()
  in_episode.validate()
  list_findings(
    request,
    paging,
    tx => slope_lists.slides(edit tx, filter, span, in_episode, paging.page()),
  )
}

fn list_contradictions(
  _: Member,
  request: http.Request,
  filter: InDistrict,
  paging: Paging,
) -> http.Response {
  list_findings(request, paging, tx => slope_lists.contradictions(edit tx, filter))
}

// A page can take seconds to work out, so that's done after the snapshot, and off the request's
// core.
fn list_findings(
  request: http.Request,
  paging: Paging,
  choose: fn(edit Tx) -> sql.Rows<Slopes> fails error.Error,
) -> http.Response {
  long_reads.in_turn(:findings, () => {
    (evidence, next) = db.snapshot(tx => {
      rows = choose(edit tx)
      page = tx.page<Slope>(rows, "id", paging.page())
      (Evidence.read(edit tx, page.items), page.next)
    })

    http.json(200, request.compute(() => json.encode(Page { items: evidence.examine_all(), next })))
  })
}
