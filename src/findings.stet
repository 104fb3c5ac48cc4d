// The routes that show slopes with their findings.
import json
import sql
import server/db { Page }
import server/http
import server/owned
import server/verbs { Verbs }
import ./access { Member, Slopes }
import ./counted_slides { InEpisode }
import ./districts { InDistrict }
import ./evidence { Evidence }
import ./long_reads
import ./observations
import ./slopes { Slope }
import ./spans { Span }

pub fn add_routes(edit router: http.Router<access.Bearer>) {
  router.with(long_reads.limits(), group => {
    group.read("GET /slopes/:id", show_slope)
    group.read("GET /slides", list_slides)
    group.read("GET /contradictions", list_contradictions)
  })
}

fn show_slope(_: Member, request: http.Request, id: Int) -> http.Response {
  long_reads.in_turn(:findings, () => {
    evidence = db.snapshot(tx => {
      slope = slopes.find(edit tx, id)
      Evidence.read(edit tx, [slope])
    })

    http.json(200, request.compute(() => json.encode(evidence.examine(evidence.slopes[0]))))
  })
}

type Paging = owned.Wanted<100>

// The inventory: every slope that was seen to have failed, even if another view contradicts that.
// Postgres would plan an `exists` as a join, which can go through all the views for each slope.
fn list_slides(
  _: Member,
  request: http.Request,
  filter: InDistrict,
  span: Span,
  in_episode: InEpisode,
  paging: Paging,
) -> http.Response {
  span.validate()
  in_episode.validate()
  list_findings(request, filter, span, in_episode, paging, """
    (select bool_or(seen.state = 'failed')
      from {observations.accepted()} seen where seen.slope_id = slope.id)
    """)
}

// The reviewers' list of slopes to settle. The condition is `dating.disagree` in SQL, so that the
// database can skip the other slopes.
fn list_contradictions(
  _: Member,
  request: http.Request,
  filter: InDistrict,
  paging: Paging,
) -> http.Response {
  list_findings(request, filter, Span {}, InEpisode {}, paging, """
    (select min(seen.seen_on) filter (where seen.state = 'failed')
        <= max(seen.seen_on) filter (where seen.state = 'intact')
      from {observations.accepted()} seen where seen.slope_id = slope.id)
    """)
}

// A page can take seconds to work out, so that's done after the snapshot, and off the request's
// core.
fn list_findings(
  request: http.Request,
  filter: InDistrict,
  span: Span,
  in_episode: InEpisode,
  paging: Paging,
  condition: sql.Where<Slopes>,
) -> http.Response {
  long_reads.in_turn(:findings, () => {
    (evidence, next) = db.snapshot(tx => {
      in_district = slopes.matching(edit tx, filter)
      rows = counted_slides.narrow(edit tx, in_district, span, in_episode, paging.page())
      page = tx.page<Slope>(rows.where(condition), "id", paging.page())
      (Evidence.read(edit tx, page.items), page.next)
    })

    http.json(200, request.compute(() => json.encode(Page { items: evidence.examine_all(), next })))
  })
}
