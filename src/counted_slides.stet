// Finds the slides behind a span's or an episode's counts. Each is dated and judged as it is for
// the report, and not by a copy of the rule in SQL, so that a list can't disagree with its count.
import error
import sql
import tasks
import server/db { PageRequest, Tx }
import server/http
import ./access { Slopes }
import ./dating { Dating }
import ./episode_tally { Count, Scope }
import ./episodes
import ./events
import ./observations
import ./slopes { Slope }
import ./spans { Span }

pub data InEpisode { episode_id: Int? = none, counted: Count? = none }
pub InEpisode is http.Query { null_is_none = false }

pub fn InEpisode.validate(self) {
  if @counted is not none and @episode_id is none {
    fail error.with_field(error.bad_request("needs episode_id"), "counted")
  }
}

fn is_listed(dating: Dating, span: Span, scope: Scope, counted: Count?) -> Bool {
  claim result == match counted {
    some(count) =>
      episode_tally.is_slide_counted(dating, span, count, scope.events, scope.event_ids)
    none => episode_tally.is_slide_counted(dating, span, :certain, scope.events, scope.event_ids)
      or episode_tally.is_slide_counted(dating, span, :possible, scope.events, scope.event_ids)
  }

  if counted is some(count) { return scope.counts_first_failure(dating, span, count) }
  scope.counts_first_failure(dating, span, :certain)
    or scope.counts_first_failure(dating, span, :possible)
}

// Narrows the rows to the slides that are asked for. It stops looking once it has more than fill
// the wanted page, which can then tell that it isn't the last.
pub fn narrow(
  edit tx: Tx,
  rows: sql.Rows<Slopes>,
  span: Span,
  in_episode: InEpisode,
  wanted: PageRequest,
) -> sql.Rows<Slopes> {
  if span.is_all_time() and in_episode.episode_id is none { return rows }
  episode: Set<Int>? = if in_episode.episode_id is some(id) {
    episodes.event_ids_of(edit tx, id)
  } else {
    none
  }

  var ids = List<Int>(), scopes = Map<Int, Scope>(), after = copy wanted.after
  while ids.size <= wanted.limit {
    batch = tx.page<Slope>(rows, "id", PageRequest { after, limit: observations.slopes_per_read })
    views = observations.accepted_views(edit tx, batch.items.map(slope => slope.id.value))
    for slope in batch.items {
      _ = tasks.yield_now()  // If the request was canceled, its next statement fails.
      dated = dating.date_slope(views.get(slope.id.value) else [])
      if not span.has_slide(dated) { continue }
      if episode is some(event_ids) {
        if not scopes.has(slope.district_id) {
          scopes[slope.district_id] =
            Scope.of(events.in_district(edit tx, slope.district_id), event_ids)
        }

        if not is_listed(dated, span, scopes[slope.district_id], in_episode.counted) { continue }
      }

      ids.push(slope.id.value)
    }

    after = some(batch.next else break)
  }

  rows.where("id = any({ids})")
}
