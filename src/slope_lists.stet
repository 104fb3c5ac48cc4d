// Decides which slopes are in the list of contradictions, and which in the list of slides.
import error
import sql
import server/db { PageRequest, Tx }
import server/http
import ./access { Slopes }
import ./dating { Dating }
import ./districts { InDistrict }
import ./episode_tally { CountKind, Scope }
import ./episodes
import ./events
import ./observations
import ./slopes { Slope }
import ./spans { Span }

// The reviewers' list of slopes to settle. The condition is `dating.disagree` in SQL, so that the
// database can skip the other slopes.
pub fn contradictions(edit tx: Tx, filter: InDistrict) -> sql.Rows<Slopes> {
  slopes.matching(edit tx, filter).where("""
    (select min(seen.seen_on) filter (where seen.state = 'failed')
        <= max(seen.seen_on) filter (where seen.state = 'intact')
      from {observations.accepted()} seen where seen.slope_id = slope.id)
    """)
}

pub data InEpisode { episode_id: Int? = none, counted: CountKind? = none }
pub InEpisode is http.Query { null_is_none = false }

pub fn InEpisode.validate(self) {
  if @counted is not none and @episode_id is none {
    fail error.with_field(error.bad_request("needs episode_id"), "counted")
  }
}

// With no span or episode, these are all the slopes that were seen to have failed, even if another
// view contradicts that. With either, they may be just enough for the wanted page.
pub fn slides(
  edit tx: Tx,
  filter: InDistrict,
  span: Span,
  in_episode: InEpisode,
  wanted: PageRequest,
) -> sql.Rows<Slopes> {
  rows = slopes.matching(edit tx, filter)
  if span.is_all_time() and in_episode.episode_id is none {
    // Postgres would plan an `exists` as a join, which can go through all the views for each slope.
    return rows.where("""
      (select bool_or(seen.state = 'failed')
        from {observations.accepted()} seen where seen.slope_id = slope.id)
      """)
  }

  ids = counted_slide_ids(edit tx, rows, span, in_episode, wanted)
  rows.where("id = any({ids})")
}

// The slides behind a span's or an episode's counts. Each is dated and judged as it is for the
// report, and not by a copy of the rule in SQL, so that a list can't disagree with its count. This
// stops looking once it has more than fill the wanted page, which can then tell that it isn't the
// last.
fn counted_slide_ids(
  edit tx: Tx,
  rows: sql.Rows<Slopes>,
  span: Span,
  in_episode: InEpisode,
  wanted: PageRequest,
) -> List<Int> {
  episode: Set<Int>? = if in_episode.episode_id is some(id) {
    episodes.event_ids_of(edit tx, id)
  } else {
    none
  }

  var ids = List<Int>(), scopes = Map<Int, Scope>(), after = copy wanted.after
  while ids.size <= wanted.limit {
    batch = tx.page<Slope>(rows, "id", PageRequest { after, limit: observations.slopes_per_read })
    datings = observations.date_slopes(edit tx, batch.items.map(slope => slope.id.value))
    for slope in batch.items {
      dated = datings.get(slope.id.value) else continue
      if not span.has_slide(dated) { continue }
      if episode is some(event_ids) {
        if not scopes.has(slope.district_id) {
          scopes[slope.district_id] =
            Scope.of(events.in_district(edit tx, slope.district_id), event_ids)
        }

        if not is_listed(dated, span, scopes[slope.district_id], in_episode.counted) { continue }
      }

      ids.push(slope.id.value)
    }

    after = some(batch.next else break)
  }

  ids
}

fn is_listed(dating: Dating, span: Span, scope: Scope, counted: CountKind?) -> Bool {
  claim result == match counted {
    some(kind) => episode_tally.is_slide_counted(dating, span, kind, scope.events, scope.event_ids)
    none => episode_tally.is_slide_counted(dating, span, :certain, scope.events, scope.event_ids)
      or episode_tally.is_slide_counted(dating, span, :possible, scope.events, scope.event_ids)
  }

  if counted is some(kind) { return scope.counts_first_failure(dating, span, kind) }
  scope.counts_first_failure(dating, span, :certain)
    or scope.counts_first_failure(dating, span, :possible)
}
