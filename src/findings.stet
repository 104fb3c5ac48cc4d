// Shows what the accepted observations say of a slope, and which events could explain it. None of
// that is stored, so it can't fall behind a review or a corrected event.
import format { Flat }
import json { Json }
import sql
import time { Date }
import server/db { Page, Tx }
import server/http
import server/owned
import server/verbs { Verbs }
import ./access { Member, Slopes }
import ./attribution { Coincidence }
import ./counted_slides { InEpisode }
import ./dating { Contradiction, Slide, View, Window }
import ./districts { InDistrict }
import ./episode_tally
import ./events { Event, Timeline }
import ./long_reads
import ./observations
import ./slopes { Slope }
import ./spans { Span }

pub fn add_routes(edit router: http.Router<access.Bearer>) {
  router.with(long_reads.limits(), group => {
    group.read("GET /slopes/:id", show_slope)
    group.read("GET /slides", list_slides)
    group.read("GET /contradictions", list_contradictions)
  })
}

data Candidate is Json { event: Flat<Event>, coincided: Coincidence }
type Verdict = assigned | ambiguous | unexplained | undated

data Movement {
  earliest: Date?,
  latest: Date,
  verdict: Verdict,
  assigned_event_id: Int?,
  assigned_episode_ids: List<Int>,
  events: List<Candidate>,  // every event that fits
}

Movement is Json { writes_null = true }

spec fn shares_a_day(window: Window, event: Event) -> Bool {
  any day: Date { window.has(day) and event.first_day <= day <= event.last_day }
}

spec fn lies_within(window: Window, event: Event) -> Bool {
  window.earliest is not none and every day: Date {
    event.first_day <= day <= event.last_day or not window.has(day)
  }
}

// Whether these are just the events that fit, in their order, and each says how surely it does.
spec fn are_candidates(candidates: [Candidate], window: Window, events: [Event]) -> Bool {
  candidates.map(each => each.event.value) == events.filter(event => shares_a_day(window, event))
    and every each in candidates {
      each.coincided == if lies_within(window, each.event.value) { :certain } else { :possible }
    }
}

// Whether these are just the episodes whose lines count the movement as assigned.
spec fn are_assigned_episodes(ids: [Int], window: Window, timeline: Timeline) -> Bool {
  every id: Int {
    ids.has(id)
      == (timeline.episodes.get(id) is some(event_ids)
        and episode_tally.is_counted(window, :assigned, timeline.events, event_ids))
  }
}

spec fn Movement.explains(self, window: Window, timeline: Timeline) -> Bool {
  @earliest == window.earliest
    and @latest == window.latest
    and are_candidates(@events, window, timeline.events)
    and are_assigned_episodes(@assigned_episode_ids, window, timeline)
    and (@verdict == :undated) == (window.earliest is none)
    and match @verdict {
      :assigned => @events.size == 1 and @assigned_event_id == some(@events[0].event.value.id.value)
      :ambiguous => @events.size > 1 and @assigned_event_id is none
      :unexplained => @events.is_empty() and @assigned_event_id is none
      :undated => @assigned_event_id is none
    }
}

fn explain(window: Window, timeline: Timeline) -> Movement {
  claim result.explains(window, timeline)

  // The event that's blamed is one of the district's, and the slope can't have moved during
  // another.
  claim if result.assigned_event_id is some(id) {
    (any event in timeline.events { event.id.value == id and shares_a_day(window, event) })
      and every event in timeline.events { event.id.value == id or not shares_a_day(window, event) }
  }

  // An episode is never blamed for what one of the district's other events may have done, or for a
  // scar of unknown age.
  claim every id in result.assigned_episode_ids {
    window.earliest is not none
      and timeline.episodes.get(id) is some(event_ids)
      and (any event in timeline.events {
        event_ids.has(event.id.value) and shares_a_day(window, event)
      })
      and every event in timeline.events {
        event_ids.has(event.id.value) or not shares_a_day(window, event)
      }
  }

  var candidates = List<Candidate>()
  for at, period in timeline.periods {
    invariant are_candidates(candidates, window, timeline.events[..at])
    invariant candidates.size
      == timeline.periods[..at].count(each => attribution.fits(window, each))

    coincided = attribution.coincidence(window, period)
    if coincided != :ruled_out {
      candidates.push(Candidate { event: Flat(timeline.events[at]), coincided })
    }
  }

  (verdict, assigned_event_id): (Verdict, Int?) = match attribution.verdict(
    window, timeline.periods,
  ) {
    :assigned(at) => (:assigned, timeline.events[at].id.value)
    :ambiguous => (:ambiguous, none)
    :unexplained => (:unexplained, none)
    :undated => (:undated, none)
  }

  Movement {
    earliest: window.earliest,
    latest: window.latest,
    verdict,
    assigned_event_id,
    assigned_episode_ids: assigned_episodes(window, candidates, timeline),
    events: candidates,
  }
}

// The episodes that have every event that fits.
fn assigned_episodes(window: Window, candidates: [Candidate], timeline: Timeline) -> List<Int> {
  proved require are_candidates(candidates, window, timeline.events)
  claim are_assigned_episodes(result, window, timeline)

  var ids = List<Int>()
  if window.earliest is none or candidates.is_empty() { return ids }
  for id, event_ids in timeline.episodes {
    invariant every other: Int {
      ids.has(other)
        == (not _rest.has(other)
          and timeline.episodes.get(other) is some(members)
          and episode_tally.is_counted(window, :assigned, timeline.events, members))
    }

    proof has_all_that_fit(window, candidates, timeline.events, event_ids)
    if candidates.all(each => event_ids.has(each.event.value.id.value)) { ids.push(id) }
  }

  ids
}

proof fn has_all_that_fit(
  window: Window,
  candidates: [Candidate],
  events: [Event],
  event_ids: Set<Int>,
) {
  require are_candidates(candidates, window, events)
  require window.earliest is not none and not candidates.is_empty()
  claim candidates.all(each => event_ids.has(each.event.value.id.value))
    == episode_tally.is_counted(window, :assigned, events, event_ids)

  prove candidates.all(each => event_ids.has(each.event.value.id.value)) == every event in events {
    event_ids.has(event.id.value) or not shares_a_day(window, event)
  }
}

data Movements { first_failure: Movement, renewed_movements: List<Movement> }
type Finding = no_slide | contradicted(Contradiction) | slide(Movements)
Finding is Json { tag = :member("type") }

data SlopeFinding is Json { slope: Flat<Slope>, finding: Finding }

spec fn Movements.explain(self, slide: Slide, timeline: Timeline) -> Bool {
  @first_failure.explains(slide.first_failure, timeline)
    and @renewed_movements.size == slide.renewed_movements.size
    and every at, window in slide.renewed_movements {
      @renewed_movements[at].explains(window, timeline)
    }
}

// Whether this is the slope, with what those views, events and episodes say of it.
spec fn SlopeFinding.is_of(self, slope: Slope, views: [View], timeline: Timeline) -> Bool {
  identical(@slope.value, slope) and match dating.date_slope(views) {
    :no_slide => @finding is :no_slide
    :contradicted(dates) => @finding is :contradicted(shown) and shown == dates
    :slide(slide) => @finding is :slide(shown) and shown.explain(slide, timeline)
  }
}

// What was read of some slopes. `views` goes by a slope's id, and `timelines` by a district's.
type Evidence { slopes: List<Slope>, views: Map<Int, List<View>>, timelines: Map<Int, Timeline> }
  // A slope is only ever judged by its own district's events.
  claim every district_id, timeline in @timelines { timeline.district_id == district_id }

fn read_evidence(edit tx: Tx, take slopes: List<Slope>) -> Evidence {
  claim if succeeds { identical(result.slopes, old slopes) }

  views = observations.accepted_views(edit tx, slopes.map(slope => slope.id.value))
  var timelines = Map<Int, Timeline>()
  for slope in slopes {
    if not timelines.has(slope.district_id) {
      timelines[slope.district_id] = events.timeline(edit tx, slope.district_id)
    }
  }

  Evidence { slopes, views, timelines }
}

fn Evidence.examine(self, slope: Slope) -> SlopeFinding {
  claim result.is_of(slope, @views.get(slope.id.value) else [], @timelines[slope.district_id])

  timeline = @timelines[slope.district_id]
  finding: Finding = match dating.date_slope(@views.get(slope.id.value) else []) {
    :no_slide => :no_slide
    :contradicted(contradiction) => :contradicted(contradiction)
    :slide(slide) => :slide(Movements {
      first_failure: explain(slide.first_failure, timeline),
      renewed_movements: slide.renewed_movements.map(window => explain(window, timeline)),
    })
  }

  SlopeFinding { slope: Flat(slope), finding }
}

fn Evidence.examine_all(self) -> List<SlopeFinding> {
  claim result.size == @slopes.size
  claim every at, slope in @slopes {
    result[at].is_of(slope, @views.get(slope.id.value) else [], @timelines[slope.district_id])
  }

  @slopes.map(slope => @examine(slope))
}

fn show_slope(_: Member, request: http.Request, id: Int) -> http.Response {
  long_reads.in_turn(:findings, () => {
    evidence = db.snapshot(tx => {
      slope = slopes.find(edit tx, id)
      read_evidence(edit tx, [slope])
    })

    http.json(200, request.compute(() => json.encode(evidence.examine(evidence.slopes[0]))))
  })
}

type Paging = owned.Wanted<100>

// The inventory: every slope that was seen to have failed, even if another view contradicts that.
// Postgres would plan an `exists` as a join, which can go through all the views for each slope.
fn list_slides(
  _: Member,
  request: http.Request,
  filter: InDistrict,
  span: Span,
  in_episode: InEpisode,
  paging: Paging,
) -> http.Response {
  span.validate()
  in_episode.validate()
  list_findings(request, filter, span, in_episode, paging, """
    (select bool_or(seen.state = 'failed')
      from {observations.accepted()} seen where seen.slope_id = slope.id)
    """)
}

// The reviewers' list of slopes to settle. The condition is `dating.disagree` in SQL, so that the
// database can skip the other slopes.
fn list_contradictions(
  _: Member,
  request: http.Request,
  filter: InDistrict,
  paging: Paging,
) -> http.Response {
  list_findings(request, filter, Span {}, InEpisode {}, paging, """
    (select min(seen.seen_on) filter (where seen.state = 'failed')
        <= max(seen.seen_on) filter (where seen.state = 'intact')
      from {observations.accepted()} seen where seen.slope_id = slope.id)
    """)
}

// A page can take seconds to work out, so that's done after the snapshot, and off the request's
// core.
fn list_findings(
  request: http.Request,
  filter: InDistrict,
  span: Span,
  in_episode: InEpisode,
  paging: Paging,
  condition: sql.Where<Slopes>,
) -> http.Response {
  long_reads.in_turn(:findings, () => {
    (evidence, next) = db.snapshot(tx => {
      in_district = slopes.matching(edit tx, filter)
      rows = counted_slides.narrow(edit tx, in_district, span, in_episode, paging.page())
      page = tx.page<Slope>(rows.where(condition), "id", paging.page())
      (read_evidence(edit tx, page.items), page.next)
    })

    http.json(200, request.compute(() => json.encode(Page { items: evidence.examine_all(), next })))
  })
}
