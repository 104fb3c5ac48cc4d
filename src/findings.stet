// Shows what the accepted observations say of a slope, and which events could explain it. None of
// that is stored, so it can't fall behind a review or a corrected event.
import format { Flat }
import json { Json }
import sql
import time { Date }
import server/db { Page, Tx }
import server/http
import server/owned
import server/verbs { Verbs }
import ./access { Member, Slopes }
import ./attribution { Coincidence }
import ./dating { Contradiction, Slide, View, Window }
import ./districts { InDistrict }
import ./events { Event, Timeline }
import ./observations
import ./slopes { Slope }

pub fn add_routes(edit router: http.Router<access.Bearer>) {
  router.query("GET /slopes/:id", show_slope)
  router.query("GET /slides", list_slides)
  router.query("GET /contradictions", list_contradictions)
}

data Candidate is Json { event: Flat<Event>, coincided: Coincidence }
type Verdict = assigned | ambiguous | unexplained | undated

data Movement {
  earliest: Date?,
  latest: Date,
  verdict: Verdict,
  assigned_event_id: Int?,
  events: List<Candidate>,  // every event that fits
}

Movement is Json { writes_null = true }

spec fn shares_a_day(window: Window, event: Event) -> Bool {
  any day: Date { window.has(day) and event.first_day <= day <= event.last_day }
}

spec fn lies_within(window: Window, event: Event) -> Bool {
  window.earliest is not none and every day: Date {
    event.first_day <= day <= event.last_day or not window.has(day)
  }
}

// Whether these are just the events that fit, in their order, and each says how surely it does.
spec fn are_candidates(candidates: [Candidate], window: Window, events: [Event]) -> Bool {
  candidates.map(each => each.event.value) == events.filter(event => shares_a_day(window, event))
    and every each in candidates {
      each.coincided == if lies_within(window, each.event.value) { :certain } else { :possible }
    }
}

spec fn Movement.explains(self, window: Window, events: [Event]) -> Bool {
  @earliest == window.earliest
    and @latest == window.latest
    and are_candidates(@events, window, events)
    and (@verdict == :undated) == (window.earliest is none)
    and match @verdict {
      :assigned => @events.size == 1 and @assigned_event_id == some(@events[0].event.value.id.value)
      :ambiguous => @events.size > 1 and @assigned_event_id is none
      :unexplained => @events.is_empty() and @assigned_event_id is none
      :undated => @assigned_event_id is none
    }
}

fn explain(window: Window, timeline: Timeline) -> Movement {
  claim result.explains(window, timeline.events)

  // The event that's blamed is one of the district's, and the slope can't have moved during
  // another.
  claim if result.assigned_event_id is some(id) {
    (any event in timeline.events { event.id.value == id and shares_a_day(window, event) })
      and every event in timeline.events { event.id.value == id or not shares_a_day(window, event) }
  }

  var candidates = List<Candidate>()
  for at, period in timeline.periods {
    invariant are_candidates(candidates, window, timeline.events[..at])
    invariant candidates.size
      == timeline.periods[..at].count(each => attribution.fits(window, each))

    coincided = attribution.coincidence(window, period)
    if coincided != :ruled_out {
      candidates.push(Candidate { event: Flat(timeline.events[at]), coincided })
    }
  }

  (verdict, assigned_event_id): (Verdict, Int?) = match attribution.verdict(
    window, timeline.periods,
  ) {
    :assigned(at) => (:assigned, timeline.events[at].id.value)
    :ambiguous => (:ambiguous, none)
    :unexplained => (:unexplained, none)
    :undated => (:undated, none)
  }

  Movement {
    earliest: window.earliest,
    latest: window.latest,
    verdict,
    assigned_event_id,
    events: candidates,
  }
}

data Movements { first_failure: Movement, renewed_movements: List<Movement> }
type Finding = no_slide | contradicted(Contradiction) | slide(Movements)
Finding is Json { tag = :member("type") }

data SlopeFinding is Json { slope: Flat<Slope>, finding: Finding }

spec fn Movements.explain(self, slide: Slide, events: [Event]) -> Bool {
  @first_failure.explains(slide.first_failure, events)
    and @renewed_movements.size == slide.renewed_movements.size
    and every at, window in slide.renewed_movements {
      @renewed_movements[at].explains(window, events)
    }
}

fn examine(slope: Slope, views: [View], timeline: Timeline) -> SlopeFinding {
  // A slope is only ever judged by its own district's events.
  proved require timeline.district_id == slope.district_id
  claim identical(result.slope.value, slope)
  claim match dating.date_slope(views) {
    :no_slide => result.finding is :no_slide
    :contradicted(dates) => result.finding is :contradicted(shown) and shown == dates
    :slide(slide) => result.finding is :slide(shown) and shown.explain(slide, timeline.events)
  }

  finding: Finding = match dating.date_slope(views) {
    :no_slide => :no_slide
    :contradicted(contradiction) => :contradicted(contradiction)
    :slide(slide) => :slide(Movements {
      first_failure: explain(slide.first_failure, timeline),
      renewed_movements: slide.renewed_movements.map(window => explain(window, timeline)),
    })
  }

  SlopeFinding { slope: Flat(slope), finding }
}

fn show_slope(_: Member, edit tx: Tx, id: Int) -> SlopeFinding {
  slope = slopes.find(edit tx, id)
  views = observations.accepted_views(edit tx, [id])
  examine(slope, views.get(id) else [], events.timeline(edit tx, slope.district_id))
}

type Paging = owned.Wanted<100>

// The inventory: every slope that was seen to have failed, even if another view contradicts that.
fn list_slides(_: Member, edit tx: Tx, filter: InDistrict, paging: Paging) -> Page<SlopeFinding> {
  rows = slopes.matching(edit tx, filter).where("""
    exists (
      select 1 from {observations.accepted()} seen
      where seen.slope_id = slope.id and seen.state = 'failed')
    """)

  examine_page(edit tx, rows, paging)
}

// The reviewers' list of slopes to settle. The condition is `dating.disagree` in SQL, so that the
// database can skip the other slopes.
fn list_contradictions(
  _: Member,
  edit tx: Tx,
  filter: InDistrict,
  paging: Paging,
) -> Page<SlopeFinding> {
  rows = slopes.matching(edit tx, filter).where("""
    (select min(seen.seen_on) filter (where seen.state = 'failed')
        <= max(seen.seen_on) filter (where seen.state = 'intact')
      from {observations.accepted()} seen where seen.slope_id = slope.id)
    """)

  examine_page(edit tx, rows, paging)
}

fn examine_page(edit tx: Tx, rows: sql.Rows<Slopes>, paging: Paging) -> Page<SlopeFinding> {
  page = tx.page<Slope>(rows, "id", paging.page())
  views = observations.accepted_views(edit tx, page.items.map(slope => slope.id.value))
  var timelines = Map<Int, Timeline>(), items = List<SlopeFinding>()
  for slope in page.items {
    invariant every district_id, known in timelines { known.district_id == district_id }

    timeline = timelines.get_or_insert_by(
      slope.district_id,
      () => events.timeline(edit tx, slope.district_id),
    )
    items.push(examine(slope, views.get(slope.id.value) else [], timeline))
  }

  Page { items, next: page.next }
}
