// Shows what the accepted observations say of a slope, and which events could explain it. None of
// that is stored, so it can't fall behind a review or a corrected event.
import format { Flat }
import json { Json }
import time { Date }
import server/db { Tx }
import server/http
import server/verbs { Verbs }
import ./access { Member }
import ./attribution { Coincidence }
import ./dating { Contradiction, View, Window }
import ./events { Event, Timeline }
import ./observations
import ./slopes { Slope }

pub fn add_routes(edit router: http.Router<Text>) { router.query("GET /slopes/:id", show_slope) }

data Candidate is Json { event: Flat<Event>, coincided: Coincidence }
type Verdict = assigned | ambiguous | unexplained | undated

data Movement {
  earliest: Date?,
  latest: Date,
  verdict: Verdict,
  assigned_event_id: Int?,
  events: List<Candidate>,  // every event that fits
}

Movement is Json { writes_null = true }

fn explain(window: Window, timeline: Timeline) -> Movement {
  var candidates = List<Candidate>()
  for at, period in timeline.periods {
    coincided = attribution.coincidence(window, period)
    if coincided != :ruled_out {
      candidates.push(Candidate { event: Flat(timeline.events[at]), coincided })
    }
  }

  (verdict, assigned_event_id): (Verdict, Int?) = match attribution.verdict(
    window, timeline.periods,
  ) {
    :assigned(at) => (:assigned, timeline.events[at].id.value)
    :ambiguous => (:ambiguous, none)
    :unexplained => (:unexplained, none)
    :undated => (:undated, none)
  }

  Movement {
    earliest: window.earliest,
    latest: window.latest,
    verdict,
    assigned_event_id,
    events: candidates,
  }
}

data Movements { first_failure: Movement, renewed_movements: List<Movement> }
type Finding = no_slide | contradicted(Contradiction) | slide(Movements)
Finding is Json { tag = :member("type") }

data SlopeFinding is Json { slope: Flat<Slope>, finding: Finding }

fn examine(slope: Slope, views: [View], timeline: Timeline) -> SlopeFinding {
  finding: Finding = match dating.date_slope(views) {
    :no_slide => :no_slide
    :contradicted(contradiction) => :contradicted(contradiction)
    :slide(slide) => :slide(Movements {
      first_failure: explain(slide.first_failure, timeline),
      renewed_movements: slide.renewed_movements.map(window => explain(window, timeline)),
    })
  }

  SlopeFinding { slope: Flat(slope), finding }
}

fn show_slope(_: Member, edit tx: Tx, id: Int) -> SlopeFinding {
  slope = slopes.find(edit tx, id)
  views = observations.accepted_views(edit tx, [id])
  examine(slope, views.get(id) else [], events.timeline(edit tx, slope.district_id))
}
