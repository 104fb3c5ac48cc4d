// Reads some slopes' accepted views and their districts' events, and works out each slope's
// finding. No finding is stored, so none can fall behind a review or a corrected event.
import format { Flat }
import json { Json }
import server/db { Tx }
import ./dating { Contradiction, Slide, View }
import ./events { Timeline }
import ./movements { Movement }
import ./observations
import ./slopes { Slope }

data Movements { first_failure: Movement, renewed_movements: List<Movement> }
type Finding = no_slide | contradicted(Contradiction) | slide(Movements)
Finding is Json { tag = :member("type") }

pub data SlopeFinding { slope: Flat<Slope>, finding: Finding }
pub SlopeFinding is Json

spec fn Movements.are_of(self, slide: Slide, timeline: Timeline) -> Bool {
  @first_failure.is_of(slide.first_failure, timeline)
    and @renewed_movements.size == slide.renewed_movements.size
    and every at, window in slide.renewed_movements {
      @renewed_movements[at].is_of(window, timeline)
    }
}

// Whether this is the slope, with what those views, events and episodes say of it.
spec fn SlopeFinding.is_of(self, slope: Slope, views: [View], timeline: Timeline) -> Bool {
  identical(@slope.value, slope) and match dating.date_slope(views) {
    :no_slide => @finding is :no_slide
    :contradicted(dates) => @finding is :contradicted(shown) and shown == dates
    :slide(slide) => @finding is :slide(shown) and shown.are_of(slide, timeline)
  }
}

// What was read of some slopes. `views` goes by a slope's id, and `timelines` by a district's.
pub type Evidence {
  pub readonly slopes: List<Slope>,
  views: Map<Int, List<View>>,
  timelines: Map<Int, Timeline>,
}
  // A slope is only ever judged by its own district's events.
  claim every district_id, timeline in @timelines { timeline.district_id == district_id }

pub fn Evidence.read(edit tx: Tx, take slopes: List<Slope>) -> Evidence {
  claim if succeeds { identical(result.slopes, old slopes) }

  views = observations.accepted_views(edit tx, slopes.map(slope => slope.id.value))
  var timelines = Map<Int, Timeline>()
  for slope in slopes {
    if not timelines.has(slope.district_id) {
      timelines[slope.district_id] = events.timeline(edit tx, slope.district_id)
    }
  }

  Evidence { slopes, views, timelines }
}

pub fn Evidence.examine(self, slope: Slope) -> SlopeFinding {
  claim result.is_of(slope, @views.get(slope.id.value) else [], @timelines[slope.district_id])

  timeline = @timelines[slope.district_id]
  finding: Finding = match dating.date_slope(@views.get(slope.id.value) else []) {
    :no_slide => :no_slide
    :contradicted(contradiction) => :contradicted(contradiction)
    :slide(slide) => :slide(Movements {
      first_failure: movements.explain(slide.first_failure, timeline),
      renewed_movements: slide.renewed_movements.map(window => movements.explain(window, timeline)),
    })
  }

  SlopeFinding { slope: Flat(slope), finding }
}

pub fn Evidence.examine_all(self) -> List<SlopeFinding> {
  claim result.size == @slopes.size
  claim every at, slope in @slopes {
    result[at].is_of(slope, @views.get(slope.id.value) else [], @timelines[slope.district_id])
  }

  @slopes.map(slope => @examine(slope))
}
