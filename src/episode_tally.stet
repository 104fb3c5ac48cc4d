// Decides which movements count for an episode, and counts them. The report and the list of slides
// both ask here.
import json { Json }
import time { Date }
import ./attribution { Period }
import ./coverage { Coverage }
import ./dating { Dating, Window }
import ./events { Event }
import ./inventory { DatedDistrict }
import ./spans { Span }
import ./tally { CoincidenceCounts }

// Which of a line's three counts is meant.
pub type CountKind = certain | possible | assigned

// ## The rule, for claims

spec fn is_during(day: Date, event: Event) -> Bool { event.first_day <= day <= event.last_day }

spec fn is_in_episode(day: Date, events: [Event], event_ids: Set<Int>) -> Bool {
  any event in events { event_ids.has(event.id.value) and is_during(day, event) }
}

spec fn is_in_other_event(day: Date, events: [Event], event_ids: Set<Int>) -> Bool {
  any event in events { not event_ids.has(event.id.value) and is_during(day, event) }
}

// Whether a movement is in that count of the episode that has `event_ids`, in a district that has
// `events`.
pub spec fn is_counted(
  window: Window,
  kind: CountKind,
  events: [Event],
  event_ids: Set<Int>,
) -> Bool {
  is_dated = window.earliest is not none
  has_some = any day: Date { window.has(day) and is_in_episode(day, events, event_ids) }
  has_all = is_dated
    and every day: Date { is_in_episode(day, events, event_ids) or not window.has(day) }

  match kind {
    :certain => has_all
    :possible => has_some and not has_all
    :assigned => is_dated and has_some and every day: Date {
      not (window.has(day) and is_in_other_event(day, events, event_ids))
    }
  }
}

pub spec fn is_slide_counted(
  dating: Dating,
  span: Span,
  kind: CountKind,
  events: [Event],
  event_ids: Set<Int>,
) -> Bool {
  dating is :slide(slide)
    and span.has_movement(slide.first_failure)
    and is_counted(slide.first_failure, kind, events, event_ids)
}

spec fn renewals_counted(
  dating: Dating,
  span: Span,
  kind: CountKind,
  events: [Event],
  event_ids: Set<Int>,
) -> Int {
  :slide(slide) = dating else return 0
  slide.renewed_movements.count(
    window => span.has_movement(window) and is_counted(window, kind, events, event_ids)
  )
}

// ## Judging a movement

// An episode in one district: the days of its own events there, and of the district's others.
pub type Scope {
  own: Coverage,
  others: Coverage,
  pub readonly events: ProofOnly<List<Event>>,
  pub readonly event_ids: ProofOnly<Set<Int>>,
}
  claim every day: Date { @own.has(day) == is_in_episode(day, @events, @event_ids) }
  claim every day: Date {
    @others.has(day) == is_in_other_event(day, @events, @event_ids)
  }

// `events` has to have every event of the district.
pub fn Scope.of(events: [Event], event_ids: Set<Int>) -> Scope {
  claim result.events == events and identical(result.event_ids, event_ids)

  var own = List<Period>(), others = List<Period>()
  for done, event in events {
    invariant every day: Date {
      coverage.is_in_any(own, day) == is_in_episode(day, events[..done], event_ids)
    }

    invariant every day: Date {
      coverage.is_in_any(others, day) == is_in_other_event(day, events[..done], event_ids)
    }

    if event_ids.has(event.id.value) {
      own.push(event.period())
    } else {
      others.push(event.period())
    }
  }

  Scope {
    own: Coverage.of(own),
    others: Coverage.of(others),
    events: proof_only(events),
    event_ids: proof_only(event_ids),
  }
}

fn Scope.counts(self, window: Window, kind: CountKind) -> Bool {
  claim result == is_counted(window, kind, @events, @event_ids)

  coincided = @own.coincidence(window)
  match kind {
    :certain => coincided == :certain
    :possible => coincided == :possible
    :assigned => coincided != :ruled_out
      and window.earliest is not none
      and @others.coincidence(window) == :ruled_out
  }
}

// The span is tested last, for speed. The report asks this about every movement for every episode,
// and few movements count for any one episode, so the span seldom has to be tested.
pub fn Scope.counts_first_failure(self, dating: Dating, span: Span, kind: CountKind) -> Bool {
  claim result == is_slide_counted(dating, span, kind, @events, @event_ids)

  dating is :slide(slide)
    and @counts(slide.first_failure, kind)
    and span.has_movement(slide.first_failure)
}

fn Scope.count_renewals(self, dating: Dating, span: Span, kind: CountKind) -> Int {
  claim result == renewals_counted(dating, span, kind, @events, @event_ids)

  :slide(slide) = dating else return 0

  // The span is tested last for speed, as above.
  slide.renewed_movements.count(window => @counts(window, kind) and span.has_movement(window))
}

// ## An episode's line of the report

pub data EpisodeTally is Json {
  first_failures: CoincidenceCounts,
  renewed_movements: CoincidenceCounts,
}

// How many of the district's slides are in one of the counts of the episode with that id.
spec fn slides_for(district: DatedDistrict, id: Int, kind: CountKind, span: Span) -> Int {
  event_ids = district.timeline.episodes.get(id) else return 0
  district.datings.count(
    each => is_slide_counted(each, span, kind, district.timeline.events, event_ids)
  )
}

spec fn renewals_for(district: DatedDistrict, id: Int, kind: CountKind, span: Span) -> Int {
  event_ids = district.timeline.episodes.get(id) else return 0
  district.datings.sum(
    each => renewals_counted(each, span, kind, district.timeline.events, event_ids)
  )
}

// Whether these are the episode's counts over all the districts, each judged by its own events.
pub spec fn EpisodeTally.is_of(self, districts: [DatedDistrict], id: Int, span: Span) -> Bool {
  every kind: CountKind {
    kind.within(@first_failures) == districts.sum(each => slides_for(each, id, kind, span))
      and kind.within(@renewed_movements)
        == districts.sum(each => renewals_for(each, id, kind, span))
  }
}

// With no span, even an episode that has no events gets a line.
pub fn has_line(districts: [DatedDistrict], id: Int, span: Span) -> Bool {
  claim result
    == (span.is_all_time() or any district in districts {
      district.timeline.episodes.get(id) is some(event_ids)
        and any event in district.timeline.events {
          event_ids.has(event.id.value) and span.has_event(event)
        }
    })

  if span.is_all_time() { return true }
  for district in districts {
    timeline = district.timeline
    event_ids = timeline.episodes.get(id) else continue
    if timeline.events.any(event => span.has_event(event) and event_ids.has(event.id.value)) {
      return true
    }
  }

  false
}

pub fn tally_episode(districts: [DatedDistrict], id: Int, span: Span) -> EpisodeTally {
  claim result.is_of(districts, id, span)

  var parts = List<EpisodeTally>()
  for done, district in districts {
    invariant every kind: CountKind {
      parts.sum(part => kind.within(part.first_failures))
          == districts[..done].sum(each => slides_for(each, id, kind, span))
        and parts.sum(part => kind.within(part.renewed_movements))
          == districts[..done].sum(each => renewals_for(each, id, kind, span))
    }

    event_ids = district.timeline.episodes.get(id) else continue
    parts.push(tally_in_district(district.datings, span, district.timeline.events, event_ids))
  }

  add_up(parts)
}

// The part of an episode's line that one district's slopes make up.
fn tally_in_district(
  datings: [Dating],
  span: Span,
  events: [Event],
  event_ids: Set<Int>,
) -> EpisodeTally {
  claim every kind: CountKind {
    kind.within(result.first_failures)
        == datings.count(each => is_slide_counted(each, span, kind, events, event_ids))
      and kind.within(result.renewed_movements)
        == datings.sum(each => renewals_counted(each, span, kind, events, event_ids))
  }

  // However many of its events fit, an episode can't have more slides than the span has, or be
  // assigned more than coincided with it.
  claim result.first_failures.assigned
    <= result.first_failures.certain + result.first_failures.possible
    <= datings.count(each => each is :slide(_) and span.has_slide(each))

  scope = Scope.of(events, event_ids)
  EpisodeTally {
    first_failures: each_count(
      kind => datings.count(each => scope.counts_first_failure(each, span, kind))
    ),
    renewed_movements: each_count(
      kind => datings.sum(each => scope.count_renewals(each, span, kind))
    ),
  }
}

fn add_up(parts: [EpisodeTally]) -> EpisodeTally {
  claim every kind: CountKind {
    kind.within(result.first_failures) == parts.sum(part => kind.within(part.first_failures))
      and kind.within(result.renewed_movements)
        == parts.sum(part => kind.within(part.renewed_movements))
  }

  EpisodeTally {
    first_failures: each_count(kind => parts.sum(part => kind.within(part.first_failures))),
    renewed_movements: each_count(kind => parts.sum(part => kind.within(part.renewed_movements))),
  }
}

fn CountKind.within(self, counts: CoincidenceCounts) -> Int {
  match self {
    :certain => counts.certain
    :possible => counts.possible
    :assigned => counts.assigned
  }
}

fn each_count(f: fn(CountKind) -> Int) -> CoincidenceCounts {
  CoincidenceCounts { certain: f(:certain), possible: f(:possible), assigned: f(:assigned) }
}
