// Explains one movement: which events fit it, its verdict, and the episodes that it's assigned to.
import format { Flat }
import json { Json }
import time { Date }
import ./attribution { Coincidence }
import ./dating { Window }
import ./episode_tally
import ./events { Event, Timeline }

data Candidate is Json { event: Flat<Event>, coincided: Coincidence }

// An `attribution.Verdict` as a reply spells it, without the assigned event.
type VerdictName = assigned | ambiguous | unexplained | undated

pub data Movement {
  earliest: Date?,
  latest: Date,
  verdict: VerdictName,
  assigned_event_id: Int?,
  assigned_episode_ids: List<Int>,
  events: List<Candidate>,  // every event that fits
}

pub Movement is Json { writes_null = true }

spec fn shares_a_day(window: Window, event: Event) -> Bool {
  any day: Date { window.has(day) and event.first_day <= day <= event.last_day }
}

spec fn lies_within(window: Window, event: Event) -> Bool {
  window.earliest is not none and every day: Date {
    event.first_day <= day <= event.last_day or not window.has(day)
  }
}

// Whether these are just the events that fit, in their order, and each says how surely it does.
spec fn are_candidates(candidates: [Candidate], window: Window, events: [Event]) -> Bool {
  candidates.map(each => each.event.value) == events.filter(event => shares_a_day(window, event))
    and every each in candidates {
      each.coincided == if lies_within(window, each.event.value) { :certain } else { :possible }
    }
}

// Whether these are just the episodes whose lines count the movement as assigned.
spec fn are_assigned_episodes(ids: [Int], window: Window, timeline: Timeline) -> Bool {
  every id: Int {
    ids.has(id)
      == (timeline.episodes.get(id) is some(event_ids)
        and episode_tally.is_counted(window, :assigned, timeline.events, event_ids))
  }
}

pub spec fn Movement.is_of(self, window: Window, timeline: Timeline) -> Bool {
  @earliest == window.earliest
    and @latest == window.latest
    and are_candidates(@events, window, timeline.events)
    and are_assigned_episodes(@assigned_episode_ids, window, timeline)
    and (@verdict == :undated) == (window.earliest is none)
    and match @verdict {
      :assigned => @events.size == 1 and @assigned_event_id == some(@events[0].event.value.id.value)
      :ambiguous => @events.size > 1 and @assigned_event_id is none
      :unexplained => @events.is_empty() and @assigned_event_id is none
      :undated => @assigned_event_id is none
    }
}

pub fn explain(window: Window, timeline: Timeline) -> Movement {
  claim result.is_of(window, timeline)

  // The event that's blamed is one of the district's, and the slope can't have moved during
  // another.
  claim if result.assigned_event_id is some(id) {
    (any event in timeline.events { event.id.value == id and shares_a_day(window, event) })
      and every event in timeline.events { event.id.value == id or not shares_a_day(window, event) }
  }

  // An episode is never blamed for what one of the district's other events may have done, or for a
  // scar of unknown age.
  claim every id in result.assigned_episode_ids {
    window.earliest is not none
      and timeline.episodes.get(id) is some(event_ids)
      and (any event in timeline.events {
        event_ids.has(event.id.value) and shares_a_day(window, event)
      })
      and every event in timeline.events {
        event_ids.has(event.id.value) or not shares_a_day(window, event)
      }
  }

  var candidates = List<Candidate>()
  for at, period in timeline.periods {
    invariant are_candidates(candidates, window, timeline.events[..at])
    invariant candidates.size
      == timeline.periods[..at].count(each => attribution.fits(window, each))

    coincided = attribution.coincidence(window, period)
    if coincided != :ruled_out {
      candidates.push(Candidate { event: Flat(timeline.events[at]), coincided })
    }
  }

  (verdict, assigned_event_id): (VerdictName, Int?) = match attribution.verdict(
    window, timeline.periods,
  ) {
    :assigned(at) => (:assigned, timeline.events[at].id.value)
    :ambiguous => (:ambiguous, none)
    :unexplained => (:unexplained, none)
    :undated => (:undated, none)
  }

  Movement {
    earliest: window.earliest,
    latest: window.latest,
    verdict,
    assigned_event_id,
    assigned_episode_ids: assigned_episodes(window, candidates, timeline),
    events: candidates,
  }
}

// The episodes that have every event that fits.
fn assigned_episodes(window: Window, candidates: [Candidate], timeline: Timeline) -> List<Int> {
  proved require are_candidates(candidates, window, timeline.events)
  claim are_assigned_episodes(result, window, timeline)

  var ids = List<Int>()
  if window.earliest is none or candidates.is_empty() { return ids }
  for id, event_ids in timeline.episodes {
    invariant every other: Int {
      ids.has(other)
        == (not _rest.has(other)
          and timeline.episodes.get(other) is some(members)
          and episode_tally.is_counted(window, :assigned, timeline.events, members))
    }

    proof has_all_that_fit(window, candidates, timeline.events, event_ids)
    if candidates.all(each => event_ids.has(each.event.value.id.value)) { ids.push(id) }
  }

  ids
}

proof fn has_all_that_fit(
  window: Window,
  candidates: [Candidate],
  events: [Event],
  event_ids: Set<Int>,
) {
  require are_candidates(candidates, window, events)
  require window.earliest is not none and not candidates.is_empty()
  claim candidates.all(each => event_ids.has(each.event.value.id.value))
    == episode_tally.is_counted(window, :assigned, events, event_ids)

  prove candidates.all(each => event_ids.has(each.event.value.id.value)) == every event in events {
    event_ids.has(event.id.value) or not shares_a_day(window, event)
  }
}
