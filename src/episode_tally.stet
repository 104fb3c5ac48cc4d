// Decides which movements count for an episode. The report and the lists of slides both ask here.
import json { Json }
import ./attribution { Period }
import ./coverage { Coverage }
import ./dating { Dating, Window }
import ./events { Event }
import ./tally { Coincidences }

pub type Count = certain | possible | assigned

// An episode in one district: the days of its own events there, and of the district's others.
pub type Scope { own: Coverage, others: Coverage }

// `events` has to have every event of the district.
pub fn Scope.of(events: [Event], event_ids: Set<Int>) -> Scope {
  var own = List<Period>(), others = List<Period>()
  for event in events {
    if event_ids.has(event.id.value) {
      own.push(event.period())
    } else {
      others.push(event.period())
    }
  }

  Scope { own: Coverage.of(own), others: Coverage.of(others) }
}

fn Scope.counts(self, window: Window, count: Count) -> Bool {
  coincided = @own.coincidence(window)
  match count {
    :certain => coincided == :certain
    :possible => coincided == :possible
    :assigned => coincided != :ruled_out
      and window.earliest is not none
      and @others.coincidence(window) == :ruled_out
  }
}

pub fn Scope.counts_first_failure(self, dating: Dating, count: Count) -> Bool {
  dating is :slide(slide) and @counts(slide.first_failure, count)
}

fn Scope.count_renewals(self, dating: Dating, count: Count) -> Int {
  :slide(slide) = dating else return 0
  slide.renewed_movements.count(window => @counts(window, count))
}

pub data EpisodeCounts is Json { first_failures: Coincidences, renewed_movements: Coincidences }

// The part of an episode's line that one district's slopes make up.
pub fn count_district(datings: [Dating], events: [Event], event_ids: Set<Int>) -> EpisodeCounts {
  scope = Scope.of(events, event_ids)
  EpisodeCounts {
    first_failures: each_count(
      count => datings.count(each => scope.counts_first_failure(each, count))
    ),
    renewed_movements: each_count(count => datings.sum(each => scope.count_renewals(each, count))),
  }
}

pub fn add_up(parts: [EpisodeCounts]) -> EpisodeCounts {
  EpisodeCounts {
    first_failures: each_count(count => parts.sum(part => count.within(part.first_failures))),
    renewed_movements: each_count(count => parts.sum(part => count.within(part.renewed_movements))),
  }
}

fn Count.within(self, counts: Coincidences) -> Int {
  match self {
    :certain => counts.certain
    :possible => counts.possible
    :assigned => counts.assigned
  }
}

fn each_count(f: fn(Count) -> Int) -> Coincidences {
  Coincidences { certain: f(:certain), possible: f(:possible), assigned: f(:assigned) }
}
