// Counts slides, overall and for each event.
import json { Json }
import ./attribution { Period, coincidence, verdict }
import ./dating { Dating, Window }

// How many movements got each verdict.
pub data Verdicts is Json {
  assigned: Int = 0,
  ambiguous: Int = 0,
  unexplained: Int = 0,
  undated: Int = 0,
}

pub spec fn Verdicts.total(self) -> Int { @assigned + @ambiguous + @unexplained + @undated }

fn Verdicts.plus(self, other: Verdicts) -> Verdicts {
  Verdicts {
    assigned: @assigned + other.assigned,
    ambiguous: @ambiguous + other.ambiguous,
    unexplained: @unexplained + other.unexplained,
    undated: @undated + other.undated,
  }
}

// How many movements coincided with one event. `possible` leaves out the certain ones, and
// `assigned` is those of either kind that no other event fits.
pub data Coincidences is Json { certain: Int, possible: Int, assigned: Int }

// `by_event` has an entry for each period, at the same position.
pub data Counts { verdicts: Verdicts, by_event: List<Coincidences> }

fn count(windows: [Window], periods: [Period]) -> Counts {
  claim result.verdicts == Verdicts {
    assigned: windows.count(window => verdict(window, periods) is :assigned(_)),
    ambiguous: windows.count(window => verdict(window, periods) is :ambiguous),
    unexplained: windows.count(window => verdict(window, periods) is :unexplained),
    undated: windows.count(window => verdict(window, periods) is :undated),
  }

  claim result.by_event.size == periods.size
  claim every at, period in periods {
    result.by_event[at] == Coincidences {
      certain: windows.count(window => coincidence(window, period) == :certain),
      possible: windows.count(window => coincidence(window, period) == :possible),
      assigned: windows.count(window => verdict(window, periods) == :assigned(at)),
    }
  }

  // No movement is lost or counted twice, and the events can't claim more than were assigned.
  claim result.verdicts.total() == windows.size
  claim result.by_event.sum(event => event.assigned) == result.verdicts.assigned

  var verdicts = Verdicts {}
  var by_event = periods.map(period => Coincidences {
    certain: windows.count(window => coincidence(window, period) == :certain),
    possible: windows.count(window => coincidence(window, period) == :possible),
    assigned: 0,
  })

  for done, window in windows {
    invariant by_event.size == periods.size and verdicts.total() == done
    invariant verdicts.assigned
      == windows[..done].count(each => verdict(each, periods) is :assigned(_))
    invariant verdicts.ambiguous
      == windows[..done].count(each => verdict(each, periods) is :ambiguous)
    invariant verdicts.unexplained
      == windows[..done].count(each => verdict(each, periods) is :unexplained)
    invariant verdicts.undated == windows[..done].count(each => verdict(each, periods) is :undated)
    invariant every at, period in periods {
      by_event[at].certain == windows.count(each => coincidence(each, period) == :certain)
        and by_event[at].possible == windows.count(each => coincidence(each, period) == :possible)
        and by_event[at].assigned
          == windows[..done].count(each => verdict(each, periods) == :assigned(at))
    }

    match verdict(window, periods) {
      :assigned(at) => {
        verdicts.assigned += 1
        by_event[at].assigned += 1
      }
      :ambiguous => verdicts.ambiguous += 1
      :unexplained => verdicts.unexplained += 1
      :undated => verdicts.undated += 1
    }
  }

  Counts { verdicts, by_event }
}

// One dating for each of a district's slopes, and the periods of all its events.
pub data District { datings: List<Dating>, periods: List<Period> }

pub data DistrictTally { contradicted: Int, first_failures: Counts, renewed_movements: Counts }

fn District.tally(self) -> DistrictTally {
  claim result.contradicted + result.first_failures.verdicts.total()
    == @datings.count(each => each is not :no_slide)

  var contradicted = 0, first_failures = List<Window>(), renewed_movements = List<Window>()
  for done, each in @datings {
    invariant contradicted + first_failures.size
      == @datings[..done].count(one => one is not :no_slide)

    match each {
      :no_slide => {}
      :contradicted(_) => contradicted += 1
      :slide(slide) => {
        first_failures.push(slide.first_failure)
        renewed_movements.extend(slide.renewed_movements)
      }
    }
  }

  DistrictTally {
    contradicted,
    first_failures: count(first_failures, @periods),
    renewed_movements: count(renewed_movements, @periods),
  }
}

pub data Totals is Json {
  slides: Int = 0,
  contradicted: Int = 0,
  first_failures: Verdicts = Verdicts {},
  renewed_movements: Verdicts = Verdicts {},
}

// `by_district` has an entry for each district, at the same position.
pub data Tally { totals: Totals, by_district: List<DistrictTally> }

pub fn tally(districts: [District]) -> Tally {
  // Each slide counts once, however many events fit it and however often it moved again.
  claim result.totals.slides
    == districts.sum(district => district.datings.count(each => each is not :no_slide))
  claim result.totals.slides == result.totals.contradicted + result.totals.first_failures.total()
  claim result.by_district.size == districts.size

  var totals = Totals {}, by_district = List<DistrictTally>()
  for district in districts {
    part = district.tally()
    totals = Totals {
      slides: totals.slides + district.datings.count(each => each is not :no_slide),
      contradicted: totals.contradicted + part.contradicted,
      first_failures: totals.first_failures.plus(part.first_failures.verdicts),
      renewed_movements: totals.renewed_movements.plus(part.renewed_movements.verdicts),
    }

    by_district.push(part)
  }

  Tally { totals, by_district }
}
