// Counts the slides in a span, overall and for each event.
import json { Json }
import ./attribution { Period, coincidence, verdict }
import ./dating { Dating, Window }
import ./inventory { DatedDistrict }
import ./spans { Span }

// How many movements got each verdict.
pub data VerdictCounts is Json {
  assigned: Int = 0,
  ambiguous: Int = 0,
  unexplained: Int = 0,
  undated: Int = 0,
}

pub spec fn VerdictCounts.total(self) -> Int { @assigned + @ambiguous + @unexplained + @undated }

pub spec fn VerdictCounts.are_of(self, windows: [Window], periods: [Period]) -> Bool {
  @assigned == windows.count(window => verdict(window, periods) is :assigned(_))
    and @ambiguous == windows.count(window => verdict(window, periods) is :ambiguous)
    and @unexplained == windows.count(window => verdict(window, periods) is :unexplained)
    and @undated == windows.count(window => verdict(window, periods) is :undated)
}

pub spec fn VerdictCounts.are_sum_of(self, parts: [VerdictCounts]) -> Bool {
  @assigned == parts.sum(part => part.assigned)
    and @ambiguous == parts.sum(part => part.ambiguous)
    and @unexplained == parts.sum(part => part.unexplained)
    and @undated == parts.sum(part => part.undated)
}

fn VerdictCounts.plus(self, other: VerdictCounts) -> VerdictCounts {
  VerdictCounts {
    assigned: @assigned + other.assigned,
    ambiguous: @ambiguous + other.ambiguous,
    unexplained: @unexplained + other.unexplained,
    undated: @undated + other.undated,
  }
}

// How many movements coincided with one event. `possible` leaves out the certain ones, and
// `assigned` is those of either kind that no other event fits.
pub data CoincidenceCounts is Json { certain: Int, possible: Int, assigned: Int }

// Whether these are the counts of just those movements, for the period at that position.
pub spec fn CoincidenceCounts.are_of(self, windows: [Window], periods: [Period], at: Int) -> Bool {
  0 <= at < periods.size
    and @certain == windows.count(window => coincidence(window, periods[at]) == :certain)
    and @possible == windows.count(window => coincidence(window, periods[at]) == :possible)
    and @assigned == windows.count(window => verdict(window, periods) is :assigned(to) and to == at)
}

// A district's first failures, or its renewed movements, by verdict and by event. `by_event` has an
// entry for each period, at the same position.
pub data MovementTally { verdicts: VerdictCounts, by_event: List<CoincidenceCounts> }

// Whether these are the counts of just those movements, among a district's periods.
pub spec fn MovementTally.is_of(self, windows: [Window], periods: [Period]) -> Bool {
  @verdicts.are_of(windows, periods)
    and @by_event.size == periods.size
    and every at in 0..periods.size { @by_event[at].are_of(windows, periods, at) }
}

fn tally_movements(windows: [Window], periods: [Period]) -> MovementTally {
  claim result.is_of(windows, periods)

  // No movement is lost or counted twice, and the events can't claim more than were assigned.
  claim result.verdicts.total() == windows.size
  claim result.by_event.sum(event => event.assigned) == result.verdicts.assigned

  var verdicts = VerdictCounts {}
  var by_event = periods.map(period => CoincidenceCounts {
    certain: windows.count(window => coincidence(window, period) == :certain),
    possible: windows.count(window => coincidence(window, period) == :possible),
    assigned: 0,
  })

  for done, window in windows {
    invariant by_event.size == periods.size and verdicts.total() == done
    invariant verdicts.assigned
      == windows[..done].count(each => verdict(each, periods) is :assigned(_))
    invariant verdicts.ambiguous
      == windows[..done].count(each => verdict(each, periods) is :ambiguous)
    invariant verdicts.unexplained
      == windows[..done].count(each => verdict(each, periods) is :unexplained)
    invariant verdicts.undated == windows[..done].count(each => verdict(each, periods) is :undated)
    invariant every at, period in periods {
      by_event[at].certain == windows.count(each => coincidence(each, period) == :certain)
        and by_event[at].possible == windows.count(each => coincidence(each, period) == :possible)
        and by_event[at].assigned
          == windows[..done].count(each => verdict(each, periods) is :assigned(to) and to == at)
    }

    match verdict(window, periods) {
      :assigned(at) => {
        verdicts.assigned += 1
        by_event[at].assigned += 1
      }
      :ambiguous => verdicts.ambiguous += 1
      :unexplained => verdicts.unexplained += 1
      :undated => verdicts.undated += 1
    }
  }

  MovementTally { verdicts, by_event }
}

pub spec fn first_failures_in(datings: [Dating], span: Span) -> [Window] {
  datings
    .filter_map(each => if each is :slide(slide) { some(slide.first_failure) } else { none })
    .filter(window => span.has_movement(window))
}

pub spec fn renewed_movements_in(datings: [Dating], span: Span) -> [Window] {
  datings
    .flat_map(each => if each is :slide(slide) { slide.renewed_movements } else { [] })
    .filter(window => span.has_movement(window))
}

pub data DistrictTally {
  contradicted: Int,
  first_failures: MovementTally,
  renewed_movements: MovementTally,
}

pub spec fn DistrictTally.is_of(self, district: DatedDistrict, span: Span) -> Bool {
  @contradicted == district.datings.count(each => each is :contradicted(_))
    and @first_failures.is_of(first_failures_in(district.datings, span), district.timeline.periods)
    and @renewed_movements.is_of(
      renewed_movements_in(district.datings, span),
      district.timeline.periods,
    )
}

fn tally_district(district: DatedDistrict, span: Span) -> DistrictTally {
  claim result.is_of(district, span)
  claim result.contradicted + result.first_failures.verdicts.total()
    == district.datings.count(each => span.has_slide(each))

  var contradicted = 0, first_failures = List<Window>(), renewed_movements = List<Window>()
  for done, each in district.datings {
    invariant contradicted + first_failures.size
      == district.datings[..done].count(one => span.has_slide(one))
    invariant contradicted == district.datings[..done].count(one => one is :contradicted(_))
    invariant first_failures == first_failures_in(district.datings[..done], span)
    invariant renewed_movements == renewed_movements_in(district.datings[..done], span)

    match each {
      :no_slide => {}
      :contradicted(_) => contradicted += 1
      :slide(slide) => {
        if span.has_movement(slide.first_failure) { first_failures.push(slide.first_failure) }
        renewed_movements.extend(
          slide.renewed_movements.filter(window => span.has_movement(window))
        )
      }
    }
  }

  DistrictTally {
    contradicted,
    first_failures: tally_movements(first_failures, district.timeline.periods),
    renewed_movements: tally_movements(renewed_movements, district.timeline.periods),
  }
}

pub data Totals is Json {
  slides: Int = 0,
  contradicted: Int = 0,
  first_failures: VerdictCounts = VerdictCounts {},
  renewed_movements: VerdictCounts = VerdictCounts {},
}

// `by_district` has an entry for each district, at the same position.
pub data Tally { totals: Totals, by_district: List<DistrictTally> }

// The span only chooses which movements count. Each is still judged by all its district's events.
pub fn tally(districts: [DatedDistrict], span: Span) -> Tally {
  // Each of the span's slides counts once, however many events fit it and however often it moved
  // again.
  claim result.totals.slides
    == districts.sum(district => district.datings.count(each => span.has_slide(each)))
  claim result.totals.slides == result.totals.contradicted + result.totals.first_failures.total()

  // Each district is judged by its own events, and the totals add the districts up.
  claim result.by_district.size == districts.size
  claim every at, district in districts { result.by_district[at].is_of(district, span) }
  claim result.totals.contradicted == result.by_district.sum(part => part.contradicted)
  claim result.totals.first_failures.are_sum_of(
    result.by_district.map(part => part.first_failures.verdicts)
  )
  claim result.totals.renewed_movements.are_sum_of(
    result.by_district.map(part => part.renewed_movements.verdicts)
  )

  var totals = Totals {}, by_district = List<DistrictTally>()
  for district in districts {
    part = tally_district(district, span)
    totals = Totals {
      slides: totals.slides + district.datings.count(each => span.has_slide(each)),
      contradicted: totals.contradicted + part.contradicted,
      first_failures: totals.first_failures.plus(part.first_failures.verdicts),
      renewed_movements: totals.renewed_movements.plus(part.renewed_movements.verdicts),
    }

    by_district.push(part)
  }

  Tally { totals, by_district }
}
