// Reports how many slides a span has, and how many coincided with each event and each episode.
import format { Flat }
import json { Json }
import tasks
import server/db { Tx }
import server/http
import server/verbs { Verbs }
import ./access { Member }
import ./dating { Dating }
import ./districts { InDistrict }
import ./episode_tally { Count, EpisodeCounts }
import ./episodes { Heading, Memberships }
import ./events { Event, Timeline }
import ./long_reads
import ./observations
import ./spans { Span }
import ./tally { Coincidences, District, Totals }

pub fn add_routes(edit router: http.Router<access.Bearer>) {
  router.with(long_reads.limits(), group => group.read("GET /report", report))
}

data EventLine is Json {
  event: Flat<Event>,
  first_failures: Coincidences,
  renewed_movements: Coincidences,
}

data EpisodeLine is Json { episode: Flat<Heading>, counts: Flat<EpisodeCounts> }
data Report is Json { totals: Flat<Totals>, events: List<EventLine>, episodes: List<EpisodeLine> }

// `events` has each district's events, in the order of its periods, and `memberships` has the
// episodes that those are in.
type Inventory {
  episodes: List<Heading>,
  districts: List<District> = [],
  events: List<List<Event>> = [],
  memberships: List<Memberships> = [],
}
  claim @events.size == @districts.size and @memberships.size == @districts.size
  claim every at, district in @districts { events.line_up(@events[at], district.periods) }

fn Inventory.add(edit self, timeline: Timeline, take datings: List<Dating>) {
  claim @districts
    == old @districts + [District { datings: old datings, periods: timeline.periods }]
  claim @events == old @events + [timeline.events]
  claim identical(@memberships, old @memberships + [timeline.episodes])

  @districts.push(District { datings, periods: timeline.periods })
  @events.push(timeline.events)
  @memberships.push(timeline.episodes)
}

// Everything is read at one moment, so a slope that's moved to another district meanwhile still
// counts once. The counting comes afterward, so that it doesn't hold a connection.
fn report(_: Member, request: http.Request, filter: InDistrict, span: Span) -> http.Response {
  span.validate()
  long_reads.in_turn(:report, () => {
    inventory = db.snapshot(tx => read_inventory(edit tx, filter))
    http.json(200, request.compute(() => json.encode(inventory.report(span))))
  })
}

fn read_inventory(edit tx: Tx, filter: InDistrict) -> Inventory {
  // A district's slopes are never paired with another's events.
  claim before Inventory.add(_, timeline, datings) {
    any date_slopes(_, id) returned found { id == timeline.district_id and found == datings }
  }

  // There are as many districts as were listed, so none is just skipped.
  claim if succeeds {
    any districts.ids(_, _) returned ids { result.districts.size == ids.size }
  }

  var inventory = Inventory { episodes: episodes.headings(edit tx, filter) }
  for done, district_id in districts.ids(edit tx, filter) {
    invariant inventory.districts.size == done

    timeline = events.timeline(edit tx, district_id)
    inventory.add(timeline, date_slopes(edit tx, district_id))
  }

  inventory
}

// Only one batch of slopes' observations is in memory at once.
fn date_slopes(edit tx: Tx, district_id: Int) -> List<Dating> {
  slope_ids =
    tx.all<Int>("select id from {access.slopes()} where district_id = {district_id} order by id")
  var datings = List<Dating>()
  for batch in slope_ids.chunks(observations.slopes_per_read) {
    for _, views in observations.accepted_views(edit tx, batch) {
      datings.push(dating.date_slope(views))
      _ = tasks.yield_now()  // If the request was canceled, its next statement fails.
    }
  }

  datings
}

// Whether the line is for the district's event at that position, and counts the district's own
// first failures in the span, with its renewed movements apart.
spec fn EventLine.is_of(self, district: District, events: [Event], at: Int, span: Span) -> Bool {
  0 <= at < events.size
    and @event.value == events[at]
    and @first_failures.are_of(
      tally.first_failures_in(district.datings, span),
      district.periods,
      at,
    )
    and @renewed_movements.are_of(
      tally.renewed_movements_in(district.datings, span),
      district.periods,
      at,
    )
}

// Whether each of the districts' events has one line, in order, and there are no other lines.
spec fn are_lines(
  lines: [EventLine],
  districts: [District],
  events: [List<Event>],
  span: Span,
) -> Bool {
  last = events.last() else return lines.is_empty()
  (earlier, start) = (events.size - 1, lines.size - last.size)
  start >= 0
    and earlier < districts.size
    and are_lines(lines[..start], districts, events[..earlier], span)
    and every at in 0..last.size { lines[start + at].is_of(districts[earlier], last, at, span) }
}

// How many of the slides of the district at that position are in one of an episode's counts.
spec fn Inventory.slides_for(self, at: Int, id: Int, count: Count, span: Span) -> Int {
  event_ids = @memberships.get(at)?.get(id) else return 0
  @districts[at].datings.count(
    each => episode_tally.is_slide_counted(each, span, count, @events[at], event_ids)
  )
}

spec fn Inventory.renewals_for(self, at: Int, id: Int, count: Count, span: Span) -> Int {
  event_ids = @memberships.get(at)?.get(id) else return 0
  @districts[at].datings.sum(
    each => episode_tally.renewals_counted(each, span, count, @events[at], event_ids)
  )
}

// Whether these are the episode's counts over all the districts, each judged by its own events.
spec fn Inventory.adds_up_to(self, counts: EpisodeCounts, id: Int, span: Span) -> Bool {
  every count: Count {
    count.within(counts.first_failures)
        == range_list(0, @districts.size).sum(at => @slides_for(at, id, count, span))
      and count.within(counts.renewed_movements)
        == range_list(0, @districts.size).sum(at => @renewals_for(at, id, count, span))
  }
}

fn Inventory.count_episode(self, id: Int, span: Span) -> EpisodeCounts {
  claim @adds_up_to(result, id, span)

  var parts = List<EpisodeCounts>()
  for at, district in @districts {
    invariant every count: Count {
      parts.sum(part => count.within(part.first_failures))
          == range_list(0, at).sum(done => @slides_for(done, id, count, span))
        and parts.sum(part => count.within(part.renewed_movements))
          == range_list(0, at).sum(done => @renewals_for(done, id, count, span))
    }

    event_ids = @memberships[at].get(id) else continue
    parts.push(episode_tally.count_district(district.datings, span, @events[at], event_ids))
  }

  episode_tally.add_up(parts)
}

// With no span, even an episode that has no events gets a line.
fn Inventory.has_line(self, episode: Heading, span: Span) -> Bool {
  claim result
    == (span.is_all_time() or any at, district_events in @events {
      @memberships[at].get(episode.id.value) is some(event_ids)
        and any event in district_events { event_ids.has(event.id.value) and span.has_event(event) }
    })

  if span.is_all_time() { return true }
  for at, district_events in @events {
    event_ids = @memberships[at].get(episode.id.value) else continue
    if district_events.any(event => span.has_event(event) and event_ids.has(event.id.value)) {
      return true
    }
  }

  false
}

fn Inventory.episode_lines(self, span: Span) -> List<EpisodeLine> {
  @episodes.filter(episode => @has_line(episode, span)).map(episode => EpisodeLine {
    episode: Flat(episode),
    counts: Flat(@count_episode(episode.id.value, span)),
  })
}

fn Inventory.report(self, span: Span) -> Report {
  claim result.totals.value == tally.tally(@districts, span).totals
  claim any all_lines: List<EventLine> {
    are_lines(all_lines, @districts, @events, span)
      and result.events == all_lines.filter(line => span.has_event(line.event.value))
  }

  spec shown = @episodes.filter(episode => @has_line(episode, span))
  claim result.episodes.size == shown.size
  claim every at, episode in shown {
    result.episodes[at].episode.value == episode
      and @adds_up_to(result.episodes[at].counts.value, episode.id.value, span)
  }

  counted = tally.tally(@districts, span)
  var lines = List<EventLine>()
  for district, counts in counted.by_district {
    // The earlier districts' lines are done, and the inner loop leaves them alone.
    invariant are_lines(lines, @districts, @events[..district], span)

    spec before = lines
    for at, event in @events[district] {
      invariant lines.size == before.size + at and lines[..before.size] == before
      invariant every done in 0..at {
        lines[before.size + done].is_of(@districts[district], @events[district], done, span)
      }

      lines.push(EventLine {
        event: Flat(event),
        first_failures: counts.first_failures.by_event[at],
        renewed_movements: counts.renewed_movements.by_event[at],
      })
    }
  }

  lines.retain(line => span.has_event(line.event.value))
  Report { totals: Flat(counted.totals), events: lines, episodes: @episode_lines(span) }
}
