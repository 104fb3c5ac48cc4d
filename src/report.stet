// Reports how many slides a span has, and how many coincided with each event and each episode.
import format { Flat }
import json { Json }
import server/db
import server/http
import server/verbs { Verbs }
import ./access { Member }
import ./districts { InDistrict }
import ./episode_tally { EpisodeTally }
import ./episodes { Heading }
import ./events { Event }
import ./inventory { DatedDistrict, Inventory }
import ./long_reads
import ./spans { Span }
import ./tally { CoincidenceCounts, Totals }

pub fn add_routes(edit router: http.Router<access.Bearer>) {
  router.with(long_reads.limits(), group => group.read("GET /report", report))
}

data EventLine is Json {
  event: Flat<Event>,
  first_failures: CoincidenceCounts,
  renewed_movements: CoincidenceCounts,
}

data EpisodeLine is Json { episode: Flat<Heading>, counts: Flat<EpisodeTally> }
data Report is Json { totals: Flat<Totals>, events: List<EventLine>, episodes: List<EpisodeLine> }

// Everything is read at one moment, so a slope that's moved to another district meanwhile still
// counts once. The counting comes afterward, so that it doesn't hold a connection.
fn report(_: Member, request: http.Request, filter: InDistrict, span: Span) -> http.Response {
  span.validate()
  long_reads.in_turn(:report, () => {
    found = db.snapshot(tx => inventory.read(edit tx, filter))
    http.json(200, request.compute(() => json.encode(Report.of(found, span))))
  })
}

// Whether the line is for the district's event at that position, and counts the district's own
// first failures in the span, with its renewed movements apart.
spec fn EventLine.is_of(self, district: DatedDistrict, at: Int, span: Span) -> Bool {
  (datings, timeline) = (district.datings, district.timeline)
  0 <= at < timeline.events.size
    and @event.value == timeline.events[at]
    and @first_failures.are_of(tally.first_failures_in(datings, span), timeline.periods, at)
    and @renewed_movements.are_of(tally.renewed_movements_in(datings, span), timeline.periods, at)
}

// Whether each of the districts' events has one line, in order, and there are no other lines.
spec fn are_lines(lines: [EventLine], districts: [DatedDistrict], span: Span) -> Bool {
  last = districts.last() else return lines.is_empty()
  start = lines.size - last.timeline.events.size
  start >= 0
    and are_lines(lines[..start], districts[..districts.size - 1], span)
    and every at in 0..last.timeline.events.size { lines[start + at].is_of(last, at, span) }
}

fn Report.of(found: Inventory, span: Span) -> Report {
  claim result.totals.value == tally.tally(found.districts, span).totals
  claim any all_lines: List<EventLine> {
    are_lines(all_lines, found.districts, span)
      and result.events == all_lines.filter(line => span.has_event(line.event.value))
  }

  spec shown = found.episodes.filter(
    episode => episode_tally.has_line(found.districts, episode.id.value, span)
  )
  claim result.episodes.size == shown.size
  claim every at, episode in shown {
    result.episodes[at].episode.value == episode
      and result.episodes[at].counts.value.is_of(found.districts, episode.id.value, span)
  }

  counted = tally.tally(found.districts, span)
  var lines = List<EventLine>()
  for done, district in found.districts {
    // The earlier districts' lines are done, and the inner loop leaves them alone.
    invariant are_lines(lines, found.districts[..done], span)

    counts = counted.by_district[done]
    spec before = lines
    for at, event in district.timeline.events {
      invariant lines.size == before.size + at and lines[..before.size] == before
      invariant every earlier in 0..at {
        lines[before.size + earlier].is_of(district, earlier, span)
      }

      lines.push(EventLine {
        event: Flat(event),
        first_failures: counts.first_failures.by_event[at],
        renewed_movements: counts.renewed_movements.by_event[at],
      })
    }
  }

  lines.retain(line => span.has_event(line.event.value))
  Report { totals: Flat(counted.totals), events: lines, episodes: episode_lines(found, span) }
}

fn episode_lines(found: Inventory, span: Span) -> List<EpisodeLine> {
  found.episodes
    .filter(episode => episode_tally.has_line(found.districts, episode.id.value, span))
    .map(episode => EpisodeLine {
      episode: Flat(episode),
      counts: Flat(episode_tally.tally_episode(found.districts, episode.id.value, span)),
    })
}
