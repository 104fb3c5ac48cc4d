// Reports how many slides there are, and how many coincided with each event.
import format { Flat }
import json { Json }
import server/db { Tx }
import server/http
import server/verbs { Verbs }
import ./access { Member }
import ./dating { Dating }
import ./districts { InDistrict }
import ./events { Event }
import ./observations
import ./tally { Coincidences, District, Totals }

pub fn add_routes(edit router: http.Router<Text>) {
  router.with(http.Options { time_limit: 2m }, group => group.read("GET /report", report))
}

data EventLine is Json {
  event: Flat<Event>,
  first_failures: Coincidences,
  renewed_movements: Coincidences,
}

data Report is Json { totals: Flat<Totals>, events: List<EventLine> }

// `events` has each district's events, in the order of its periods.
data Inventory { districts: List<District> = [], events: List<List<Event>> = [] }

// Everything is read at one moment, so a slope that's moved to another district meanwhile still
// counts once. The counting comes afterward, so that it doesn't hold a connection.
fn report(_: Member, request: http.Request, filter: InDistrict) -> http.Response {
  inventory = db.snapshot(tx => read_inventory(edit tx, filter))
  http.json(200, request.compute(() => json.encode(inventory.report())))
}

fn read_inventory(edit tx: Tx, filter: InDistrict) -> Inventory {
  var inventory = Inventory {}
  for district_id in districts.ids(edit tx, filter) {
    timeline = events.timeline(edit tx, district_id)
    datings = date_slopes(edit tx, district_id)
    inventory.districts.push(District { datings, periods: timeline.periods })
    inventory.events.push(timeline.events)
  }

  inventory
}

// Only this many slopes' observations are in memory at once.
const slopes_per_read = 250

fn date_slopes(edit tx: Tx, district_id: Int) -> List<Dating> {
  slope_ids =
    tx.all<Int>("select id from {access.slopes()} where district_id = {district_id} order by id")
  var datings = List<Dating>()
  for batch in slope_ids.chunks(slopes_per_read) {
    for _, views in observations.accepted_views(edit tx, batch) {
      datings.push(dating.date_slope(views))
    }
  }

  datings
}

fn Inventory.report(self) -> Report {
  counted = tally.tally(@districts)
  var lines = List<EventLine>()
  for district, counts in counted.by_district {
    for at, event in @events[district] {
      lines.push(EventLine {
        event: Flat(event),
        first_failures: counts.first_failures.by_event[at],
        renewed_movements: counts.renewed_movements.by_event[at],
      })
    }
  }

  Report { totals: Flat(counted.totals), events: lines }
}
