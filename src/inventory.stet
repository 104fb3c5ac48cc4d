// Reads all that a report is made from.
import server/db { Tx }
import ./access
import ./dating { Dating }
import ./districts { InDistrict }
import ./episodes { Heading }
import ./events { Timeline }
import ./observations

// A district's events and their episodes, and a dating for each of its slopes that has any views.
pub data DatedDistrict { timeline: Timeline, datings: List<Dating> }

pub data Inventory { episodes: List<Heading>, districts: List<DatedDistrict> }

pub fn read(edit tx: Tx, filter: InDistrict) -> Inventory {
  // A district's slopes are never paired with another's events.
  claim if succeeds {
    every district in result.districts {
      any date_district(_, id) returned found {
        id == district.timeline.district_id and found == district.datings
      }
    }
  }

  // It has just the districts that were listed, so none is skipped or read twice.
  claim if succeeds {
    any districts.ids(_, _) returned ids {
      result.districts.map(district => district.timeline.district_id) == ids
    }
  }

  headings = episodes.headings(edit tx, filter)
  ids = districts.ids(edit tx, filter)
  var dated = List<DatedDistrict>()
  for done, district_id in ids {
    invariant dated.map(district => district.timeline.district_id) == ids[..done]

    timeline = events.timeline(edit tx, district_id)
    dated.push(DatedDistrict { timeline, datings: date_district(edit tx, district_id) })
  }

  Inventory { episodes: headings, districts: dated }
}

fn date_district(edit tx: Tx, district_id: Int) -> List<Dating> {
  slope_ids =
    tx.all<Int>("select id from {access.slopes()} where district_id = {district_id} order by id")
  observations.date_slopes(edit tx, slope_ids).values()
}
