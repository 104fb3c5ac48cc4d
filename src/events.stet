// Reviewers enter the periods of each district's storms and earthquakes.
import error
import json { Json }
import sql { Row }
import time { Date }
import unicode
import server/db { Page, Tx }
import server/http { Created }
import server/owned
import server/row
import server/row_ids { Id }
import server/verbs { Verbs }
import ./access { Events, Member, Reviewer }
import ./attribution { Period }
import ./calendar { EnteredDate }
import ./districts { InDistrict }
import ./episodes { Memberships }
import ./names { Name }

pub fn add_routes(edit router: http.Router<access.Bearer>) {
  router.query("GET /events", list_events)
  router.change("POST /events", add_event)
  router.change("PUT /events/:id", correct_event)
  router.change("DELETE /events/:id", delete_event)
}

pub type Kind = storm | earthquake
pub Kind is Json
pub Kind is Row

pub data Event {
  id: Id<Events>,
  district_id: Int,
  kind: Kind,
  name: Text,
  first_day: Date,
  last_day: Date,
}

pub Event is Json
pub Event is Row

pub fn Event.period(self) -> Period { Period { first_day: @first_day, last_day: @last_day } }

// Whether each event's days are the period at the same position, and there are no other periods.
pub spec fn line_up(events: [Event], periods: [Period]) -> Bool {
  events.size == periods.size and every at, event in events {
    periods[at].first_day == event.first_day and periods[at].last_day == event.last_day
  }
}

// A district's events in order of date, and the episodes that they're in.
pub type Timeline {
  pub readonly district_id: Int,
  pub readonly events: List<Event>,
  pub readonly periods: List<Period>,
  pub readonly episodes: Memberships,
}
  claim line_up(@events, @periods)

pub fn in_district(edit tx: Tx, district_id: Int) -> List<Event> {
  tx.all<Event>(
    "select * from {access.events()} where district_id = {district_id} order by first_day, id"
  )
}

pub fn timeline(edit tx: Tx, district_id: Int) -> Timeline {
  claim if succeeds { result.district_id == district_id }

  events = in_district(edit tx, district_id)
  Timeline {
    district_id,
    periods: events.map(event => event.period()),
    episodes: episodes.memberships(edit tx, events.map(event => event.id.value)),
    events,
  }
}

fn list_events(
  _: Member,
  edit tx: Tx,
  filter: InDistrict,
  paging: owned.Wanted<100>,
) -> Page<Event> {
  var rows = access.events()
  if filter.district_id is some(district_id) {
    districts.check_exists(edit tx, district_id)
    rows = rows.where("district_id = {district_id}")
  }

  tx.page<Event>(rows, "first_day, id", paging.page())
}

data NewEvent is Json {
  district_id: Int,
  kind: Kind,
  name: Name,
  first_day: EnteredDate,
  last_day: EnteredDate,
}

fn NewEvent.validate(self, edit tx: Tx) {
  if @last_day < @first_day {
    fail error.with_field(error.bad_request("can't be before first_day"), "last_day")
  }

  calendar.check_not_in_future("last_day", @last_day)
  districts.check_exists(edit tx, @district_id)
}

fn add_event(reviewer: Reviewer, edit tx: Tx, new: NewEvent) -> Created<Event> {
  new.validate(edit tx)
  Created(row.required(tx.execute_one<Event>("""
    insert into {access.events_to_edit(reviewer)}
      (district_id, kind, name, name_key, first_day, last_day)
    values ({new.district_id}, {new.kind}, {new.name}, {unicode.name_key(new.name)},
      {new.first_day}, {new.last_day})
    returning *
    """)))
}

fn correct_event(reviewer: Reviewer, edit tx: Tx, id: Int, new: NewEvent) -> Event {
  new.validate(edit tx)
  error.found(tx.execute_one<Event>("""
    update {access.events_to_edit(reviewer)}
    set district_id = {new.district_id}, kind = {new.kind},
      name = {new.name}, name_key = {unicode.name_key(new.name)},
      first_day = {new.first_day}, last_day = {new.last_day}
    where id = {id} returning *
    """))
}

fn delete_event(reviewer: Reviewer, edit tx: Tx, id: Int) {
  tx.must_change("delete from {access.events_to_edit(reviewer)} where id = {id}")
}
