// Mappers record what they saw of a slope, and reviewers accept or reject it.
import error
import json { Json }
import sql { Row }
import tasks
import time { Date }
import server/db { Page, Tx }
import server/http { Created }
import server/owned
import server/row
import server/row_ids { Id }
import server/verbs { Verbs }
import ./access { Member, Observations, Reviewer }
import ./calendar { EnteredDate }
import ./dating { Dating, State, View }
import ./slopes

pub fn add_routes(edit router: http.Router<access.Bearer>) {
  router.query("GET /observations", list_observations)
  router.change("POST /observations", record)
  router.change("PUT /observations/:id/review", review)
}

type Status = pending | accepted | rejected
Status is Json
Status is Row

data Observation is Json, Row {
  id: Id<Observations>,
  slope_id: Int,
  seen_on: Date,
  state: State,
  fresh_movement: Bool,
  compared_with: Date?,
  source: Text,
  recorded_by: Int,
  recorded_at: Moment,
  status: Status,
  reviewed_by: Int?,
  reviewed_at: Moment?,
  review_note: Text?,
}

// The only observations that count toward a finding. They have an index by slope, and `is true`
// keeps Postgres from using observation_by_status instead. It would do so whenever it believed that
// few were accepted, and so go through them all for each slope.
pub fn accepted() -> sql.Rows<Observations> {
  access.observations().where("(status = 'accepted') is true")
}

data SlopeView is Row { slope_id: Int, view: View }

// Nothing else runs on a core while it decodes a statement's rows, and one slope can have thousands
// of views. So a statement reads the views of only this many.
pub const slopes_per_read = 25

// What each of these slopes was seen to be, going only by accepted observations. A slope that has
// none is left out.
pub fn accepted_views(edit tx: Tx, slope_ids: [Int]) -> Map<Int, List<View>> {
  var views = Map<Int, List<View>>()
  for batch in slope_ids.chunks(slopes_per_read) {
    rows = tx.all<SlopeView>("""
      select slope_id, seen_on, state, fresh_movement, compared_with from {accepted()}
      where slope_id = any({batch})
      """)

    for found in rows { views.get_or_insert(found.slope_id, []).push(found.view) }
  }

  views
}

// The dating of each of these slopes that has any accepted views. Only one batch of those is in
// memory at once, and other requests get a turn after each slope.
pub fn date_slopes(edit tx: Tx, slope_ids: [Int]) -> Map<Int, Dating> {
  var datings = Map<Int, Dating>()
  for batch in slope_ids.chunks(slopes_per_read) {
    for slope_id, views in accepted_views(edit tx, batch) {
      datings[slope_id] = dating.date_slope(views)
      _ = tasks.yield_now()  // If the request was canceled, its next statement fails.
    }
  }

  datings
}

data Filter { slope_id: Int? = none, status: Status? = none }
Filter is http.Query { null_is_none = false }

fn list_observations(
  _: Member,
  edit tx: Tx,
  filter: Filter,
  paging: owned.Wanted<100>,
) -> Page<Observation> {
  var rows = access.observations()
  if filter.status is some(status) { rows = rows.where("status = {status}") }
  if filter.slope_id is some(slope_id) {
    _ = slopes.find(edit tx, slope_id)
    rows = rows.where("slope_id = {slope_id}")
  }

  tx.page<Observation>(rows, "id", paging.page())
}

type Remark = Text where it.char_count() <= 2000, "can have at most 2,000 characters"

data NewObservation is Json {
  slope_id: Int,
  seen_on: EnteredDate,
  state: State,
  fresh_movement: Bool = false,
  compared_with: EnteredDate? = none,  // the day of an earlier image or visit
  source: Remark = "",                 // such as a satellite scene or a field visit
}

fn NewObservation.check_comparison(self) {
  // Every fresh view that's let in names an earlier day, and no other view names any.
  claim succeeds == match @compared_with {
    some(day) => @fresh_movement and day < @seen_on
    none => not @fresh_movement
  }

  problem: error.Sentence = match @compared_with {
    none if @fresh_movement => "is needed with fresh_movement"
    some(_) if not @fresh_movement => "is only for fresh_movement"
    some(day) if day >= @seen_on => "must be before seen_on"
    else => return
  }

  fail error.with_field(error.bad_request(problem), "compared_with")
}

fn record(member: Member, edit tx: Tx, new: NewObservation) -> Created<Observation> {
  calendar.check_not_in_future("seen_on", new.seen_on)
  if new.fresh_movement and new.state != :failed {
    fail error.with_field(error.bad_request("is only for a failed slope"), "fresh_movement")
  }

  new.check_comparison()
  _ = slopes.find(edit tx, new.slope_id)
  Created(row.required(tx.execute_one<Observation>("""
    insert into {access.observations_to_add(member)}
      (slope_id, seen_on, state, fresh_movement, compared_with, source, recorded_by)
    values ({new.slope_id}, {new.seen_on}, {new.state}, {new.fresh_movement}, {new.compared_with},
      {new.source}, {member.account_id})
    returning *
    """)))
}

// These are spelled as the statuses that they lead to.
type Decision = accepted | rejected
Decision is Row

data Review is Json { status: Decision, note: Remark? = none, overrule: Bool = false }

// A later review replaces an earlier one, which is how a contradiction gets settled.
fn review(reviewer: Reviewer, edit tx: Tx, id: Int, new: Review) -> Observation {
  reviewed = tx.execute_one<Observation>("""
    update {access.observations_to_review(reviewer, new.overrule)}
    set status = {new.status}, review_note = {new.note},
      reviewed_by = {reviewer.account_id}, reviewed_at = now()
    where id = {id} returning *
    """)

  reviewed else {
    _ = error.found(tx.find<Observation>(access.observations(), id))
    fail error.conflict("someone else has reviewed this, so send overrule to replace their review")
  }
}
