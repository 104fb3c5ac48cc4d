// The slopes that the team watches. Each is the site of at most one slide.
import error
import json { Json }
import sql { Row }
import unicode
import server/db { Page, Tx }
import server/http { Created }
import server/owned
import server/row
import server/row_ids { Id }
import server/verbs { Verbs }
import ./access { Member, Reviewer, Slopes }
import ./districts { InDistrict }
import ./names { Name }

pub fn add_routes(edit router: http.Router<access.Bearer>) {
  router.query("GET /slopes", list_slopes)
  router.change("POST /slopes", add_slope)
  router.change("PUT /slopes/:id", correct_slope)
}

type Latitude = F64 where -90.0 <= it <= 90.0, "must be -90 to 90"
type Longitude = F64 where -180.0 <= it <= 180.0, "must be -180 to 180"

pub data Slope { id: Id<Slopes>, district_id: Int, name: Text, latitude: F64, longitude: F64 }
pub Slope is Json
pub Slope is Row

data NewSlope is Json { district_id: Int, name: Name, latitude: Latitude, longitude: Longitude }

pub fn find(edit tx: Tx, id: Int) -> Slope {
  tx.find<Slope>(access.slopes(), id) else fail error.not_found("there's no such slope")
}

pub fn matching(edit tx: Tx, filter: InDistrict) -> sql.Rows<Slopes> {
  district_id = filter.district_id else return access.slopes()
  districts.check_exists(edit tx, district_id)
  access.slopes().where("district_id = {district_id}")
}

fn list_slopes(
  _: Member,
  edit tx: Tx,
  filter: InDistrict,
  paging: owned.Wanted<100>,
) -> Page<Slope> {
  rows = matching(edit tx, filter)
  tx.page<Slope>(rows, "id", paging.page())
}

fn add_slope(member: Member, edit tx: Tx, new: NewSlope) -> Created<Slope> {
  districts.check_exists(edit tx, new.district_id)
  Created(row.required(tx.execute_one<Slope>("""
    insert into {access.slopes_to_add(member)} (district_id, name, name_key, latitude, longitude)
    values (
      {new.district_id}, {new.name}, {unicode.name_key(new.name)}, {new.latitude}, {new.longitude})
    returning *
    """)))
}

// This is for reviewers, since a slope's district decides which events could explain its slide.
fn correct_slope(reviewer: Reviewer, edit tx: Tx, id: Int, new: NewSlope) -> Slope {
  districts.check_exists(edit tx, new.district_id)
  error.found(tx.execute_one<Slope>("""
    update {access.slopes_to_edit(reviewer)}
    set district_id = {new.district_id}, name = {new.name}, name_key = {unicode.name_key(new.name)},
      latitude = {new.latitude}, longitude = {new.longitude}
    where id = {id} returning *
    """))
}
