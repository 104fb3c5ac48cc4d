// Reviewers keep the list of districts, which ties each slope to the events that could affect it.
import error
import json { Json }
import sql { Row }
import unicode
import server/db { Page, Tx }
import server/http { Created }
import server/owned
import server/row
import server/row_ids { Id }
import server/verbs { Verbs }
import ./access { Districts, Member, Reviewer }
import ./names { Name }

pub fn add_routes(edit router: http.Router<access.Bearer>) {
  router.read("GET /districts", list_districts)
  router.change("POST /districts", add_district)
  router.change("PUT /districts/:id", rename_district)
}

data District is Json, Row { id: Id<Districts>, name: Text }
data NewDistrict is Json { name: Name }

// The query of a route that can be narrowed to one district. An empty value is refused, and isn't
// taken to mean all of them.
pub data InDistrict { district_id: Int? = none }
pub InDistrict is http.Query { null_is_none = false }

// Fails with 404 for an unknown district, so that a mistyped id doesn't look like an empty one.
pub fn check_exists(edit tx: Tx, id: Int) {
  if tx.find<District>(access.districts(), id) is none {
    fail error.not_found("there's no such district")
  }
}

pub fn ids(edit tx: Tx, filter: InDistrict) -> List<Int> {
  id = filter.district_id else return tx.all<Int>("select id from {access.districts()} order by id")
  check_exists(edit tx, id)
  [id]
}

fn list_districts(_: Member, paging: owned.Wanted<100>) -> Page<District> {
  db.page<District>(access.districts(), "id", paging.page())
}

fn add_district(reviewer: Reviewer, edit tx: Tx, new: NewDistrict) -> Created<District> {
  Created(row.required(tx.execute_one<District>("""
    insert into {access.districts_to_edit(reviewer)} (name, name_key)
    values ({new.name}, {unicode.name_key(new.name)}) returning *
    """)))
}

fn rename_district(reviewer: Reviewer, edit tx: Tx, id: Int, new: NewDistrict) -> District {
  error.found(tx.execute_one<District>("""
    update {access.districts_to_edit(reviewer)}
    set name = {new.name}, name_key = {unicode.name_key(new.name)}
    where id = {id} returning *
    """))
}
