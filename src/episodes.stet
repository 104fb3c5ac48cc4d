// Reviewers group events into episodes, such as an earthquake sequence or a monsoon.
import error
import json { Json }
import sql { Row }
import unicode
import server/db { Page, Tx }
import server/http { Created }
import server/owned
import server/row
import server/row_ids { Id }
import server/verbs { Verbs }
import ./access { Episodes, Member, Reviewer }
import ./districts { InDistrict }
import ./names { Name }

pub fn add_routes(edit router: http.Router<access.Bearer>) {
  router.read("GET /episodes", list_episodes)
  router.change("POST /episodes", add_episode)
  router.change("PUT /episodes/:id", replace_episode)
  router.change("DELETE /episodes/:id", delete_episode)
}

data Episode is Json, Row { id: Id<Episodes>, name: Text, event_ids: List<Int> }

fn with_event_ids() -> sql.Rows<Episode> {
  """
    select id, name,
      array(
        select link.event_id from {access.episode_events()} link
        where link.episode_id = episode.id order by link.event_id
      ) as event_ids
    from {access.episodes()}
    """
}

pub fn event_ids_of(edit tx: Tx, id: Int) -> Set<Int> {
  episode =
    tx.find<Episode>(with_event_ids(), id) else fail error.not_found("there's no such episode")
  Set.of(episode.event_ids)
}

pub data Heading { id: Id<Episodes>, name: Text }
pub Heading is Json
pub Heading is Row

// In order of id. A district's are those that have an event there.
pub fn headings(edit tx: Tx, filter: InDistrict) -> List<Heading> {
  var rows = access.episodes()
  if filter.district_id is some(district_id) {
    rows = rows.where("""
      id in (
        select link.episode_id from {access.episode_events()} link
        join {access.events()} on event.id = link.event_id where event.district_id = {district_id})
      """)
  }

  tx.all<Heading>("select id, name from {rows} order by id")
}

// For some episodes, in order of id, the ids of the events that each has.
pub type Memberships = Map<Int, Set<Int>>

data Membership is Row { episode_id: Int, event_ids: Set<Int> }

// Goes by just these events, and leaves out an episode that has none of them.
pub fn memberships(edit tx: Tx, event_ids: [Int]) -> Memberships {
  rows = tx.all<Membership>("""
    select episode_id, array_agg(event_id) as event_ids from {access.episode_events()}
    where event_id = any({event_ids}) group by episode_id order by episode_id
    """)

  Map.of(rows, found => (found.episode_id, found.event_ids))
}

fn list_episodes(_: Member, paging: owned.Wanted<100>) -> Page<Episode> {
  db.page<Episode>(with_event_ids(), "id", paging.page())
}

data NewEpisode is Json { name: Name, event_ids: List<Int> }

fn NewEpisode.validate(self, edit tx: Tx) {
  if Set.of(@event_ids).size < @event_ids.size {
    fail error.with_field(error.bad_request("can't have the same id twice"), "event_ids")
  }

  known = tx.all<Int>("select id from {access.events()} where id = any({@event_ids})")
  if known.size < @event_ids.size { fail error.not_found("there's no such event") }
}

fn add_episode(reviewer: Reviewer, edit tx: Tx, new: NewEpisode) -> Created<Episode> {
  new.validate(edit tx)
  id = row.required(tx.execute_one<Int>("""
    insert into {access.episodes_to_edit(reviewer)} (name, name_key)
    values ({new.name}, {unicode.name_key(new.name)}) returning id
    """))

  Created(add_events(reviewer, edit tx, id, new.event_ids))
}

fn replace_episode(reviewer: Reviewer, edit tx: Tx, id: Int, new: NewEpisode) -> Episode {
  new.validate(edit tx)
  tx.must_change("""
    update {access.episodes_to_edit(reviewer)}
    set name = {new.name}, name_key = {unicode.name_key(new.name)} where id = {id}
    """)

  tx.execute("delete from {access.episode_events_to_edit(reviewer)} where episode_id = {id}")
  add_events(reviewer, edit tx, id, new.event_ids)
}

// Returns the episode as it then is.
fn add_events(reviewer: Reviewer, edit tx: Tx, id: Int, event_ids: [Int]) -> Episode {
  tx.execute("""
    insert into {access.episode_events_to_edit(reviewer)} (episode_id, event_id)
    select {id}, unnest({event_ids}::bigint[])
    """)

  row.required(tx.find<Episode>(with_event_ids(), id))
}

fn delete_episode(reviewer: Reviewer, edit tx: Tx, id: Int) {
  tx.must_change("delete from {access.episodes_to_edit(reviewer)} where id = {id}")
}
