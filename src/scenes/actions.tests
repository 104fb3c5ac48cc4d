// What a team can do, done both to the server and to the plain model in src/model.tests.
import server/scenarios { kill, start }
import ../model { Day, Episode, Happening, Model, Seen, Sight, july }
import ./team { Team, event_body, named, review, slope_body, store_older_fresh }

type Pair = Int where 0 <= it <= 1
type Trio = Int where 0 <= it <= 2
type Pick = Int where 0 <= it <= 20

// Its bits say which of the first eight events to leave out.
type Subset = Int where 0 <= it <= 255

pub type Action =
  | see(slope: Trio, day: Day, sight: Sight)
  | see_slide(slope: Trio, one: Day, other: Day)
  | leave_pending(slope: Trio, day: Day, sight: Sight)
  | reverse_review(Pick)
  | add_event(district: Pair, one: Day, other: Day)
  | correct_event(pick: Pick, district: Pair, one: Day, other: Day)
  | delete_event(Pick)
  | add_episode(Subset)
  | replace_episode(Pick, Subset)
  | delete_episode(Pick)
  | move_slope(Trio)
  | restart

fn days_between(one: Day, other: Day) -> List<Int> {
  List.filled_by((one - other).abs() + 1, i => min(one, other) + i)
}

fn ids_in(events: [Happening], subset: Subset) -> List<Int> {
  var ids = List<Int>()
  for at, event in events {
    if at >= 8 or ((subset >> at) & 1) == 0 { ids.push(event.id) }
  }

  ids
}

// Records the view, and returns its id.
fn enter(team: Team, slope: Int, day: Int, sight: Sight) -> Int {
  (id, seen_on) = (slope + 1, july(day))
  match sight {
    :intact => team.record(id, seen_on, "intact").int_at("id")
    :failed => team.record(id, seen_on, "failed").int_at("id")
    :obscured => team.record(id, seen_on, "obscured").int_at("id")
    :fresh(days) => team.record_fresh(id, seen_on, since: july(day - days)).int_at("id")
    :older_fresh => store_older_fresh(id, seen_on)
  }
}

// Ids count from 1, so a slope, a district or an observation has its position in the model, plus 1.
pub fn act(team: Team, action: Action, edit model: Model) {
  match action {
    :see(slope, day, sight) => {
      expect review(team.reviewer, enter(team, slope, day, sight), "accepted").status() == 200
      model.seen.push(Seen { slope, day, sight, is_accepted: true })
    }
    :see_slide(slope, one, other) => {
      act(team, :see(slope, min(one, other), :intact), edit model)
      act(team, :see(slope, max(one, other), :failed), edit model)
    }
    :leave_pending(slope, day, sight) => {
      expect enter(team, slope, day, sight) == model.seen.size + 1
      model.seen.push(Seen { slope, day, sight, is_accepted: false })
    }
    :reverse_review(pick) => if model.seen.size > 0 {
      at = pick % model.seen.size
      status = if model.seen[at].is_accepted { "rejected" } else { "accepted" }
      expect review(team.reviewer, at + 1, status).status() == 200
      model.seen[at].is_accepted = status == "accepted"
    }
    :add_event(district, one, other) => {
      name = "Event after {model.events.last()?.id else 0}"
      body = event_body(district + 1, name, july(min(one, other)), july(max(one, other)))
      id = team.reviewer.post("/events", body).int_at("id")
      model.events.push(Happening { id, district, name, days: days_between(one, other) })
    }
    :correct_event(pick, district, one, other) => if model.events.size > 0 {
      at = pick % model.events.size
      id = model.events[at].id
      name = "Corrected event {id}"
      body = event_body(district + 1, name, july(min(one, other)), july(max(one, other)))
      expect team.reviewer.put("/events/{id}", body).status() == 200
      model.events[at] = Happening { id, district, name, days: days_between(one, other) }
    }
    :delete_event(pick) => if model.events.size > 0 {
      event = model.events.remove(pick % model.events.size)
      expect team.reviewer.delete("/events/{event.id}").status() == 204
      for edit episode in model.episodes { episode.event_ids.retain(id => id != event.id) }
    }
    :add_episode(subset) => {
      name = "Episode after {model.episodes.last()?.id else 0}"
      event_ids = ids_in(model.events, subset)
      id = team.add_episode(name, event_ids.reversed()).int_at("id")
      model.episodes.push(Episode { id, name, event_ids })
    }
    :replace_episode(pick, subset) => if model.episodes.size > 0 {
      at = pick % model.episodes.size
      id = model.episodes[at].id
      episode = Episode {
        id,
        name: "Episode {id} without {subset}",
        event_ids: ids_in(model.events, subset),
      }

      expect team.put_episode(id, episode.name, episode.event_ids).status() == 200
      model.episodes[at] = episode
    }
    :delete_episode(pick) => if model.episodes.size > 0 {
      episode = model.episodes.remove(pick % model.episodes.size)
      expect team.reviewer.delete("/episodes/{episode.id}").status() == 204
    }
    :move_slope(slope) => {
      model.districts[slope] = 1 - model.districts[slope]
      moved = slope_body(model.districts[slope] + 1, "Slope {slope}")
      expect team.reviewer.put("/slopes/{slope + 1}", moved).status() == 200
    }
    :restart => {
      kill()
      start([])
    }
  }
}

// Adds a second district, and three slopes of which the last is in that district.
pub fn start_model(team: Team) -> Model {
  model = Model { districts: [0, 0, 1] }
  expect team.reviewer.post("/districts", named("Rasuwa")).status() == 201
  for slope, district in model.districts {
    expect team.mapper.post("/slopes", slope_body(district + 1, "Slope {slope}")).status() == 201
  }

  model
}

// Slope 0 is assigned to an event and has moved again, slope 1 is contradicted, and slope 2 is an
// old scar in the other district. The event is in an episode.
pub fn start_busy_model(team: Team) -> Model {
  var model = start_model(team)
  actions: List<Action> = [
    :see_slide(0, 2, 6),
    :see(0, 8, :older_fresh),
    :see_slide(1, 4, 4),
    :see(2, 5, :failed),
    :add_event(0, 3, 4),
    :add_episode(0),
  ]

  for action in actions { act(team, action, edit model) }
  model
}
