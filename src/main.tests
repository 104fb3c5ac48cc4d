// These tests run the real server, as src/main.fakes starts it.
import json
import tasks
import server/scenarios { Reply, TestClient, kill, set_peer, start }
import ./model { Day, Episode, Happening, Model, Seen, Sight, Span, fourth_and_fifth, july }
import ./scenes/team {
  Team, admin, event_body, join, named, new_team, review, round_trip, slope_body, store_older_fresh,
}

with main

// ## Against a plain model

type Pair = Int where 0 <= it <= 1
type Trio = Int where 0 <= it <= 2
type Pick = Int where 0 <= it <= 20

// Its bits say which of the first eight events to leave out.
type Subset = Int where 0 <= it <= 255

type Action =
  | see(slope: Trio, day: Day, sight: Sight)
  | see_slide(slope: Trio, one: Day, other: Day)
  | leave_pending(slope: Trio, day: Day, sight: Sight)
  | reverse_review(Pick)
  | add_event(district: Pair, one: Day, other: Day)
  | correct_event(pick: Pick, district: Pair, one: Day, other: Day)
  | delete_event(Pick)
  | add_episode(Subset)
  | replace_episode(Pick, Subset)
  | delete_episode(Pick)
  | move_slope(Trio)
  | restart

type Actions = List<Action> where it.size <= 16

fn days_between(one: Day, other: Day) -> List<Int> {
  List.filled_by((one - other).abs() + 1, i => min(one, other) + i)
}

fn ids_in(events: [Happening], subset: Subset) -> List<Int> {
  var ids = List<Int>()
  for at, event in events {
    if at >= 8 or ((subset >> at) & 1) == 0 { ids.push(event.id) }
  }

  ids
}

// Records the view, and returns its id.
fn Team.enter(self, slope: Int, day: Int, sight: Sight) -> Int {
  (id, seen_on) = (slope + 1, july(day))
  match sight {
    :intact => @record(id, seen_on, "intact").int_at("id")
    :failed => @record(id, seen_on, "failed").int_at("id")
    :obscured => @record(id, seen_on, "obscured").int_at("id")
    :fresh(days) => @record_fresh(id, seen_on, since: july(day - days)).int_at("id")
    :older_fresh => store_older_fresh(id, seen_on)
  }
}

// Ids count from 1, so a slope, a district or an observation has its position in the model, plus 1.
fn Team.act(self, action: Action, edit model: Model) {
  match action {
    :see(slope, day, sight) => {
      expect review(@reviewer, @enter(slope, day, sight), "accepted").status() == 200
      model.seen.push(Seen { slope, day, sight, is_accepted: true })
    }
    :see_slide(slope, one, other) => {
      @act(:see(slope, min(one, other), :intact), edit model)
      @act(:see(slope, max(one, other), :failed), edit model)
    }
    :leave_pending(slope, day, sight) => {
      expect @enter(slope, day, sight) == model.seen.size + 1
      model.seen.push(Seen { slope, day, sight, is_accepted: false })
    }
    :reverse_review(pick) => if model.seen.size > 0 {
      at = pick % model.seen.size
      status = if model.seen[at].is_accepted { "rejected" } else { "accepted" }
      expect review(@reviewer, at + 1, status).status() == 200
      model.seen[at].is_accepted = status == "accepted"
    }
    :add_event(district, one, other) => {
      name = "Event after {model.events.last()?.id else 0}"
      body = event_body(district + 1, name, july(min(one, other)), july(max(one, other)))
      id = @reviewer.post("/events", body).int_at("id")
      model.events.push(Happening { id, district, name, days: days_between(one, other) })
    }
    :correct_event(pick, district, one, other) => if model.events.size > 0 {
      at = pick % model.events.size
      id = model.events[at].id
      name = "Corrected event {id}"
      body = event_body(district + 1, name, july(min(one, other)), july(max(one, other)))
      expect @reviewer.put("/events/{id}", body).status() == 200
      model.events[at] = Happening { id, district, name, days: days_between(one, other) }
    }
    :delete_event(pick) => if model.events.size > 0 {
      event = model.events.remove(pick % model.events.size)
      expect @reviewer.delete("/events/{event.id}").status() == 204
      for edit episode in model.episodes { episode.event_ids.retain(id => id != event.id) }
    }
    :add_episode(subset) => {
      name = "Episode after {model.episodes.last()?.id else 0}"
      event_ids = ids_in(model.events, subset)
      id = @add_episode(name, event_ids.reversed()).int_at("id")
      model.episodes.push(Episode { id, name, event_ids })
    }
    :replace_episode(pick, subset) => if model.episodes.size > 0 {
      at = pick % model.episodes.size
      id = model.episodes[at].id
      episode = Episode {
        id,
        name: "Episode {id} without {subset}",
        event_ids: ids_in(model.events, subset),
      }

      expect @put_episode(id, episode.name, episode.event_ids).status() == 200
      model.episodes[at] = episode
    }
    :delete_episode(pick) => if model.episodes.size > 0 {
      episode = model.episodes.remove(pick % model.episodes.size)
      expect @reviewer.delete("/episodes/{episode.id}").status() == 204
    }
    :move_slope(slope) => {
      model.districts[slope] = 1 - model.districts[slope]
      moved = slope_body(model.districts[slope] + 1, "Slope {slope}")
      expect @reviewer.put("/slopes/{slope + 1}", moved).status() == 200
    }
    :restart => {
      kill()
      start([])
    }
  }
}

fn expect_agreement(client: TestClient, replies: Map<Text, Text>) {
  for path, body in replies { expect (path, client.get(path).body) == (path, body) }
}

// Adds a second district, and three slopes of which the last is in that district.
fn Team.start_model(self) -> Model {
  model = Model { districts: [0, 0, 1] }
  expect @reviewer.post("/districts", named("Rasuwa")).status() == 201
  for slope, district in model.districts {
    expect @mapper.post("/slopes", slope_body(district + 1, "Slope {slope}")).status() == 201
  }

  model
}

fn expect_agreement_throughout(actions: [Action], span: Span = fourth_and_fifth) {
  with_server(() => {
    team = new_team()
    var model = team.start_model()
    for action in actions {
      team.act(action, edit model)
      expect_agreement(team.mapper, model.replies(span))
    }
  })
}

test "the server agrees with a plain model after every step" (
  actions: Actions,
  one: Day?,
  other: Day?,
) {
  set_time_limit(5m)
  is_backward = one is some(from) and other is some(to) and to < from
  span = if is_backward { Span { from: other, to: one } } else { Span { from: one, to: other } }
  expect_agreement_throughout(actions, span)
}

// Generated histories are too short to pile these up, and a quick run tries few of them.
test "the server agrees with a plain model as events are corrected and slopes are moved" {
  expect_agreement_throughout([
    :see_slide(0, 2, 4),
    :see_slide(2, 2, 4),
    :see(1, 3, :failed),  // an old scar
    :see(0, 6, :older_fresh),
    :see(0, 8, :older_fresh),
    :see(2, 7, :older_fresh),
    :see(0, 3, :obscured),
    :add_event(0, 7, 8),
    :add_event(1, 1, 7),
    :add_event(0, 2, 4),         // It's entered later, but comes first.
    :add_event(0, 2, 2),         // It begins on the same day.
    :correct_event(3, 0, 1, 1),  // The first failure is assigned again,
    :correct_event(2, 0, 3, 4),  // is no longer certain,
    :correct_event(2, 1, 3, 4),  // and loses its event to the other district.
    :move_slope(0),
    :move_slope(2),
    :delete_event(1),
    :restart,
  ])
}

test "the server agrees with a plain model as contradictions come and go" {
  expect_agreement_throughout([
    :leave_pending(1, 4, :failed),
    :see(1, 5, :intact),
    :see(1, 2, :obscured),
    :add_event(0, 1, 8),
    :see_slide(0, 1, 3),
    :see(0, 6, :older_fresh),
    :leave_pending(0, 7, :intact),
    :see(0, 4, :intact),  // between two failed views
    :see_slide(2, 5, 5),  // on the same day
    :see(2, 6, :obscured),
    :reverse_review(0),
    :reverse_review(6),  // Slope 0's later intact view is accepted,
    :reverse_review(4),  // and its first failed view is rejected.
    :move_slope(1),
    :reverse_review(6),  // That settles it.
    :reverse_review(8),  // Slope 2 is left as an old scar,
    :reverse_review(9),  // and then as no slide.
  ])
}

test "the server agrees with a plain model as views are entered late" {
  expect_agreement_throughout([
    :add_event(0, 3, 3),
    :add_event(0, 7, 7),
    :see(0, 1, :intact),
    :see(0, 8, :fresh(4)),  // It shows the first failure,
    :see(0, 6, :failed),
    :see(0, 2, :failed),    // until there's a scar on or before the 4th.
    :see(0, 5, :fresh(3)),  // This may be the same movement,
    :see(0, 4, :failed),
    :see(0, 8, :fresh(3)),     // and this shows that there were two.
    :see(0, 8, :older_fresh),  // An older build's view begins later still.
    :reverse_review(2),
    :reverse_review(4),
    :restart,
  ])
}

test "the server agrees with a plain model as the day that was compared with is seen or hidden" {
  expect_agreement_throughout([
    :add_event(0, 3, 3),
    :see_slide(0, 1, 2),
    :see(0, 8, :fresh(3)),
    :see(1, 5, :obscured),  // Another slope's cloud changes nothing,
    :see(0, 4, :obscured),  // nor does another day's,
    :leave_pending(0, 5, :obscured),
    :reverse_review(5),  // nor that day's, until it's accepted.
    :leave_pending(0, 5, :failed),
    :reverse_review(6),
    :reverse_review(6),
    :see(0, 8, :fresh(2)),
  ])
}

test "the server agrees with a plain model as episodes gain and lose events" {
  expect_agreement_throughout([
    :add_episode(0),  // It has no events.
    :see_slide(0, 2, 5),
    :see(0, 8, :fresh(3)),
    :see(1, 4, :failed),  // an old scar
    :see_slide(2, 3, 4),
    :add_event(0, 4, 5),
    :add_event(0, 1, 2),
    :add_event(1, 3, 3),
    :add_episode(0),              // It leaves a gap on the 3rd, but for the other district,
    :correct_event(2, 0, 3, 3),   // until that event is moved.
    :add_event(0, 1, 8),          // This takes away its assignments,
    :replace_episode(0, 0b0100),  // and has shorter events inside it.
    :replace_episode(1, 0),
    :see(1, 1, :intact),
    :move_slope(2),
    :see(2, 5, :intact),  // a contradiction
    :delete_event(3),
    :move_slope(0),
    :delete_episode(0),
    :restart,
  ])
}

test "the server agrees with a plain model on every span" {
  set_time_limit(5m)
  with_server(() => {
    team = new_team()
    var model = team.start_model()
    actions: List<Action> = [
      :see_slide(0, 2, 4),
      :see(0, 6, :older_fresh),
      :see(0, 8, :older_fresh),
      :see(1, 3, :failed),  // an old scar
      :see(1, 7, :older_fresh),
      :see_slide(2, 5, 7),
      :add_event(0, 1, 2),
      :add_event(0, 4, 4),
      :add_event(0, 7, 8),
      :add_event(1, 5, 5),
      :add_episode(0b0110),  // It has a line for the 5th only by the other district's event.
      :add_episode(0b1000),
    ]

    for action in actions { team.act(action, edit model) }
    ends: List<Day?> = [none, 1, 2, 3, 4, 5, 6, 7, 8]
    for from in ends {
      for to in ends.filter(day => (from else 1) <= (day else 8)) {
        expect_agreement(team.mapper, model.replies_for(Span { from, to }))
      }
    }
  })
}

test "a list has the same items when it's read one at a time" {
  with_server(() => {
    team = new_team()
    var model = team.start_busy_model()
    actions: List<Action> = [
      :add_event(1, 3, 3),
      :add_event(0, 1, 8),
      :add_event(0, 3, 5),
      :see(2, 6, :intact),
      :add_episode(0),
    ]
    for action in actions { team.act(action, edit model) }

    for path, body in model.replies() {
      if not body.starts_with(`{"items":`) { continue }
      first = "{path}{if path.contains("?") { "&" } else { "?" }}limit=1"
      var page = team.mapper.get(first), items = List<Text>()
      loop {
        for i in 0..page.int_at("items.size") { items.push(page.json_at("items.{i}")) }
        next = json.parse(page.body).at("next").opt_text() else break
        expect page.int_at("items.size") == 1
        page = team.mapper.get("{first}&after={next}")
      }

      expect (path, "\{\"items\":[{items.join(",")}]\}") == (path, body)
    }
  })
}

// ## Reading while others write

// Slope 0 is assigned to an event and has moved again, slope 1 is contradicted, and slope 2 is an
// old scar in the other district. The event is in an episode.
fn Team.start_busy_model(self) -> Model {
  var model = @start_model()
  actions: List<Action> = [
    :see_slide(0, 2, 6),
    :see(0, 8, :older_fresh),
    :see_slide(1, 4, 4),
    :see(2, 5, :failed),
    :add_event(0, 3, 4),
    :add_episode(0),
  ]

  for action in actions { @act(action, edit model) }
  model
}

// A reply is made from several statements, which all have to see the same moment. This slows the
// database, and makes each change a little later in each round, so that it commits in every gap
// between those statements. Each change has to undo the one before it.
fn expect_one_moment(path: Str, changes: [Action]) {
  with_server(() => {
    team = new_team()
    var model = team.start_busy_model()
    set_peer("sql", :slow(round_trip))

    head_start = round_trip * 8
    var lag = 0s, is_too_late = false
    while not is_too_late {
      for change in changes {
        (before, began) = (model.replies()[path], Clock.now())
        (_, (shown, read_by)) = tasks.all(
          () => {
            _ = tasks.sleep(lag)
            team.act(change, edit model)
          },
          () => {
            _ = tasks.sleep(head_start)
            (team.mapper.get(path).body, Clock.now())
          },
        )

        after = model.replies()[path]
        expect after != before
        is_too_late = began + lag > read_by
        if lag == 0s {
          expect shown == after
        } else if is_too_late {
          expect shown == before
        } else {
          expect shown == before or shown == after
        }
      }

      lag += round_trip / 2
    }
  })
}

test "a reply shows one moment, whenever a slope is moved to another district" {
  expect_one_moment("/report", [:move_slope(0), :move_slope(0)])
}

test "a reply shows one moment, whenever an event is moved to another district" {
  expect_one_moment(each("/report", "/slides", "/slides?episode_id=1"), [
    :correct_event(0, 1, 3, 4),
    :correct_event(0, 0, 3, 4),
  ])
}

test "a reply shows one moment, whenever an episode is renamed and loses or gains its event" {
  expect_one_moment(each("/report", "/slides", "/slides?episode_id=1"), [
    :replace_episode(0, 1),
    :replace_episode(0, 0),
  ])
}

test "a reply shows one moment, whenever a slope's only failed view is rejected or accepted" {
  span = "?from=2024-07-04&to=2024-07-05"
  expect_one_moment(
    each("/report", "/slides", "/contradictions", "/report{span}", "/slides{span}"),
    [:reverse_review(4), :reverse_review(4)],
  )
}

// Takes each of four parts from the model before or after, by the bits of `choice`.
fn mix(before: Model, after: Model, choice: Int) -> Model {
  sides = List.filled_by(4, bit => if ((choice >> bit) & 1) == 1 { after } else { before })
  Model {
    districts: [sides[0].districts[0], before.districts[1], sides[1].districts[2]],
    seen: sides[2].seen,
    events: sides[3].events,
    episodes: before.episodes,
  }
}

test "the report shows one moment while four reviewers act at once, and none of their work is lost" {
  with_server(() => {
    team = new_team()
    before = team.start_busy_model()
    changes: List<Action> = [
      :move_slope(0),
      :move_slope(2),
      :reverse_review(1),
      :correct_event(0, 1, 2, 6),
    ]
    (changed, shown) = simulate(
      only: [],
      () => tasks.all(
        () => tasks.map(changes, change => {
          var model = copy before
          team.act(change, edit model)
          model
        }),
        () => team.mapper.get("/report").body,
      ),
    )

    after = Model {
      ..copy before,
      districts: [1, 0, 0],
      seen: changed[2].seen,
      events: changed[3].events,
    }

    possible = List.filled_by(16, choice => mix(before, after, choice).replies()["/report"])
    expect possible.has(shown)
    expect team.mapper.get("/report").body == after.replies()["/report"]
  })
}

// ## Sharing the server

// Gives each of 40 more districts a slope that's contradicted, so that a report or a list of
// findings takes many statements.
fn Team.add_many_districts(self) {
  for n in 0..40 {
    team = Team {
      ..self,
      district: @reviewer.post("/districts", named("District {n}")).int_at("id"),
    }

    _ = team.add_slide("Disputed", "2024-07-01", "2024-07-01")
  }
}

// How long the request takes to get that status.
fn time_to(status: Int, request: fn() -> Reply) -> Duration {
  began = Clock.now()
  expect request().status() == status
  Clock.now() - began
}

// The same, while each of the crowd asks for the path, all of whom have to get its reply.
fn time_in_crowd(
  crowd: [TestClient],
  path: Str,
  status: Int,
  request: concurrent fn() -> Reply,
) -> Duration {
  expected = admin().get(path).body
  (bodies, taken) = tasks.all(
    () => tasks.map(crowd, client => client.get(path).body),
    () => {
      _ = tasks.sleep(500ms)
      time_to(status, request)
    },
  )

  expect bodies.all(body => body == expected)
  taken
}

test "a mapper can record while many reads are running, whether one person sent them or many" {
  set_time_limit(5m)
  (path, people) =
    (each("/report", "/slides", "/slides?episode_id=1", "/contradictions"), each(1, 16))
  with_server(() => {
    team = new_team()
    _ = team.add_episode("Monsoon", [])
    team.add_many_districts()
    readers = List.filled_by(people, n => join("reader {n}", "mapper"))
    crowd = List.filled_by(16, n => readers[n % people])
    set_peer("sql", :slow(20ms))
    usual = time_to(201, () => team.record(1, "2024-06-01", "intact"))
    expect time_in_crowd(crowd, path, 201, () => team.record(1, "2024-06-01", "intact"))
      <= usual * 2
  })
}

test "one person's many reads don't keep another's waiting" {
  set_time_limit(5m)
  path = each("/report", "/slides", "/contradictions")
  with_server(() => {
    team = new_team()
    team.add_many_districts()
    set_peer("sql", :slow(20ms))
    usual = time_to(200, () => team.mapper.get(path))
    crowd = List.filled(16, team.reviewer)
    expect time_in_crowd(crowd, path, 200, () => team.mapper.get(path)) <= usual + 100ms
  })
}

test "a read whose turn doesn't come in a minute gets 429, and works when it's tried again" {
  set_time_limit(5m)
  with_server(() => {
    team = new_team()
    team.add_many_districts()
    patient = team.reviewer.with_timeout(3m)
    set_peer("sql", :slow(600ms))
    expect tasks.map_index(3, _ => patient.get("/report").status()).sorted() == [200, 200, 429]
    expect patient.get("/report").status() == 200
  })
}
