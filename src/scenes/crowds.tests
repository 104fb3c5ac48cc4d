// Long reads share the server with writes, and with each other.
import tasks
import server/scenarios { Reply, TestClient, set_peer }
import ../main { with_server }
import ./team { Team, admin, join, named, new_team }

with main

// Gives each of 40 more districts a slope that's contradicted, so that a report or a list of
// findings takes many statements.
fn Team.add_many_districts(self) {
  for n in 0..40 {
    team = Team {
      ..self,
      district: @reviewer.post("/districts", named("District {n}")).int_at("id"),
    }

    _ = team.add_slide("Disputed", "2024-07-01", "2024-07-01")
  }
}

// How long the request takes to get that status.
fn time_to(status: Int, request: fn() -> Reply) -> Duration {
  began = Clock.now()
  expect request().status() == status
  Clock.now() - began
}

// The same, while each of the crowd asks for the path, all of whom have to get its reply.
fn time_in_crowd(
  crowd: [TestClient],
  path: Str,
  status: Int,
  request: concurrent fn() -> Reply,
) -> Duration {
  expected = admin().get(path).body
  (bodies, taken) = tasks.all(
    () => tasks.map(crowd, client => client.get(path).body),
    () => {
      _ = tasks.sleep(500ms)
      time_to(status, request)
    },
  )

  expect bodies.all(body => body == expected)
  taken
}

test "a mapper can record while many reads are running, whether one person sent them or many" {
  set_time_limit(5m)
  (path, people) =
    (each("/report", "/slides", "/slides?episode_id=1", "/contradictions"), each(1, 16))
  with_server(() => {
    team = new_team()
    _ = team.add_episode("Monsoon", [])
    team.add_many_districts()
    readers = List.filled_by(people, n => join("reader {n}", "mapper"))
    crowd = List.filled_by(16, n => readers[n % people])
    set_peer("sql", :slow(20ms))
    usual = time_to(201, () => team.record(1, "2024-06-01", "intact"))
    expect time_in_crowd(crowd, path, 201, () => team.record(1, "2024-06-01", "intact"))
      <= usual * 2
  })
}

test "one person's many reads don't keep another's waiting" {
  set_time_limit(5m)
  path = each("/report", "/slides", "/contradictions")
  with_server(() => {
    team = new_team()
    team.add_many_districts()
    set_peer("sql", :slow(20ms))
    usual = time_to(200, () => team.mapper.get(path))
    crowd = List.filled(16, team.reviewer)
    expect time_in_crowd(crowd, path, 200, () => team.mapper.get(path)) <= usual + 100ms
  })
}

test "a read whose turn doesn't come in a minute gets 429, and works when it's tried again" {
  set_time_limit(5m)
  with_server(() => {
    team = new_team()
    team.add_many_districts()
    patient = team.reviewer.with_timeout(3m)
    set_peer("sql", :slow(600ms))
    expect tasks.map_index(3, _ => patient.get("/report").status()).sorted() == [200, 200, 429]
    expect patient.get("/report").status() == 200
  })
}
