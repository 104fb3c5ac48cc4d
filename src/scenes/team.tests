// The people in a scene, the requests by which they enter things, and what they're shown.
import json
import server/db { Db }
import server/scenarios { Reply, TestClient, as_user }
import server/test_db
import ../main { admin_token }

// ## Callers

pub fn with_token(name: Str, token: Str) -> TestClient {
  as_user(name).with_header("authorization", "Bearer {token}")
}

pub fn admin() -> TestClient { with_token("admin", admin_token) }

pub fn post_account(client: TestClient, name: Str, role: Str) -> Reply {
  client.post("/accounts", json.object().put("name", name).put("role", role).finish())
}

pub fn join(name: Str, role: Str) -> TestClient {
  with_token(name, post_account(admin(), name, role).text_at("token"))
}

// A mapper and a reviewer, with a district to work in.
pub data Team { mapper: TestClient, reviewer: TestClient, district: Int }

pub fn new_team(name: Str = "Gorkha") -> Team {
  (mapper, reviewer) = (join("{name} mapper", "mapper"), join("{name} reviewer", "reviewer"))
  Team { mapper, reviewer, district: reviewer.post("/districts", named(name)).int_at("id") }
}

// ## Districts and slopes

pub fn named(name: Str) -> Text { json.object().put("name", name).finish() }

pub fn slope_body(district: Int, name: Str, latitude: F64 = 28.2) -> Text {
  json.object()
    .put("district_id", district)
    .put("name", name)
    .put("latitude", latitude)
    .put("longitude", 84.75)
    .finish()
}

pub fn Team.add_slope(self, name: Str) -> Int {
  @mapper.post("/slopes", slope_body(@district, name)).int_at("id")
}

// ## Observations

pub fn observation_body(
  slope: Int,
  seen_on: Str,
  state: Str,
  is_fresh: Bool = false,
  since: Str? = none,
) -> Text {
  json.object()
    .put("slope_id", slope)
    .put("seen_on", seen_on)
    .put("state", state)
    .put("fresh_movement", is_fresh)
    .put("compared_with", since)
    .put("source", "Sentinel-2")
    .finish()
}

pub fn Team.record(self, slope: Int, seen_on: Str, state: Str) -> Reply {
  @mapper.post("/observations", observation_body(slope, seen_on, state))
}

// Records a failed view with fresh movement, compared with the day `since`.
pub fn Team.record_fresh(self, slope: Int, seen_on: Str, since: Str?) -> Reply {
  @mapper.post("/observations", observation_body(slope, seen_on, "failed", is_fresh: true, since))
}

// Adds a fresh view that has no `compared_with`, as no route now will, and returns its id.
pub fn store_older_fresh(slope: Int, seen_on: Str) -> Int {
  with db.Pool = db.new_pool(), Db = test_db.of_scene() {
    db.execute_one<Int>("""
      insert into observation (slope_id, seen_on, state, fresh_movement, source, recorded_by)
      values ({slope}, {seen_on}::text::date, 'failed', true, '', 1) returning id
      """)
      else panic("an insert returns its row")
  }
}

pub fn review(
  client: TestClient,
  observation: Int,
  status: Str,
  note: Str? = none,
  overrule: Bool? = none,
) -> Reply {
  var body = json.object().put("status", status)
  if note is some(given) { body = body.put("note", given) }
  if overrule is some(asked) { body = body.put("overrule", asked) }
  client.put("/observations/{observation}/review", body.finish())
}

// Records an observation, has it accepted, and returns its id.
pub fn Team.see(self, slope: Int, seen_on: Str, state: Str) -> Int {
  review(@reviewer, @record(slope, seen_on, state).int_at("id"), "accepted").int_at("id")
}

pub fn Team.see_fresh(self, slope: Int, seen_on: Str, since: Str) -> Int {
  review(@reviewer, @record_fresh(slope, seen_on, since).int_at("id"), "accepted").int_at("id")
}

pub fn Team.add_slide(self, name: Str, intact_on: Str, failed_on: Str) -> Int {
  slope = @add_slope(name)
  _ = @see(slope, intact_on, "intact")
  _ = @see(slope, failed_on, "failed")
  slope
}

// ## Events and episodes

pub fn event_body(district: Int, name: Str, first_day: Str, last_day: Str) -> Text {
  json.object()
    .put("district_id", district)
    .put("kind", if first_day == last_day { "earthquake" } else { "storm" })
    .put("name", name)
    .put("first_day", first_day)
    .put("last_day", last_day)
    .finish()
}

pub fn Team.add_event(self, name: Str, first_day: Str, last_day: Str) -> Reply {
  @reviewer.post("/events", event_body(@district, name, first_day, last_day))
}

pub fn episode_body(name: Str, event_ids: List<Int>) -> Text {
  json.object().put("name", name).put("event_ids", event_ids).finish()
}

pub fn Team.add_episode(self, name: Str, event_ids: List<Int>) -> Reply {
  @reviewer.post("/episodes", episode_body(name, event_ids))
}

pub fn Team.put_episode(self, id: Int, name: Str, event_ids: List<Int>) -> Reply {
  @reviewer.put("/episodes/{id}", episode_body(name, event_ids))
}

// ## Replies, in short forms to compare

// The status, and for a 400 the field that it blames.
pub fn outcome(reply: Reply) -> (Int, Text?) {
  (reply.status(), if reply.status() == 400 { reply.text_at("field") } else { none })
}

pub fn Team.first_failure(self, slope: Int, field: Str) -> Text {
  @mapper.get("/slopes/{slope}").json_at("finding.first_failure.{field}")
}

// Such as "2024-05-01 to 2024-08-01: July", with the verdict if no event is assigned.
fn describe(shown: Reply, movement: Str) -> Text {
  verdict = shown.text_at("{movement}.verdict")
  cause = if verdict == "assigned" { shown.text_at("{movement}.events.0.name") } else { verdict }
  "{shown.text_at("{movement}.earliest")} to {shown.text_at("{movement}.latest")}: {cause}"
}

pub fn Team.failure(self, slope: Int) -> Text {
  describe(@mapper.get("/slopes/{slope}"), "finding.first_failure")
}

pub fn Team.renewals(self, slope: Int) -> List<Text> {
  (shown, list) = (@mapper.get("/slopes/{slope}"), "finding.renewed_movements")
  List.filled_by(shown.int_at("{list}.size"), i => describe(shown, "{list}.{i}"))
}

// Such as ["A B", "D"], with the names on each page.
pub fn Team.slide_pages(self, query: Str) -> List<Text> {
  var pages = List<Text>(), after = ""
  loop {
    page = @mapper.get("/slides?{query}&after={after}")
    names = List.filled_by(page.int_at("items.size"), i => page.text_at("items.{i}.name"))
    pages.push(names.join(" "))
    after = json.parse(page.body).at("next").opt_text() else return pages
  }
}

// Such as "4 1, 2 0 1 0, 1 0 0 0", for the slides and the contradicted, and then how many first
// failures and renewed movements are assigned, ambiguous, unexplained and undated.
pub fn totals_of(shown: Reply) -> Text {
  verdicts = ["first_failures", "renewed_movements"].map(kind => {
    ["assigned", "ambiguous", "unexplained", "undated"]
      .map(verdict => shown.json_at("{kind}.{verdict}"))
      .join(" ")
  })

  "{shown.int_at("slides")} {shown.int_at("contradicted")}, {verdicts.join(", ")}"
}

// Such as "Earthquakes: 1 5 4, 0 1 1", for the first failures and then the renewed movements.
pub fn lines_of(shown: Reply, list: Str) -> List<Text> {
  List.filled_by(shown.int_at("{list}.size"), i => {
    counts = ["first_failures", "renewed_movements"].map(kind => {
      ["certain", "possible", "assigned"]
        .map(count => shown.json_at("{list}.{i}.{kind}.{count}"))
        .join(" ")
    })

    "{shown.text_at("{list}.{i}.name")}: {counts.join(", ")}"
  })
}

pub fn Team.episode_lines(self, query: Str = "") -> List<Text> {
  lines_of(@mapper.get("/report{query}"), "episodes")
}

// ## A slow database

// A test that slows the database to make requests overlap has each statement take this long.
pub const round_trip = 100ms
