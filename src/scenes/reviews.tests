// Accepting and rejecting observations, and overruling someone else's review.
import tasks
import server/scenarios { TestClient, anonymous, set_peer }
import ../main { with_server }
import ./team { Team, admin, join, new_team, observation_body, outcome, review, round_trip }

with main

test "an observation waits for a reviewer, who may change their mind" {
  with_server(() => {
    team = new_team()
    recorded = team.record(team.add_slope("Barpak"), "2024-07-01", "intact")
    id = recorded.int_at("id")
    expect recorded.text_at("status") == "pending" and recorded.int_at("recorded_by") == 2
    expect review(team.mapper, id, "accepted").status() == 403
    expect team.reviewer.get("/observations?status=pending").int_at("items.size") == 1

    expect review(team.reviewer, id, "accepted").int_at("reviewed_by") == 3
    expect team.reviewer.get("/observations?status=pending").int_at("items.size") == 0

    _ = review(team.reviewer, id, "rejected", note: "Shadow")
    listed = team.mapper.get("/observations?slope_id=1")
    expect listed.text_at("items.0.status") == "rejected"
    expect listed.text_at("items.0.review_note") == "Shadow"
    expect team.mapper.get("/observations?slope_id={team.add_slope("Laprak")}").json_at("items")
      == "[]"
    expect review(team.reviewer, id, "pending").status() == 400
    expect review(team.reviewer, 99, "accepted").status() == 404
  })
}

// Gives the scene a team whose reviewer is account 3, another who's account 4, and a pending view.
fn with_two_reviewers(scene: fn(Team, TestClient)) {
  with_server(() => {
    team = new_team()
    expect team.record(team.add_slope("Barpak"), "2024-07-01", "failed").int_at("id") == 1
    scene(team, join("bina", "reviewer"))
  })
}

fn Team.first_observation(self) -> Text { @mapper.get("/observations").json_at("items.0") }

test "someone else's review stands, unless it's overruled" {
  with_two_reviewers((team, bina) => {
    rejected = review(team.reviewer, 1, "rejected", note: "Wrong hillside")
    expect rejected.int_at("reviewed_by") == 3
      and rejected.text_at("review_note") == "Wrong hillside"
    expect review(bina, 1, "accepted").status() == 409
    expect review(bina, 1, "rejected").status() == 409
    expect review(bina, 1, "accepted", overrule: false).status() == 409
    expect review(admin(), 1, "accepted").status() == 409
    expect team.first_observation() == rejected.body

    expect review(bina, 1, "accepted", overrule: true).status() == 200
    expect review(bina, 1, "rejected").status() == 200
    expect review(team.reviewer, 1, "rejected").status() == 409
  })
}

test "a review's other refusals come first, and overrule lifts none of them" {
  overrule: Bool? = each(none, true)
  with_two_reviewers((team, bina) => {
    accepted = review(team.reviewer, 1, "accepted")
    expect review(anonymous(), 1, "rejected", overrule: overrule).status() == 401
    expect review(team.mapper, 1, "rejected", overrule: overrule).status() == 403
    expect outcome(review(bina, 1, "pending", overrule: overrule)) == (400, some("status"))
    expect review(bina, 99, "rejected", overrule: overrule).status() == 404
    expect outcome(bina.put("/observations/1/review", `{"status":"rejected","overrule":"no"}`))
      == (400, some("overrule"))
    expect team.first_observation() == accepted.body
  })
}

test "a review's note may be null" {
  with_two_reviewers((team, _) => {
    reply = team.reviewer.put("/observations/1/review", `{"status":"accepted","note":null}`)
    expect reply.status() == 200 and not reply.contains("review_note")
  })
}

test "a review outlasts its author's token, and overruling it drops its note" {
  with_server(() => {
    team = new_team()
    body = observation_body(team.add_slope("Barpak"), "2024-07-01", "failed")
    expect team.reviewer.post("/observations", body).int_at("id") == 1
    accepted = review(team.reviewer, 1, "accepted", note: "Seen on foot")
    expect accepted.status() == 200 and accepted.text_at("review_note") == "Seen on foot"
    expect accepted.int_at("recorded_by") == 3 and accepted.int_at("reviewed_by") == 3
    expect admin().delete("/accounts/3/token").status() == 204

    bina = join("bina", "reviewer")
    expect review(bina, 1, "rejected").status() == 409
    expect team.first_observation() == accepted.body
    expect team.mapper.get("/slopes/1").text_at("finding.type") == "slide"

    retrying = bina.with_header("idempotency-key", "k")
    rejected = review(retrying, 1, "rejected", overrule: true)
    expect rejected.status() == 200 and not team.first_observation().contains("review_note")
    expect team.mapper.get("/slopes/1").text_at("finding.type") == "no_slide"

    // A retry gets its first reply again, and doesn't overrule a review that has come since.
    latest = review(join("chandra", "reviewer"), 1, "accepted", overrule: true)
    expect (latest.text_at("status"), latest.int_at("reviewed_by")) == ("accepted", 5)
    repeat = review(retrying, 1, "rejected", overrule: true)
    expect (repeat.status(), repeat.body) == (200, rejected.body)
    expect team.first_observation() == latest.body
  })
}

test "when two reviewers decide at once, one is refused, and the other's review stands" {
  lag = round_trip / 2 * each(0..8)
  with_two_reviewers((team, bina) => {
    set_peer("sql", :slow(round_trip))
    (first, second) = tasks.all(
      () => review(team.reviewer, 1, "rejected", note: "Wrong hillside"),
      () => {
        _ = tasks.sleep(lag)
        review(bina, 1, "accepted")
      },
    )

    expect [first.status(), second.status()].sorted() == [200, 409]
    expect team.first_observation() == if first.status() == 200 { first.body } else { second.body }
  })
}

type ReviewerIndex = Int where 0 <= it <= 2
type ViewIndex = Int where 0 <= it <= 1
data Attempt { by: ReviewerIndex, view: ViewIndex, is_accepted: Bool, overrule: Bool? }
type Attempts = List<Attempt> where it.size <= 12

test "a review is replaced only by its own author, or by someone who asks to overrule it" (
  attempts: Attempts,
) {
  set_time_limit(5m)
  with_two_reviewers((team, bina) => {
    _ = team.record(1, "2024-07-02", "failed")
    (reviewers, account_ids) = ([admin(), team.reviewer, bina], [1, 3, 4])
    listed = team.mapper.get("/observations")
    var stored = List.filled_by(2, view => listed.json_at("items.{view}"))
    var authors: List<ReviewerIndex?> = [none, none]
    for n, one in attempts {
      status = if one.is_accepted { "accepted" } else { "rejected" }
      reply = review(reviewers[one.by], one.view + 1, status, "Note {n}", one.overrule)
      if (authors[one.view] else one.by) == one.by or one.overrule == some(true) {
        expect (reply.text_at("status"), reply.text_at("review_note"), reply.int_at("reviewed_by"))
          == (status, "Note {n}", account_ids[one.by])
        stored[one.view] = reply.body
        authors[one.view] = one.by
      } else {
        expect reply.status() == 409
      }

      expect team.mapper.get("/observations").json_at("items") == "[{stored.join(",")}]"
    }
  })
}
