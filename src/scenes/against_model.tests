// Compares the server's whole replies with the plain model's.
import json
import server/scenarios { TestClient }
import ../main { with_server }
import ../model { Day, Span, fourth_and_fifth }
import ./actions { Action, act, start_busy_model, start_model }
import ./team { new_team }

with main

type Actions = List<Action> where it.size <= 16

fn expect_agreement(client: TestClient, replies: Map<Text, Text>) {
  for path, body in replies { expect (path, client.get(path).body) == (path, body) }
}

fn expect_agreement_throughout(actions: [Action], span: Span = fourth_and_fifth) {
  with_server(() => {
    team = new_team()
    var model = start_model(team)
    for action in actions {
      act(team, action, edit model)
      expect_agreement(team.mapper, model.replies(span))
    }
  })
}

test "the server agrees with a plain model after every step" (
  actions: Actions,
  one: Day?,
  other: Day?,
) {
  set_time_limit(5m)
  is_backward = one is some(from) and other is some(to) and to < from
  span = if is_backward { Span { from: other, to: one } } else { Span { from: one, to: other } }
  expect_agreement_throughout(actions, span)
}

// Generated histories are too short to pile these up, and a quick run tries few of them.
test "the server agrees with a plain model as events are corrected and slopes are moved" {
  expect_agreement_throughout([
    :see_slide(0, 2, 4),
    :see_slide(2, 2, 4),
    :see(1, 3, :failed),  // an old scar
    :see(0, 6, :older_fresh),
    :see(0, 8, :older_fresh),
    :see(2, 7, :older_fresh),
    :see(0, 3, :obscured),
    :add_event(0, 7, 8),
    :add_event(1, 1, 7),
    :add_event(0, 2, 4),         // It's entered later, but comes first.
    :add_event(0, 2, 2),         // It begins on the same day.
    :correct_event(3, 0, 1, 1),  // The first failure is assigned again,
    :correct_event(2, 0, 3, 4),  // is no longer certain,
    :correct_event(2, 1, 3, 4),  // and loses its event to the other district.
    :move_slope(0),
    :move_slope(2),
    :delete_event(1),
    :restart,
  ])
}

test "the server agrees with a plain model as contradictions come and go" {
  expect_agreement_throughout([
    :leave_pending(1, 4, :failed),
    :see(1, 5, :intact),
    :see(1, 2, :obscured),
    :add_event(0, 1, 8),
    :see_slide(0, 1, 3),
    :see(0, 6, :older_fresh),
    :leave_pending(0, 7, :intact),
    :see(0, 4, :intact),  // between two failed views
    :see_slide(2, 5, 5),  // on the same day
    :see(2, 6, :obscured),
    :reverse_review(0),
    :reverse_review(6),  // Slope 0's later intact view is accepted,
    :reverse_review(4),  // and its first failed view is rejected.
    :move_slope(1),
    :reverse_review(6),  // That settles it.
    :reverse_review(8),  // Slope 2 is left as an old scar,
    :reverse_review(9),  // and then as no slide.
  ])
}

test "the server agrees with a plain model as views are entered late" {
  expect_agreement_throughout([
    :add_event(0, 3, 3),
    :add_event(0, 7, 7),
    :see(0, 1, :intact),
    :see(0, 8, :fresh(4)),  // It shows the first failure,
    :see(0, 6, :failed),
    :see(0, 2, :failed),    // until there's a scar on or before the 4th.
    :see(0, 5, :fresh(3)),  // This may be the same movement,
    :see(0, 4, :failed),
    :see(0, 8, :fresh(3)),     // and this shows that there were two.
    :see(0, 8, :older_fresh),  // An older build's view begins later still.
    :reverse_review(2),
    :reverse_review(4),
    :restart,
  ])
}

test "the server agrees with a plain model as the day that was compared with is seen or hidden" {
  expect_agreement_throughout([
    :add_event(0, 3, 3),
    :see_slide(0, 1, 2),
    :see(0, 8, :fresh(3)),
    :see(1, 5, :obscured),  // Another slope's cloud changes nothing,
    :see(0, 4, :obscured),  // nor does another day's,
    :leave_pending(0, 5, :obscured),
    :reverse_review(5),  // nor that day's, until it's accepted.
    :leave_pending(0, 5, :failed),
    :reverse_review(6),
    :reverse_review(6),
    :see(0, 8, :fresh(2)),
  ])
}

test "the server agrees with a plain model as episodes gain and lose events" {
  expect_agreement_throughout([
    :add_episode(0),  // It has no events.
    :see_slide(0, 2, 5),
    :see(0, 8, :fresh(3)),
    :see(1, 4, :failed),  // an old scar
    :see_slide(2, 3, 4),
    :add_event(0, 4, 5),
    :add_event(0, 1, 2),
    :add_event(1, 3, 3),
    :add_episode(0),              // It leaves a gap on the 3rd, but for the other district,
    :correct_event(2, 0, 3, 3),   // until that event is moved.
    :add_event(0, 1, 8),          // This takes away its assignments,
    :replace_episode(0, 0b0100),  // and has shorter events inside it.
    :replace_episode(1, 0),
    :see(1, 1, :intact),
    :move_slope(2),
    :see(2, 5, :intact),  // a contradiction
    :delete_event(3),
    :move_slope(0),
    :delete_episode(0),
    :restart,
  ])
}

test "the server agrees with a plain model on every span" {
  set_time_limit(5m)
  with_server(() => {
    team = new_team()
    var model = start_model(team)
    actions: List<Action> = [
      :see_slide(0, 2, 4),
      :see(0, 6, :older_fresh),
      :see(0, 8, :older_fresh),
      :see(1, 3, :failed),  // an old scar
      :see(1, 7, :older_fresh),
      :see_slide(2, 5, 7),
      :add_event(0, 1, 2),
      :add_event(0, 4, 4),
      :add_event(0, 7, 8),
      :add_event(1, 5, 5),
      :add_episode(0b0110),  // It has a line for the 5th only by the other district's event.
      :add_episode(0b1000),
    ]

    for action in actions { act(team, action, edit model) }
    ends: List<Day?> = [none, 1, 2, 3, 4, 5, 6, 7, 8]
    for from in ends {
      for to in ends.filter(day => (from else 1) <= (day else 8)) {
        expect_agreement(team.mapper, model.replies_for(Span { from, to }))
      }
    }
  })
}

test "a list has the same items when it's read one at a time" {
  with_server(() => {
    team = new_team()
    var model = start_busy_model(team)
    actions: List<Action> = [
      :add_event(1, 3, 3),
      :add_event(0, 1, 8),
      :add_event(0, 3, 5),
      :see(2, 6, :intact),
      :add_episode(0),
    ]
    for action in actions { act(team, action, edit model) }

    for path, body in model.replies() {
      if not body.starts_with(`{"items":`) { continue }
      first = "{path}{if path.contains("?") { "&" } else { "?" }}limit=1"
      var page = team.mapper.get(first), items = List<Text>()
      loop {
        for i in 0..page.int_at("items.size") { items.push(page.json_at("items.{i}")) }
        next = json.parse(page.body).at("next").opt_text() else break
        expect page.int_at("items.size") == 1
        page = team.mapper.get("{first}&after={next}")
      }

      expect (path, "\{\"items\":[{items.join(",")}]\}") == (path, body)
    }
  })
}
