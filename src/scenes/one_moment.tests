// Reading while others write.
import tasks
import server/scenarios { set_peer }
import ../main { with_server }
import ../model { Model }
import ./actions { Action, act, start_busy_model }
import ./team { new_team, round_trip }

with main

// A reply is made from several statements, which all have to see the same moment. This slows the
// database, and makes each change a little later in each round, so that it commits in every gap
// between those statements. Each change has to undo the one before it.
fn expect_one_moment(path: Str, changes: [Action]) {
  with_server(() => {
    team = new_team()
    var model = start_busy_model(team)
    set_peer("sql", :slow(round_trip))

    head_start = round_trip * 8
    var lag = 0s, is_too_late = false
    while not is_too_late {
      for change in changes {
        (before, began) = (model.replies()[path], Clock.now())
        (_, (shown, read_by)) = tasks.all(
          () => {
            _ = tasks.sleep(lag)
            act(team, change, edit model)
          },
          () => {
            _ = tasks.sleep(head_start)
            (team.mapper.get(path).body, Clock.now())
          },
        )

        after = model.replies()[path]
        expect after != before
        is_too_late = began + lag > read_by
        if lag == 0s {
          expect shown == after
        } else if is_too_late {
          expect shown == before
        } else {
          expect shown == before or shown == after
        }
      }

      lag += round_trip / 2
    }
  })
}

test "a reply shows one moment, whenever a slope is moved to another district" {
  expect_one_moment("/report", [:move_slope(0), :move_slope(0)])
}

test "a reply shows one moment, whenever an event is moved to another district" {
  expect_one_moment(each("/report", "/slides", "/slides?episode_id=1"), [
    :correct_event(0, 1, 3, 4),
    :correct_event(0, 0, 3, 4),
  ])
}

test "a reply shows one moment, whenever an episode is renamed and loses or gains its event" {
  expect_one_moment(each("/report", "/slides", "/slides?episode_id=1"), [
    :replace_episode(0, 1),
    :replace_episode(0, 0),
  ])
}

test "a reply shows one moment, whenever a slope's only failed view is rejected or accepted" {
  span = "?from=2024-07-04&to=2024-07-05"
  expect_one_moment(
    each("/report", "/slides", "/contradictions", "/report{span}", "/slides{span}"),
    [:reverse_review(4), :reverse_review(4)],
  )
}

// Takes each of four parts from the model before or after, by the bits of `choice`.
fn mix(before: Model, after: Model, choice: Int) -> Model {
  sides = List.filled_by(4, bit => if ((choice >> bit) & 1) == 1 { after } else { before })
  Model {
    districts: [sides[0].districts[0], before.districts[1], sides[1].districts[2]],
    seen: sides[2].seen,
    events: sides[3].events,
    episodes: before.episodes,
  }
}

test "the report shows one moment while four reviewers act at once, and none of their work is lost" {
  with_server(() => {
    team = new_team()
    before = start_busy_model(team)
    changes: List<Action> = [
      :move_slope(0),
      :move_slope(2),
      :reverse_review(1),
      :correct_event(0, 1, 2, 6),
    ]
    (changed, shown) = simulate(
      only: [],
      () => tasks.all(
        () => tasks.map(changes, change => {
          var model = copy before
          act(team, change, edit model)
          model
        }),
        () => team.mapper.get("/report").body,
      ),
    )

    after = Model {
      ..copy before,
      districts: [1, 0, 0],
      seen: changed[2].seen,
      events: changed[3].events,
    }

    possible = List.filled_by(16, choice => mix(before, after, choice).replies()["/report"])
    expect possible.has(shown)
    expect team.mapper.get("/report").body == after.replies()["/report"]
  })
}
