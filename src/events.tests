// A district that has a storm in each of the periods, and no episodes.
pub fn timeline_of(periods: [Period]) -> Timeline {
  events = List.filled_by(periods.size, at => Event {
    id: Id<Events>(at + 1),
    district_id: 1,
    kind: :storm,
    name: "Storm",
    first_day: periods[at].first_day,
    last_day: periods[at].last_day,
  })

  Timeline { district_id: 1, events, periods: copy periods, episodes: Map() }
}
