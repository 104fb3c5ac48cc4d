// A slow, plain model of the inventory, written from SPEC.md, README.md and NOTES.md. It calls none
// of the server's code, and works by trying each day in turn. Days are numbered from 1 July 2024.
import json { Json }

pub type Day = Int where 1 <= it <= 8

pub type Sight =
  | intact
  | failed
  | obscured
  | fresh(days: Day)  // It has fresh movement, and was compared with the day that many before.
  | older_fresh  // It has fresh movement, but an older build stored it with no `compared_with`.

pub data Seen { slope: Int, day: Int, sight: Sight, is_accepted: Bool }
pub data Happening { id: Int, district: Int, name: Text, days: List<Int> }
pub data Episode is Json { id: Int, name: Text, event_ids: List<Int> }

// `districts` has each slope's district. Slopes and districts are numbered from 0, and their ids
// from 1.
pub data Model {
  districts: List<Int>,
  seen: List<Seen> = [],
  events: List<Happening> = [],
  episodes: List<Episode> = [],
}

// Day 0 stands for all the time before the first.
const all_days: List<Int> = [0, 1, 2, 3, 4, 5, 6, 7, 8]

pub data Span { from: Day? = none, to: Day? = none }

fn Span.has_any(self, days: [Int]) -> Bool {
  days.any(day => day >= (@from else 0) and day <= (@to else 8))
}

fn Model.sights(self, slope: Int, day: Int) -> List<Sight> {
  @seen
    .filter(one => one.is_accepted and one.slope == slope and one.day == day)
    .map(one => one.sight)
}

fn Model.saw_intact(self, slope: Int, day: Int) -> Bool { @sights(slope, day).has(:intact) }

fn Model.saw_scar(self, slope: Int, day: Int) -> Bool {
  @sights(slope, day).any(sight => sight is :failed | :fresh(_) | :older_fresh)
}

fn Model.is_slide(self, slope: Int) -> Bool { all_days.any(day => @saw_scar(slope, day)) }

fn Model.is_contradicted(self, slope: Int) -> Bool {
  all_days.any(day => {
    @saw_scar(slope, day) and all_days.any(later => later >= day and @saw_intact(slope, later))
  })
}

// The days on which something may have moved, and the events that may have caused it.
pub data Movement { days: List<Int>, events: List<Happening> }

fn Movement.verdict(self) -> Str {
  if @days.has(0) { return "undated" }
  match @events.size {
    0 => "unexplained"
    1 => "assigned"
    else => "ambiguous"
  }
}

fn Movement.is_within(self, event: Happening) -> Bool { @days.all(day => event.days.has(day)) }

// The movement's days that are in one or another of the episode's events.
fn Movement.days_in(self, episode: Episode) -> List<Int> {
  own = @events.filter(event => episode.event_ids.has(event.id))
  @days.filter(day => own.any(event => event.days.has(day)))
}

fn Movement.counts_for(self, episode: Episode, count: Str) -> Bool {
  inside = @days_in(episode).size
  match count {
    "certain" => inside == @days.size
    "possible" => 0 < inside < @days.size
    else => @is_assigned_to(episode)
  }
}

fn Movement.is_assigned_to(self, episode: Episode) -> Bool {
  not @days.has(0)
    and not @days_in(episode).is_empty()
    and @events.all(event => episode.event_ids.has(event.id))
}

// In order of date. With no district, these are all of them.
fn Model.events_in(self, district: Int?) -> List<Happening> {
  @events
    .filter(event => event.district == (district else event.district))
    .sorted_by(event => (event.days[0], event.id))
}

fn Model.slopes_in(self, district: Int?) -> List<Int> {
  List
    .filled_by(@districts.size, slope => slope)
    .filter(slope => @districts[slope] == (district else @districts[slope]))
}

fn Model.movement(self, slope: Int, days: [Int]) -> Movement {
  events = @events_in(@districts[slope]).filter(event => days.any(day => event.days.has(day)))
  Movement { days: copy days, events }
}

// This has one movement at most.
fn Model.first_failures(self, slope: Int) -> List<Movement> {
  if not @is_slide(slope) or @is_contradicted(slope) { return [] }
  days = all_days.filter(day => all_days.all(other => {
    not (other > day and @saw_intact(slope, other))
      and not (other < day and @saw_scar(slope, other))
  }))

  [@movement(slope, days)]
}

fn Model.slides_in(self, district: Int?, span: Span) -> List<Int> {
  @slopes_in(district).filter(slope => {
    @is_contradicted(slope) or @first_failures(slope).any(one => span.has_any(one.days))
  })
}

// The day on which a fresh view's range begins.
fn Model.range_start(self, slope: Int, day: Int, sight: Sight) -> Int? {
  scars = all_days.filter(other => @saw_scar(slope, other))
  match sight {
    :fresh(days) => {
      compared_with = day - days
      last_scar = try scars.filter(scar => scar <= compared_with).max()
      sights = @sights(slope, compared_with)
      is_hidden = not sights.is_empty() and sights.all(one => one == :obscured)
      if is_hidden { last_scar } else { compared_with }
    }
    :older_fresh => scars.filter(scar => scar < day).max()
    else => none
  }
}

pub fn Model.renewed_movements(self, slope: Int) -> List<Movement> {
  if @is_contradicted(slope) { return [] }
  var movements = List<Movement>()
  for day in all_days {
    start =
      @sights(slope, day).filter_map(sight => @range_start(slope, day, sight)).max() else continue
    if movements.any(counted => counted.days.any(other => other > start)) { continue }
    movements.push(@movement(slope, all_days.filter(other => start <= other <= day)))
  }

  movements
}

// ## What the server should reply

// A view may be compared with a day at the end of June.
pub fn july(day: Int) -> Text {
  if day < 1 { "2024-06-{30 + day}" } else { "2024-07-{day.zero_pad(2)}" }
}

fn first_of(days: [Int]) -> Text { july(days[0]) }
fn last_of(days: [Int]) -> Text { july(days[days.size - 1]) }

data Counts is Json { certain: Int, possible: Int, assigned: Int }
data Verdicts is Json { assigned: Int, ambiguous: Int, unexplained: Int, undated: Int }

// A finding adds `coincided` to an event, and the report adds the counts.
data EventReply is Json {
  id: Int,
  district_id: Int,
  kind: Text,
  name: Text,
  first_day: Text,
  last_day: Text,
  coincided: Text? = none,
  first_failures: Counts? = none,
  renewed_movements: Counts? = none,
}

fn Happening.reply(self) -> EventReply {
  EventReply {
    id: @id,
    district_id: @district + 1,
    kind: if @days.size == 1 { "earthquake" } else { "storm" },
    name: @name,
    first_day: first_of(@days),
    last_day: last_of(@days),
  }
}

data MovementReply {
  earliest: Text?,
  latest: Text,
  verdict: Text,
  assigned_event_id: Int?,
  assigned_episode_ids: List<Int>,
  events: List<EventReply>,
}

MovementReply is Json { writes_null = true }

fn Movement.reply(self, episodes: [Episode]) -> MovementReply {
  MovementReply {
    earliest: if @days.has(0) { none } else { first_of(@days) },
    latest: last_of(@days),
    verdict: @verdict(),
    assigned_event_id: if @verdict() == "assigned" { @events[0].id } else { none },
    assigned_episode_ids: episodes.filter(one => @is_assigned_to(one)).map(one => one.id).sorted(),
    events: @events.map(event => EventReply {
      ..event.reply(),
      coincided: if @is_within(event) { "certain" } else { "possible" },
    }),
  }
}

data Clash { first_seen_failed: Text, last_seen_intact: Text }
data Slide { first_failure: MovementReply, renewed_movements: List<MovementReply> }
type Finding = no_slide | contradicted(Clash) | slide(Slide)
Finding is Json { tag = :member("type") }

fn Model.finding(self, slope: Int) -> Finding {
  if @is_contradicted(slope) {
    return :contradicted(Clash {
      first_seen_failed: first_of(all_days.filter(day => @saw_scar(slope, day))),
      last_seen_intact: last_of(all_days.filter(day => @saw_intact(slope, day))),
    })
  }

  first_failure = @first_failures(slope).first() else return :no_slide
  :slide(Slide {
    first_failure: first_failure.reply(@episodes),
    renewed_movements: @renewed_movements(slope).map(movement => movement.reply(@episodes)),
  })
}

data SlopeReply is Json {
  id: Int,
  district_id: Int,
  name: Text,
  latitude: F64 = 28.2,
  longitude: F64 = 84.75,
  finding: Finding? = none,
}

fn Model.slope(self, slope: Int) -> SlopeReply {
  SlopeReply { id: slope + 1, district_id: @districts[slope] + 1, name: "Slope {slope}" }
}

fn Model.examined(self, slope: Int) -> SlopeReply {
  SlopeReply { ..@slope(slope), finding: @finding(slope) }
}

fn count_verdicts(movements: [Movement]) -> Verdicts {
  Verdicts {
    assigned: movements.count(one => one.verdict() == "assigned"),
    ambiguous: movements.count(one => one.verdict() == "ambiguous"),
    unexplained: movements.count(one => one.verdict() == "unexplained"),
    undated: movements.count(one => one.verdict() == "undated"),
  }
}

fn count_for(event: Happening, movements: [Movement]) -> Counts {
  fitting = movements.filter(one => one.events.has(event))
  Counts {
    certain: fitting.count(one => one.is_within(event)),
    possible: fitting.count(one => not one.is_within(event)),
    assigned: fitting.count(one => one.verdict() == "assigned"),
  }
}

fn count_for_episode(episode: Episode, movements: [Movement]) -> Counts {
  Counts {
    certain: movements.count(one => one.counts_for(episode, "certain")),
    possible: movements.count(one => one.counts_for(episode, "possible")),
    assigned: movements.count(one => one.counts_for(episode, "assigned")),
  }
}

data EpisodeLine is Json { id: Int, name: Text, first_failures: Counts, renewed_movements: Counts }

data Report is Json {
  slides: Int,
  contradicted: Int,
  first_failures: Verdicts,
  renewed_movements: Verdicts,
  events: List<EventReply>,
  episodes: List<EpisodeLine>,
}

fn Model.report(self, district: Int?, span: Span) -> Report {
  slopes = @slopes_in(district)
  first_failures =
    slopes.flat_map(slope => @first_failures(slope)).filter(one => span.has_any(one.days))
  renewed_movements =
    slopes.flat_map(slope => @renewed_movements(slope)).filter(one => span.has_any(one.days))
  events = @events_in(district).filter(event => span.has_any(event.days))
  episodes = @episodes.filter(episode => {
    (district is none and span == Span {}) or events.any(event => episode.event_ids.has(event.id))
  })

  Report {
    slides: @slides_in(district, span).size,
    contradicted: slopes.count(slope => @is_contradicted(slope)),
    first_failures: count_verdicts(first_failures),
    renewed_movements: count_verdicts(renewed_movements),
    events: events.sorted_by(event => event.district).map(event => EventReply {
      ..event.reply(),
      first_failures: count_for(event, first_failures),
      renewed_movements: count_for(event, renewed_movements),
    }),
    episodes: episodes.map(episode => EpisodeLine {
      id: episode.id,
      name: episode.name,
      first_failures: count_for_episode(episode, first_failures),
      renewed_movements: count_for_episode(episode, renewed_movements),
    }),
  }
}

fn page<T: Json>(items: List<T>) -> Text { json.object().put("items", items).finish() }

fn Model.slides_behind(self, episode: Episode, counts: [Str], slides: [Int]) -> Text {
  listed = slides.filter(slope => {
    @first_failures(slope).any(one => counts.any(count => one.counts_for(episode, count)))
  })

  page(listed.map(slope => @examined(slope)))
}

fn query(district: Int?, span: Span = Span {}) -> Text {
  var parts = List<Text>()
  if district is some(one) { parts.push("district_id={one + 1}") }
  if span.from is some(day) { parts.push("from={july(day)}") }
  if span.to is some(day) { parts.push("to={july(day)}") }
  if parts.is_empty() { "" } else { "?{parts.join("&")}" }
}

const district_filters: List<Int?> = [none, 0, 1]

// The body of the reply to each request that takes a span, by its path.
pub fn Model.replies_for(self, span: Span) -> Map<Text, Text> {
  var bodies = Map<Text, Text>()
  for district in district_filters {
    (asked, slides) = (query(district, span), @slides_in(district, span))
    bodies["/slides{asked}"] = page(slides.map(slope => @examined(slope)))
    bodies["/report{asked}"] = json.encode(@report(district, span))
    for episode in @episodes {
      path = "/slides{asked}{if asked.is_empty() { "?" } else { "&" }}episode_id={episode.id}"
      bodies[path] = @slides_behind(episode, ["certain", "possible"], slides)
      for count in ["certain", "possible", "assigned"] {
        bodies["{path}&counted={count}"] = @slides_behind(episode, [count], slides)
      }
    }
  }

  bodies
}

pub const fourth_and_fifth = Span { from: 4, to: 5 }

// The body of the reply to each request that shows a slope, an event, an episode or a count, by its
// path. Those that take a span are there both with this one and with none.
pub fn Model.replies(self, span: Span = fourth_and_fifth) -> Map<Text, Text> {
  var bodies = @replies_for(Span {})
  for path, body in @replies_for(span) { bodies[path] = body }
  for slope in @slopes_in(none) {
    bodies["/slopes/{slope + 1}"] = json.encode(@examined(slope))
  }

  bodies["/episodes"] = page(@episodes)
  for district in district_filters {
    (asked, slopes) = (query(district), @slopes_in(district))
    contradicted = slopes.filter(slope => @is_contradicted(slope))
    bodies["/slopes{asked}"] = page(slopes.map(slope => @slope(slope)))
    bodies["/events{asked}"] = page(@events_in(district).map(event => event.reply()))
    bodies["/contradictions{asked}"] = page(contradicted.map(slope => @examined(slope)))
  }

  bodies
}
