// A slow, plain model of the inventory, written from SPEC.md and NOTES.md. It calls none of the
// server's code, and works by trying each day in turn. Days are numbered from 1 July 2024.

pub type Day = Int where 1 <= it <= 8
pub type Sight = intact | failed | moved | obscured

pub data Seen { slope: Int, day: Int, sight: Sight, is_accepted: Bool }
pub data Happening { id: Int, district: Int, days: List<Int> }

// `districts` has each slope's district.
pub data Model { districts: List<Int>, seen: List<Seen> = [], events: List<Happening> = [] }

// Day 0 stands for all the time before the first.
const all_days: List<Int> = [0, 1, 2, 3, 4, 5, 6, 7, 8]

fn Model.saw(self, slope: Int, sights: [Sight], day: Int) -> Bool {
  @seen.any(
    one => one.is_accepted and one.slope == slope and one.day == day and sights.has(one.sight)
  )
}

fn Model.saw_scar(self, slope: Int, day: Int) -> Bool { @saw(slope, [:failed, :moved], day) }

pub fn Model.is_slide(self, slope: Int) -> Bool { all_days.any(day => @saw_scar(slope, day)) }

pub fn Model.is_contradicted(self, slope: Int) -> Bool {
  all_days.any(day => {
    @saw_scar(slope, day) and all_days.any(later => later >= day and @saw(slope, [:intact], later))
  })
}

// The days on which something may have moved, and the ids of the events that may have caused it.
pub data Movement { days: List<Int>, events: List<Int> }

pub fn Movement.verdict(self) -> Str {
  if @days.has(0) { return "undated" }
  match @events.size {
    0 => "unexplained"
    1 => "assigned"
    else => "ambiguous"
  }
}

fn Model.movement(self, slope: Int, days: [Int]) -> Movement {
  events = @events.filter(event => {
    event.district == @districts[slope] and days.any(day => event.days.has(day))
  })

  Movement { days: copy days, events: events.map(event => event.id) }
}

// This has one movement at most.
pub fn Model.first_failures(self, slope: Int) -> List<Movement> {
  if not @is_slide(slope) or @is_contradicted(slope) { return [] }
  days = all_days.filter(day => all_days.all(other => {
    not (other > day and @saw(slope, [:intact], other))
      and not (other < day and @saw_scar(slope, other))
  }))

  [@movement(slope, days)]
}

pub fn Model.renewed_movements(self, slope: Int) -> List<Movement> {
  if @is_contradicted(slope) { return [] }
  var movements = List<Movement>()
  for day in all_days.filter(day => @saw(slope, [:moved], day)) {
    before = all_days.filter(other => other < day and @saw_scar(slope, other)).last() else continue
    movements.push(@movement(slope, all_days.filter(other => before <= other <= day)))
  }

  movements
}
