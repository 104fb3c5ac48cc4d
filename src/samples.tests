// Dates in July 2024, for the tests of the modules that need no server.
import time { Date }
import ./attribution { Period }
import ./dating { Dating, Slide, Window }

pub fn july(day: Int) -> Date { Date.of(2024, 7, day) else panic("July has that day") }

pub fn during(first: Int, last: Int) -> Period {
  Period { first_day: july(first), last_day: july(last) }
}

pub fn between(earliest: Int, latest: Int) -> Window {
  Window { earliest: july(earliest), latest: july(latest) }
}

pub const mid_july = between(10, 20)
pub const old_scar = Window { earliest: none, latest: july(20) }

pub fn slide(first_failure: Window, renewed_movements: List<Window> = []) -> Dating {
  :slide(Slide { first_failure, renewed_movements })
}
