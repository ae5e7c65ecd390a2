// Decides when a bath is handed over for its chemistry to be changed, and keeps water for rescues.

import ../line/change_rules { has_water_to_admit, is_ready }
import ../line/layout { water }
import ../line/line { Line }
import ../line/rack { Move }

// Returns the first bath that can be handed over now. The robot has to be idle.
pub fn next_to_hand_over(line: Line, planned: [Move]) -> Size? {
  claim if result is some(bath) { is_ready(line, line.fills, line.racks, planned, bath) }
  claim every bath in 0..(result else line.fills.size) {
    not is_ready(line, line.fills, line.racks, planned, bath)
  }

  for bath, fill in line.fills {
    if fill.is_handed_over or not fill.is_due(line.now) { continue }
    if line.racks.any(rack => rack.place == :bath(bath)) { continue }
    if planned.any(move => move.from == :bath(bath) or move.to == :bath(bath)) { continue }
    if line.racks.is_empty() or not is_last_water(line, bath) { return bath }
  }

  none
}

fn is_last_water(line: Line, bath: Size) -> Bool {
  for other in 0..line.fills.size {
    if line.offers(:bath(other), water) != (other == bath) { return false }
  }

  true
}

// Returns whether some water works, but all of that is due or handed over.
pub fn is_short_of_water(line: Line) -> Bool {
  claim result == not has_water_to_admit(line)

  var has_water = false
  for bath, fill in line.fills {
    if not line.is_working[bath] or not line.layout.is_water(:bath(bath)) { continue }
    if not fill.is_handed_over and not fill.is_due(line.now) { return false }
    has_water = true
  }

  has_water
}

// Returns the soonest asked time that lies ahead.
pub fn next_asked_time(line: Line) -> Int? {
  claim if result is some(time) { time > line.now }
  claim every fill in line.fills {
    if fill.asked_time is some(time) and time > line.now {
      result is some(soonest) and soonest <= time
    }
  }

  var soonest: Int? = none
  for fill in line.fills {
    if fill.asked_time is some(time) and time > line.now { soonest = min(time, soonest else time) }
  }

  soonest
}
