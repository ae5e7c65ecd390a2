// Small lines for the tests to share.

import ./layout { Bath, Chemistry, Layout, Millis, Place, Robot }
import ./line { Line }
import ./rack { Move, Rack, RackId, Stage, Step }

pub const acid: Chemistry = 1
pub const etch: Chemistry = 2

// Returns a line whose places are 10 ms apart for the empty robot. A carry takes 20 ms for each
// place, and 10 ms to lift and lower.
pub fn row(chemistries: [Chemistry]) -> Layout {
  var baths = List<Bath>()
  for i, chemistry in chemistries { baths.push(Bath { chemistry, position: u32(10 * (i + 1)) }) }

  Layout {
    entry: 0,
    exit: u32(10 * (baths.size + 1)),
    baths,
    robot: Robot { empty_speed: 1000, loaded_speed: 500, lift_time: 6, lower_time: 4 },
    rescue_rinse: 50,
  }
}

pub fn step(chemistry: Chemistry, min_soak: Millis, max_soak: Millis) -> Step {
  Step { chemistry, min_soak, max_soak }
}

// Returns a move that takes as long as the layout says.
pub fn move(line: Line, rack: RackId, from: Place, to: Place, stage: Stage, lift_at: Int) -> Move {
  Move { rack, from, to, stage, lift_at, down_at: lift_at + line.layout.carry_time(from, to) }
}

// Puts a new rack in a bath, for the first step of its recipe, with no time passing.
pub fn put(edit line: Line, id: RackId, recipe: [Step], bath: Size, due: Int = 0) {
  entering = move(line, id, :entry, :bath(bath), :step(0), line.now + 1000)
  line.start_trip(entering, Rack { id, recipe, since: line.now, due })
  _ = line.finish_trip(line.now)
}
