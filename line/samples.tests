// Small lines for the tests to share.

import ./layout { Bath, Chemistry, Layout, Robot }

pub const acid: Chemistry = 1
pub const etch: Chemistry = 2

// Returns a line whose places are 10 ms apart for the empty robot. A carry takes 20 ms for each
// place, and 10 ms to lift and lower.
pub fn row(chemistries: [Chemistry]) -> Layout {
  var baths = List<Bath>()
  for i, chemistry in chemistries { baths.push(Bath { chemistry, position: u32(10 * (i + 1)) }) }

  Layout {
    entry: 0,
    exit: u32(10 * (baths.size + 1)),
    baths,
    robot: Robot { empty_speed: 1000, loaded_speed: 500, lift_time: 6, lower_time: 4 },
    rescue_rinse: 50,
  }
}
