// What the baths offer a new rack, leaving aside when the racks inside are moved.

import ../line/layout { Millis, Place }
import ../line/line { Line }
import ../line/rack { Move, Step }
import ./routes { Stay }
import ./search
import ./stock { Stock }

const no_limit = Int.max_value()

pub type Openings {
  // For each bath, the latest time for a new soak's lift, or none if it can't take another rack.
  last_lifts: List<Int?>,
  // The soonest time at which the robot could lift a rack from the entry.
  first_lift: Int,
  margin: Millis,
}

// The robot has to be idle.
pub fn Openings.new(line: Line, planned: [Move], margin: Millis) -> Openings {
  stock = Stock.new(line, planned)
  last_lifts: List<Int?> = List.filled_by(line.fills.size, bath => {
    fill = line.fills[bath]
    is_open = line.is_working[bath] and not fill.is_handed_over and stock.has_room(bath)
    if is_open { some(fill.asked_time else no_limit) } else { none }
  })

  first_lift = line.now + line.layout.travel_time(line.robot, :entry)
  Openings { last_lifts, first_lift, margin }
}

// Returns whether a rack could follow this recipe on an empty line, with no repair or refill.
pub fn Openings.suit(self, line: Line, recipe: [Step]) -> Bool {
  recipe.all(step => @has_bath_for(line, step)) and @deadlines(line, recipe) is not none
}

// Returns whether these might suit a recipe that the earlier ones didn't.
pub fn Openings.improve_on(self, earlier: Openings) -> Bool {
  for bath, last_lift in @last_lifts {
    time = last_lift else continue
    if not (earlier.last_lifts[bath] is some(was) and was >= time) { return true }
  }

  // Only a move that ends early can do this.
  @first_lift < earlier.first_lift and @has_limits()
}

// Returns the latest lift from each stay on a recipe's way that still lets it meet every asked
// time, or none if it's too late for that. With these, the search needn't try a way that only fails
// many steps later.
pub fn Openings.deadlines(self, line: Line, recipe: [Step]) -> List<(Stay, Int)>? {
  var deadlines = List<(Stay, Int)>()
  if not @has_limits() { return deadlines }

  // Where the rack could go next, and by when it would have to be set down there.
  var onward: List<(Place, Int)> = [(:exit, no_limit)]
  for index, step in reverse recipe {
    soak = step.min_soak + search.soak_margin(step, @margin)
    var here = List<(Place, Int)>()
    for (place, last_lift) in @baths_for(line, step) {
      lift_by = min(last_lift, try latest_lift(line, place, onward))
      if lift_by == no_limit {
        here.push((place, no_limit))
        continue
      }

      deadlines.push((Stay { place, stage: :step(index) }, lift_by))
      if lift_by - soak >= @first_lift { here.push((place, lift_by - soak)) }
    }

    onward = here
  }

  if (try latest_lift(line, :entry, onward)) < @first_lift { return none }
  deadlines
}

fn latest_lift(line: Line, from: Place, onward: [(Place, Int)]) -> Int? {
  var latest: Int? = none
  for (to, down_by) in onward {
    if down_by == no_limit { return no_limit }
    time = down_by - line.layout.carry_time(from, to)
    latest = max(time, latest else time)
  }

  latest
}

fn Openings.has_limits(self) -> Bool {
  @last_lifts.any(it => it is some(time) and time != no_limit)
}

fn Openings.has_bath_for(self, line: Line, step: Step) -> Bool {
  for bath, last_lift in @last_lifts {
    if last_lift is not none and line.layout.baths[bath].chemistry == step.chemistry { return true }
  }

  false
}

// Returns the open baths of a step's chemistry, with their last lifts.
fn Openings.baths_for(self, line: Line, step: Step) -> List<(Place, Int)> {
  var baths = List<(Place, Int)>()
  for bath, last_lift in @last_lifts {
    if line.layout.baths[bath].chemistry != step.chemistry { continue }
    if last_lift is some(time) { baths.push((:bath(bath), time)) }
  }

  baths
}
