// What a search is asked to do for one rack, and what a plan's moves do for it.

import ../line/line { Line }
import ../line/rack { Move, Rack, RackId, Stage }
import ./deadlines { Deadlines }
import ./routes { Care, Leg, Stay }
import ./stock { Stock }

// What's asked for one rack.
pub data Goal {
  rack: Rack,
  care: Care = :full,
  // Whether it may also be withdrawn from any rinse, once it would count as rinsed.
  may_cut_rinse: Bool = false,
  // The stages that its moves have to take it to, in order. If there are none, its care decides.
  stages: List<Stage> = [],
  deadlines: Deadlines = Deadlines.new(),
}

// Returns the soonest deadline that's sure to apply to the lift that ends a stay, whichever way the
// rack then goes. It gets to that stay by this many moves.
pub fn Goal.deadline_to_leave(self, stay: Stay, moves_made: Size) -> Int? {
  var soonest = @deadlines.get(:from(stay))
  if moves_made == 0 and @deadlines.get(:next) is some(time) {
    soonest = min(time, soonest else time)
  }

  if @stages.get(moves_made) is some(stage) and @deadlines.get(:to(stage)) is some(time) {
    soonest = min(time, soonest else time)
  }

  soonest
}

// Returns whether the soak that follows this many moves has to end inside its step's upper limit,
// with the margin to spare. A deadline for the next lift takes the place of that, since it may
// hold a rack to a time that was planned with less.
pub fn Goal.keeps_upper_limit(self, moves_made: Size) -> Bool {
  @care is not :salvage and (moves_made > 0 or @deadlines.get(:next) is none)
}

// Returns the ways on from a stay that this goal allows.
pub fn Goal.legs(self, line: Line, stay: Stay) -> List<Leg> {
  care = if @may_cut_rinse and stay.is_in_good_water(line) { Care.protect } else { @care }
  routes.legs(line, @rack, care, stay)
}

// Returns the steps still to come that this goal leaves the rack no way to miss.
pub fn Goal.sure_steps(self, line: Line) -> List<Size> {
  var steps = List<Size>(), stay = routes.present_stay(@rack)
  loop {
    legs = @legs(line, stay)
    if legs.any(leg => leg.is_diversion()) { return steps }
    :step(step) = legs[0].stage else return steps
    steps.push(step)
    stay = legs[0].stay()
  }
}

// Returns this goal with no more than the given care.
pub fn Goal.at_most(self, care: Care) -> Goal {
  Goal { ..self, care: if care.is_below(@care) { care } else { @care } }
}

// Returns the goal's care, unless that leads to a step for which the stock has no place left.
pub fn Goal.care_within(self, line: Line, stock: Stock) -> Care {
  if not line.has_lives() { return @care }
  step = stock.shortage(@rack, @sure_steps(line)) else return @care
  :short_of(step)
}

// Returns the most that these moves do for a rack. A search limit may have made a plan ask for less
// than it then got, and what it got mustn't be lost to a later search.
pub fn Goal.met_by(line: Line, rack: Rack, moves: [Move]) -> Goal {
  if rack.overstay_at(rack.next_lift_in(moves)) is not none { return Goal { rack, care: :salvage } }

  most = Goal { rack }.care_within(line, Stock.new(line, moves))
  for may_cut_rinse in [false, true] {
    for care in [most, :whole_soaks] {
      goal = Goal { rack, care, may_cut_rinse }
      if rack.is_intact() and goal.is_met(line, moves) { return goal }
    }
  }

  Goal { rack, care: :protect }
}

// Returns what the moves really do for the racks of these goals, in the same order.
pub fn as_met_by(line: Line, goals: [Goal], moves: [Move]) -> List<Goal> {
  goals.map(goal => Goal.met_by(line, goal.rack, moves))
}

// Returns whether the moves take the rack by a way that this goal allows, and lift it no sooner.
fn Goal.is_met(self, line: Line, moves: [Move]) -> Bool {
  var stay = routes.present_stay(@rack), since = @rack.since
  for move in moves {
    if move.rack != @rack.id { continue }
    if not @legs(line, stay)
        .any(leg => leg.matches(move) and leg.min_soak <= move.lift_at - since) {
      return false
    }

    (stay, since) = (Stay { place: move.to, stage: move.stage }, move.down_at)
  }

  true
}

// How much care each rack gets.
pub type Cares {
  // The racks that get less than full care.
  reduced: Map<RackId, Care>,
}

pub fn Cares.full() -> Cares { Cares { reduced: Map() } }

// A rack whose rinse may be cut is only sure of being protected.
pub fn Cares.new(goals: [Goal]) -> Cares {
  var reduced = Map<RackId, Care>()
  for goal in goals {
    care = if goal.may_cut_rinse { goal.at_most(:protect).care } else { goal.care }
    if care is not :full { reduced[goal.rack.id] = care }
  }

  Cares { reduced }
}

pub fn Cares.of(self, rack: Rack) -> Care { @reduced.get(rack.id) else :full }

// Returns the goals, each with no more care than its rack gets here.
pub fn Cares.limit(self, goals: [Goal]) -> List<Goal> {
  goals.map(goal => goal.at_most(@of(goal.rack)))
}
