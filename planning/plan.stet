// The moves that are yet to be issued, and what a later plan has to know about them.

import ../line/layout { Millis }
import ../line/line { Line }
import ../line/rack { Move, Rack, RackId }
import ./goal { Cares, Goal }

// All of its fields are set together, when it's made. After that it only loses the moves that are
// issued, so other moves need another plan.
pub type Plan {
  pub readonly moves: List<Move> = [],
  // The margin that the moves were timed with.
  pub readonly margin: Millis = 0,
  // What the moves do for each rack.
  pub readonly cares: Cares = Cares.full(),
  // When the robot could first have reached each rack that's harmed, or is planned to overstay.
  first_reach: Map<RackId, Int> = Map(),
}

pub fn Plan.empty() -> Plan { Plan {} }

// Returns the plan for moves that complete every rack, as an admission's do.
pub fn Plan.completing(take moves: List<Move>, margin: Millis) -> Plan { Plan { moves, margin } }

// Returns the plan for an evacuation's moves, which give up every rack and keep no margin.
pub fn Plan.evacuating(line: Line, take moves: List<Move>) -> Plan {
  Plan { moves, cares: Cares.new(line.racks.map(rack => Goal { rack, care: :salvage })) }
}

// Returns the plan that replaces this one with these moves, going by what they do for each rack.
pub fn Plan.revised(self, line: Line, take moves: List<Move>, margin: Millis) -> Plan {
  goals = line.racks.map(rack => Goal.met_by(line, rack, moves))
  harmed = goals.filter(goal => goal.care is :salvage or not goal.rack.is_intact())
  first_reach = Map.of(harmed, goal => (goal.rack.id, @first_reach_of(line, goal.rack)))
  Plan { moves, margin, cares: Cares.new(goals), first_reach }
}

// For a rack that this plan has no time for, it's counted from now.
pub fn Plan.first_reach_of(self, line: Line, rack: Rack) -> Int {
  @first_reach.get(rack.id) else line.reach_time(rack)
}

// Removes the first move, once it's been issued.
pub fn Plan.take_first(edit self) -> Move { @moves.remove(0) }
