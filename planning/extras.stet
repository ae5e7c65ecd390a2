// Fits a longer soak among the robot's commitments, if that costs no rack anything.

import ../line/line { Line }
import ../line/rack { Move, RackId }
import ./policy { Policy }
import ./recovery { Plan }
import ./search { Goal, Request }

// Returns a plan for a line on which one rack has just been given an extra. It has the whole
// margin. The robot has to be idle.
pub fn plan_with(line: Line, planned: [Move], extended: RackId, policy: Policy) -> Plan? {
  goals = line.racks.map(rack => Goal { rack })
  request = Request {
    goals,
    kept: planned,
    margin: policy.margin,
    search_limit: policy.search_limit,
  }

  Plan { moves: try find_moves(line, request, extended) }
}

// Tries putting the kept moves off, then fitting this rack's in between the others, and then any
// order at all.
fn find_moves(line: Line, request: Request, extended: RackId) -> List<Move>? {
  others = request.kept.filter(move => move.rack != extended)
  search.find_moves(line, request)
    else search.find_any_moves(line, Request { ..request, kept: others })
}
