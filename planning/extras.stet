// Fits a longer soak among the robot's commitments, if that costs no rack anything.

import ../line/change_rules { keeps_lives }
import ../line/extra_rules {
  holds_up_no_rescue, is_lifted_in_time, costs_no_recipe_or_overstay, keeps_promise,
}
import ../line/layout { Millis }
import ../line/line { Line }
import ../line/rack { Move, Rack, RackId }
import ./goal { Goal }
import ./plan { Plan }
import ./policy { Policy, halvings }
import ./rescues
import ./routes
import ./safety
import ./safety_rules { has_exit }
import ./search { Request }
import ./way_out
import ./way_out_rules { is_way_out }

// Returns a plan for `after`, which is `before` with an extra for `racks[index]`. It does as much
// for each rack as the planned moves did. It keeps the whole margin if that's needed, and otherwise
// as much as they did, unless it saves its own rack from an overstay. The robot has to be idle.
pub fn plan_with(
  before: Line,
  after: Line,
  index: Size,
  planned: Plan,
  policy: Policy,
  needs_whole_margin: Bool,
) -> Plan? {
  claim if result is some(plan) {
    is_way_out(after, after.racks, plan.moves)
      and keeps_lives(after.fills, after.racks, plan.moves)
      and (every move in plan.moves { keeps_promise(after.promised_soaks, move) })
      and costs_no_recipe_or_overstay(after.racks, planned.moves, plan.moves)
      and after.racks.get(index) is some(rack)
      and is_lifted_in_time(rack, plan.moves)
      and holds_up_no_rescue(after.racks, rack.id, planned.moves, plan.moves)
  }

  claim if result is some(plan) {
    every rack in after.racks { has_exit(plan.moves, rack.id) }
  }

  plan = try best_plan(before, after, index, planned, policy, needs_whole_margin)

  // Only a bug in the search fails these. A refusal does less harm than a panic would.
  if not way_out.is_sound(after, plan.moves) { return none }
  if not safety.is_harmless_extra(after.racks, after.racks[index].id, planned.moves, plan.moves) {
    return none
  }

  proof way_out_rules.only_moves_reach_the_exit(after.racks, plan.moves)
  plan
}

fn best_plan(
  before: Line,
  after: Line,
  index: Size,
  planned: Plan,
  policy: Policy,
  needs_whole_margin: Bool,
) -> Plan? {
  met = before.racks.map(rack => goal_to_keep(before, rack, planned.moves))

  // The extended rack's own rescue has to wait for its longer soak.
  var goals = copy met
  goals[index].rack = after.racks[index]
  goals[index].deadlines.remove(:to(:rescue))

  // The extra has to end any overstay of its own rack's, which is worth more than the margin.
  is_saved = met[index].care is :salvage
  if is_saved {
    goals[index] = Goal { rack: after.racks[index], care: :protect }
  }

  id = after.racks[index].id
  request = Request { goals, kept: planned.moves, search_limit: policy.search_limit }
  for margin in halvings(policy.margin) {
    if fitted_in(after, planned, Request { ..request, margin }, id) is some(plan) { return plan }
    if needs_whole_margin { return none }

    // If the planned moves can have this much without the extra, settling for less would let the
    // extra use it up.
    if not is_saved and search.retimed(before, met, planned.moves, margin) is not none {
      return none
    }
  }

  fitted_in(after, planned, request, id)
}

// Looks for a plan that meets the request. It tries putting the kept moves off, then fitting the
// extended rack's in between the others, and then any order at all.
fn fitted_in(line: Line, planned: Plan, request: Request, extended: RackId) -> Plan? {
  moves = search.find_moves(line, request) else {
    others = request.kept.filter(move => move.rack != extended)
    try search.find_any_moves(line, Request { ..request, kept: others })
  }

  plan = planned.revised(line, with_recipes_back(line, request, moves), request.margin)
  rescues.hasten(line, plan, request.search_limit)
}

// Returns what the planned moves do for a rack. If it overstays or is rescued, that includes when.
fn goal_to_keep(line: Line, rack: Rack, planned: [Move]) -> Goal {
  var goal = Goal.met_by(line, rack, planned)
  if rack.rescue_in(planned) is some(time) { goal.deadlines.set(:to(:rescue), time) }
  if goal.care is :salvage or rescues.awaits_rescue(line, rack, planned) {
    goal.deadlines.set(:next, rack.next_lift_in(planned))
  }

  goal
}

// The extra may have made room to complete racks that had been given up. Returns moves that do, and
// that still meet the request for the others. Those with the most steps done are tried first.
fn with_recipes_back(line: Line, request: Request, take moves: List<Move>) -> List<Move> {
  var goals = copy request.goals
  for i in List.filled_by(line.racks.size, i => i).sorted_by(i => -line.racks[i].steps_done) {
    rack = line.racks[i]
    if goals[i].care is :full and not goals[i].may_cut_rinse { continue }
    if not routes.can_complete(line, rack) { continue }

    lesser = replace(edit goals[i], Goal { rack })
    kept = moves.filter(move => move.rack != rack.id)
    if search.find_any_moves(line, Request { ..request, goals, kept }) is some(better)
        and rack.is_completed_by(better) {
      moves = better
    } else {
      goals[i] = lesser
    }
  }

  moves
}
