// Makes a new plan when the old one has been upset. `best_plan` lists the passes that go into it.

import ../line/change_rules { keeps_lives }
import ../line/extra_rules { keeps_promise }
import ../line/layout { Millis }
import ../line/line { Line }
import ../line/rack { Move, Rack }
import ./evacuation
import ./goal { Goal, as_met_by }
import ./plan { Plan }
import ./policy { Policy, halvings }
import ./rescues
import ./safety_rules { has_exit }
import ./search { Request }
import ./shortening
import ./triage
import ./way_out
import ./way_out_rules { is_way_out }

// Returns a plan for every rack inside, however bad things are. The robot has to be idle.
pub fn replan(line: Line, previous: Plan, policy: Policy) -> Plan {
  claim is_way_out(line, line.racks, result.moves)
  claim keeps_lives(line.fills, line.racks, result.moves)
  claim every move in result.moves { keeps_promise(line.promised_soaks, move) }
  claim every rack in line.racks { has_exit(result.moves, rack.id) } by {
    way_out_rules.only_moves_reach_the_exit(line.racks, result.moves)
  }

  if best_plan(line, previous, policy) is some(plan) and way_out.is_sound(line, plan.moves) {
    return plan
  }

  // Only a bug in the search leads here. A panic would abort the caller with racks still in acid.
  Plan.evacuating(line, evacuation.evacuate(line))
}

fn best_plan(line: Line, previous: Plan, policy: Policy) -> Plan? {
  limit = policy.search_limit
  ideal = triage.ideal_goals(line, previous)

  // Which racks are completed, and which overstay, is settled with no margin. That takes in sooner
  // rescues, since one may avoid an overstay.
  var moves = try triage.best_moves(line, previous, ideal, limit)
  moves = shortening.shorten_overstays(line, ideal, moves, limit)
  moves = without_needless_trade(line, previous, ideal, moves)
  tight = rescues.hasten(line, previous.revised(line, moves, 0), limit)

  // The margin changes the times, and perhaps the order, so the rescues are looked at again.
  roomy = with_margin(line, previous, ideal, tight.moves, policy)
  rescues.hasten(line, roomy, limit)
}

// If the previous moves can still be made, no rack pays for a change that gains nothing.
fn without_needless_trade(
  line: Line,
  previous: Plan,
  ideal: [Goal],
  take moves: List<Move>,
) -> List<Move> {
  held =
    search.retimed(line, previous.cares.limit(ideal), previous.moves, margin: 0) else return moves
  if is_needless_trade(line, held, moves) { held } else { moves }
}

// Returns whether the moves cost a rack its recipe or lengthen an overstay outside water, though
// they complete no more racks than the held ones, avoid no overstay and save little time in all.
fn is_needless_trade(line: Line, held: [Move], moves: [Move]) -> Bool {
  if moves.count(move => move.stage is :done) > held.count(move => move.stage is :done) {
    return false
  }

  var has_cost = false, time_saved = 0
  for rack in line.racks {
    if rack.is_completed_by(held) and not rack.is_completed_by(moves) { has_cost = true }
    (was, now) = (rack.next_lift_in(held), rack.next_lift_in(moves))
    if rack.overstay_at(was) is none { continue }
    if rack.overstay_at(now) is none { return false }
    if line.layout.is_water(rack.place) { continue }
    time_saved += was - now
    if now > was { has_cost = true }
  }

  has_cost and time_saved <= line.layout.rescue_rinse
}

// Returns a plan that does as much for each rack as the moves do, with the policy's margin, or else
// half of it, a quarter and so on. The moves keep their order unless another has more.
//
// A caller that's late within the margin can count on the old order, which gets its whole margin
// back after one move. Only an order with the whole margin can displace it, since until then it
// still has half, or else all that its first lift's own limit allows.
fn with_margin(line: Line, previous: Plan, ideal: [Goal], moves: [Move], policy: Policy) -> Plan {
  var goals = as_met_by(line, ideal, moves)
  for margin in halvings(policy.margin) {
    for edit goal in goals {
      if goal.care is :salvage {
        goal.deadlines.set(:next, latest_lift(line, previous, goal.rack, moves, margin))
      }
    }

    if search.retimed(line, goals, moves, margin) is some(retimed) {
      return previous.revised(line, retimed, margin)
    }

    kept = triage.settled_moves(line, previous.moves, previous.cares, goals)
    request = Request { goals, kept, margin, search_limit: policy.search_limit }
    if search.find_any_moves(line, request) is some(reordered) {
      return previous.revised(line, reordered, margin)
    }
  }

  previous.revised(line, moves, 0)
}

// Returns how long a rack that overstays may be left. It may wait for the margins of the moves that
// are ahead of it, or for as long as a rescue's rinse in all, however many plans are made.
fn latest_lift(line: Line, previous: Plan, rack: Rack, moves: [Move], margin: Millis) -> Int {
  ahead = rack.next_move_in(moves)
  first_reach = previous.first_reach_of(line, rack)
  max(moves[ahead].lift_at + ahead * margin, first_reach + line.layout.rescue_rinse)
}
