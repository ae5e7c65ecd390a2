// Brings rescues forward, where that puts off no other rack's move and costs no margin.

import ../line/change_rules { keeps_lives }
import ../line/extra_rules { keeps_promise }
import ../line/line { Line }
import ../line/rack { Move, Rack }
import ./goal { Goal }
import ./plan { Plan }
import ./policy { halvings }
import ./routes
import ./safety
import ./safety_rules { has_diversion, has_exit, puts_nothing_off }
import ./search { Request }
import ./way_out
import ./way_out_rules { is_way_out }

// Returns whether the rack has yet to reach water, and is harmed or is planned to overstay.
pub fn awaits_rescue(line: Line, rack: Rack, moves: [Move]) -> Bool {
  not routes.present_stay(rack).is_in_good_water(line)
    and (not rack.is_intact() or rack.overstay_at(rack.next_lift_in(moves)) is not none)
}

// Returns the plan with each rescue as soon as it can be. The robot has to be idle.
pub fn hasten(line: Line, take plan: Plan, search_limit: u32) -> Plan {
  // This ends, since each change brings one rescue forward and puts off none.
  loop {
    var has_gained = false
    for rack in line.racks {
      while awaits_rescue(line, rack, plan.moves)
          and lifting_by(line, plan, rack, rack.next_lift_in(plan.moves) - 1, search_limit)
            is some(sooner) {
        plan = sooner
        has_gained = true
      }
    }

    if not has_gained { return plan }
  }
}

// Looks for a plan in which the idle robot sets off for a rescue now, instead of waiting. One may
// fit that didn't when the plan was made, since the last move no longer needs its margin.
pub fn instead_of_waiting(line: Line, plan: Plan, search_limit: u32) -> Plan? {
  claim if result is some(sooner) {
    has_diversion(plan.moves)
      and has_diversion(sooner.moves)
      and puts_nothing_off(plan.moves, sooner.moves)
      and is_way_out(line, line.racks, sooner.moves)
      and keeps_lives(line.fills, line.racks, sooner.moves)
      and every move in sooner.moves { keeps_promise(line.promised_soaks, move) }
  }

  claim if result is some(sooner) {
    every rack in line.racks { has_exit(sooner.moves, rack.id) }
  }

  if not plan.moves.any(move => move.is_diversion()) { return none }
  sooner = try with_rescue_now(line, plan, search_limit)

  // Only a bug in the search fails these, and the old plan is then still good.
  if not way_out.is_sound(line, sooner.moves) { return none }
  if not safety.puts_nothing_off(plan.moves, sooner.moves) { return none }
  proof way_out_rules.only_moves_reach_the_exit(line.racks, sooner.moves)
  sooner
}

fn with_rescue_now(line: Line, plan: Plan, search_limit: u32) -> Plan? {
  first = try plan.moves.first()
  pause = line.set_off_time(first) - line.now
  if pause <= 0 { return none }

  for rack in line.racks {
    // A rescue that's next, and only waits out the margin between two moves, keeps its time.
    if rack.id == first.rack and pause <= plan.margin { continue }
    if not awaits_rescue(line, rack, plan.moves) { continue }
    if lifting_by(line, plan, rack, line.reach_time(rack), search_limit) is some(sooner) {
      return hasten(line, sooner, search_limit)
    }
  }

  none
}

// Looks for a plan that lifts one rack by this time, and takes each of the others through the same
// stages no later than before.
fn lifting_by(line: Line, plan: Plan, rack: Rack, time: Int, search_limit: u32) -> Plan? {
  if time < line.reach_time(rack) { return none }

  var goals = line.racks.map(other => no_later_than(line, other, plan.moves))

  // A rack that was completed by chance may have less margin than the plan was made with.
  margin = halvings(plan.margin)
      .first_where(it => search.retimed(line, goals, plan.moves, it) is not none)
    else 0

  for edit goal in goals {
    if goal.rack.id != rack.id { continue }
    goal = Goal { rack, care: goal.care, may_cut_rinse: goal.may_cut_rinse }
    goal.deadlines.set(:next, time)
  }

  // There are few ways to fit one rescue between the other moves, so all of those are tried.
  kept = plan.moves.filter(move => move.rack != rack.id)
  moves = search.find_moves(line, Request { goals, kept, margin, search_limit: u32.max_value() })
    else search.find_moves(line, Request { goals, margin, search_limit })
  plan.revised(line, try moves, margin)
}

// Returns the goal of taking a rack through the same stages as these moves do, and no later.
fn no_later_than(line: Line, rack: Rack, moves: [Move]) -> Goal {
  var goal = Goal.met_by(line, rack, moves)
  goal.deadlines.set(:next, rack.next_lift_in(moves))
  for move in moves {
    if move.rack != rack.id { continue }
    goal.stages.push(move.stage)
    goal.deadlines.set(:to(move.stage), move.lift_at)
  }

  goal
}
