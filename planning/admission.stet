// Fits a new rack among the robot's commitments.

import ../line/change_rules { keeps_asked_times, keeps_lives }
import ../line/layout { Millis }
import ../line/line { Line }
import ../line/rack { Move, Rack }
import ./goal { Goal }
import ./openings { Openings }
import ./policy { Policy }
import ./routes { Stay }
import ./safety
import ./safety_rules { has_diversion, has_exit, is_safe_plan }
import ./search { Request }

// Returns a plan that begins by taking the newcomer from the entry as soon as it can, and that
// keeps the order of the planned moves. The robot has to be idle.
pub fn plan_with(line: Line, planned: [Move], newcomer: Rack, policy: Policy) -> List<Move>? {
  require newcomer.place is :entry
  claim if has_diversion(planned) { result is none }
  claim if result is some(plan) { is_safe_plan(line, line.racks + [newcomer], plan) }
  claim if result is some(plan) {
    keeps_lives(line.fills, line.racks + [newcomer], plan)
      and keeps_asked_times(line.fills, planned, plan)
  }

  claim if result is some(plan) {
    has_exit(plan, newcomer.id) and every rack in line.racks { has_exit(plan, rack.id) }
  }

  claim if result is some(plan) and planned.first() is some(first) {
    plan.first() is some(entering) and line.set_off_time(entering) <= line.set_off_time(first)
  }

  // A rescue has the robot and the rinse baths to itself.
  if planned.any(move => move.is_diversion()) { return none }

  var goals = line.racks.map(rack => goal_inside(line, planned, rack))
  goals.push(try goal_to_enter(line, planned, newcomer, policy.margin))
  moves = try soonest_entry(line, goals, planned, policy)

  racks = line.racks + [newcomer]
  if not safety.is_safe(line, racks, moves)
      or not safety.keeps_lives(line, racks, moves)
      or not safety.keeps_asked_times(line, planned, moves) {
    panic("the search's plan is unsafe")
  }

  proof safety_rules.safe_plan_has_exits(line, racks, moves)

  // The search was asked for this too, but isn't proved.
  if planned.first() is some(first) and line.set_off_time(moves[0]) > line.set_off_time(first) {
    return none
  }

  moves
}

// Returns how far later admissions may put off the exit of a rack that's admitted now: they can at
// most double its time in the line. Without that, a stream of urgent racks could keep a patient one
// inside until its very last moment.
pub fn due_time(line: Line, planned: [Move], rack: Rack) -> Int {
  exit = exit_time(planned, rack)
  exit + (exit - line.now)
}

fn exit_time(planned: [Move], rack: Rack) -> Int {
  last = planned.last_where(move => move.rack == rack.id) else panic("each rack has a plan")
  last.lift_at
}

// Looks for the moves that begin soonest. The newcomer's goal is the last.
fn soonest_entry(line: Line, take goals: List<Goal>, kept: [Move], policy: Policy) -> List<Move>? {
  Policy { margin, search_limit } = policy
  var moves = try search.find_moves(line, Request { goals, kept, margin, search_limit })

  // The first plan that's found may hold the newcomer back, when another order of moves wouldn't.
  while line.set_off_time(moves[0]) > line.now {
    goals[goals.size - 1].deadlines.set(:next, moves[0].lift_at - 1)
    moves = search.find_moves(line, Request { goals, kept, margin, search_limit }) else break
  }

  moves
}

// A rack's exit may only be put off until it's due, and any lift until its bath's asked time.
fn goal_inside(line: Line, planned: [Move], rack: Rack) -> Goal {
  var goal = Goal { rack }, stage = rack.stage
  goal.deadlines.set(:to(:done), max(rack.due, exit_time(planned, rack)))
  if not line.has_asked_times() { return goal }

  for move in planned {
    if move.rack != rack.id { continue }
    if move.from is :bath(bath) and line.fills[bath].asked_time is some(time) {
      goal.deadlines.set(:from(Stay { place: move.from, stage }), max(time, move.lift_at))
    }

    stage = move.stage
  }

  goal
}

// Returns none if it's too late for the newcomer to meet the asked times.
fn goal_to_enter(line: Line, planned: [Move], newcomer: Rack, margin: Millis) -> Goal? {
  var goal = Goal { rack: newcomer }

  // The robot doesn't stand idle for a newcomer when it has a move to make.
  if planned.first() is some(first) {
    travel = line.layout.travel_time(line.robot, :entry)
    goal.deadlines.set(:next, line.set_off_time(first) + travel)
  }

  if not line.has_asked_times() { return goal }
  for (stay, time) in try Openings.new(line, planned, margin).deadlines(line, newcomer.recipe) {
    goal.deadlines.set(:from(stay), time)
  }

  goal
}
