// Makes a new plan when the old one has been upset. It first avoids overstays, then rescues as few
// racks as it can find a way to. Then it shortens any overstays that are left, and keeps what it
// can of the margin. Last, it brings forward the rescues that can be sooner at no cost.

import ../line/change_rules { keeps_lives }
import ../line/extra_rules { keeps_promise }
import ../line/layout { Millis }
import ../line/line { Line }
import ../line/rack { Move, Rack, RackId }
import ./evacuation
import ./goal { Goal }
import ./policy { Policy }
import ./rescues
import ./routes { Care, Stay }
import ./safety
import ./safety_rules { has_exit }
import ./search { Request }
import ./shortening
import ./stock { Stock }
import ./way_out
import ./way_out_rules { is_way_out }

pub data Plan {
  moves: List<Move> = [],
  // The racks that get less than full care.
  reduced: Map<RackId, Care> = Map(),
  // The margin that the moves were timed with.
  margin: Millis = 0,
  // When the robot could first have reached each rack that's harmed, or is planned to overstay.
  first_reach: Map<RackId, Int> = Map(),
}

// Returns the plan that replaces this one with these moves, going by what they do for each rack.
pub fn Plan.revised(self, line: Line, take moves: List<Move>, margin: Millis) -> Plan {
  goals = line.racks.map(rack => Goal.met_by(line, rack, moves))
  harmed = goals.filter(goal => goal.care is :salvage or not goal.rack.is_intact())
  first_reach = Map.of(harmed, goal => (goal.rack.id, @first_reach_of(line, goal.rack)))
  Plan { ..Plan.new(goals, moves), margin, first_reach }
}

fn Plan.first_reach_of(self, line: Line, rack: Rack) -> Int {
  @first_reach.get(rack.id) else line.reach_time(rack)
}

fn Plan.new(goals: [Goal], take moves: List<Move>) -> Plan {
  cares = goals.map(goal => if goal.may_cut_rinse { goal.at_most(:protect) } else { goal })
  reduced = cares.filter(goal => goal.care is not :full)
  Plan { moves, reduced: Map.of(reduced, goal => (goal.rack.id, goal.care)) }
}

fn Plan.care_of(self, rack: Rack) -> Care { @reduced.get(rack.id) else :full }

// Returns a plan for every rack inside, however bad things are. The robot has to be idle.
pub fn replan(line: Line, previous: Plan, policy: Policy) -> Plan {
  claim is_way_out(line, line.racks, result.moves)
  claim keeps_lives(line.fills, line.racks, result.moves)
  claim every move in result.moves { keeps_promise(line.promised_soaks, move) }
  claim every rack in line.racks { has_exit(result.moves, rack.id) } by {
    way_out_rules.only_moves_reach_the_exit(line.racks, result.moves)
  }

  if best_plan(line, previous, policy) is some(plan) and way_out.is_sound(line, plan.moves) {
    return plan
  }

  // Only a bug in the search leads here. A panic would abort the caller with racks still in acid.
  reduced = Map.of(line.racks, rack => (rack.id, Care.salvage))
  Plan { moves: evacuation.evacuate(line), reduced }
}

fn best_plan(line: Line, previous: Plan, policy: Policy) -> Plan? {
  ideal = by_priority(line, previous).map(rack => Goal { rack, care: best_care(line, rack) })
  var plan = try first_plan(line, previous, ideal, policy)

  // Every rack gets its chance to be protected before any gets more.
  for care in [Care.protect, :full, :whole_soaks] {
    for i, goal in ideal {
      if not plan.care_of(goal.rack).is_below(care) or goal.care.is_below(care) { continue }
      var goals = limited_by(ideal, plan)
      goals[i].care = care

      // Others give way if they have less at stake, and a later pass gives back what it can.
      var offers: List<List<Goal>> = [copy goals]
      if care is :protect {
        offers.push_unique(goals.map(other => other.at_most(:protect)))
      }

      if is_to_complete(line, goals[i]) { offers.push_unique(making_way(line, goals)) }
      if first_attempt(line, plan, offers, policy) is some(better) { plan = better }
    }
  }

  // A rack whose fill went to another goes on as far as it can.
  for i, goal in ideal {
    care = goal.care_within(line, Stock.new(line, plan.moves))
    if care is not :short_of(_) or not plan.care_of(goal.rack).is_below(care) { continue }
    var goals = limited_by(ideal, plan)
    goals[i].care = care
    if attempt(line, plan, goals, policy) is some(better) { plan = better }
  }

  var met = ideal.map(goal => Goal.met_by(line, goal.rack, plan.moves))
  if met.any(goal => goal.care is :salvage) {
    plan.moves = shortening.shorten_overstays(line, met, plan.moves, policy.search_limit)
  }

  // If the old moves can still be made, no rack pays for a change that gains nothing.
  if search.retimed(line, limited_by(ideal, previous), previous.moves, margin: 0) is some(held)
      and is_needless_trade(line, held, plan.moves) {
    plan.moves = held
  }

  // This comes before the margin too, since a rescue that's sooner may avoid an overstay.
  moves = rescues.hasten(line, previous.revised(line, plan.moves, 0), policy.search_limit).moves
  met = ideal.map(goal => Goal.met_by(line, goal.rack, moves))
  rescues.hasten(line, with_margin(line, previous, met, moves, policy), policy.search_limit)
}

// Returns whether the moves cost a rack its recipe or lengthen an overstay outside water, though
// they complete no more racks than the held ones, avoid no overstay and save little time in all.
fn is_needless_trade(line: Line, held: [Move], moves: [Move]) -> Bool {
  if moves.count(move => move.stage is :done) > held.count(move => move.stage is :done) {
    return false
  }

  var has_cost = false, time_saved = 0
  for rack in line.racks {
    if rack.is_completed_by(held) and not rack.is_completed_by(moves) { has_cost = true }
    (was, now) = (rack.next_lift_in(held), rack.next_lift_in(moves))
    if rack.overstay_at(was) is none { continue }
    if rack.overstay_at(now) is none { return false }
    if line.layout.is_water(rack.place) { continue }
    time_saved += was - now
    if now > was { has_cost = true }
  }

  has_cost and time_saved <= line.layout.rescue_rinse
}

// Racks that can still be completed come first, and of those, the ones with the most work in them.
// One that has been given up stays behind the others, whatever it has done since.
fn by_priority(line: Line, previous: Plan) -> List<Rack> {
  line.racks.sorted_by(rack => {
    is_given_up = previous.reduced.has(rack.id)
    (rack.is_off_recipe, not routes.can_complete(line, rack), is_given_up, -rack.steps_done)
  })
}

fn is_to_complete(line: Line, goal: Goal) -> Bool {
  goal.care is :full and routes.can_complete(line, goal.rack)
}

// A rack that won't be completed anyway may have its soak cut short, for one that could be.
fn making_way(line: Line, goals: [Goal]) -> List<Goal> {
  goals.map(goal => if is_to_complete(line, goal) { goal } else { goal.at_most(:protect) })
}

// Gives the places in the fills to the racks that can be completed, in the order of their goals,
// and then what's left to the others.
fn rationed(line: Line, goals: [Goal]) -> List<Goal> {
  var stock = Stock.new(line, []), shares = copy goals
  for goal in goals {
    if is_to_complete(line, goal) { _ = stock.reserve(goal.rack, goal.sure_steps(line)) }
  }

  for edit goal in shares {
    goal.care = goal.care_within(line, stock)
    _ = stock.reserve(goal.rack, goal.sure_steps(line))
  }

  shares
}

// Returns the most that could be done for a rack if it were alone.
fn best_care(line: Line, rack: Rack) -> Care {
  if rack.overstay_at(line.reach_time(rack)) is not none { return :salvage }
  if rack.is_intact() { :full } else { :protect }
}

// Asks for less and less, until there's a plan. With no deadlines there should be one, since a rack
// can always leave a rinse bath, or else enter one.
fn first_plan(line: Line, previous: Plan, ideal: [Goal], policy: Policy) -> Plan? {
  if attempt(line, previous, ideal, policy) is some(plan) { return plan }

  as_before = limited_by(ideal, previous)
  var offers: List<List<Goal>> = [copy as_before]
  essential = making_way(line, as_before)
  for i in reverse 0..essential.size {
    var goals = copy essential
    goals[i] = goals[i].at_most(:protect)
    offers.push_unique(goals)
  }

  for care in [Care.protect, :salvage] { offers.push_unique(ideal.map(goal => goal.at_most(care))) }

  if line.has_lives() { offers = offers.map(goals => rationed(line, goals)) }
  offers.retain(goals => goals != ideal)
  offers.sort_by(goals => goals.count(goal => goal.care is :salvage))
  first_attempt(line, previous, offers, policy)
}

fn first_attempt(line: Line, previous: Plan, offers: [List<Goal>], policy: Policy) -> Plan? {
  for goals in offers {
    if attempt(line, previous, goals, policy) is some(plan) { return plan }
  }

  none
}

fn limited_by(goals: [Goal], plan: Plan) -> List<Goal> {
  goals.map(goal => goal.at_most(plan.care_of(goal.rack)))
}

// Looks for a plan that meets the goals, and keeps what it can of the previous one.
fn attempt(line: Line, previous: Plan, goals: [Goal], policy: Policy, margin: Millis = 0) -> Plan? {
  settled = goals.filter(goal => is_settled(line, previous, goal)).map(goal => goal.rack.id)
  kept = previous.moves.filter(move => settled.has(move.rack))
  request = Request { goals, kept, margin, search_limit: policy.search_limit }
  Plan.new(goals, try search.find_any_moves(line, request))
}

// Returns whether the plan's route for a rack still suits its goal.
fn is_settled(line: Line, plan: Plan, goal: Goal) -> Bool {
  if plan.care_of(goal.rack) != goal.care { return false }
  var stay = routes.present_stay(goal.rack)
  for move in plan.moves {
    if move.rack != goal.rack.id { continue }
    if not goal.legs(line, stay).any(leg => leg.matches(move)) { return false }
    stay = Stay { place: move.to, stage: move.stage }
  }

  stay.place is :exit
}

// Returns a plan that meets the same goals with the policy's margin, or else half of it, a quarter
// and so on. The moves keep their order unless another has more.
//
// A caller that's late within the margin can count on the old order, which gets its whole margin
// back after one move. Only an order with the whole margin can displace it, since until then it
// still has half, or else all that its first lift's own limit allows.
fn with_margin(line: Line, previous: Plan, goals: [Goal], moves: [Move], policy: Policy) -> Plan {
  var margin = policy.margin
  while margin > 0 {
    bounded =
      goals.map(goal => Goal { ..goal, lift_by: latest_lift(line, previous, goal, moves, margin) })
    if search.retimed(line, bounded, moves, margin) is some(retimed) {
      return previous.revised(line, retimed, margin)
    }

    if attempt(line, previous, bounded, policy, margin) is some(plan) {
      return previous.revised(line, plan.moves, margin)
    }

    margin /= 2
  }

  previous.revised(line, moves, 0)
}

// Returns how long a rack that overstays may be left. It may wait for the margins of the moves that
// are ahead of it, or for as long as a rescue's rinse in all, however many plans are made.
fn latest_lift(line: Line, previous: Plan, goal: Goal, moves: [Move], margin: Millis) -> Int? {
  if goal.care is not :salvage { return none }
  ahead = goal.rack.next_move_in(moves)
  first_reach = previous.first_reach_of(line, goal.rack)
  max(moves[ahead].lift_at + ahead * margin, first_reach + line.layout.rescue_rinse)
}
