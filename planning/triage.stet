// Decides how much care each rack gets when they can't all have the most. It first avoids
// overstays, and then gives up as few recipes as it can find a way to. Its moves have no margin.

import ../line/line { Line }
import ../line/rack { Move, Rack }
import ./goal { Cares, Goal }
import ./plan { Plan }
import ./routes { Care, Stay }
import ./search { Request }
import ./stock { Stock }

// Returns the most that could be done for each rack if it were alone, in order of priority.
pub fn ideal_goals(line: Line, previous: Plan) -> List<Goal> {
  by_priority(line, previous).map(rack => Goal { rack, care: best_care(line, rack) })
}

// Racks that can still be completed come first, and of those, the ones with the most work in them.
// One that has been given up stays behind the others, whatever it has done since.
fn by_priority(line: Line, previous: Plan) -> List<Rack> {
  line.racks.sorted_by(rack => {
    is_given_up = previous.cares.of(rack) is not :full
    (rack.is_off_recipe, not routes.can_complete(line, rack), is_given_up, -rack.steps_done)
  })
}

fn best_care(line: Line, rack: Rack) -> Care {
  if rack.overstay_at(line.reach_time(rack)) is not none { return :salvage }
  if rack.is_intact() { :full } else { :protect }
}

// Moves that the search found, and the care that it was asked for. They may happen to do more.
pub data Proposal { moves: List<Move>, cares: Cares }

// Returns the moves that come nearest to the ideal goals.
pub fn best_moves(line: Line, previous: Plan, ideal: [Goal], search_limit: u32) -> List<Move>? {
  var best = try first_proposal(line, previous, ideal, search_limit)
  best.raise_cares(line, ideal, search_limit)
  best.go_as_far_as_fills_allow(line, ideal, search_limit)
  best.moves
}

// Asks for less and less, until there's a proposal. With no deadlines there should be one, since a
// rack can always leave a rinse bath, or else enter one.
pub fn first_proposal(line: Line, previous: Plan, ideal: [Goal], search_limit: u32) -> Proposal? {
  before = Proposal { moves: copy previous.moves, cares: copy previous.cares }
  if before.attempt(line, ideal, search_limit) is some(proposal) { return proposal }

  as_before = before.cares.limit(ideal)
  var offers: List<List<Goal>> = [copy as_before]
  essential = making_way(line, as_before)
  for i in reverse 0..essential.size {
    var goals = copy essential
    goals[i] = goals[i].at_most(:protect)
    offers.push_unique(goals)
  }

  for care in [Care.protect, :salvage] { offers.push_unique(ideal.map(goal => goal.at_most(care))) }

  if line.has_lives() { offers = offers.map(goals => rationed(line, goals)) }
  offers.retain(goals => goals != ideal)
  offers.sort_by(goals => goals.count(goal => goal.care is :salvage))
  before.first_attempt(line, offers, search_limit)
}

// Tries more care for each rack in turn. Every rack gets its chance to be protected before any gets
// more.
fn Proposal.raise_cares(edit self, line: Line, ideal: [Goal], search_limit: u32) {
  for care in [Care.protect, :full, :whole_soaks] {
    for i, goal in ideal {
      if not @cares.of(goal.rack).is_below(care) or goal.care.is_below(care) { continue }
      var goals = @cares.limit(ideal)
      goals[i].care = care

      // Others give way if they have less at stake, and a later round gives back what it can.
      var offers: List<List<Goal>> = [copy goals]
      if care is :protect {
        offers.push_unique(goals.map(other => other.at_most(:protect)))
      }

      if is_to_complete(line, goals[i]) { offers.push_unique(making_way(line, goals)) }
      if @first_attempt(line, offers, search_limit) is some(better) { self = better }
    }
  }
}

// A rack whose place in a fill went to another goes on until the step that needs it.
fn Proposal.go_as_far_as_fills_allow(edit self, line: Line, ideal: [Goal], search_limit: u32) {
  for i, goal in ideal {
    care = goal.care_within(line, Stock.new(line, @moves))
    if care is not :short_of(_) or not @cares.of(goal.rack).is_below(care) { continue }
    var goals = @cares.limit(ideal)
    goals[i].care = care
    if @attempt(line, goals, search_limit) is some(better) { self = better }
  }
}

fn is_to_complete(line: Line, goal: Goal) -> Bool {
  goal.care is :full and routes.can_complete(line, goal.rack)
}

// A rack that won't be completed anyway may have its soak cut short, for one that could be.
fn making_way(line: Line, goals: [Goal]) -> List<Goal> {
  goals.map(goal => if is_to_complete(line, goal) { goal } else { goal.at_most(:protect) })
}

// Gives the places in the fills to the racks that can be completed, in the order of their goals,
// and then what's left to the others.
fn rationed(line: Line, goals: [Goal]) -> List<Goal> {
  var stock = Stock.new(line, []), shares = copy goals
  for goal in goals {
    if is_to_complete(line, goal) { _ = stock.reserve(goal.rack, goal.sure_steps(line)) }
  }

  for edit goal in shares {
    goal.care = goal.care_within(line, stock)
    _ = stock.reserve(goal.rack, goal.sure_steps(line))
  }

  shares
}

fn Proposal.first_attempt(self, line: Line, offers: [List<Goal>], search_limit: u32) -> Proposal? {
  for goals in offers {
    if @attempt(line, goals, search_limit) is some(proposal) { return proposal }
  }

  none
}

// Looks for a proposal that meets the goals, and keeps what it can of this one.
fn Proposal.attempt(self, line: Line, goals: [Goal], search_limit: u32) -> Proposal? {
  kept = settled_moves(line, @moves, @cares, goals)
  moves = try search.find_any_moves(line, Request { goals, kept, search_limit })
  Proposal { moves, cares: Cares.new(goals) }
}

// Returns the moves of the racks whose care and route still suit their goals.
pub fn settled_moves(line: Line, moves: [Move], cares: Cares, goals: [Goal]) -> List<Move> {
  settled = goals
    .filter(goal => cares.of(goal.rack) == goal.care and is_route_for(line, goal, moves))
    .map(goal => goal.rack.id)
  moves.filter(move => settled.has(move.rack))
}

// Returns whether the moves take the rack to the exit by a way that its goal allows.
fn is_route_for(line: Line, goal: Goal, moves: [Move]) -> Bool {
  var stay = routes.present_stay(goal.rack)
  for move in moves {
    if move.rack != goal.rack.id { continue }
    if not goal.legs(line, stay).any(leg => leg.matches(move)) { return false }
    stay = Stay { place: move.to, stage: move.stage }
  }

  stay.place is :exit
}
