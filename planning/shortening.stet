// Shortens the overstays outside water that can't be prevented, by cutting other racks' rinses. A
// cut costs a recipe, so each has to get a rack lifted more than `rescue_rinse` sooner.

import ../line/line { Line }
import ../line/rack { Move }
import ./goal { Goal, as_met_by }
import ./routes { Care }
import ./search { Request }

// Returns moves that do as much for each rack, apart from the rinses that are cut. The ideal goals
// give the racks' order of priority.
pub fn shorten_overstays(
  line: Line,
  ideal: [Goal],
  take moves: List<Move>,
  search_limit: u32,
) -> List<Move> {
  goals = as_met_by(line, ideal, moves)
  if not goals.any(goal => is_late(line, goal)) { return moves }
  var best = Outline.new(line, goals, moves)

  // This ends, since each cut gains more than giving it back can lose.
  loop {
    var has_cut = false
    for late, goal in goals {
      if not is_late(line, goal) { continue }
      for other in reverse 0..goals.size {
        if best.cut_rinse(line, late, other, search_limit) { has_cut = true }
      }
    }

    if not has_cut { return best.moves }
  }
}

fn is_late(line: Line, goal: Goal) -> Bool {
  goal.care is :salvage and not line.layout.is_water(goal.rack.place)
}

fn is_on_recipe(goal: Goal) -> Bool { goal.rack.is_intact() and goal.care is not :salvage }

// Moves, and goals that they meet.
type Outline { goals: List<Goal>, moves: List<Move> }

// No later cut may have a late rack lifted later than it is in these moves.
fn Outline.new(line: Line, take goals: List<Goal>, take moves: List<Move>) -> Outline {
  for edit goal in goals {
    if is_late(line, goal) { goal.deadlines.set(:next, goal.rack.next_lift_in(moves)) }
  }

  Outline { goals, moves }
}

// Cuts the other rack's rinse, if that gains enough for the late one. Returns whether it gained.
fn Outline.cut_rinse(edit self, line: Line, late: Size, other: Size, search_limit: u32) -> Bool {
  if not is_on_recipe(@goals[other]) { return false }

  var goals = @with_delay(late, -Int(line.layout.rescue_rinse) - 1)
  goals[other].may_cut_rinse = true
  var best = @soonest(line, goals, late, search_limit) else return false

  // Another order may do nearly as well without this cut, or an earlier one may now be needless. A
  // rack that had given way to the one that's cut may now have room to finish.
  while @give_back(line, best, late, search_limit) is some(better) { best = better }
  self = Outline.new(line, best.goals, best.moves)
  true
}

// Looks for an outline that does more for one rack than `cut` does, and has the late one lifted no
// more than `rescue_rinse` later. However many racks get that, it's never later than in this one.
fn Outline.give_back(self, line: Line, cut: Outline, late: Size, search_limit: u32) -> Outline? {
  delay = min(@lift_time(late) - cut.lift_time(late), line.layout.rescue_rinse)
  for i, goal in cut.goals {
    if not is_on_recipe(goal) { continue }
    for care in Set.of([Care.full, goal.care]) {
      if care == goal.care and not goal.may_cut_rinse { continue }
      var goals = cut.with_delay(late, delay)
      goals[i] = Goal { rack: goal.rack, care }
      if @soonest(line, goals, late, search_limit) is some(better) { return better }
    }
  }

  none
}

fn Outline.lift_time(self, late: Size) -> Int { @goals[late].rack.next_lift_in(@moves) }

// Returns the goals, with this much more time to lift the late rack.
fn Outline.with_delay(self, late: Size, delay: Int) -> List<Goal> {
  var goals = copy @goals
  goals[late].deadlines.set(:next, @lift_time(late) + delay)
  goals
}

// Looks for the outline that meets these goals and lifts the late rack soonest. Where it can, it
// keeps this one's order for the racks whose goals are the same.
fn Outline.soonest(
  self,
  line: Line,
  take goals: List<Goal>,
  late: Size,
  search_limit: u32,
) -> Outline? {
  settled =
    goals.filter(goal => @goals.has(goal) and not is_late(line, goal)).map(goal => goal.rack.id)
  kept = @moves.filter(move => settled.has(move.rack))
  var moves = try search.find_any_moves(line, Request { goals, kept, search_limit })
  loop {
    goals[late].deadlines.set(:next, goals[late].rack.next_lift_in(moves) - 1)
    moves = search.find_any_moves(line, Request { goals, kept, search_limit }) else break
  }

  goals[late].deadlines.set(:next, goals[late].rack.next_lift_in(moves))
  Outline { goals, moves }
}
