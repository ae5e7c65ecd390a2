// Searches, depth first, for an order of moves that takes every rack to the exit. The search picks
// the order and the baths, and a Timetable works out the times.

import ../line/layout { Millis, Place }
import ../line/line { Line }
import ../line/rack { Move, Rack, Step }
import ./goal { Goal }
import ./routes { Care, Leg, Stay }
import ./stock { Stock }
import ./timetable { Bound, Timetable, origin }

pub data Request {
  // One for each rack inside, and for at most one at the entry, whose move then comes first.
  goals: [Goal],
  // Moves that keep their order and their baths, but not their times. A rack has all of its moves
  // here or none, and those that have none are fitted in between.
  kept: [Move] = [],
  // How late each move may be without upsetting the ones that follow.
  margin: Millis = 0,
  // How many dead ends to try before giving up.
  search_limit: u32,
}

// Returns the first plan that it finds. The robot has to be idle.
pub fn find_moves(line: Line, request: Request) -> List<Move>? {
  var draft = Draft.new(line, request), dead_ends = 0
  if not draft.reserve_places() { return none }
  var untried: List<List<Choice>> = [draft.choices()]
  while not draft.is_complete() {
    if untried[untried.size - 1].pop() is some(choice) {
      if draft.add(choice) {
        untried.push(draft.choices())
        continue
      }
    } else {
      _ = untried.pop()
      if untried.is_empty() { return none }
      draft.remove_last()
    }

    dead_ends += 1
    if dead_ends > request.search_limit { return none }
  }

  draft.moves()
}

// Looks for a plan that has the request's kept moves, and failing that, for any at all.
pub fn find_any_moves(line: Line, request: Request) -> List<Move>? {
  moves = find_moves(line, request)
  if moves is not none or request.kept.is_empty() { return moves }
  find_moves(line, Request { ..request, kept: [] })
}

// Returns the same moves, timed to meet the goals with this margin, if they can be.
pub fn retimed(line: Line, goals: [Goal], moves: [Move], margin: Millis) -> List<Move>? {
  find_moves(line, Request { goals, kept: moves, margin, search_limit: 0 })
}

// Where a rack is after the draft's moves.
data Spot { stay: Stay, since: Bound, moves_made: Size = 0 }

// The latest that a rack may be lifted from its spot, by its step's limit and by its goal.
data Latest { by_limit: Bound?, by_goal: Bound? }

// A possible next move, for the rack of `goals[goal]`. Once it's made, `used_life` says whether it
// used up any of a fill's life. A kept move never does, since it has its place from the start.
data Choice { goal: Size, from: Spot, leg: Leg, used_life: Bool = false }

// The start of a plan. The lift of `chosen[i]` is the timetable's event `i + 1`.
type Draft {
  line: read Line,
  request: read Request,
  // These three are indexed as the goals are.
  spots: List<Spot>,
  latest: List<Latest> = [],
  is_kept: List<Bool>,
  kept_count: Size = 0,
  chosen: List<Choice> = [],
  stock: Stock,
  timetable: Timetable,
}

fn Draft.new(line: Line, request: Request) -> Draft {
  spots = request.goals.map(goal => Spot {
    stay: routes.present_stay(goal.rack),
    since: Bound { event: origin, offset: goal.rack.since - line.now },
  })

  is_kept = request.goals.map(goal => request.kept.any(move => move.rack == goal.rack.id))
  stock = Stock.new(line, request.kept)
  var draft = Draft { line, request, spots, is_kept, stock, timetable: Timetable.new(line.now) }
  draft.latest = List.filled_by(spots.size, goal => draft.latest_lift(goal))
  draft
}

// Otherwise one rack could take a fill's last place from another, which would only show much later.
// Returns false if there aren't enough for them all.
fn Draft.reserve_places(edit self) -> Bool {
  if not @line.has_lives() { return true }
  for i, goal in @request.goals {
    if not @is_kept[i] and not @stock.reserve(goal.rack, goal.sure_steps(@line)) { return false }
  }

  true
}

fn Draft.is_complete(self) -> Bool { @spots.all(spot => spot.stay.place is :exit) }

// Returns the moves that could come next, with the most promising last.
fn Draft.choices(self) -> List<Choice> {
  entering = @spots.find_where(spot => spot.stay.place is :entry)
  next_kept = @request.kept.get(@kept_count)
  var choices = List<Choice>()
  for goal, from in @spots {
    rack = @request.goals[goal].rack
    if from.stay.place is :exit or (entering is some(first) and goal != first) { continue }
    if @is_kept[goal] and next_kept?.rack != rack.id { continue }

    for leg in @request.goals[goal].legs(@line, from.stay) {
      if @request.goals[goal].stages.get(from.moves_made) is some(stage) and leg.stage != stage {
        continue
      }

      if @is_kept[goal] and not (next_kept is some(move) and leg.matches(move)) { continue }
      if leg.to != from.stay.place and not @has_room(leg.to) { continue }
      choice = Choice { goal, from, leg }
      if @stock.can_take(leg.to, rack.id) and not @is_too_late(choice) { choices.push(choice) }
    }
  }

  choices.sort_by(choice => @rank(choice))
  choices.reverse()
  choices
}

fn Draft.has_room(self, place: Place) -> Bool {
  place is :exit or @spots.all(spot => spot.stay.place != place)
}

// Returns whether the soak that this move begins couldn't end in time.
fn Draft.is_too_late(self, choice: Choice) -> Bool {
  goal = @request.goals[choice.goal]
  :step(index) = choice.leg.stage else return false
  time = goal.deadlines.get(:from(choice.leg.stay())) else return false
  step = goal.rack.recipe[index]
  down_at = @timetable.earliest(@lower_bounds(choice)) + @carry_time(choice)
  down_at + step.min_soak + soak_margin(step, @request.margin) > time
}

// A rack that's being harmed is tried first, and then the move that can begin soonest. If a rack
// may be diverted, that comes before its recipe, since it asks less of the robot. Last, nearer is
// better.
fn Draft.rank(self, choice: Choice) -> (Bool, Int, Bool, Int) {
  earliest = @timetable.earliest(@lower_bounds(choice))
  (not @is_being_harmed(choice), earliest, not choice.leg.is_diversion(), @carry_time(choice))
}

fn Draft.is_being_harmed(self, choice: Choice) -> Bool {
  goal = @request.goals[choice.goal]
  (goal.care is :salvage or not goal.rack.is_intact())
    and not choice.from.stay.is_in_good_water(@line)
}

fn Draft.carry_time(self, choice: Choice) -> Int {
  @line.layout.carry_time(choice.from.stay.place, choice.leg.to)
}

// A lift waits for the robot to get there, and for the soak to end.
fn Draft.lower_bounds(self, choice: Choice) -> [Bound; 2] {
  (robot, busy_for) = match @chosen.last() {
    // If it's the same rack again, the soak's own margin covers a delay.
    some(last) if last.goal == choice.goal => (last.leg.to, @carry_time(last))
    some(last) => (last.leg.to, @carry_time(last) + @request.margin)
    none => (@line.robot, 0)
  }

  travel = @line.layout.travel_time(robot, choice.from.stay.place)

  // A soak that's still to come may begin late.
  since = choice.from.since
  late_start = if since.event == origin { 0 } else { @soak_margin(choice.goal) }
  [
    Bound { event: @chosen.size, offset: busy_for + travel },
    since.plus(late_start + choice.leg.min_soak),
  ]
}

// A lift has to be in time for its own rack, and to leave the robot time to reach each of the
// others.
fn Draft.upper_bounds(self, choice: Choice) -> List<Bound> {
  var bounds = List<Bound>()
  bounds.reserve(@spots.size + 1)
  busy_for = @carry_time(choice) + @request.margin
  for goal, spot in @spots {
    Latest { by_limit, by_goal } = @latest[goal]
    if by_limit is none and by_goal is none { continue }
    lead = if goal == choice.goal {
      0
    } else {
      busy_for + @line.layout.travel_time(choice.leg.to, spot.stay.place)
    }

    if by_limit is some(bound) { bounds.push(bound.plus(-lead)) }
    if by_goal is some(bound) { bounds.push(bound.plus(-lead)) }
  }

  if @request.goals[choice.goal].deadlines.get(:to(choice.leg.stage)) is some(time) {
    bounds.push(@at(time))
  }

  bounds
}

fn Draft.latest_lift(self, index: Size) -> Latest {
  (goal, spot) = (@request.goals[index], @spots[index])
  var by_limit: Bound? = none
  if goal.keeps_upper_limit(spot.moves_made) and @step_of(index) is some(step) {
    by_limit = spot.since.plus(step.max_soak - soak_margin(step, @request.margin))
  }

  by_goal = goal.deadline_to_leave(spot.stay, spot.moves_made).map(time => @at(time))
  Latest { by_limit, by_goal }
}

fn Draft.soak_margin(self, goal: Size) -> Int {
  soak_margin(@step_of(goal) else return @request.margin, @request.margin)
}

// Returns how far to stay inside each limit of a soak. Limits that are close together leave room
// for less than the whole margin.
pub fn soak_margin(step: Step, margin: Millis) -> Int {
  min(margin, (step.max_soak - step.min_soak) / 2)
}

fn Draft.step_of(self, goal: Size) -> Step? {
  :step(index) = @spots[goal].stay.stage else return none
  @request.goals[goal].rack.recipe[index]
}

fn Draft.at(self, time: Int) -> Bound { Bound { event: origin, offset: time - @line.now } }

// Returns false, and changes nothing, if there's no time for this move.
fn Draft.add(edit self, choice: Choice) -> Bool {
  if not @timetable.add(@lower_bounds(choice), @upper_bounds(choice)) { return false }
  used_life = @stock.book(choice.leg.to, @request.goals[choice.goal].rack.id)
  @chosen.push(Choice { ..choice, used_life })
  since = Bound { event: @chosen.size, offset: @carry_time(choice) }
  @spots[choice.goal] = Spot {
    stay: choice.leg.stay(),
    since,
    moves_made: choice.from.moves_made + 1,
  }

  @latest[choice.goal] = @latest_lift(choice.goal)
  if @is_kept[choice.goal] { @kept_count += 1 }
  true
}

fn Draft.remove_last(edit self) {
  choice = @chosen.pop() else panic("the draft has a move")
  @timetable.remove_last()
  if choice.used_life { @stock.take_back(choice.leg.to) }
  @spots[choice.goal] = choice.from
  @latest[choice.goal] = @latest_lift(choice.goal)
  if @is_kept[choice.goal] { @kept_count -= 1 }
}

fn Draft.moves(self) -> List<Move> {
  var moves = List<Move>()
  for i, choice in @chosen {
    (rack, lift_at) = (@request.goals[choice.goal].rack, @timetable.time_of(i + 1))

    // A rack that was to be withdrawn may have had to wait so long that its recipe is done.
    since = @timetable.time_of(choice.from.since.event) + choice.from.since.offset
    is_done = choice.leg.to is :exit and rack.is_finished_by(choice.from.stay.stage, since, lift_at)
    moves.push(Move {
      rack: rack.id,
      from: choice.from.stay.place,
      to: choice.leg.to,
      stage: if is_done { :done } else { choice.leg.stage },
      lift_at,
      down_at: lift_at + @carry_time(choice),
    })
  }

  moves
}
