import ../line/layout { water }
import ../line/rack { Step }
import ../line/samples { acid, etch, put, row, step }
import ./safety

const search_limit: u32 = 1000

fn goals_with(line: Line, newcomer: [Step]) -> List<Goal> {
  racks = line.racks + [Rack { id: 9, recipe: newcomer, since: line.now }]
  racks.map(rack => Goal { rack })
}

// Returns each move's rack and lift time, having checked that the plan is safe.
fn lifts(line: Line, request: Request) -> List<(Int, Int)>? {
  moves = try find_moves(line, request)
  expect safety.is_safe(line, request.goals.map(goal => goal.rack), moves)
  moves.map(move => (move.rack, move.lift_at))
}

test "a lone rack gets its shortest soaks, even twice in one bath" {
  line = Line.new(row([acid, water]))
  recipe = [step(acid, 100, 100), step(acid, 5, 9), step(water, 50, 60)]
  goals = goals_with(line, recipe)
  expect lifts(line, Request { goals, search_limit }) == [(9, 0), (9, 130), (9, 145), (9, 225)]
}

test "a rack enters later so that its next bath is free in time" {
  var line = Line.new(row([acid, water]))
  put(edit line, 1, [step(water, 500, 500)], 1)
  var goals = goals_with(line, [step(acid, 100, 120), step(water, 50, 60)])
  expect lifts(line, Request { goals, search_limit }) == [(9, 400), (1, 500), (9, 550), (9, 630)]

  // The robot gets 4 ms more after rack 1, and rack 9's soaks stay 4 ms inside their limits.
  expect lifts(line, Request { goals, margin: 4, search_limit })
    == [(9, 408), (1, 500), (9, 554), (9, 638)]

  goals[1].deadlines.set(:next, 407)
  expect lifts(line, Request { goals, margin: 4, search_limit }) is none
}

test "a rack takes a farther bath when the nearest is in use" {
  var line = Line.new(row([acid, acid, water]))
  put(edit line, 1, [step(acid, 500, 500)], 0)
  goals = goals_with(line, [step(acid, 10, 10)])
  moves = find_moves(line, Request { goals, search_limit }) else []
  expect moves[0].to == :bath(1)
}

test "empty travel can be what keeps a rack out" {
  // The robot needs 10 ms to reach the entry, 50 ms to carry the rack in, and 10 ms to return.
  (limit, fits) = each((70, true), (69, false))
  var line = Line.new(row([acid, etch, water]))
  put(edit line, 1, [step(acid, 0, u32(limit))], 0)
  goals = goals_with(line, [step(etch, 0, 1000)])
  expect (lifts(line, Request { goals, search_limit }) is not none) == fits
}

test "kept moves stay in their order" {
  var line = Line.new(row([acid, etch, water]))
  put(edit line, 1, [step(acid, 10, 1000)], 0)
  put(edit line, 2, [step(etch, 300, 1000)], 1)
  goals = line.racks.map(rack => Goal { rack })
  kept = (find_moves(line, Request { goals, search_limit: 0 }) else []).reversed()
  expect lifts(line, Request { goals, kept, search_limit: 0 }) == [(2, 300), (1, 380)]
}

test "racks can always be salvaged, with no dead end, even through one rinse bath" {
  var line = Line.new(row([acid, etch, water]))
  for bath, chemistry in [acid, etch, water] { put(edit line, bath, [step(chemistry, 5, 5)], bath) }
  line.set_clock(1000)
  goals = line.racks.map(rack => Goal { rack, care: :salvage })
  moves = find_moves(line, Request { goals, search_limit: 0 }) else []
  expect moves.map(move => (move.rack, move.to))
    == [(2, :exit), (1, :bath(2)), (1, :exit), (0, :bath(2)), (0, :exit)]
}
