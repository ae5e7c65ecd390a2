import ../line/layout { water }
import ../line/rack { Step }
import ../line/samples { acid, etch, put, row, step }
import ./safety

fn request_for(line: Line, newcomer: [Step]) -> Request {
  racks = line.racks + [Rack { id: 9, recipe: newcomer, since: line.now }]
  Request { goals: racks.map(rack => Goal { rack }), search_limit: 1000 }
}

// Returns each move's rack and lift time, having checked that the plan is safe.
fn lifts(line: Line, request: Request) -> List<(Int, Int)>? {
  moves = try find_moves(line, request)
  expect safety.is_safe(line, request.goals.map(goal => goal.rack), moves)
  moves.map(move => (move.rack, move.lift_at))
}

test "a lone rack gets its shortest soaks, even twice in one bath" {
  line = Line.new(row([acid, water]))
  recipe = [step(acid, 100, 100), step(acid, 5, 9), step(water, 50, 60)]
  expect lifts(line, request_for(line, recipe)) == [(9, 0), (9, 130), (9, 145), (9, 225)]
}

test "a rack enters later so that its next bath is free in time" {
  var line = Line.new(row([acid, water]))
  put(edit line, 1, [step(water, 500, 500)], 1)
  var request = request_for(line, [step(acid, 100, 120), step(water, 50, 60)])
  expect lifts(line, request) == [(9, 400), (1, 500), (9, 550), (9, 630)]

  // The robot gets 4 ms more after rack 1, and rack 9's soaks stay 4 ms inside their limits.
  request.margin = 4
  expect lifts(line, request) == [(9, 408), (1, 500), (9, 554), (9, 638)]

  request.goals[1].lift_by = 407
  expect lifts(line, request) is none
}

test "a rack takes a farther bath when the nearest is in use" {
  var line = Line.new(row([acid, acid, water]))
  put(edit line, 1, [step(acid, 500, 500)], 0)
  moves = find_moves(line, request_for(line, [step(acid, 10, 10)])) else []
  expect moves[0].to == :bath(1)
}

test "empty travel can be what keeps a rack out" {
  // The robot needs 10 ms to reach the entry, 50 ms to carry the rack in, and 10 ms to return.
  (limit, fits) = each((70, true), (69, false))
  var line = Line.new(row([acid, etch, water]))
  put(edit line, 1, [step(acid, 0, u32(limit))], 0)
  expect (lifts(line, request_for(line, [step(etch, 0, 1000)])) is not none) == fits
}

test "kept moves stay in their order" {
  var line = Line.new(row([acid, etch, water]))
  put(edit line, 1, [step(acid, 10, 1000)], 0)
  put(edit line, 2, [step(etch, 300, 1000)], 1)
  var request = Request { goals: line.racks.map(rack => Goal { rack }), search_limit: 0 }
  request.kept = (find_moves(line, request) else []).reversed()
  expect lifts(line, request) == [(2, 300), (1, 380)]
}

test "racks can always be salvaged, with no dead end, even through one rinse bath" {
  var line = Line.new(row([acid, etch, water]))
  for bath, chemistry in [acid, etch, water] { put(edit line, bath, [step(chemistry, 5, 5)], bath) }
  line.set_clock(1000)
  request = Request {
    goals: line.racks.map(rack => Goal { rack, care: :salvage }),
    search_limit: 0,
  }

  moves = find_moves(line, request) else []
  expect moves.map(move => (move.rack, move.to))
    == [(2, :exit), (1, :bath(2)), (1, :exit), (0, :bath(2)), (0, :exit)]
}
