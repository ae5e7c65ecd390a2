import ../line/layout { water }
import ../line/samples { acid, etch, move, put, row, step }

const careless = Policy { margin: 0, search_limit: 1000 }

fn newcomer(min_soak: u32) -> Rack {
  Rack { id: 9, recipe: [step(etch, min_soak, min_soak)], since: 0 }
}

fn lifts(moves: List<Move>?) -> List<(Int, Int)> {
  (moves else []).map(move => (move.rack, move.lift_at))
}

test "a commitment is put off for a newcomer, within its limit and its due time" {
  (limit, due, fits) = each((70, 70, true), (69, 70, false), (70, 69, false))
  var line = Line.new(row([acid, etch, water]))
  put(edit line, 1, [step(acid, 20, u32(limit))], 0, due)
  planned = [move(line, 1, :bath(0), :exit, :done, 20)]
  moves = plan_with(line, planned, newcomer(200), careless)
  expect lifts(moves) == if fits { [(9, 10), (1, 70), (9, 260)] } else { [] }
}

test "a newcomer's whole recipe can fit before the next commitment" {
  var line = Line.new(row([acid, etch, water]))
  put(edit line, 1, [step(acid, 500, 500)], 0)
  planned = [move(line, 1, :bath(0), :exit, :done, 500)]
  moves = plan_with(line, planned, newcomer(10), careless)
  expect lifts(moves) == [(9, 10), (9, 70), (1, 500)]
  expect due_time(line, moves else [], newcomer(10)) == 140
}

test "a newcomer isn't held back when a farther bath would let it in now" {
  // From the nearer water it would be due out too soon after rack 1, unless it entered 20 ms later.
  var line = Line.new(row([acid, etch, water, water]))
  put(edit line, 1, [step(acid, 200, 200)], 0)
  planned = [move(line, 1, :bath(0), :exit, :done, 200)]
  rack = Rack { id: 9, recipe: [step(etch, 50, 50), step(water, 150, 150)], since: 0 }
  expect lifts(plan_with(line, planned, rack, careless)) == [(9, 10), (9, 110), (1, 200), (9, 310)]
}

test "nothing is admitted ahead of a rescue" {
  var line = Line.new(row([acid, etch, water]))
  put(edit line, 1, [step(acid, 500, 500), step(acid, 1, 1)], 0)
  planned = [
    move(line, 1, :bath(0), :bath(2), :rescue, 500),
    move(line, 1, :bath(2), :exit, :withdrawn, 600),
  ]

  expect plan_with(line, planned, newcomer(10), careless) is none
}

test "a commitment isn't put off beyond its bath's asked time, but may already be past it" {
  (asked_time, lift_at, fits) = each((70, 20, true), (69, 20, false), (0, 70, true), (0, 69, false))
  var line = Line.new(row([acid, etch, water]))
  put(edit line, 1, [step(acid, u32(lift_at), 500)], 0, due: 500)
  line.set_asked_time(0, asked_time)
  planned = [move(line, 1, :bath(0), :exit, :done, lift_at)]
  moves = plan_with(line, planned, newcomer(200), careless)
  expect lifts(moves) == if fits { [(9, 10), (1, 70), (9, 260)] } else { [] }
}

test "on an empty line, the only way to meet an asked time is found with no dead end" {
  // The nearer etch is away from the water, and would have the rack there 40 ms later.
  var layout = row([etch, acid, water, etch, water])
  layout.entry = 20
  var line = Line.new(layout)
  line.fail_bath(2)
  line.set_asked_time(4, 120)
  rack = Rack {
    id: 9,
    recipe: [step(acid, 10, 10), step(etch, 10, 10), step(water, 10, 10)],
    since: 0,
  }

  moves = plan_with(line, [], rack, Policy { margin: 0, search_limit: 0 }) else []
  expect moves.map(move => move.to) == [:bath(1), :bath(3), :bath(4), :exit]
  expect moves[3].lift_at == 120
}
