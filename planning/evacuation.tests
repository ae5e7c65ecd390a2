import ../line/samples { acid, etch, put, row, step }

fn routes(line: Line) -> List<(Int, Place, Int)> {
  moves = evacuate(line)
  expect way_out.is_way_out(line, moves)
  moves.map(move => (move.rack, move.to, move.lift_at))
}

// Rack 1 is in acid, and rack 2 has the only water.
fn two_racks() -> Line {
  var line = Line.new(row([acid, etch, water]))
  put(edit line, 1, [step(acid, 5, 5)], 0)
  put(edit line, 2, [step(water, 5, 5)], 2)
  line
}

expect routes(Line.new(row([water]))) == []

test "the water is cleared first, and each rack is rinsed" {
  expect routes(two_racks()) == [(2, :exit, 50), (1, :bath(2), 110), (1, :exit, 210)]
}

test "a rinse in water that failed and was repaired begins again" {
  var line = two_racks()
  line.fail_bath(2)
  line.repair_bath(2)
  expect routes(line) == [(2, :bath(2), 0), (2, :exit, 60), (1, :bath(2), 120), (1, :exit, 220)]
}

test "with no working water, the racks are unloaded at once" {
  var line = two_racks()
  line.fail_bath(2)
  expect routes(line) == [(1, :exit, 20), (2, :exit, 100)]
}

test "a rack whose recipe is done by the time of its move is completed" {
  (max_soak, stage) = each((50, Stage.done), (49, Stage.withdrawn))
  var line = Line.new(row([water]))
  put(edit line, 1, [step(water, 5, u32(max_soak))], 0)
  expect evacuate(line).map(move => (move.stage, move.lift_at)) == [(stage, 50)]
}
