import ../line/rack { Stage }
import ../line/samples { acid, etch, move, put, row, step }

// Rack 1 is in acid that has failed, and rack 2 is in etch, with a rinse to come.
fn two_racks() -> Line {
  var line = Line.new(row([acid, etch, water, water]))
  put(edit line, 1, [step(acid, 100, 120), step(water, 50, 500)], 0)
  put(edit line, 2, [step(etch, 100, 120), step(water, 30, 500)], 1)
  line.fail_bath(0)
  line
}

fn sound_moves(line: Line) -> List<Move> {
  [
    move(line, 1, :bath(0), :bath(2), :rescue, 10),
    move(line, 2, :bath(1), :bath(3), :step(1), 100),
    move(line, 2, :bath(3), :exit, :done, 180),
    move(line, 1, :bath(2), :exit, :withdrawn, 300),
  ]
}

expect is_way_out(two_racks(), sound_moves(two_racks()))

test "a plan with any move left out is refused" {
  var moves = sound_moves(two_racks())
  _ = moves.remove(each(0..4))
  expect not is_way_out(two_racks(), moves)
}

test "a plan with one wrong move is refused" {
  line = two_racks()
  (index, wrong) = each(
    (0, move(line, 1, :bath(0), :bath(2), :rescue, 9)),    // The robot can't be there yet.
    (0, move(line, 1, :bath(1), :bath(2), :rescue, 10)),   // The rack isn't there.
    (1, move(line, 2, :bath(1), :bath(3), :step(1), 99)),  // The soak is too short.
    (2, move(line, 2, :bath(3), :exit, :withdrawn, 179)),  // So is the rinse.
    (3, move(line, 1, :bath(2), :exit, :done, 300)),       // A rescued rack isn't done.
  )

  var moves = sound_moves(line)
  moves[index] = wrong
  expect not is_way_out(line, moves)
}

test "a rescue has to be to working water that's free, and to last long enough" {
  (to, rinse, passes) =
    each((2, 50, true), (2, 49, false), (1, 50, false), (3, 50, false), (4, 50, false))
  var line = Line.new(row([acid, etch, water, water, water]))
  put(edit line, 1, [step(acid, 100, 120)], 0)
  put(edit line, 2, [step(water, 0, 900)], 3)
  line.fail_bath(4)
  rescue = move(line, 1, :bath(0), :bath(Size(to)), :rescue, 100)
  moves = [
    rescue,
    move(line, 1, rescue.to, :exit, :withdrawn, rescue.down_at + rinse),
    move(line, 2, :bath(3), :exit, :done, 800),
  ]

  expect is_way_out(line, moves) == passes
}

test "a harmed rack can't finish its recipe, and leaves unrinsed only if no water works" {
  (stage, has_water) = (each(Stage.done, Stage.withdrawn), each(true, false))
  var line = Line.new(row([acid, water]))
  put(edit line, 1, [step(acid, 100, 120)], 0)
  line.fail_bath(0)
  if not has_water { line.fail_bath(1) }
  expect is_way_out(line, [move(line, 1, :bath(0), :exit, stage, 100)])
    == (stage is :withdrawn and not has_water)
}
