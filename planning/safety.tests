import ../line/layout { water }
import ../line/samples { acid, move, put, row, step }

// Rack 1 is in acid, and rack 2 is to follow it through.
data Case { line: Line, racks: List<Rack>, moves: List<Move> }

fn sound_case() -> Case {
  recipe = [step(acid, 100, 120), step(water, 50, 60)]
  var line = Line.new(row([acid, water, water]))
  put(edit line, 1, recipe, 0)
  moves: List<Move> = [
    move(line, 1, :bath(0), :bath(1), :step(1), 100),
    move(line, 2, :entry, :bath(0), :step(0), 150),
    move(line, 1, :bath(1), :exit, :done, 190),
    move(line, 2, :bath(0), :bath(1), :step(1), 280),
    move(line, 2, :bath(1), :exit, :done, 360),
  ]

  Case { line, racks: line.racks + [Rack { id: 2, recipe, since: 0 }], moves }
}

fn Case.passes(self) -> Bool { is_safe(@line, @racks, @moves) }

fn Case.shift(edit self, index: Size, by: Int) {
  @moves[index].lift_at += by
  @moves[index].down_at += by
}

expect sound_case().passes()

test "a soak may reach either limit, but not pass it" {
  (index, by, passes) =
    each((0, -1, false), (2, 1, false), (4, -1, false), (4, 10, true), (4, 11, false))
  var case = sound_case()
  case.shift(index, by)
  expect case.passes() == passes
}

test "the robot needs time to travel empty, and to carry" {
  var early = sound_case()
  early.shift(1, -1)
  expect not early.passes()

  var hurried = sound_case()
  hurried.moves[4].down_at -= 1
  expect not hurried.passes()
}

test "a plan with any move left out is refused" {
  var case = sound_case()
  _ = case.moves.remove(each(0..5))
  expect not case.passes()
}

test "two racks can't share a bath" {
  var case = sound_case()
  case.racks[1].recipe[0].max_soak = 1000
  _ = case.moves.remove(1)
  case.moves.insert(0, move(case.line, 2, :entry, :bath(0), :step(0), 10))
  expect not case.passes()
}

test "a bath has to work, and to hold the step's chemistry" {
  var failed = sound_case()
  failed.line.fail_bath(1)
  expect not failed.passes()

  var mistaken = sound_case()
  mistaken.racks[1].recipe[1].chemistry = acid
  expect not mistaken.passes()
}

test "a rack that isn't there can't be moved" {
  var case = sound_case()
  case.moves.push(move(case.line, each(1, 3), :bath(2), :exit, :done, 1000))
  expect not case.passes()
}

test "a rack has to be unharmed so far, and in the right bath now" {
  var case = sound_case()
  match each(0..3) {
    0 => case.racks[0].is_off_recipe = true
    1 => case.racks[0].has_bath_failed = true
    else => case.racks[0].recipe[0].chemistry = water
  }

  expect not case.passes()
}

test "a rack's present bath has to work, whether or not the rack is marked" {
  var case = sound_case()
  case.line.fail_bath(0)
  expect not is_safe(case.line, case.racks[..1], case.moves.filter(move => move.rack == 1))
}

test "a life has to be enough for the racks that a fill has taken, and for those to come" {
  (life, is_enough) = each((0, true), (1, false), (2, true))
  var case = sound_case()
  case.line = Line.new(case.line.layout, [u32(life)])
  put(edit case.line, 1, case.racks[0].recipe, 0)
  expect keeps_lives(case.line, case.racks, case.moves) == is_enough
}

test "a lift may only be after an asked time if it was planned for then, or later" {
  // The last lift from the acid is rack 2's, at 280.
  (asked_time, planned_at, passes) = each((280, 0, true), (279, 279, false), (279, 280, true))
  var case = sound_case()
  case.line.set_asked_time(0, asked_time)
  planned = [Move { ..case.moves[3], lift_at: planned_at }]
  expect keeps_asked_times(case.line, planned, case.moves) == passes
}
