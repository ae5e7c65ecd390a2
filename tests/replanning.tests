// The plans that follow a fault or a long delay, with the robot and the policy of the README's
// example.

import ../line/layout { Chemistry, water }
import ../line/line { Departure }
import ../line/rack { Move, Overstay, Step }
import ../line/samples { acid, etch }
import ./caller { Caller, dip, rinse, rinsed, soak }

test "water that's repaired or refilled is used at once for a rack that's overstaying" {
  is_refilled = each(false, true)
  recipes: List<List<Step>> = [
    [soak(acid, 100, 105), rinse],
    [soak(acid, 200, 205), rinse],
    [soak(acid, 300, 305), rinse],
  ]

  var caller = Caller.new([acid, acid, acid, water, water], recipes)
  caller.allows_overstays = true
  if is_refilled { caller.hoist.request_change(0, 4, 0) } else { caller.hoist.bath_failed(0, 4) }
  caller.jam(108_000, 348_000, 358_000)
  caller.run_until(360_000)
  if is_refilled {
    caller.hoist.bath_refilled(360_000, 4)
  } else {
    caller.hoist.bath_repaired(360_000, 4)
  }

  caller.finish()
  rescues = [2, 3].map(rack => caller.rescue(rack)).sorted_by(it => it.lift_at)
  expect rescues[0].lift_at <= 362_000
    and rescues[0].to == :bath(4)
    and rescues[1].lift_at <= 444_000
}

test "a rack isn't left in a failed bath beside water that's been repaired" {
  recipes: List<List<Step>> = [
    [soak(acid, 60, 65), soak(water, 300, 600)],
    [soak(acid, 300, 420), rinse],
  ]
  var caller = Caller.new([acid, acid, water, water], recipes)
  caller.hoist.bath_failed(0, 3)
  caller.fail_at(50_000, 1)
  move = caller.run_until_lift(68_000)
  caller.hoist.bath_repaired(70_000, 3)
  caller.make(move)
  caller.finish()
  expect caller.rescue(2).lift_at <= 79_000 and caller.rescue(2).to == :bath(3)
  expect caller.outcomes() == [:completed, :rinsed]
}

test "after a jam, a rack is rescued as soon as any water is free" {
  recipes: List<List<Step>> = [
    [soak(acid, 270, 390), soak(water, 90, 690)],
    [soak(acid, 240, 360), soak(water, 90, 390)],
    [soak(acid, 170, 180), soak(water, 240, 840)],
  ]

  var caller = Caller.new([acid, acid, water, water, acid, acid], recipes)
  caller.allows_overstays = true
  caller.jam(201_500, 361_500, 369_500)
  caller.finish()
  expect caller.rescue(2).lift_at <= 443_000 and caller.outcomes() == [:completed, :rinsed, :rinsed]
}

// It may be given or refused.
fn Caller.ask_for_extra(edit self, time: Int, rack: Int, extra: Int) {
  @extend_at(time, rack, extra) catch :no_plan {}
}

// Returns a caller whose bath has just failed, and that expects overstays.
fn after_failure(chemistries: [Chemistry], recipes: [List<Step>], bath: Size, time: Int) -> Caller {
  var caller = Caller.new(chemistries, recipes)
  caller.allows_overstays = true
  caller.fail_at(time, bath)
  caller
}

test "an extra doesn't cost another rack its recipe" {
  recipes: List<List<Step>> = [
    [soak(acid, 100, 120)],
    [soak(water, 100, 400)],
    [soak(acid, 120, 125), soak(water, 30, 330)],
  ]

  var caller = after_failure([acid, acid, acid, water], recipes, 0, 60_000), plain = copy caller
  caller.ask_for_extra(80_000, 3, 60_000)
  caller.finish()
  plain.finish()
  expect plain.outcomes() == [:rinsed, :completed, :completed] and plain.overstay(1) == 73_500
  expect caller.outcomes() == plain.outcomes() and caller.overstay(1) <= 73_500
}

test "an extra doesn't lengthen another rack's overstay" {
  recipes: List<List<Step>> = [
    [soak(water, 40, 60)],
    [soak(acid, 60, 65), soak(water, 90, 150)],
    [soak(acid, 10, 30), soak(water, 200, 500)],
  ]

  var caller = after_failure([acid, acid, water, water], recipes, 2, 40_000), plain = copy caller
  caller.ask_for_extra(60_000, 2, 60_000)
  caller.finish()
  plain.finish()
  expect plain.overstay(3) == 132_000 and caller.overstay(3) <= 132_000
}

test "an extra doesn't hold up another rack's rescue" {
  recipes: List<List<Step>> = [
    [soak(etch, 220, 225)],
    [soak(water, 180, 200)],
    [soak(acid, 240, 250), soak(water, 20, 320)],
  ]

  var caller = after_failure([water, acid, etch], recipes, 2, 40_000), plain = copy caller
  caller.ask_for_extra(40_001, 3, 120_000)
  caller.finish()
  plain.finish()
  expect plain.rescue(1).lift_at == 91_000 and caller.rescue(1).lift_at <= 91_000
}

type Ripple = nothing | late_move | no_news | small_extra

test "the choice of which rack to give up isn't reopened when that one finishes a step" {
  ripple = each(Ripple.all)
  recipes: List<List<Step>> = [
    [soak(acid, 120, 125), soak(water, 240, 540)],
    [soak(etch, 100, 110)],
    [soak(acid, 70, 75), soak(water, 180, 480)],
  ]

  var caller = after_failure([water, acid, acid, water, etch], recipes, 4, 100_000)
  caller.jam(113_500, 113_500, if ripple is :late_move { 121_501 } else { 121_500 })
  if ripple is :no_news | :small_extra { caller.now = 121_501 }
  if ripple is :no_news { caller.hoist.bath_repaired(121_501, 0) }
  if ripple is :small_extra { caller.ask_for_extra(121_501, 1, 1000) }

  caller.finish()
  expect caller.outcomes() == [:completed, :rinsed, :rinsed]
  expect if ripple is :nothing {
    caller.overstay(2) == 52_000
  } else {
    0 < caller.overstay(2) <= 54_000
  }
}

test "a repair doesn't make an overstay longer" {
  is_repaired = each(false, true)
  recipes: List<List<Step>> = [
    [soak(etch, 60, 65)],
    [soak(acid, 110, 130)],
    [soak(water, 100, 400)],
  ]
  var caller = after_failure([acid, etch, water], recipes, 1, 50_000)
  caller.run_until(110_000)
  if is_repaired { caller.hoist.bath_repaired(110_000, 1) }

  caller.finish()
  expect caller.outcomes() == [:rinsed, :completed, :completed]
  expect if is_repaired { 0 < caller.overstay(1) <= 65_000 } else { caller.overstay(1) == 64_000 }
}

test "a rack that has done its whole recipe is completed, even with no search" {
  recipes: List<List<Step>> = [
    [soak(water, 170, 470)],
    [soak(acid, 90, 390), soak(water, 70, 75)],
    [soak(acid, 80, 85), soak(water, 120, 125)],
  ]

  var caller = Caller.new([acid, water, water, water, water], recipes, search_limit: 0)
  caller.jam(120_000, 180_000, 188_000)
  caller.finish()
  expect caller.outcomes() == [:completed, :completed, :completed]
}

test "a rescue that's next still waits out the margin between two moves" {
  recipes: List<List<Step>> = [[dip, rinse], [soak(acid, 300, 420), rinse]]
  var caller = Caller.new([acid, acid, water, water], recipes)
  caller.fail_at(50_000, 1)
  move = caller.run_until_lift(53_000)
  expect (move.rack, move.to, move.down_at) == (1, :bath(2), 62_000)
  caller.make(move)
  expect caller.hoist.next(62_000) == :wait_until(63_000)

  caller.finish()
  expect caller.rescue(2).lift_at == 63_500 and caller.rescue(2).to == :bath(3)
  expect caller.outcomes() == [:completed, :rinsed]
}

test "a withdrawal that's been issued stays one, however late its lift" {
  var caller = after_failure([acid, water], [[soak(water, 300, 600)], [dip]], 0, 30_000)
  caller.jam(69_000, 309_000, 317_000)
  expect caller.departures == [rinsed(1, steps_done: 1)] and caller.left_at(1) == 317_000
  caller.finish()
  expect caller.overstays == [Overstay { rack: 2, bath: 0, step: 0, length: 250_000 }]
}

test "a rack leaves unrinsed if its water fails once its move to the exit is issued" {
  var caller = Caller.new([acid, water], [[dip, rinse]])
  move = caller.run_until_lift(123_000)
  caller.hoist.bath_failed(123_200, 1)
  caller.make(Move { ..move, lift_at: 123_500, down_at: 131_500 })
  expect caller.departures == [Departure { rack: 1, outcome: :unrinsed, steps_done: 1 }]
    and caller.left_at(1) == 131_500
}

test "a rack is lowered into a bath that failed on its way there, and then rescued" {
  var caller = Caller.new([acid, water, water], [[dip, rinse]])
  move = caller.run_until_lift(54_000)
  expect move.to == :bath(1) and move.down_at == 62_000
  caller.hoist.bath_failed(58_000, 1)
  caller.make(move)

  caller.finish()
  expect caller.rescue(1).lift_at == 62_000 and caller.rescue(1).to == :bath(2)
  expect caller.moves[2].down_at == 70_000
  expect caller.moves[3].lift_at == 131_000
  expect caller.departures == [rinsed(1, steps_done: 1)] and caller.left_at(1) == 139_000
}

test "a good rack is given up to keep another from overstaying in failed water" {
  var caller = Caller.new([water, water], [[soak(water, 60, 120)], [soak(water, 600, 900)]])
  caller.fail_at(30_000, 0)
  move = caller.run_until_lift(77_500)
  expect move.rack == 2 and move.stage is :withdrawn
  caller.make(move)

  caller.finish()
  expect caller.departures == [rinsed(2, steps_done: 0), rinsed(1, steps_done: 0)]
}
