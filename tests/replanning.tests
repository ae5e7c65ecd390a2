// The plans that follow a fault or a long delay, with the robot and the policy of the README's
// example.

import ../line/layout { Chemistry, Place, water }
import ../line/line { Outcome }
import ../line/rack { Move, Step }
import ../line/samples { acid, etch, step }
import ./caller { Caller, dip, rinse }

// The limits are in seconds.
fn soak(chemistry: Chemistry, min_soak: u32, max_soak: u32) -> Step {
  step(chemistry, 1000 * min_soak, 1000 * max_soak)
}

// The lift that's issued for one time begins at another, and its rack is down at a third.
fn Caller.jam(edit self, issued_for: Int, lift_at: Int, down_at: Int) {
  move = @run_until_lift(issued_for)
  @make(Move { ..move, lift_at, down_at })
}

// Returns the outcome of each rack that has left, in the order of their numbers.
fn Caller.outcomes(self) -> List<Outcome> { @left.sorted_by(it => it.1).map(it => it.2) }

// Returns when the rack was lifted for its rescue, and the bath that it was taken to.
fn Caller.rescue(self, rack: Int) -> (Int, Place) {
  move =
    @moves.first_where(it => it.rack == rack and it.stage is :rescue) else panic("it was rescued")
  (move.lift_at, move.to)
}

test "water that's repaired or refilled is used at once for a rack that's overstaying" {
  is_refilled = each(false, true)
  recipes: List<List<Step>> = [
    [soak(acid, 100, 105), rinse],
    [soak(acid, 200, 205), rinse],
    [soak(acid, 300, 305), rinse],
  ]

  var caller = Caller.new([acid, acid, acid, water, water], recipes)
  caller.allows_overstays = true
  if is_refilled { caller.hoist.request_change(0, 4, 0) } else { caller.hoist.bath_failed(0, 4) }
  caller.jam(108_000, 348_000, 358_000)
  caller.run_until(360_000)
  if is_refilled {
    caller.hoist.bath_refilled(360_000, 4)
  } else {
    caller.hoist.bath_repaired(360_000, 4)
  }

  caller.finish()
  rescues = [2, 3].map(rack => caller.rescue(rack)).sorted_by(it => it.0)
  expect rescues[0].0 <= 362_000 and rescues[0].1 == :bath(4) and rescues[1].0 <= 444_000
}

test "a rack isn't left in a failed bath beside water that's been repaired" {
  recipes: List<List<Step>> = [
    [soak(acid, 60, 65), soak(water, 300, 600)],
    [soak(acid, 300, 420), rinse],
  ]
  var caller = Caller.new([acid, acid, water, water], recipes)
  caller.hoist.bath_failed(0, 3)
  caller.run_until(50_000)
  caller.hoist.bath_failed(50_000, 1)
  move = caller.run_until_lift(68_000)
  caller.hoist.bath_repaired(70_000, 3)
  caller.make(move)
  caller.finish()
  expect caller.rescue(2).0 <= 79_000 and caller.rescue(2).1 == :bath(3)
  expect caller.outcomes() == [:completed, :rinsed]
}

test "after a jam, a rack is rescued as soon as any water is free" {
  recipes: List<List<Step>> = [
    [soak(acid, 270, 390), soak(water, 90, 690)],
    [soak(acid, 240, 360), soak(water, 90, 390)],
    [soak(acid, 170, 180), soak(water, 240, 840)],
  ]

  var caller = Caller.new([acid, acid, water, water, acid, acid], recipes)
  caller.allows_overstays = true
  caller.jam(201_500, 361_500, 369_500)
  caller.finish()
  expect caller.rescue(2).0 <= 443_000 and caller.outcomes() == [:completed, :rinsed, :rinsed]
}

// It may be given or refused.
fn Caller.ask_for_extra(edit self, time: Int, rack: Int, extra: Int) {
  @run_until(time)
  @hoist.extend_soak(time, rack, extra) catch :no_plan {}
}

// Returns a caller whose bath has just failed, and that expects overstays.
fn after_failure(chemistries: [Chemistry], recipes: [List<Step>], bath: Size, time: Int) -> Caller {
  var caller = Caller.new(chemistries, recipes)
  caller.allows_overstays = true
  caller.run_until(time)
  caller.hoist.bath_failed(time, bath)
  caller
}

test "an extra doesn't cost another rack its recipe" {
  recipes: List<List<Step>> = [
    [soak(acid, 100, 120)],
    [soak(water, 100, 400)],
    [soak(acid, 120, 125), soak(water, 30, 330)],
  ]

  var caller = after_failure([acid, acid, acid, water], recipes, 0, 60_000), plain = copy caller
  caller.ask_for_extra(80_000, 3, 60_000)
  caller.finish()
  plain.finish()
  expect plain.outcomes() == [:rinsed, :completed, :completed] and plain.overstays[1] == 73_500
  expect caller.outcomes() == plain.outcomes() and (caller.overstays.get(1) else 0) <= 73_500
}

test "an extra doesn't lengthen another rack's overstay" {
  recipes: List<List<Step>> = [
    [soak(water, 40, 60)],
    [soak(acid, 60, 65), soak(water, 90, 150)],
    [soak(acid, 10, 30), soak(water, 200, 500)],
  ]

  var caller = after_failure([acid, acid, water, water], recipes, 2, 40_000), plain = copy caller
  caller.ask_for_extra(60_000, 2, 60_000)
  caller.finish()
  plain.finish()
  expect plain.overstays[3] == 132_000 and (caller.overstays.get(3) else 0) <= 132_000
}

test "an extra doesn't hold up another rack's rescue" {
  recipes: List<List<Step>> = [
    [soak(etch, 220, 225)],
    [soak(water, 180, 200)],
    [soak(acid, 240, 250), soak(water, 20, 320)],
  ]

  var caller = after_failure([water, acid, etch], recipes, 2, 40_000), plain = copy caller
  caller.ask_for_extra(40_001, 3, 120_000)
  caller.finish()
  plain.finish()
  expect plain.rescue(1).0 == 91_000 and caller.rescue(1).0 <= 91_000
}

type Ripple = nothing | late_move | no_news | small_extra

test "the choice of which rack to give up isn't reopened when that one finishes a step" {
  ripple = each(Ripple.all)
  recipes: List<List<Step>> = [
    [soak(acid, 120, 125), soak(water, 240, 540)],
    [soak(etch, 100, 110)],
    [soak(acid, 70, 75), soak(water, 180, 480)],
  ]

  var caller = after_failure([water, acid, acid, water, etch], recipes, 4, 100_000)
  caller.jam(113_500, 113_500, if ripple is :late_move { 121_501 } else { 121_500 })
  if ripple is :no_news | :small_extra { caller.now = 121_501 }
  if ripple is :no_news { caller.hoist.bath_repaired(121_501, 0) }
  if ripple is :small_extra { caller.ask_for_extra(121_501, 1, 1000) }

  caller.finish()
  expect caller.outcomes() == [:completed, :rinsed, :rinsed]
  expect if ripple is :nothing {
    caller.overstays[2] == 52_000
  } else {
    caller.overstays[2] <= 54_000
  }
}

test "a repair doesn't make an overstay longer" {
  is_repaired = each(false, true)
  recipes: List<List<Step>> = [
    [soak(etch, 60, 65)],
    [soak(acid, 110, 130)],
    [soak(water, 100, 400)],
  ]
  var caller = after_failure([acid, etch, water], recipes, 1, 50_000)
  caller.run_until(110_000)
  if is_repaired { caller.hoist.bath_repaired(110_000, 1) }

  caller.finish()
  expect caller.outcomes() == [:rinsed, :completed, :completed]
  expect if is_repaired { caller.overstays[1] <= 65_000 } else { caller.overstays[1] == 64_000 }
}

test "a rack that has done its whole recipe is completed, even with no search" {
  recipes: List<List<Step>> = [
    [soak(water, 170, 470)],
    [soak(acid, 90, 390), soak(water, 70, 75)],
    [soak(acid, 80, 85), soak(water, 120, 125)],
  ]

  var caller = Caller.new([acid, water, water, water, water], recipes, search_limit: 0)
  caller.jam(120_000, 180_000, 188_000)
  caller.finish()
  expect caller.outcomes() == [:completed, :completed, :completed]
}

test "a rescue that's next still waits out the margin between two moves" {
  recipes: List<List<Step>> = [[dip, rinse], [soak(acid, 300, 420), rinse]]
  var caller = Caller.new([acid, acid, water, water], recipes)
  caller.run_until(50_000)
  caller.hoist.bath_failed(50_000, 1)
  move = caller.run_until_lift(53_000)
  expect (move.rack, move.to, move.down_at) == (1, :bath(2), 62_000)
  caller.make(move)
  expect caller.hoist.next(62_000) == :wait_until(63_000)

  caller.finish()
  expect caller.rescue(2) == (63_500, :bath(3)) and caller.outcomes() == [:completed, :rinsed]
}

test "a withdrawal that's been issued stays one, however late its lift" {
  var caller = after_failure([acid, water], [[soak(water, 300, 600)], [dip]], 0, 30_000)
  caller.jam(69_000, 309_000, 317_000)
  expect caller.left == [(317_000, 1, :rinsed, 1)]
  caller.finish()
  expect caller.overstays == Map.of_pairs([(2, 250_000)])
}

test "a rack leaves unrinsed if its water fails once its move to the exit is issued" {
  var caller = Caller.new([acid, water], [[dip, rinse]])
  move = caller.run_until_lift(123_000)
  caller.hoist.bath_failed(123_200, 1)
  caller.make(Move { ..move, lift_at: 123_500, down_at: 131_500 })
  expect caller.left == [(131_500, 1, :unrinsed, 1)]
}

test "a rack is lowered into a bath that failed on its way there, and then rescued" {
  var caller = Caller.new([acid, water, water], [[dip, rinse]])
  move = caller.run_until_lift(54_000)
  expect move.to == :bath(1) and move.down_at == 62_000
  caller.hoist.bath_failed(58_000, 1)
  caller.make(move)

  caller.finish()
  expect caller.rescue(1) == (62_000, :bath(2)) and caller.moves[2].down_at == 70_000
  expect caller.moves[3].lift_at == 131_000 and caller.left == [(139_000, 1, :rinsed, 1)]
}

test "a good rack is given up to keep another from overstaying in failed water" {
  var caller = Caller.new([water, water], [[soak(water, 60, 120)], [soak(water, 600, 900)]])
  caller.run_until(30_000)
  caller.hoist.bath_failed(30_000, 0)
  move = caller.run_until_lift(77_500)
  expect move.rack == 2 and move.stage is :withdrawn
  caller.make(move)

  caller.finish()
  expect caller.left.map(it => (it.1, it.2, it.3)) == [(2, :rinsed, 0), (1, :rinsed, 0)]
}
