// Which rack loses its recipe after a fault or a long delay, and for what gain, with the robot and
// the policy of the README's example.

import ../line/layout { water }
import ../line/rack { Overstay, Step }
import ../line/samples { acid, etch, step }
import ./caller { Caller, completed, dip, minute, rinse, rinsed, soak }

test "a good rack is given up to keep another from overstaying in failed water" {
  var caller = Caller.new([water, water], [[soak(water, 60, 120)], [soak(water, 600, 900)]])
  caller.fail_at(30_000, 0)
  move = caller.run_until_lift(77_500)
  expect move.rack == 2 and move.stage is :withdrawn
  caller.make(move)

  caller.finish()
  expect caller.departures == [rinsed(2, steps_done: 0), rinsed(1, steps_done: 0)]
}

// Rack 1 has the only water, and rack 2 is 1 ms over its limit when the caller asks, at 69501.
// Returns the caller once both have left.
fn overstay_behind_rinse(min_rinse: u32) -> Caller {
  recipes: List<List<Step>> = [
    [step(water, min_rinse, 40 * minute)],
    [dip, step(etch, 30 * minute, 40 * minute), rinse],
  ]

  var caller = Caller.new([acid, etch, water], recipes)
  caller.run_until(19_500)
  expect caller.moves.map(move => move.down_at) == [10_000, 19_500]
  expect caller.hoist.next(19_500) == :wait_until(65_500)

  (caller.now, caller.allows_overstays) = (69_501, true)
  caller.finish()
  expect caller.moves[2..].map(move => move.rack) == [1, 2, 2]
  caller
}

test "a rinse is cut short if that ends an overstay more than a rescue's rinse sooner" {
  caller = overstay_behind_rinse(each(30 * minute, u32(120_502)))
  expect caller.moves[2].lift_at == 70_501 and caller.moves[3].stage is :rescue
  expect caller.overstays == [Overstay { rack: 2, bath: 0, step: 0, length: 11_501 }]
  expect caller.departures == [rinsed(1, steps_done: 0), rinsed(2, steps_done: 0)]
}

test "for a smaller gain, the recipe is kept" {
  (min_rinse, length) = each((u32(90_000), 41_000), (u32(120_501), 71_501))
  caller = overstay_behind_rinse(min_rinse)
  expect caller.overstays == [Overstay { rack: 2, bath: 0, step: 0, length }]
  expect caller.departures == [completed(1, steps_done: 1), rinsed(2, steps_done: 0)]
}

type Ripple = nothing | late_move | no_news | small_extra

test "the choice of which rack to give up isn't reopened when that one finishes a step" {
  ripple = each(Ripple.all)
  recipes: List<List<Step>> = [
    [soak(acid, 120, 125), soak(water, 240, 540)],
    [soak(etch, 100, 110)],
    [soak(acid, 70, 75), soak(water, 180, 480)],
  ]

  var caller = Caller.after_failure([water, acid, acid, water, etch], recipes, 4, 100_000)
  caller.jam(113_500, 113_500, if ripple is :late_move { 121_501 } else { 121_500 })
  if ripple is :no_news | :small_extra { caller.now = 121_501 }
  if ripple is :no_news { caller.hoist.bath_repaired(121_501, 0) }
  if ripple is :small_extra { caller.ask_for_extra(121_501, 1, 1000) }

  caller.finish()
  expect caller.outcomes() == [:completed, :rinsed, :rinsed]
  expect if ripple is :nothing {
    caller.overstay(2) == 52_000
  } else {
    0 < caller.overstay(2) <= 54_000
  }
}

test "a repair doesn't make an overstay longer" {
  is_repaired = each(false, true)
  recipes: List<List<Step>> = [
    [soak(etch, 60, 65)],
    [soak(acid, 110, 130)],
    [soak(water, 100, 400)],
  ]
  var caller = Caller.after_failure([acid, etch, water], recipes, 1, 50_000)
  caller.run_until(110_000)
  if is_repaired { caller.hoist.bath_repaired(110_000, 1) }

  caller.finish()
  expect caller.outcomes() == [:rinsed, :completed, :completed]
  expect if is_repaired { 0 < caller.overstay(1) <= 65_000 } else { caller.overstay(1) == 64_000 }
}

test "a rack that has done its whole recipe is completed, even with no search" {
  recipes: List<List<Step>> = [
    [soak(water, 170, 470)],
    [soak(acid, 90, 390), soak(water, 70, 75)],
    [soak(acid, 80, 85), soak(water, 120, 125)],
  ]

  var caller = Caller.new([acid, water, water, water, water], recipes, search_limit: 0)
  caller.jam(120_000, 180_000, 188_000)
  caller.finish()
  expect caller.outcomes() == [:completed, :completed, :completed]
}

test "a withdrawal that's been issued stays one, however late its lift" {
  var caller = Caller.after_failure([acid, water], [[soak(water, 300, 600)], [dip]], 0, 30_000)
  caller.jam(69_000, 309_000, 317_000)
  expect caller.departures == [rinsed(1, steps_done: 1)] and caller.left_at(1) == 317_000
  caller.finish()
  expect caller.overstays == [Overstay { rack: 2, bath: 0, step: 0, length: 250_000 }]
}
