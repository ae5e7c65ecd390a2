// What particular faults cost, with the robot and the policy of the README's example.

import ../line/layout { water }
import ../line/rack { Move, Overstay, Step }
import ../line/samples { acid, etch, step }
import ./caller { Caller, completed, dip, minute, rinse, rinsed, soak }

test "a rack that overstays on its way to a rinse gets a rescue's, whatever the step's limits" {
  own_rinse = each(soak(water, 0, 600), soak(water, 5, 10))
  var caller = Caller.new([acid, water], [[dip, own_rinse]])
  caller.allows_overstays = true
  caller.jam(54_000, 61_000, 69_000)
  expect caller.hoist.next(69_000) == :wait_until(129_000)
  expect caller.hoist.overstays(100_000) == []

  caller.finish()
  expect caller.overstays == [Overstay { rack: 1, bath: 0, step: 0, length: 3000 }]
  expect caller.moves[2].lift_at == 129_000 and caller.departures == [rinsed(1, steps_done: 0)]
}

test "so does a rack whose bath fails just before its lift" {
  var caller = Caller.new([acid, water], [[dip, soak(water, 0, 600)]])
  move = caller.run_until_lift(54_000)
  caller.hoist.bath_failed(54_200, 0)
  caller.make(Move { ..move, lift_at: 54_500, down_at: 62_500 })

  caller.finish()
  expect caller.moves[2].lift_at == 122_500 and caller.departures == [rinsed(1, steps_done: 0)]
}

// Rack 1 has the only water, and rack 2 is 1 ms over its limit when the caller asks, at 69501.
// Returns the caller once both have left.
fn overstay_behind_rinse(min_rinse: u32) -> Caller {
  recipes: List<List<Step>> = [
    [step(water, min_rinse, 40 * minute)],
    [dip, step(etch, 30 * minute, 40 * minute), rinse],
  ]

  var caller = Caller.new([acid, etch, water], recipes)
  caller.run_until(19_500)
  expect caller.moves.map(move => move.down_at) == [10_000, 19_500]
  expect caller.hoist.next(19_500) == :wait_until(65_500)

  (caller.now, caller.allows_overstays) = (69_501, true)
  caller.finish()
  expect caller.moves[2..].map(move => move.rack) == [1, 2, 2]
  caller
}

test "a rinse is cut short if that ends an overstay more than a rescue's rinse sooner" {
  caller = overstay_behind_rinse(each(30 * minute, u32(120_502)))
  expect caller.moves[2].lift_at == 70_501 and caller.moves[3].stage is :rescue
  expect caller.overstays == [Overstay { rack: 2, bath: 0, step: 0, length: 11_501 }]
  expect caller.departures == [rinsed(1, steps_done: 0), rinsed(2, steps_done: 0)]
}

test "for a smaller gain, the recipe is kept" {
  (min_rinse, length) = each((u32(90_000), 41_000), (u32(120_501), 71_501))
  caller = overstay_behind_rinse(min_rinse)
  expect caller.overstays == [Overstay { rack: 2, bath: 0, step: 0, length }]
  expect caller.departures == [completed(1, steps_done: 1), rinsed(2, steps_done: 0)]
}
