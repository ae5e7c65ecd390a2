// When a harmed rack is taken to water, and how it leaves, with the robot and the policy of the
// README's example.

import ../line/layout { water }
import ../line/line { Departure }
import ../line/rack { Move, Overstay, Step }
import ../line/samples { acid }
import ./caller { Caller, dip, rinse, rinsed, soak }

test "a rack that overstays on its way to a rinse gets a rescue's, whatever the step's limits" {
  own_rinse = each(soak(water, 0, 600), soak(water, 5, 10))
  var caller = Caller.new([acid, water], [[dip, own_rinse]])
  caller.allows_overstays = true
  caller.jam(54_000, 61_000, 69_000)
  expect caller.hoist.next(69_000) == :wait_until(129_000)
  expect caller.hoist.overstays(100_000) == []

  caller.finish()
  expect caller.overstays == [Overstay { rack: 1, bath: 0, step: 0, length: 3000 }]
  expect caller.moves[2].lift_at == 129_000 and caller.departures == [rinsed(1, steps_done: 0)]
}

test "so does a rack whose bath fails just before its lift" {
  var caller = Caller.new([acid, water], [[dip, soak(water, 0, 600)]])
  move = caller.run_until_lift(54_000)
  caller.hoist.bath_failed(54_200, 0)
  caller.make(Move { ..move, lift_at: 54_500, down_at: 62_500 })

  caller.finish()
  expect caller.moves[2].lift_at == 122_500 and caller.departures == [rinsed(1, steps_done: 0)]
}

test "a rack is lowered into a bath that failed on its way there, and then rescued" {
  var caller = Caller.new([acid, water, water], [[dip, rinse]])
  move = caller.run_until_lift(54_000)
  expect move.to == :bath(1) and move.down_at == 62_000
  caller.hoist.bath_failed(58_000, 1)
  caller.make(move)

  caller.finish()
  expect caller.rescue(1).lift_at == 62_000 and caller.rescue(1).to == :bath(2)
  expect caller.moves[2].down_at == 70_000
  expect caller.moves[3].lift_at == 131_000
  expect caller.departures == [rinsed(1, steps_done: 1)] and caller.left_at(1) == 139_000
}

test "a rack leaves unrinsed if its water fails once its move to the exit is issued" {
  var caller = Caller.new([acid, water], [[dip, rinse]])
  move = caller.run_until_lift(123_000)
  caller.hoist.bath_failed(123_200, 1)
  caller.make(Move { ..move, lift_at: 123_500, down_at: 131_500 })
  expect caller.departures == [Departure { rack: 1, outcome: :unrinsed, steps_done: 1 }]
    and caller.left_at(1) == 131_500
}

test "water that's repaired or refilled is used at once for a rack that's overstaying" {
  is_refilled = each(false, true)
  recipes: List<List<Step>> = [
    [soak(acid, 100, 105), rinse],
    [soak(acid, 200, 205), rinse],
    [soak(acid, 300, 305), rinse],
  ]

  var caller = Caller.new([acid, acid, acid, water, water], recipes)
  caller.allows_overstays = true
  if is_refilled { caller.hoist.request_change(0, 4, 0) } else { caller.hoist.bath_failed(0, 4) }
  caller.jam(108_000, 348_000, 358_000)
  caller.run_until(360_000)
  if is_refilled {
    caller.hoist.bath_refilled(360_000, 4)
  } else {
    caller.hoist.bath_repaired(360_000, 4)
  }

  caller.finish()
  rescues = [2, 3].map(rack => caller.rescue(rack)).sorted_by(it => it.lift_at)
  expect rescues[0].lift_at <= 362_000
    and rescues[0].to == :bath(4)
    and rescues[1].lift_at <= 444_000
}

test "a rack isn't left in a failed bath beside water that's been repaired" {
  recipes: List<List<Step>> = [
    [soak(acid, 60, 65), soak(water, 300, 600)],
    [soak(acid, 300, 420), rinse],
  ]
  var caller = Caller.new([acid, acid, water, water], recipes)
  caller.hoist.bath_failed(0, 3)
  caller.fail_at(50_000, 1)
  move = caller.run_until_lift(68_000)
  caller.hoist.bath_repaired(70_000, 3)
  caller.make(move)
  caller.finish()
  expect caller.rescue(2).lift_at <= 79_000 and caller.rescue(2).to == :bath(3)
  expect caller.outcomes() == [:completed, :rinsed]
}

test "after a jam, a rack is rescued as soon as any water is free" {
  recipes: List<List<Step>> = [
    [soak(acid, 270, 390), soak(water, 90, 690)],
    [soak(acid, 240, 360), soak(water, 90, 390)],
    [soak(acid, 170, 180), soak(water, 240, 840)],
  ]

  var caller = Caller.new([acid, acid, water, water, acid, acid], recipes)
  caller.allows_overstays = true
  caller.jam(201_500, 361_500, 369_500)
  caller.finish()
  expect caller.rescue(2).lift_at <= 443_000 and caller.outcomes() == [:completed, :rinsed, :rinsed]
}

test "a rescue that's next still waits out the margin between two moves" {
  recipes: List<List<Step>> = [[dip, rinse], [soak(acid, 300, 420), rinse]]
  var caller = Caller.new([acid, acid, water, water], recipes)
  caller.fail_at(50_000, 1)
  move = caller.run_until_lift(53_000)
  expect (move.rack, move.to, move.down_at) == (1, :bath(2), 62_000)
  caller.make(move)
  expect caller.hoist.next(62_000) == :wait_until(63_000)

  caller.finish()
  expect caller.rescue(2).lift_at == 63_500 and caller.rescue(2).to == :bath(3)
  expect caller.outcomes() == [:completed, :rinsed]
}
