// Changes of chemistry, with the robot and the policy of the README's example.

import ../hoist { BathStatus }
import ../line/layout { water }
import ../line/line { Outcome }
import ../line/rack { Step }
import ../line/samples { acid, etch, step }
import ./caller { Caller, Handover, completed, dip, minute, rinse, rinsed }

test "a change waits for the rack inside, and the next rack waits for the refill" {
  var caller = Caller.new([acid, water], [[dip, rinse], [dip, rinse]])
  caller.run_until(20_000)
  planned = caller.hoist.planned_moves()
  caller.hoist.request_change(20_000, 0, 20_000)
  expect caller.hoist.planned_moves() == planned

  caller.run_until(131_000)
  expect caller.moves[1].lift_at == 54_000 and caller.moves[1].down_at == 62_000
  expect caller.handovers == [Handover { time: 62_000, bath: 0, count: 1 }]
  expect caller.departures == [completed(1, steps_done: 2)] and caller.left_at(1) == 131_000
  expect caller.hoist.next(131_000) == :idle and caller.hoist.waiting_racks() == [2]

  // The robot sets off at 900000, from the exit.
  caller.refill_at(900_000, 0)
  caller.finish()
  expect caller.admitted()[1] == 2 and caller.entered_at(2) == 901_500
  expect caller.departures[1] == completed(2, steps_done: 2) and caller.left_at(2) == 1_032_500
}

test "the last water is kept until no rack is inside, and none is admitted meanwhile" {
  (acid_fails, time, departure) =
    each((false, 133_000, completed(1, steps_done: 2)), (true, 177_000, rinsed(1, steps_done: 1)))
  var caller = Caller.new([acid, water], [[rinse, dip]])
  caller.run_until(20_000)
  caller.hoist.request_change(20_000, 1, 20_000)
  caller.run_until(30_000)
  caller.hoist.arrive(30_000, 2, [dip])
  caller.run_until(100_000)
  expect caller.moves[1].down_at == 78_000
  if acid_fails { caller.hoist.bath_failed(100_000, 0) }

  caller.refill_at(300_000, 1)
  expect caller.handovers == [Handover { time, bath: 1, count: 1 }]
  expect caller.departures == [departure] and caller.left_at(1) == time
  expect caller.hoist.waiting_racks() == [2]
  expect (caller.hoist.next(300_000) is :go(_)) == not acid_fails
}

test "a change can be asked for and canceled, and is separate from a repair" {
  var hoist = Caller.new([acid, water], []).hoist
  expect hoist.bath_refilled(0, 0) fails :not_handed_over
  expect hoist.request_change(0, 2, 0) fails :unknown_bath
  hoist.request_change(0, 0, 5000)
  expect hoist.next(0) == :wait_until(5000)
  hoist.cancel_change(1000, 0)
  expect hoist.next(1000) == :idle

  hoist.request_change(2000, 0, 0)
  expect hoist.next(2000) == :hand_over(0)
  expect hoist.cancel_change(2000, 0) fails :handed_over
  expect hoist.request_change(2000, 0, 9000) fails :handed_over
  expect hoist.bath_status(0) == BathStatus { count: 0, asked_time: 0, is_handed_over: true }

  hoist.bath_failed(3000, 0)
  hoist.arrive(4000, 1, [dip, rinse])
  if each(true, false) {
    hoist.bath_refilled(5000, 0)
    expect hoist.next(5000) == :idle
    hoist.bath_repaired(6000, 0)
  } else {
    hoist.bath_repaired(5000, 0)
    expect hoist.next(5000) == :idle
    hoist.bath_refilled(6000, 0)
  }

  expect hoist.bath_status(0) == BathStatus { count: 0, asked_time: none, is_handed_over: false }
  expect hoist.next(6000) is :go(move) and move.lift_at == 6000
}

test "a bad time or an unknown bath is refused, and changes nothing" {
  var hoist = Caller.new([acid, water], []).hoist
  hoist.request_change(10, 0, 500)
  expect hoist.request_change(20, 0, each(-1, 1_000_000_000_000_000_001)) fails :bad_time
  expect hoist.request_change(9, 0, 600) fails :bad_time
  expect hoist.cancel_change(9, 0) fails :bad_time
  expect hoist.bath_refilled(9, 0) fails :bad_time
  expect hoist.cancel_change(20, -1) fails :unknown_bath
  expect hoist.bath_refilled(20, 2) fails :unknown_bath
  hoist.cancel_change(10, 1)
  expect hoist.next(10) == :wait_until(500)
}

test "baths are handed over lowest first, even failed ones, and only once the robot is free" {
  var hoist = Caller.new([acid, etch, water, water, water], [[dip]]).hoist
  :go(move) = hoist.next(0) else panic("rack 1 is admitted")
  for bath in reverse 0..5 { hoist.request_change(0, bath, 0) }
  hoist.bath_failed(0, 4)
  expect hoist.next(0) == :busy

  // The acid has the rack, and bath 3 is then the last working water.
  _ = hoist.move_done(move.down_at, move.lift_at)
  for bath in [1, 2, 4] { expect hoist.next(8000) == :hand_over(Size(bath)) }
  expect hoist.next(8000) == :wait_until(53_000)
}

test "water that's handed over isn't used, even for a rescue when the rest has failed" {
  var caller = Caller.new([acid, water, water], [[dip, rinse]])
  caller.hoist.request_change(0, 1, 0)
  caller.fail_at(20_000, 2)
  caller.run_until(30_000)

  is_refilled = each(false, true)
  if is_refilled { caller.hoist.bath_refilled(30_000, 1) }
  caller.finish()
  expect caller.departures[0].outcome
    == if is_refilled { Outcome.completed } else { Outcome.unrinsed }
}

test "a rack is admitted if its lift is no later than the asked time" {
  var caller = Caller.new([acid, water], [[dip, rinse], [rinse]])
  caller.hoist.request_change(0, 0, 54_000)
  caller.finish()
  expect caller.admitted()[0] == 1 and caller.entered_at(1) == 0
  expect caller.handovers == [Handover { time: 62_000, bath: 0, count: 1 }]
}

test "a rack that can't meet an asked time lets others by" {
  var caller = Caller.new([acid, water], [[dip, rinse], [rinse]])
  caller.hoist.request_change(0, 0, 53_999)
  caller.run_until(9000)
  expect caller.admitted() == [2] and caller.entered_at(2) == 0
  expect caller.hoist.next(9000) == :wait_until(53_999)

  caller.refill_at(300_000, 0)
  caller.finish()
  expect caller.handovers == [Handover { time: 53_999, bath: 0, count: 0 }]
  expect caller.departures == [completed(2, steps_done: 1), completed(1, steps_done: 2)]
  expect caller.left_at(2) == 78_000 and caller.left_at(1) == 432_500
}

test "a rack gets its turn back if the change is canceled or put off" {
  var hoist = Caller.new([acid, water], [[dip]]).hoist
  hoist.request_change(0, 0, 53_999)
  expect hoist.next(0) == :wait_until(53_999)
  hoist.arrive(10, 2, [rinse])
  if each(true, false) { hoist.cancel_change(10, 0) } else { hoist.request_change(10, 0, 54_010) }
  expect hoist.next(10) is :go(move) and move.rack == 1
}

test "another bath of the chemistry stands in for one that's soon to be changed" {
  var caller = Caller.new([acid, acid, water], [[dip, rinse]])
  caller.hoist.request_change(0, 0, 53_999)
  caller.finish()
  expect caller.admitted() == [1] and caller.entered_at(1) == 0
  expect caller.moves[0].to == :bath(1)
}

test "a bath is handed over once its life is used" {
  var caller = Caller.new([acid, water], [[dip, rinse], [dip, rinse], [dip, rinse]], lives: [2])
  caller.run_until(20_000)
  caller.hoist.cancel_change(20_000, 0)
  caller.refill_at(900_000, 0)
  expect caller.handovers == [Handover { time: 140_000, bath: 0, count: 2 }]
    and caller.hoist.bath_status(0).count == 0
  expect caller.moves.any(move => (move.rack, move.to, move.down_at) == (2, :bath(1), 140_000))
  expect caller.departures == [completed(1, steps_done: 2), completed(2, steps_done: 2)]

  caller.finish()
  expect caller.admitted()[2] == 3 and caller.entered_at(3) == 901_500
  expect caller.departures[2] == completed(3, steps_done: 2) and caller.left_at(3) == 1_032_500
  expect caller.hoist.bath_status(0).count == 1
}

test "an asked time is waited for, even if the bath was handed over sooner for its life" {
  var caller = Caller.new([acid, water], [[dip, rinse]], lives: [1])
  caller.hoist.request_change(0, 0, 500_000)
  caller.run_until(131_000)
  expect caller.handovers == [Handover { time: 62_000, bath: 0, count: 1 }]
  expect caller.departures == [completed(1, steps_done: 2)] and caller.left_at(1) == 131_000
  expect caller.hoist.next(131_000) == :wait_until(500_000)
  expect caller.hoist.next(500_000) == :idle
}

test "a used bath isn't handed over while its rack has to come back to it" {
  var caller = Caller.new([acid, water], [[dip, rinse, dip, rinse]], lives: [1])
  caller.finish()
  expect caller.handovers == [Handover { time: 185_000, bath: 0, count: 1 }]
  expect caller.departures == [completed(1, steps_done: 4)] and caller.left_at(1) == 254_000
}

test "a rack whose fill is booked for another lets others by, and keeps its place" {
  var caller =
    Caller.new([acid, etch, water], [[rinse, dip], [dip], [step(etch, 0, minute)]], lives: [1])
  caller.run_until(60_000)
  expect caller.admitted() == [1, 3] and caller.hoist.bath_status(0).count == 0

  caller.hoist.arrive(60_000, 4, [dip])
  caller.refill_at(900_000, 0)
  caller.finish()
  expect caller.admitted() == [1, 3, 2] and caller.hoist.waiting_racks() == [4]
}

test "a place that was booked for a rack that's rescued goes to the next, with no refill" {
  var caller =
    Caller.new([acid, etch, water], [[step(etch, minute, minute), dip], [dip]], lives: [1])
  caller.fail_at(20_000, 1)
  caller.finish()
  expect caller.departures == [rinsed(1, steps_done: 0), completed(2, steps_done: 1)]
}

test "a life for water is refused, and so is one for no bath" {
  expect Caller.new([acid, water], [], lives: [0, 5]) fails :water_with_life
  expect Caller.new([acid, water], [], lives: [1, 0, 0]) fails :too_many_lives
  _ = Caller.new([acid, water], [], lives: [1, 0])
}

test "after a fault, a rack with no fill left for a step goes as far as it can, and is rinsed" {
  // This is the demo's bench.
  (piranha, sc1, hf) = (u32(1), u32(2), u32(3))
  bench = [piranha, piranha, water, sc1, water, hf, water, water]
  recipe: List<Step> = [
    step(sc1, 2 * minute, 3 * minute),
    rinse,
    step(piranha, 4 * minute, 5 * minute),
    step(water, 2 * minute, 10 * minute),
  ]

  (life, second) = each((u32(1), rinsed(2, steps_done: 2)), (u32(0), completed(2, steps_done: 4)))
  var caller = Caller.new(bench, [recipe, recipe], lives: [life, life])
  caller.run_until(240_000)
  used = if caller.hoist.bath_status(0).count == 1 { 0 } else { 1 }
  expect caller.hoist.bath_status(used).count == 1 and caller.hoist.waiting_racks() == []

  caller.hoist.bath_failed(240_000, 1 - used)
  caller.finish()
  expect caller.departures.sorted_by(it => it.rack) == [completed(1, steps_done: 4), second]
  expect caller.hoist.bath_status(used).count == if life == 1 { 1 } else { 2 }
  expect caller.hoist.bath_status(1 - used).count == 0
}
