// Leaving a rack in its bath longer, with the robot and the policy of the README's example.

import ../hoist { max_time }
import ../line/layout { water }
import ../line/line { Outcome }
import ../line/rack { Overstay, Step }
import ../line/samples { acid, etch, step }
import ./caller { Caller, Handover, completed, dip, minute, rinse, rinsed, soak }

data Soak { lift_at: Int, length: Int }

// Returns the soaks that the rack has had.
fn Caller.soaks(self, rack: Int) -> List<Soak> {
  moves = @moves.filter(move => move.rack == rack)
  List.filled_by(moves.size - 1, i => {
    lift_at = moves[i + 1].lift_at
    Soak { lift_at, length: lift_at - moves[i].down_at }
  })
}

test "an extra puts the lift off, and extras add up" {
  var caller = Caller.new([acid, water], [[dip, rinse]])
  if each(true, false) {
    caller.extend_at(30_000, 1, 10_000)
  } else {
    caller.extend_at(20_000, 1, 4000)
    caller.extend_at(40_000, 1, 6000)
    caller.extend_at(41_000, 1, 0)
  }

  caller.finish()
  expect 63_000 <= caller.soaks(1)[0].lift_at <= 64_000
  expect caller.departures == [completed(1, steps_done: 2)]
}

test "a rinse can be given an extra" {
  var caller = Caller.new([acid, water], [[dip, rinse]])
  caller.extend_at(100_000, 1, 30_000)
  caller.finish()
  expect caller.moves[1].down_at == 62_000
  expect 152_000 <= caller.soaks(1)[1].lift_at <= 153_000
  expect caller.departures == [completed(1, steps_done: 2)]
}

test "the soak is judged by its new limits" {
  (lifted_at, overstay, departure) =
    each((68_000, 0, completed(1, steps_done: 2)), (70_000, 2000, rinsed(1, steps_done: 0)))

  var caller = Caller.new([acid, water], [[dip, rinse]])
  caller.extend_at(30_000, 1, 10_000)
  expect caller.hoist.overstays(68_000) == []
  expect caller.hoist.overstays(68_001) == [Overstay { rack: 1, bath: 0, step: 0, length: 1 }]

  caller.run_until(63_000)
  expect caller.hoist.next(63_000) is :go(_)
  caller.now = lifted_at + 8000
  expect (caller.hoist.move_done(caller.now, lifted_at).overstay?.length else 0) == overstay
  caller.finish()
  expect caller.departures == [departure]
}

test "later steps keep their limits, even in the same bath, and so does the next rack" {
  var caller = Caller.new([acid, water], [[dip, rinse, dip, rinse], [dip, rinse]])
  caller.extend_at(30_000, 1, 10_000)
  caller.finish()
  expect 55_000 <= caller.soaks(1)[0].length <= 56_000
    and 45_000 <= caller.soaks(1)[2].length <= 46_000
  expect 45_000 <= caller.soaks(2)[0].length <= 50_000
  expect caller.departures == [completed(1, steps_done: 4), completed(2, steps_done: 2)]
}

test "a rack that needs the bath next waits in its water" {
  var caller = Caller.new([acid, water], [[dip], [rinse, dip]])
  caller.extend_at(30_000, 1, 60_000)
  caller.finish()
  expect caller.moves[1].rack == 2 and caller.moves[1].down_at == 17_500
  expect 113_000 <= caller.soaks(1)[0].lift_at <= 114_000 and caller.soaks(2)[0].lift_at > 114_000
  expect caller.departures == [completed(1, steps_done: 1), completed(2, steps_done: 2)]
}

test "a change waits for the longer soak" {
  var caller = Caller.new([acid, water], [[dip, rinse]])
  caller.run_until(20_000)
  caller.hoist.request_change(20_000, 0, 55_000)
  caller.extend_at(30_000, 1, 10_000)
  caller.finish()
  expect caller.handovers == [Handover { time: caller.moves[1].down_at, bath: 0, count: 1 }]
  expect 71_000 <= caller.handovers[0].time <= 72_000
  expect caller.departures == [completed(1, steps_done: 2)]
}

test "a refused extra changes no move, and nor does one of 0" {
  var caller = Caller.new([acid, water], [[dip, rinse], [dip, rinse]]), plain = copy caller
  :go(move) = caller.hoist.next(0) else panic("rack 1 is admitted")
  expect caller.hoist.extend_soak(4000, 1, each(0, 1000)) fails :move_under_way
  caller.make(move)

  caller.run_until(30_000)
  expect caller.hoist.extend_soak(30_000, each(2, 9), 1000) fails :not_soaking
  expect caller.hoist.extend_soak(30_000, 1, 4_294_967_295) fails :soak_too_long
  expect caller.hoist.extend_soak(40_000, 1, Int.max_value()) fails :soak_too_long
  expect caller.hoist.extend_soak(40_000, 1, -1) fails :negative_extra
  expect caller.hoist.extend_soak(each(7999, max_time + 1), 1, 1000) fails :bad_time
  caller.extend_at(30_000, 1, 0)

  caller.finish()
  plain.finish()
  expect caller.moves == plain.moves
  expect caller.departures[1] == completed(2, steps_done: 2) and caller.left_at(2) == 209_000
}

test "an extra is refused for the first reason that applies" {
  largest = 4_294_967_295
  var caller = Caller.new([acid, water], [[dip, rinse]])
  move = caller.run_until_lift(0)
  expect caller.hoist.extend_soak(-1, 9, -1) fails :bad_time
  expect caller.hoist.extend_soak(4000, 9, -1) fails :negative_extra
  expect caller.hoist.extend_soak(4000, 9, largest) fails :move_under_way

  caller.make(move)
  expect caller.hoist.extend_soak(8000, 9, largest) fails :not_soaking
  expect caller.hoist.extend_soak(58_001, 1, largest) fails :soak_too_long
  expect caller.hoist.extend_soak(58_001, 1, 1) fails :rack_harmed
  expect caller.hoist.next(8000) == :wait_until(54_000)
}

test "a rescue's rinse can't be given an extra" {
  var caller = Caller.new([acid, water], [[dip, rinse]])
  caller.fail_at(20_000, 0)
  expect caller.extend_at(40_000, 1, 1000) fails :not_soaking
  caller.finish()
  expect caller.moves[1].down_at == 28_000
  expect caller.departures == [rinsed(1, steps_done: 0)] and caller.left_at(1) == 97_000
}

test "an upper limit can reach the largest that a recipe can have" {
  var caller = Caller.new([acid, water], [[dip, rinse]])
  caller.extend_at(30_000, 1, 4_294_917_295)
  expect caller.extend_at(30_000, 1, 1) fails :soak_too_long
  expect caller.hoist.next(30_000) == :wait_until(4_294_970_295)
}

test "another rack goes first if it can't wait" {
  var caller = Caller.new([acid, etch, water], [[dip], [step(etch, minute, 70_000)]])
  caller.extend_at(30_000, 1, 60_000)
  caller.finish()
  expect caller.soaks(1) == [Soak { lift_at: 113_000, length: 105_000 }]
    and caller.soaks(2)[0].length == minute
  expect caller.departures == [completed(2, steps_done: 1), completed(1, steps_done: 1)]
}

test "an extra is refused if it would take another rack past its limit, or use up its margin" {
  // Rack 2 has to be out of the water by 617500. Clearing the acid and coming back takes 9500.
  var caller = Caller.new([acid, water], [[dip], [rinse, dip]])
  caller.run_until(30_000)
  planned = caller.hoist.planned_moves()
  expect caller.extend_at(30_000, 1, each(553_001, 555_000, 3_000_000)) fails :no_plan
  expect caller.hoist.planned_moves() == planned

  caller.extend_at(30_000, 1, 553_000)
  caller.finish()
  expect caller.soaks(2)[0].lift_at == 616_500
  expect caller.departures == [completed(1, steps_done: 1), completed(2, steps_done: 2)]
}

test "an extra can't wipe out an overstay, but can prevent one" {
  var caller = Caller.new([acid, water], [[dip, rinse]])
  caller.run_until(30_000)
  expect caller.hoist.extend_soak(58_001, 1, 10_000) fails :rack_harmed
  expect caller.hoist.overstays(58_001) == [Overstay { rack: 1, bath: 0, step: 0, length: 1 }]

  caller.now = 58_000
  caller.extend_at(58_000, 1, 10_000)
  caller.finish()
  expect caller.soaks(1)[0].lift_at == 63_000
  expect caller.departures == [completed(1, steps_done: 2)]
}

test "a rack whose bath has failed can't be kept there, even after a repair" {
  var caller = Caller.new([acid, water], [[dip, rinse]])
  caller.fail_at(20_000, 0)
  if each(true, false) { caller.hoist.bath_repaired(20_000, 0) }
  expect caller.extend_at(20_000, 1, 1000) fails :rack_harmed
  caller.extend_at(20_000, 1, 0)
  caller.finish()
  expect caller.departures == [rinsed(1, steps_done: 0)] and caller.left_at(1) == 97_000
}

test "an extra can be given during another rack's rescue, before or after that's planned" {
  var caller = Caller.new([acid, etch, water], [[step(etch, minute, 2 * minute), rinse], [dip]])
  caller.fail_at(30_000, 0)
  caller.extend_at(each(30_000, 50_000), 1, 2 * minute)
  caller.finish()
  expect caller.soaks(2)[0].lift_at == 30_000 and caller.soaks(1)[0].length == 3 * minute
  expect caller.departures == [rinsed(2, steps_done: 0), completed(1, steps_done: 2)]
}

test "an extra doesn't hold up a rescue" {
  // Rack 2 could wait for 10 minutes in the failed acid, and rack 1 has the only water.
  var caller = Caller.new([acid, water], [[rinse], [step(acid, minute, 10 * minute)]])
  caller.fail_at(30_000, 0)
  expect caller.extend_at(each(30_000, 40_000), 1, 1) fails :no_plan
  caller.finish()
  expect caller.departures == [completed(1, steps_done: 1), rinsed(2, steps_done: 0)]
}

test "a rack whose next bath has failed can be given an extra, and wait for the repair" {
  var caller = Caller.new([acid, etch, water], [[dip, step(etch, minute, 2 * minute)]])
  caller.fail_at(20_000, 1)
  caller.extend_at(30_000, 1, minute)
  caller.run_until(100_000)
  is_repaired = each(true, false)
  if is_repaired { caller.hoist.bath_repaired(100_000, 1) }
  caller.finish()
  expect caller.soaks(1)[0].lift_at == 113_000
  expect caller.departures
    == if is_repaired { [completed(1, steps_done: 2)] } else { [rinsed(1, steps_done: 1)] }
}

// Rack 1 has a long etch. Rack 2 is down in the acid at 18000, and its lift is planned for 64000.
fn with_tight_rack(max_soak: u32) -> Caller {
  recipes: List<List<Step>> = [[step(etch, 5 * minute, 6 * minute)], [step(acid, 45_000, max_soak)]]
  var caller = Caller.new([acid, etch, water], recipes)
  caller.run_until(30_000)
  expect caller.hoist.next(30_000) == :wait_until(64_000)
  caller
}

test "a caller that's late within the margin may have to make the overdue move first" {
  var caller = with_tight_rack(max_soak: 47_000)
  caller.now = 64_600
  expect caller.extend_at(64_600, 1, 1000) fails :no_plan
  caller.extend_at(80_000, 1, 1000)
  caller.finish()
  expect caller.departures == [completed(2, steps_done: 1), completed(1, steps_done: 1)]
}

test "if a delay has already cost the margin, an extra needn't win it back" {
  var caller = with_tight_rack(max_soak: 48_000)
  caller.now = 65_500
  caller.extend_at(65_500, 1, 1000)
  caller.finish()
  expect caller.departures == [completed(2, steps_done: 1), completed(1, steps_done: 1)]
}

// Rack 1 is down in the only water at 9000, and has been given until 369000. Rack 2 is down in the
// acid at 18000, and has to be lifted at just 63000.
fn with_long_rinse() -> Caller {
  var caller = Caller.new([acid, water], [[rinse], [step(acid, 45_000, 45_000)]])
  caller.extend_at(30_000, 1, 5 * minute)
  expect caller.hoist.next(30_000) == :wait_until(63_000)
  caller
}

test "an extra is only cut short for another rack's overstay after a delay beyond the margin" {
  (lateness, lift_at, outcome) =
    each((1000, 369_000, Outcome.completed), (1001, 69_000, Outcome.rinsed))
  var caller = with_long_rinse()
  (caller.now, caller.allows_overstays) = (63_000 + lateness, true)
  caller.finish()
  expect caller.soaks(1)[0].lift_at == lift_at
  expect caller.departures.map(it => (it.rack, it.outcome)) == [(1, outcome), (2, :rinsed)]
  expect caller.overstays.map(it => (it.rack, it.step)) == [(2, 0)]
}

test "the caller's delay and the robot's add up, in deciding that" {
  (carry_delay, outcome) = each((400, Outcome.completed), (401, Outcome.rinsed))
  tight = step(acid, 45_000, 45_000)
  var caller = Caller.new([acid, water], [[rinse], [step(acid, 0, minute), tight]])
  caller.extend_at(18_000, 1, 5 * minute)
  :go(move) = caller.hoist.next(18_600) else panic("rack 2 begins its second step")
  down_at = move.down_at + carry_delay
  _ = caller.hoist.move_done(down_at, move.lift_at)

  // That has harmed no rack, but asking 1 ms late for the next move does.
  expect caller.hoist.next(down_at) == :wait_until(down_at + 45_000)
  (caller.now, caller.allows_overstays) = (down_at + 45_001, true)
  caller.finish()
  expect caller.departures.map(it => (it.rack, it.outcome)) == [(1, outcome), (2, :rinsed)]
  expect caller.overstays.map(it => (it.rack, it.step)) == [(2, 1)]
}

test "after a bath fails, an extra is cut short for a rescue" {
  var caller = with_long_rinse()
  caller.hoist.bath_failed(30_000, 0)
  caller.allows_overstays = true
  caller.finish()
  expect caller.soaks(1)[0].lift_at == 69_000
  expect caller.departures == [rinsed(1, steps_done: 0), rinsed(2, steps_done: 0)]
  expect caller.overstays.map(it => (it.rack, it.step)) == [(2, 0)]
}

test "an extra can save a rack from an overstay, and give back the recipe that was cut for it" {
  recipes: List<List<Step>> = [[step(water, 3 * minute, 10 * minute)], [dip, step(etch, 0, minute)]]
  var caller = Caller.new([acid, etch, water], recipes)
  caller.run_until(20_000)

  // Rack 2 now needs the only water, and can't have it in time.
  caller.hoist.bath_failed(20_000, 1)
  caller.run_until(30_000)
  expect caller.hoist.planned_moves()[0].stage is :withdrawn
  expect caller.extend_at(30_000, 2, 1000) fails :no_plan

  caller.extend_at(30_000, 2, 3 * minute)
  caller.finish()
  expect caller.departures == [completed(1, steps_done: 1), rinsed(2, steps_done: 1)]
}

test "an extra can be given during a rescue that runs past the end of the clock" {
  var caller = Caller.new([acid, etch, water], [])
  caller.now = max_time - 40_000
  caller.hoist.arrive(caller.now, 1, [step(etch, minute, 2 * minute), rinse])
  caller.hoist.arrive(caller.now, 2, [dip])
  caller.run_until(max_time - 10_000)
  caller.hoist.bath_failed(caller.now, 0)
  expect caller.extend_at(caller.now, 1, 2 * minute) succeeds
}

test "an extra doesn't cost another rack its recipe" {
  recipes: List<List<Step>> = [
    [soak(acid, 100, 120)],
    [soak(water, 100, 400)],
    [soak(acid, 120, 125), soak(water, 30, 330)],
  ]

  var caller = Caller.after_failure([acid, acid, acid, water], recipes, 0, 60_000)
  var plain = copy caller
  caller.ask_for_extra(80_000, 3, 60_000)
  caller.finish()
  plain.finish()
  expect plain.outcomes() == [:rinsed, :completed, :completed] and plain.overstay(1) == 73_500
  expect caller.outcomes() == plain.outcomes() and caller.overstay(1) <= 73_500
}

test "an extra doesn't lengthen another rack's overstay" {
  recipes: List<List<Step>> = [
    [soak(water, 40, 60)],
    [soak(acid, 60, 65), soak(water, 90, 150)],
    [soak(acid, 10, 30), soak(water, 200, 500)],
  ]

  var caller = Caller.after_failure([acid, acid, water, water], recipes, 2, 40_000)
  var plain = copy caller
  caller.ask_for_extra(60_000, 2, 60_000)
  caller.finish()
  plain.finish()
  expect plain.overstay(3) == 132_000 and caller.overstay(3) <= 132_000
}

test "an extra doesn't hold up another rack's rescue" {
  recipes: List<List<Step>> = [
    [soak(etch, 220, 225)],
    [soak(water, 180, 200)],
    [soak(acid, 240, 250), soak(water, 20, 320)],
  ]

  var caller = Caller.after_failure([water, acid, etch], recipes, 2, 40_000), plain = copy caller
  caller.ask_for_extra(40_001, 3, 120_000)
  caller.finish()
  plain.finish()
  expect plain.rescue(1).lift_at == 91_000 and caller.rescue(1).lift_at <= 91_000
}
