import ./layout { water }
import ./samples { acid, move, put, row, step }

// Returns a line where rack 7 went into acid at time 0, for 100 to 120 ms.
fn soaking() -> Line {
  var line = Line.new(row([acid, water]))
  put(edit line, 7, [step(acid, 100, 120), step(water, 50, 500)], 0)
  line
}

// Starts a move of rack 7, and ends it 30 ms after its lift.
fn Line.carry(edit self, to: Place, stage: Stage, lifted_at: Int) -> Report {
  @start(move(self, 7, @racks[0].place, to, stage, lifted_at))
  @set_clock(lifted_at + 30)
  @finish_trip(lifted_at)
}

fn departure(outcome: Outcome, steps_done: Size) -> Departure {
  Departure { rack: 7, outcome, steps_done }
}

test "a rack that's lifted at either limit is completed" {
  var line = soaking()
  expect line.carry(:bath(1), :step(1), each(100, 120))
    == Report { overstay: none, departure: none }
  expect line.carry(:exit, :done, 200).departure == departure(:completed, 2)
  expect line.racks.is_empty()
}

test "an overstay has its exact length, and the rack isn't completed" {
  var line = soaking()
  length = each(1, 5000)
  report = line.carry(:bath(1), :step(1), 120 + length)
  expect report.overstay == Overstay { rack: 7, bath: 0, step: 0, length }
  expect line.carry(:exit, :done, line.now + 50).departure == departure(:rinsed, 0)
}

test "a rack that's lifted early isn't completed, nor rinsed" {
  var line = soaking()
  _ = line.carry(:bath(1), :step(1), 100)
  report = line.carry(:exit, :done, 179)
  expect report == Report { overstay: none, departure: departure(:unrinsed, 1) }
}

test "a rescued rack has no limit on its rinse" {
  var line = soaking()
  _ = line.carry(:bath(1), :rescue, 100)
  report = line.carry(:exit, :withdrawn, 1_000_000)
  expect report == Report { overstay: none, departure: departure(:rinsed, 1) }
}

test "a rack that was harmed before its rinse needs a rescue's, and an unharmed one its step's" {
  (lifted_at, rinse, outcome) = each(
    (99, 49, Outcome.unrinsed),
    (99, 50, Outcome.rinsed),
    (121, 49, Outcome.unrinsed),
    (121, 50, Outcome.rinsed),
    (100, 9, Outcome.unrinsed),
    (100, 10, Outcome.rinsed),
  )

  var line = Line.new(row([acid, water]))
  put(edit line, 7, [step(acid, 100, 120), step(water, 10, 20)], 0)
  _ = line.carry(:bath(1), :step(1), lifted_at)
  report = line.carry(:exit, :withdrawn, line.now + rinse)
  expect report.overstay is none and report.departure?.outcome == outcome
}

test "a repair doesn't clear the rack that was in the bath" {
  var line = soaking()
  line.fail_bath(0)
  line.repair_bath(0)
  expect not line.racks[0].is_intact()
}

test "a bath that fails during a move only harms a rack that's in it" {
  (bath, failed_at, is_intact) = each((0, 99, false), (0, 100, true), (1, 110, false))
  var line = soaking()
  line.start(move(line, 7, :bath(0), :bath(1), :step(1), 100))
  line.set_clock(failed_at)
  line.fail_bath(bath)
  line.set_clock(130)
  _ = line.finish_trip(100)
  expect line.racks[0].is_intact() == is_intact
}

test "even an instant in a failed bath doesn't count as a soak" {
  var line = Line.new(row([acid, water]))
  put(edit line, 7, [step(acid, 0, 10), step(water, 0, 10)], 0)
  line.start(move(line, 7, :bath(0), :bath(1), :step(1), 0))
  line.fail_bath(1)
  _ = line.finish_trip(0)
  expect line.carry(:exit, :withdrawn, 0).departure == departure(:unrinsed, 1)
}
