// What particular faults cost, with the robot and the policy of the README's example.

import ../hoist { Scheduler }
import ../line/layout { Bath, Chemistry, Layout, Robot, water }
import ../line/line { Departure, Report }
import ../line/rack { Move, Overstay }
import ../line/samples { acid, etch, step }
import ../planning/policy { Policy, usual_search_limit }

const minute: u32 = 60_000

// The baths and the exit are 500 mm apart.
fn scheduler(chemistries: [Chemistry]) -> Scheduler {
  var baths = List<Bath>()
  for i, chemistry in chemistries { baths.push(Bath { chemistry, position: u32(500 * (i + 1)) }) }

  layout = Layout {
    entry: 0,
    exit: u32(500 * (baths.size + 1)),
    baths,
    robot: Robot { empty_speed: 1000, loaded_speed: 500, lift_time: 4000, lower_time: 3000 },
    rescue_rinse: minute,
  }

  Scheduler.new(layout, Policy { margin: 1000, search_limit: usual_search_limit })
}

// Asks at `now` and at the end of each wait, until a move is issued.
fn issue(edit hoist: Scheduler, now: Int) -> Move {
  match hoist.next(now) {
    :go(move) => move
    :wait_until(time) => issue(edit hoist, time)
    :busy | :idle | :hand_over(_) => panic("there's a move to issue")
  }
}

// Makes the next move on time.
fn make_move(edit hoist: Scheduler, now: Int) -> (Move, Report) {
  move = issue(edit hoist, now)
  (move, hoist.move_done(move.down_at, move.lift_at))
}

// Rack 7's move from the acid to its rinse has been issued at 54000, to lift at once.
fn leaving_acid(min_rinse: u32, max_rinse: u32) -> Scheduler {
  var hoist = scheduler([acid, water])
  hoist.arrive(0, 7, [step(acid, 45_000, 50_000), step(water, min_rinse, max_rinse)])
  _ = make_move(edit hoist, 0)
  expect issue(edit hoist, 8000).lift_at == 54_000
  hoist
}

fn rinsed(rack: Int) -> Report {
  Report { overstay: none, departure: Departure { rack, outcome: :rinsed, steps_done: 0 } }
}

test "a rack that overstays on its way to a rinse gets a rescue's, whatever the step's limits" {
  (min_rinse, max_rinse) = each((u32(0), 10 * minute), (u32(5000), u32(10_000)))
  var hoist = leaving_acid(min_rinse, max_rinse)
  expect hoist.move_done(69_000, 61_000).overstay
    == Overstay { rack: 7, bath: 0, step: 0, length: 3000 }
  expect hoist.next(69_000) == :wait_until(129_000)
  expect hoist.overstays(100_000) == []

  (move, report) = make_move(edit hoist, 129_000)
  expect move.lift_at == 129_000 and report == rinsed(7)
}

test "so does a rack whose bath fails just before its lift" {
  var hoist = leaving_acid(0, 10 * minute)
  hoist.bath_failed(54_200, 0)
  expect hoist.move_done(62_500, 54_500).overstay is none

  (move, report) = make_move(edit hoist, 62_500)
  expect move.lift_at == 122_500 and report == rinsed(7)
}

// Rack 1 has the only water, and rack 2 is 1 ms over its limit when the caller asks, at 69501.
// Returns the moves and the reports from then on.
fn overstay_behind_rinse(min_rinse: u32) -> List<(Move, Report)> {
  var hoist = scheduler([acid, etch, water])
  hoist.arrive(0, 1, [step(water, min_rinse, 40 * minute)])
  hoist.arrive(0, 2, [
    step(acid, 45_000, 50_000),
    step(etch, 30 * minute, 40 * minute),
    step(water, minute, 10 * minute),
  ])

  expect make_move(edit hoist, 0).0.down_at == 10_000
  expect make_move(edit hoist, 10_000).0.down_at == 19_500
  expect hoist.next(19_500) == :wait_until(65_500)

  var made = List<(Move, Report)>(), now = 69_501
  while not hoist.planned_moves().is_empty() {
    (move, report) = make_move(edit hoist, now)
    made.push((move, report))
    now = move.down_at
  }

  made
}

test "a rinse is cut short if that ends an overstay more than a rescue's rinse sooner" {
  made = overstay_behind_rinse(each(30 * minute, u32(120_502)))
  expect made.size == 3
  expect made[0].0.lift_at == 70_501 and made[0].1 == rinsed(1)
  expect made[1].0.stage is :rescue and made[1].1.overstay?.length == 11_501
  expect made[2].1 == rinsed(2)
}

test "for a smaller gain, the recipe is kept" {
  (min_rinse, overstay) = each((u32(90_000), 41_000), (u32(120_501), 71_501))
  made = overstay_behind_rinse(min_rinse)
  expect made.size == 3
  expect made[0].1.departure == Departure { rack: 1, outcome: :completed, steps_done: 1 }
  expect made[1].1.overstay?.length == overstay
  expect made[2].1 == rinsed(2)
}
