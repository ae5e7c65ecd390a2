import ./line/layout { water }
import ./line/line { Departure, Outcome }
import ./line/samples { acid, etch, row, step }

const clean: List<Step> = [step(acid, 100, 120), step(water, 50, 500)]

fn scheduler(margin: u32 = 0) -> Scheduler {
  Scheduler.new(row([acid, etch, water]), Policy { margin, search_limit: 1000 })
}

// Waits for the next move, and returns it once it's been issued.
fn Scheduler.issue(edit self) -> Move {
  loop {
    match @next(@line.now) {
      :go(move) => return move
      :wait_until(time) => @line.set_clock(time)
      :busy | :idle | :hand_over(_) => panic("there's a move to issue")
    }
  }
}

// Makes the next move on time.
fn Scheduler.make_move(edit self) -> Report {
  move = @issue()
  @move_done(move.down_at, move.lift_at)
}

fn Scheduler.has_rack_in_turn(edit self) -> Bool {
  @queue.next_in_turn(@line, Openings.new(@line, @plan.moves, @policy.margin)) is not none
}

fn Scheduler.run_until_idle(edit self) -> List<Departure> {
  var departures = List<Departure>()
  while not @plan.moves.is_empty() or @has_rack_in_turn() {
    if @make_move().departure is some(departure) { departures.push(departure) }
  }

  departures
}

test "a rack goes through its recipe" {
  var hoist = scheduler()
  expect hoist.next(0) == :idle
  hoist.arrive(5, 1, clean)
  expect hoist.next(5)
    == :go(Move { rack: 1, from: :entry, to: :bath(0), stage: :step(0), lift_at: 5, down_at: 35 })
  expect hoist.next(6) == :busy
  expect hoist.planned_moves().map(move => move.lift_at) == [135, 235]
  _ = hoist.move_done(35, 5)
  expect hoist.next(35) == :wait_until(135)
  expect hoist.run_until_idle() == [Departure { rack: 1, outcome: :completed, steps_done: 2 }]

  // Its id is free again.
  hoist.arrive(1000, 1, clean)
}

test "a rack counts once in a fill, and again if it's sent in again" {
  var hoist = scheduler()
  for count in 1..=2 {
    hoist.arrive(hoist.line.now, 1, clean + clean)
    entering = hoist.issue()
    expect hoist.bath_status(0).count == count - 1
    _ = hoist.move_done(entering.down_at, entering.lift_at)
    expect hoist.bath_status(0).count == count
    _ = hoist.run_until_idle()
    expect [0, 1, 2].map(bath => hoist.bath_status(bath).count) == [count, 0, count]
  }

  expect hoist.bath_status(each(-1, 3)) fails :unknown_bath
}

test "a rack that needs a failed bath lets others by, and keeps its place" {
  var hoist = scheduler()
  hoist.bath_failed(0, 0)
  for id, recipe in [clean, clean, [step(etch, 10, 10)]] { hoist.arrive(0, id, recipe) }
  expect hoist.run_until_idle().map(departure => departure.rack) == [2]

  hoist.arrive(1000, 3, clean)
  expect hoist.waiting_racks() == [0, 1, 3]
  hoist.bath_repaired(1000, 0)
  expect hoist.run_until_idle().map(departure => departure.rack) == [0, 1, 3]
}

test "a late lift is reported with its exact overstay, and the rack is rinsed" {
  var hoist = scheduler()
  hoist.arrive(0, 1, clean)
  _ = hoist.make_move()
  _ = hoist.issue()
  expect hoist.move_done(300, 157).overstay == Overstay { rack: 1, bath: 0, step: 0, length: 7 }
  expect hoist.run_until_idle() == [Departure { rack: 1, outcome: :rinsed, steps_done: 0 }]
}

test "an overstay shows while it grows, and holds up admissions" {
  var hoist = scheduler()
  hoist.arrive(0, 1, clean)
  _ = hoist.make_move()
  expect hoist.overstays(150) == []
  expect hoist.overstays(190) == [Overstay { rack: 1, bath: 0, step: 0, length: 40 }]

  hoist.arrive(200, 2, [step(etch, 1000, 2000)])
  expect hoist.make_move().overstay?.length == 50
  expect hoist.make_move().departure?.outcome == :rinsed
  expect hoist.issue().rack == 2
}

test "a bath that fails as its rack is lifted harms it only if the move wasn't yet under way" {
  (is_under_way, outcome, steps_done) =
    each((true, Outcome.completed, 2), (false, Outcome.rinsed, 0))
  var hoist = scheduler()
  hoist.arrive(0, 1, clean)
  _ = hoist.make_move()

  if is_under_way { expect hoist.next(130) is :go(_) }
  hoist.bath_failed(130, 0)
  if not is_under_way { expect hoist.next(130) is :go(_) }
  _ = hoist.move_done(180, 130)
  expect hoist.run_until_idle() == [Departure { rack: 1, outcome, steps_done: Size(steps_done) }]
}

// Returns how long the plan's last soak is. Its last two moves have to be of one rack.
fn Scheduler.last_soak(self) -> Int {
  [into, out] = @plan.moves.last_items(2) else panic("the plan has two moves")
  out.lift_at - into.down_at
}

test "later moves get their margin back if the caller was late by no more than it" {
  (lateness, margin_after) = each((0, 8), (5, 8), (8, 8), (9, 2))
  var hoist = scheduler(margin: 8)
  hoist.arrive(0, 1, clean + [step(water, 50, 500)])
  _ = hoist.make_move()
  expect hoist.next(30) == :wait_until(138)

  hoist.line.set_clock(138 + lateness)
  expect hoist.make_move().overstay is none
  expect hoist.next(hoist.line.now) is :wait_until(_)
  expect hoist.last_soak() == 50 + margin_after
}

test "asking late after a move, when that move was asked for late, harms no rack" {
  var hoist = scheduler(margin: 8)
  hoist.arrive(0, 1, [step(etch, 90, 120), step(etch, 150, 170)])
  hoist.arrive(0, 2, [step(acid, 50, 70), step(water, 30, 530), step(water, 90, 110)])

  // For each move, how late the caller asks after the move before it, and then after its wait.
  for (after_move, after_wait) in [(0, 0), (0, 0), (0, 8), (4, 0), (0, 0), (0, 0), (0, 8)] {
    var instruction = hoist.next(hoist.line.now + after_move)
    if instruction is :wait_until(time) { instruction = hoist.next(time + after_wait) }
    :go(move) = instruction else panic("each move has one wait at most")
    expect hoist.move_done(move.down_at, move.lift_at).overstay is none
  }

  expect hoist.next(hoist.line.now) == :idle
}

test "a slow carry doesn't count as the caller asking late" {
  var hoist = scheduler(margin: 8)
  hoist.arrive(0, 1, [step(acid, 60, 86), step(water, 50, 500)])
  hoist.arrive(0, 2, [step(etch, 1000, 2000)])
  _ = hoist.make_move()
  entering = hoist.issue()
  _ = hoist.move_done(entering.down_at + 12, entering.lift_at)

  // Rack 1's move is 4 ms overdue, and the plan that's made for it still stands afterward.
  expect hoist.line.set_off_time(hoist.planned_moves()[0]) == hoist.line.now - 4
  _ = hoist.make_move()
  planned = hoist.planned_moves()
  expect hoist.next(hoist.line.now) is :wait_until(_)
  expect hoist.planned_moves() == planned
}

test "a rack that's set down early is lifted early" {
  var hoist = scheduler()
  hoist.arrive(0, 1, [step(acid, 100, 100)])
  _ = hoist.issue()
  _ = hoist.move_done(25, 0)
  expect hoist.next(25) == :wait_until(125)
}

test "a stream of quick racks doesn't keep a patient one inside" {
  var hoist = scheduler()
  hoist.arrive(0, 0, [step(water, 500, 1_000_000)])
  for id in 1..100 { hoist.arrive(0, id, [step(acid, 0, 0)]) }
  while hoist.make_move().departure?.rack != 0 {}
  expect hoist.line.now < 1200
}

test "the longest soaks work at the end of the clock's range" {
  var hoist = scheduler()
  hoist.arrive(max_time, 1, [step(acid, 4_294_967_295, 4_294_967_295)])
  expect hoist.issue().lift_at == max_time
  expect hoist.planned_moves()[0].lift_at == max_time + 30 + 4_294_967_295
}

test "a refused call changes nothing" {
  var hoist = scheduler()
  expect hoist.move_done(10, 10) fails :no_move_under_way
  hoist.arrive(10, 1, clean)
  _ = hoist.issue()
  before = copy hoist

  expect hoist.next(each(9, max_time + 1)) fails :bad_time
  expect hoist.overstays(9) fails :bad_time
  expect hoist.move_done(50, each(9, 51)) fails :bad_lift_time
  expect hoist.bath_failed(50, each(-1, 3)) fails :unknown_bath
  expect hoist.bath_repaired(50, 3) fails :unknown_bath
  expect hoist.arrive(50, 1, clean) fails :duplicate_rack
  expect hoist.arrive(50, 2, []) fails :empty_recipe
  expect hoist.arrive(50, 2, [step(acid, 2, 1)]) fails :crossed_limits
  expect hoist.arrive(50, 2, [step(9, 1, 2)]) fails :unknown_chemistry
  expect hoist.line.now == 10 and hoist.present == before.present and hoist.plan == before.plan
  expect hoist.waiting_racks() == [] and hoist.line.trip == before.line.trip
}
