// Runs the scheduler against the model, on random lines with random recipes and mishaps.
//
// The tests with a fixed seed keep shifts that once found a bug. Adding, dropping or reordering a
// draw from `rng` would have those seeds draw other shifts, and the tests would still pass.

import random { Rng }
import ../hoist { BathStatus, Instruction }
import ../line/layout { Bath, Layout, Robot, water }
import ../line/line { Report }
import ../line/rack { Move, Step }
import ../planning/policy { Policy }
import ./rig { Rig }

// In a `slow` shift, the caller and the robot together make each move late by up to the margin, and
// no step's limits are closer than twice that. With a `slow_caller`, the robot has no part in that,
// so it's never a late move that brings a new plan. A `slow_and_tight` shift has the same delays,
// but its limits can be so close that those harm racks.
type Luck = perfect | slow | slow_caller | slow_and_tight | bad

fn Luck.is_slow(self) -> Bool { self is :slow | :slow_caller }

type Shift {
  rig: Rig,
  rng: Rng,
  luck: Luck,
  margin: u32,
  // Whether baths have lives, and the caller asks for changes.
  has_changes: Bool,
  // Whether the caller asks for extras.
  has_extras: Bool,
  // How much of the margin a slow shift has used since its last move.
  lateness: Int = 0,
  reports: List<Report> = [],
}

// The places are in any order along the rail, and may coincide.
fn Shift.new(seed: Int, luck: Luck, has_changes: Bool = false, has_extras: Bool = false) -> Shift {
  var rng = random.new(seed)
  var baths = List.filled_by(rng.between(1, 7), _ => {
    Bath { chemistry: u32(rng.below(4)), position: u32(rng.below(30)) }
  })

  baths[0].chemistry = water
  loaded_speed = u32(rng.between(700, 3000))
  robot = Robot {
    empty_speed: 3000,
    loaded_speed,
    lift_time: u32(rng.below(5)),
    lower_time: u32(rng.below(3)),
  }

  layout = Layout {
    entry: u32(rng.below(30)),
    exit: u32(rng.below(30)),
    baths,
    robot,
    rescue_rinse: u32(rng.below(60)),
  }

  policy = Policy { margin: u32(rng.below(3) * 7), search_limit: u32(rng.below(3) * 100) }
  lives = baths.map(bath => {
    if has_changes and bath.chemistry != water { u32(rng.below(4)) } else { 0 }
  })

  rig = Rig.new(layout, lives, policy)
  Shift { rig, rng, luck, margin: policy.margin, has_changes, has_extras }
}

fn Shift.arrive(edit self, id: Int) {
  var recipe = List<Step>()
  for _ in 0..@rng.between(1, 5) {
    bath = @rig.plant.layout.baths[@rng.below(@rig.plant.layout.baths.size)]
    min_soak = u32(@rng.below(300))
    slack = [0, 5, 40, 1000][@rng.below(4)] + if @luck.is_slow() { 2 * @margin } else { 0 }
    recipe.push(Step { chemistry: bath.chemistry, min_soak, max_soak: u32(min_soak + slack) })
  }

  @rig.arrive(id, recipe)
}

// Lets time pass until `due`, or with bad luck, until some other time. A bath may fail or be
// repaired.
fn Shift.pass_time(edit self, due: Int) {
  var until = max(due, @rig.plant.now)
  if @luck is :bad and @rng.chance(0.1) {
    until = max(@rig.plant.now, until + @rng.between(-10, 60))
  }

  if @luck is :bad and until > @rig.plant.now and @rng.chance(0.1) {
    @rig.plant.now = @rng.between(@rig.plant.now, until - 1)
    bath = @rng.below(@rig.plant.layout.baths.size)
    if @rng.chance(0.3) { @rig.fail_bath(bath) } else { @rig.repair(bath) }
  }

  @rig.plant.now = until
  @perhaps_change()
}

// The caller may ask for a change, cancel one or report a refill.
fn Shift.perhaps_change(edit self) {
  if not @has_changes or not @rng.chance(0.15) { return }
  bath = @rng.below(@rig.plant.layout.baths.size)
  if @rig.plant.handed_over.has(bath) {
    @rig.refill(bath)
  } else if @rng.chance(0.3) {
    @rig.cancel_change(bath)
  } else {
    @rig.request_change(bath, max(0, @rig.plant.now + @rng.between(-100, 1000)))
  }
}

// The caller may ask for an extra for any rack, whatever it's doing. The robot has to be free.
fn Shift.perhaps_extend(edit self) {
  if not @has_extras or not @rng.chance(0.3) { return }
  rack = @rng.choice(@rig.plant.loads.keys()) else return
  extra = @rng.below([3, 30, 300, 3000][@rng.below(4)])
  before = copy @rig
  @rig.extend_soak(rack, u32(extra)) catch problem {
    expect problem
      == if @rig.plant.loads[rack].step is none {
        :not_soaking
      } else if @rig.plant.is_soaking_well(rack) {
        :no_plan
      } else {
        :rack_harmed
      }

    expect @rig.hoist == before.hoist
    return
  }

  if extra == 0 { return }
  expect @rig.plant.is_soaking_well(rack)

  moves = @rig.hoist.planned_moves()
  first = moves.find_where(move => move.rack == rack) else panic("it has a plan")
  expect @rig.plant.rehearse(moves)[first].overstay is none
    and not @rig.plant.cuts_extra_short(moves[first])
  if @luck.is_slow() { @expect_margin(moves) }
  expect_no_cost(rack, fates(before), fates(@rig))
  @wait_to_ask(@rig.plant.now)
}

// What becomes of a rack that's inside.
data Fate { is_completed: Bool = false, overstay: Int = 0, rescued_at: Int? = none }

// Does as the scheduler says, on time and with nothing more to report, until the racks that are
// inside have left.
fn fates(take rig: Rig) -> Map<Int, Fate> {
  var Rig { hoist, plant } = take rig
  inside = plant.loads.keys().filter(rack => plant.loads[rack].place is not :entry)
  var fates = Map.of(inside, rack => (rack, Fate {}))
  while inside.any(rack => plant.loads.has(rack)) {
    match hoist.next(plant.now) {
      :go(move) => {
        is_rescue = move.stage is :rescue or plant.awaiting_rescue().has(move.rack)
        report = plant.make(move)
        expect hoist.move_done(move.down_at, move.lift_at) == report
        edit fate = fates.get(move.rack) else continue
        fate.is_completed = report.departure?.outcome == :completed
        fate.overstay += report.overstay?.length else 0
        if is_rescue { fate.rescued_at = move.lift_at }
      }
      :wait_until(time) => plant.now = time
      :hand_over(bath) => plant.handed_over.add(bath)
      :idle | :busy => expect false
    }
  }

  fates
}

// The extended rack's own rescue has to wait for its longer soak.
fn expect_no_cost(extended: Int, without: Map<Int, Fate>, with_extra: Map<Int, Fate>) {
  for rack, was in without {
    fate = with_extra[rack]
    expect fate.is_completed or not was.is_completed
    expect fate.overstay <= was.overstay
    if rack != extended and was.rescued_at is some(time) {
      expect (fate.rescued_at else time) <= time
    }
  }
}

// Returns a slow shift's next delay, which is none, some or all of what's left of the margin.
fn Shift.small_delay(edit self) -> Int {
  if @luck is :perfect | :bad { return 0 }
  left = @margin - @lateness
  delay = [0, @rng.between(0, left), left][@rng.below(3)]
  @lateness += delay
  delay
}

fn Shift.robot_delay(edit self) -> Int {
  if @luck is :slow_caller { 0 } else { @small_delay() }
}

// Lets time pass until the caller asks for a move, which it ought to do at `due`.
fn Shift.wait_to_ask(edit self, due: Int) {
  @pass_time(due + @small_delay())

  // No bath has failed, but this report upsets the plan.
  if @luck.is_slow() and @rng.chance(0.05) { @rig.repair(0) }
}

fn is_flawless(report: Report) -> Bool {
  report.overstay is none and (report.departure is none or report.departure?.outcome == :completed)
}

// Expects that any one of the moves could use up the whole margin, in its lift or in its carry, and
// the others still keep their times and harm no rack. So a plan that's too tight shows at once, and
// not only when a delay happens to find its weak spot.
fn Shift.expect_margin(self, moves: [Move]) {
  var plant = copy @rig.plant
  for i, move in moves {
    for lift_at in [move.lift_at, move.lift_at + @margin] {
      var late = copy plant
      expect is_flawless(late.make(Move { ..move, lift_at, down_at: move.down_at + @margin }))
      expect late.rehearse(moves[i + 1..]).all(is_flawless)
    }

    _ = plant.make(move)
  }
}

fn Shift.make(edit self, move: Move) {
  if @luck is not :bad { expect not @rig.plant.cuts_extra_short(move) }
  moves = [move] + @rig.hoist.planned_moves()
  rehearsal = @rig.plant.rehearse(moves)
  if move.from is :entry { expect rehearsal.all(is_flawless) }
  if @luck.is_slow() and @lateness == 0 { @expect_margin(moves) }
  expect move.lift_at == @rig.plant.now + @rig.plant.travel(move.from)

  @pass_time(move.lift_at + @robot_delay())
  lifted_at = @rig.plant.now
  report = @rig.plant.lift(move)
  @pass_time(lifted_at + move.down_at - move.lift_at + @robot_delay())
  @rig.finish_move(move, lifted_at, report)
  @reports.push(report)
  @lateness = 0
}

fn Shift.expect_statuses(self) {
  for bath in 0..@rig.plant.layout.baths.size {
    expect @rig.hoist.bath_status(bath) == BathStatus {
      count: @rig.plant.count(bath),
      asked_time: @rig.plant.asked_times.get(bath),
      is_handed_over: @rig.plant.handed_over.has(bath),
    }
  }
}

// Expects just the handover that's called for, and an admission only of the rack in turn. On an
// empty line, that rack has to be admitted at once.
fn Shift.expect_in_turn(self, instruction: Instruction) {
  moves = @rig.moves_from(instruction)
  planned = moves.filter(move => @rig.plant.loads[move.rack].place is not :entry)
  if @rig.plant.bath_to_hand_over(planned) is some(bath) {
    expect instruction == :hand_over(bath)
    return
  }

  expect instruction is not :hand_over(_)
  in_turn = @rig.plant.rack_in_turn(planned, @margin)
  if instruction is :go(move) and move.from is :entry {
    expect in_turn == move.rack
    expect not moves.any(it => it.rack == move.rack and @rig.plant.is_past_asked_time(it))
  } else if planned.is_empty() {
    expect in_turn is none
  }

  for time in @rig.plant.asked_times.values().filter(time => time > @rig.plant.now) {
    expect instruction is :go(_) or (instruction is :wait_until(end) and end <= time)
  }
}

// Expects the robot to have no rescue that it could make while it waits. The pause that a plan
// leaves between two moves is its margin, so a rescue that's next may wait for that.
fn Shift.expect_no_free_rescue(self) {
  planned = @rig.hoist.planned_moves()
  for rack in @rig.plant.awaiting_rescue() {
    pause = planned[0].lift_at - @rig.plant.travel(planned[0].from) - @rig.plant.now
    if planned[0].rack == rack and pause <= @margin { continue }
    others = planned.filter(move => move.rack != rack)
    for bath in @rig.plant.baths_in_use(water) {
      expect not @rig.plant.could_rescue(rack, bath, others, @margin)
    }
  }
}

// Runs until all the racks have left.
fn Shift.run(edit self, racks: Size) {
  var arrived = 0
  while arrived < racks or not @rig.plant.loads.is_empty() {
    if arrived < racks and @rng.chance(0.4) {
      @arrive(arrived)
      arrived += 1
    }

    @perhaps_extend()
    @expect_statuses()
    instruction = @rig.next()
    @expect_in_turn(instruction)
    match instruction {
      :go(move) => {
        @make(move)
        if @luck is :slow_caller or @rng.chance(0.3) { @wait_to_ask(@rig.plant.now) }
      }
      :wait_until(time) => {
        expect time > @rig.plant.now
        @expect_no_free_rescue()
        if @luck.is_slow() { @expect_margin(@rig.hoist.planned_moves()) }
        is_cut_short = (@has_changes or @has_extras) and @rng.chance(0.2)
        if is_cut_short {
          @pass_time(@rng.between(@rig.plant.now, time))
        } else {
          @wait_to_ask(time)
        }
      }
      :hand_over(bath) => {
        @rig.plant.handed_over.add(bath)
        if @rng.chance(0.3) { @wait_to_ask(@rig.plant.now) }
      }
      :idle => {
        // Only a bath that's out of use can keep a rack out of an empty line.
        expect @rig.plant.loads.all((_, load) => load.place is :entry)
        expect @rig.plant.loads.is_empty()
          or @rig.plant.failed.size + @rig.plant.handed_over.size > 0
        for bath in @rig.plant.handed_over.keys() { @rig.refill(bath) }
        for bath in @rig.plant.failed.keys() { @rig.repair(bath) }
      }
      :busy => expect false
    }
  }

  departed = @reports.filter_map(report => report.departure?.rack)
  expect departed.sorted() == List.filled_by(racks, id => id)
}

test "with no mishaps, every rack is completed" (seed: Int) {
  var shift = Shift.new(seed, luck: :perfect)
  shift.run(12)
  expect shift.reports.all(is_flawless)
}

test "with delays within the margin, every rack is completed" (seed: Int) {
  var shift = Shift.new(seed, luck: :slow)
  shift.run(12)
  expect shift.reports.all(is_flawless)
}

test "with a caller that's late within the margin, every rack is completed" (seed: Int) {
  var shift = Shift.new(seed, luck: :slow_caller)
  shift.run(12)
  expect shift.reports.all(is_flawless)
}

test "whatever goes wrong, each move is possible, each report is exact and each rack leaves" (
  seed: Int,
) {
  var shift = Shift.new(seed, luck: :bad)
  shift.run(12)
}

test "with no failure, and delays within the margin, changes cost no rack its recipe" (seed: Int) {
  for luck in [Luck.perfect, :slow, :slow_caller] {
    var shift = Shift.new(seed, luck, has_changes: true)
    shift.run(12)
    expect shift.reports.all(is_flawless)
  }
}

test "whatever goes wrong, no life is exceeded and no rack is sent to a bath that's handed over" (
  seed: Int,
) {
  var shift = Shift.new(seed, luck: :bad, has_changes: true)
  shift.run(12)
}

test "with no failure, and delays within the margin, extras cost no rack its recipe" (seed: Int) {
  for i, luck in [Luck.perfect, :slow, :slow_caller] {
    var shift = Shift.new(seed, luck, has_changes: seed.floor_mod(2) == i % 2, has_extras: true)
    shift.run(12)
    expect shift.reports.all(is_flawless)
  }
}

fn run_bad_shifts_with_extras(seed: Int) {
  for has_changes in [false, true] {
    var shift = Shift.new(seed, luck: :bad, has_changes: has_changes, has_extras: true)
    shift.run(12)
  }
}

test "whatever goes wrong, each soak is judged by the limits that its extras left it" (seed: Int) {
  run_bad_shifts_with_extras(seed)
}

test "a rescue that only fits once the last move is done is made then" {
  run_bad_shifts_with_extras(124_554_051_587)
}

test "an extra is refused if the plan without it would have got better as it went on" {
  run_bad_shifts_with_extras(-101)
  run_tight_shift(65_540)
}

fn run_tight_shift(seed: Int) {
  var shift = Shift.new(seed, luck: :slow_and_tight, has_extras: true)
  shift.run(12)
}

test "delays within the margin never cut an extra short, however close the limits are" (seed: Int) {
  run_tight_shift(seed)
}

test "a new plan doesn't cut an extra short for a rack that a small delay harmed" {
  run_tight_shift(-1)
}
