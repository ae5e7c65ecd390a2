// Runs the scheduler on lines so small that every schedule can be tried, and expects it to do as
// well as the best of them. Its search has no limit here.
//
// The tests with a fixed seed keep shifts that once found a bug. Adding, dropping or reordering a
// draw from `rng` would have those seeds draw other shifts, and the tests would still pass.

import random { Rng }
import ../hoist { Instruction }
import ../line/layout { Bath, Layout, Robot, water }
import ../line/rack { Move, Step }
import ../planning/policy { Policy }
import ./exhaustive { Demand }
import ./plant { Plant }
import ./rig { Rig }

const shifts_per_seed = 10

// What kind of shift to draw.
data Setup {
  margin: u32 = 0,
  // How far apart each step's limits are, at least.
  min_slack: u32 = 0,
  // Whether baths have lives, and the caller asks for changes.
  has_changes: Bool = false,
}

const roomy = Setup { margin: 4, min_slack: 8 }
const with_and_without_changes: List<Setup> = [Setup { has_changes: true }, Setup {}]

// Draws a seed's shifts, taking the setups in turn, and runs each until its racks have left. `ask`
// gets each instruction from the scheduler, and judges it.
fn run_shifts(seed: Int, setups: [Setup], ask: fn(edit SmallShift) -> Instruction) {
  for index in 0..shifts_per_seed {
    var shift = SmallShift.new(random.stream(seed, index), setups[index % setups.size])
    while not shift.rig.plant.loads.is_empty() {
      instruction = ask(edit shift)
      shift.follow(instruction)
    }
  }
}

type SmallShift {
  rig: Rig,
  rng: Rng,
  setup: Setup,
  // Whether anything has gone wrong, or been repaired, since the last call of `next`.
  is_upset: Bool = false,
  // For each admitted rack, when it will have been inside for twice as long as was first planned.
  due: Map<Int, Int> = Map(),
}

// Eight racks wait at the entry. A millimeter takes the robot a millisecond.
fn SmallShift.new(take rng: Rng, setup: Setup) -> SmallShift {
  var baths = List.filled_by(rng.between(3, 5), _ => {
    Bath { chemistry: u32(rng.below(3)), position: u32(rng.below(3)) }
  })

  baths[0].chemistry = water
  layout = Layout {
    entry: u32(rng.below(3)),
    exit: u32(rng.below(6)),
    baths,
    robot: Robot {
      empty_speed: 1000,
      loaded_speed: 1000,
      lift_time: u32(rng.below(2)),
      lower_time: 0,
    },
    rescue_rinse: u32(rng.below(6)),
  }

  lives = baths.map(bath => {
    if setup.has_changes and bath.chemistry != water { u32(rng.below(3)) } else { 0 }
  })

  rig = Rig.new(layout, lives, Policy { margin: setup.margin, search_limit: u32.max_value() })
  var shift = SmallShift { rig, rng, setup }
  for id in 0..8 { shift.arrive(id) }
  shift
}

fn SmallShift.arrive(edit self, id: Int) {
  var recipe = List<Step>()
  for _ in 0..@rng.between(1, 3) {
    bath = @rig.plant.layout.baths[@rng.below(@rig.plant.layout.baths.size)]
    min_soak = u32(@rng.below(14))
    slack = [0, 2, 6][@rng.below(3)] + @setup.min_slack
    recipe.push(Step { chemistry: bath.chemistry, min_soak, max_soak: u32(min_soak + slack) })
  }

  @rig.arrive(id, recipe)
}

fn SmallShift.perhaps_dawdle(edit self) {
  if not @rng.chance(0.1) { return }
  @rig.plant.now += @rng.between(1, 8)
  @is_upset = true
}

fn SmallShift.fail_or_repair(edit self, bath: Size) {
  if @rig.plant.failed.has(bath) { @rig.repair(bath) } else { @rig.fail_bath(bath) }
  @is_upset = true
}

fn SmallShift.request_or_refill(edit self, bath: Size) {
  if @rig.plant.handed_over.has(bath) {
    @rig.refill(bath)
    @is_upset = true
  } else {
    @rig.request_change(bath, @rig.plant.now + @rng.below(40))
  }
}

// Does as the scheduler says, and goes on until it's time to ask again.
fn SmallShift.follow(edit self, instruction: Instruction) {
  @is_upset = false
  match instruction {
    :go(move) => @make(move)
    :wait_until(time) => @rig.plant.now = time
    :hand_over(bath) => @rig.plant.handed_over.add(bath)
    :idle if @rig.plant.handed_over.size > 0 => @request_or_refill(@rig.plant.handed_over.keys()[0])
    :idle => @fail_or_repair(@rig.plant.failed.keys()[0])
    :busy => expect false
  }

  @perhaps_dawdle()
  if @rng.chance(0.1) { @fail_or_repair(@rng.below(@rig.plant.layout.baths.size)) }
  if @setup.has_changes and @rng.chance(0.2) {
    @request_or_refill(@rng.below(@rig.plant.layout.baths.size))
  }
}

fn SmallShift.make(edit self, move: Move) {
  if move.from is :entry {
    [.., last] =
      @rig.hoist.planned_moves().filter(it => it.rack == move.rack) else panic("it has a plan")
    @due[move.rack] = @rig.plant.now + 2 * (last.lift_at - @rig.plant.now)
  }

  @rig.plant.now = move.lift_at
  report = @rig.plant.lift(move)
  @rig.plant.now = move.down_at
  @perhaps_dawdle()
  @rig.finish_move(move, move.lift_at, report)
}

fn SmallShift.set_off_time(self, move: Move) -> Int { move.lift_at - @rig.plant.travel(move.from) }

// Returns the rack whose turn it is, and the soonest time to set off for it, if it can be admitted
// before the next planned move.
fn SmallShift.best_admission(self) -> (Int, Int)? {
  planned = @rig.hoist.planned_moves()
  if planned.any(move => move.stage is :rescue | :withdrawn) { return none }

  rack = try @rig.plant.rack_in_turn(planned, margin: 0)
  racks = Set.of(planned.map(move => move.rack) + [rack])
  exits = planned.filter(move => move.to is :exit)
  exit_by = Map.of(exits, move => (move.rack, max(move.lift_at, @due[move.rack])))
  demand = Demand {
    protected: racks,
    completed: racks,
    kept: planned,
    exit_by,
    keeps_asked_times: @setup.has_changes,
  }

  last_chance = planned.first().map(move => @set_off_time(move)) else @rig.plant.now
  (rack, try exhaustive.soonest_admission(@rig.plant, rack, demand, last_chance))
}

// Asks for an instruction, and expects just the one that the rules of admission call for.
fn SmallShift.ask_and_judge_admission(edit self) -> Instruction {
  // After an upset, the moves that an admission has to keep are yet to be planned.
  if @is_upset { return @rig.next() }

  (best, planned) = (@best_admission(), @rig.hoist.planned_moves())
  asked_time = @rig.plant.asked_times.values().filter(time => time > @rig.plant.now).min()
  instruction = @rig.next()
  if @rig.plant.bath_to_hand_over(planned) is some(bath) {
    expect instruction == :hand_over(bath)
  } else if best is some((rack, time)) {
    if time > @rig.plant.now {
      expect instruction == :wait_until(min(time, asked_time else time))
    } else {
      expect instruction is :go(move) and move.rack == rack
    }
  } else if planned.first() is some(move) {
    time = min(@set_off_time(move), asked_time else @set_off_time(move))
    expect instruction == if time > @rig.plant.now { :wait_until(time) } else { :go(move) }
  } else if asked_time is some(time) {
    expect instruction == :wait_until(time)
  } else {
    expect instruction is :idle
  }

  instruction
}

test "a rack is admitted as soon as any schedule allows" (seed: Int) {
  run_shifts(seed, [Setup {}], shift => shift.ask_and_judge_admission())
}

test "a rack is admitted as soon as any schedule allows within the lives and asked times" (
  seed: Int,
) {
  run_shifts(seed, [Setup { has_changes: true }], shift => shift.ask_and_judge_admission())
}

// What comes of a plan, if it's followed on time.
data Result {
  // The racks that have come to no harm so far.
  unharmed: List<Int>,
  protected: List<Int>,
  overstayed: List<Int>,
  completed: List<Int>,
  steps_done: Map<Int, Size>,
  // When each rack that overstays outside water is lifted.
  late_lifts: Map<Int, Int>,
}

fn result_of(plant: Plant, moves: [Move]) -> Result {
  reports = plant.rehearse(moves)
  departures = reports.filter_map(report => report.departure)
  expect departures.all(it => it.outcome is not :unrinsed) or not plant.has_working(water)

  var late_lifts = Map<Int, Int>()
  for i, report in reports {
    overstay = report.overstay else continue
    if plant.layout.baths[overstay.bath].chemistry == water { continue }
    late_lifts[overstay.rack] = moves[i].lift_at
  }

  racks = departures.map(departure => departure.rack)
  overstayed = reports.filter_map(report => report.overstay?.rack)
  unharmed =
    racks.filter(id => not plant.loads[id].is_spoiled and not plant.loads[id].is_in_bad_bath)
  Result {
    unharmed,
    protected: racks.filter(rack => not overstayed.has(rack)),
    overstayed,
    completed: departures.filter(it => it.outcome is :completed).map(it => it.rack),
    steps_done: Map.of(departures, it => (it.rack, it.steps_done)),
    late_lifts,
  }
}

// Expects that no schedule does better by one rack than these moves do, and as well by the others.
// `given_up` has the racks that the previous plan was already going to withdraw.
fn judge_plan(plant: Plant, moves: [Move], given_up: [Int], margin: u32) {
  result = result_of(plant, moves)
  Result { protected, completed, .. } = copy result

  // An overstay is worth avoiding at the cost of any number of recipes.
  for rack in result.overstayed { expect schedule_for(plant, protected + [rack], []) is none }

  if not result.late_lifts.is_empty() {
    // A cut's gain is measured before margins are added, so it can't be told from a plan with them.
    if margin > 0 { return }

    rescued_or_done = moves.filter(move => move.stage is :rescue | :done).map(move => move.rack)
    if result.unharmed.any(rack => not rescued_or_done.has(rack)) {
      judge_cuts(plant, result, given_up)
      return
    }
  }

  for rack in protected.filter(rack => not completed.has(rack)) {
    // It may have given way to a rack whose rinse was then cut, and that has since left.
    var demand = Demand { protected: Set.of(protected), completed: Set.of(completed + [rack]) }
    if given_up.has(rack) { demand.lift_by = result.late_lifts }
    expect exhaustive.find_schedule(plant, demand) is none
    if given_up.has(rack) { continue }

    // Nor could it be completed in place of a rack that has fewer steps done.
    for other in completed {
      if plant.loads[other].good_soaks >= plant.loads[rack].good_soaks { continue }
      expect schedule_for(plant, protected, completed.filter(it => it != other) + [rack]) is none
    }
  }
}

// Expects the same of a plan that cuts a rinse, but a schedule has to end the overstays as soon,
// and may not cut a soak outside water to do so.
fn judge_cuts(plant: Plant, result: Result, given_up: [Int]) {
  for rack in result.protected.filter(rack => not result.completed.has(rack)) {
    var demand = result.as_demand()
    demand.completed.add(rack)

    // A recipe is worth as much more overstay as a rescue's rinse.
    var patient = copy demand
    if result.late_lifts.keys() is [late] { patient.lift_by[late] += plant.layout.rescue_rinse }
    expect exhaustive.find_schedule(plant, patient) is none
    if given_up.has(rack) { continue }

    for other in result.completed {
      if plant.loads[other].good_soaks >= plant.loads[rack].good_soaks { continue }
      expect exhaustive.find_schedule(plant, with_cut_rinse(demand, other)) is none
    }
  }
}

// Returns the demand that a schedule do as well by each rack. So that no soak outside water is cut
// short, it may only rescue a rack that's harmed or that overstays.
fn Result.as_demand(self) -> Demand {
  Demand {
    protected: Set.of(@protected),
    completed: Set.of(@completed),
    undisturbed: Set.of(@unharmed).intersection(Set.of(@protected)),
    steps_done: @steps_done,
    lift_by: @late_lifts,
  }
}

// Lets a rack be withdrawn from any of its rinses.
fn with_cut_rinse(take demand: Demand, rack: Int) -> Demand {
  _ = demand.completed.swap_remove(rack)
  demand.steps_done[rack] = 0
  demand
}

fn schedule_for(plant: Plant, protected: [Int], completed: [Int]) -> List<Move>? {
  demand = Demand { protected: Set.of(protected), completed: Set.of(completed) }
  exhaustive.find_schedule(plant, demand)
}

fn judge_shifts(seed: Int, has_changes: Bool = false) {
  setups = List.filled_by(3, margin => Setup { margin: u32(margin), has_changes })
  run_shifts(seed, setups, shift => {
    withdrawals = shift.rig.hoist.planned_moves().filter(move => move.stage is :withdrawn)
    given_up = withdrawals.map(move => move.rack)
    instruction = shift.rig.next()
    judge_plan(shift.rig.plant, shift.rig.moves_from(instruction), given_up, shift.setup.margin)
    instruction
  })
}

test "no plan has a needless overstay or rescue, or gives up the wrong rack" (seed: Int) {
  judge_shifts(seed)
}

test "nor has any plan when baths have lives, and are changed" (seed: Int) {
  judge_shifts(seed, has_changes: true)
}

test "a cut that another order makes needless isn't kept for a small gain to a second overstay" {
  judge_shifts(-228_939_321)
}

test "a rack that had given way to the one that's cut isn't completed at an overstay's cost" {
  judge_shifts(-980_166_231_567)
}

// Returns a plant whose schedules are those that have this margin on the real one. Each carry takes
// that much longer, and each upper limit allows for a late lift, even if the carry was on time.
fn with_delays(take plant: Plant, margin: u32) -> Plant {
  plant.layout.robot.lower_time += margin
  for _, edit load in plant.loads {
    for i, edit step in load.recipe {
      step.max_soak -= if load.step == i { margin } else { 2 * margin }
    }
  }

  plant
}

// Expects the moves to have the first of these margins that any schedule has. It passes over a plan
// with an overstay, or that gives up an unharmed rack, since more schedules would then count than
// the planner may choose from.
fn judge_margin(plant: Plant, moves: [Move], margins: [u32]) {
  result = result_of(plant, moves)
  if not result.overstayed.is_empty() or result.completed.size < result.unharmed.size { return }

  for margin in margins {
    slow = with_delays(plant, margin)
    if schedule_for(slow, result.protected, result.completed) is none { continue }
    expect slow.rehearse(moves.map(move => Move { ..move, down_at: move.down_at + margin }))
      == plant.rehearse(moves)
    return
  }
}

test "a new plan keeps as much of the margin as any order of moves can" (seed: Int) {
  run_shifts(seed, [roomy], shift => {
    // Any report about a bath brings a new plan, even if it's no news.
    is_replanned = not shift.rig.plant.failed.has(0)
    if is_replanned { shift.rig.repair(0) }
    instruction = shift.rig.next()
    is_admission = instruction is :go(move) and move.from is :entry
    if is_replanned and not is_admission {
      judge_margin(shift.rig.plant, shift.rig.moves_from(instruction), [4, 2, 1])
    }

    instruction
  })
}

// Expects that cutting one more rinse short wouldn't end an overstay outside water more than a
// rescue's rinse sooner, unless it caused another or made another longer.
fn judge_overstays(plant: Plant, moves: [Move]) {
  result = result_of(plant, moves)
  for late in result.late_lifts.keys() {
    for other in result.unharmed.filter(rack => result.protected.has(rack)) {
      var demand = with_cut_rinse(result.as_demand(), other)
      demand.lift_by[late] -= plant.layout.rescue_rinse + 1
      expect exhaustive.find_schedule(plant, demand) is none
    }
  }
}

test "no rack overstays for much longer than it would if another's rinse were cut" (seed: Int) {
  run_shifts(seed, [Setup {}], shift => {
    instruction = shift.rig.next()
    if shift.rig.plant.has_working(water) {
      judge_overstays(shift.rig.plant, shift.rig.moves_from(instruction))
    }

    instruction
  })
}

// Expects that no schedule lifts a harmed rack sooner, unless it puts off another rack's move.
fn judge_rescues(plant: Plant, moves: [Move]) {
  result = result_of(plant, moves)
  for rack in plant.awaiting_rescue() {
    rescue = moves.first_where(move => move.rack == rack) else panic("it has a plan")
    demand = Demand {
      ..result.as_demand(),
      due: moves.filter(move => move.rack != rack),
      lift_by: Map.of_pairs([(rack, rescue.lift_at - 1)]),
    }

    expect exhaustive.find_schedule(plant, demand) is none
  }
}

test "no rescue could be sooner without putting off another rack's move" (seed: Int) {
  run_shifts(seed, with_and_without_changes, shift => {
    instruction = shift.rig.next()
    judge_rescues(shift.rig.plant, shift.rig.moves_from(instruction))
    instruction
  })
}

// Returns the demand that a schedule be no worse than these moves, for a rack that they complete,
// keep from overstaying, or lift while it's being harmed.
fn no_worse_than(plant: Plant, moves: [Move]) -> Demand {
  result = result_of(plant, moves)
  var demand = Demand { protected: Set.of(result.protected), completed: Set.of(result.completed) }
  for move in reverse moves {
    is_safe = result.unharmed.has(move.rack) or plant.is_in_water(plant.loads[move.rack])
    if result.overstayed.has(move.rack) or not is_safe { demand.lift_by[move.rack] = move.lift_at }
  }

  demand
}

// Now and then, returns a rack that's soaking well, and an extra to ask for it.
fn SmallShift.perhaps_draw_extra(edit self) -> (Int, u32)? {
  if not @rng.chance(0.3) { return none }
  soaking = @rig.plant.loads.keys().filter(rack => @rig.plant.is_soaking_well(rack))
  rack = try @rng.choice(soaking)
  (rack, u32(@rng.between(1, 8)))
}

// Asks for an extra, and expects it to cost no rack anything. If the plan completes every unharmed
// rack, it may only be refused if no schedule would do.
fn SmallShift.ask_and_judge_extra(edit self, rack: Int, extra: u32) {
  planned = @rig.hoist.planned_moves()
  (result, demand) = (result_of(@rig.plant, planned), no_worse_than(@rig.plant, planned))
  var extended = copy @rig.plant
  extended.extend_soak(rack, extra)

  @rig.extend_soak(rack, extra) catch :no_plan {
    if result.completed.size < result.unharmed.size { return }
    expect exhaustive.find_schedule(extended, demand) is none
    return
  }

  kept = no_worse_than(@rig.plant, @rig.hoist.planned_moves())
  expect kept.protected.has(rack) and kept.protected.has_all(demand.protected)
  expect kept.completed.has_all(demand.completed)
  expect kept.lift_by.all((id, time) => time <= demand.lift_by[id])
}

test "an extra costs no rack anything, and is given if any schedule allows" (seed: Int) {
  run_shifts(seed, with_and_without_changes, shift => {
    if not shift.is_upset and shift.perhaps_draw_extra() is some((rack, extra)) {
      shift.ask_and_judge_extra(rack, extra)
    }

    shift.rig.next()
  })
}

// Returns the most margin with which any schedule completes all of the racks inside.
fn best_margin(plant: Plant) -> u32? {
  inside = plant.loads.keys().filter(rack => plant.loads[rack].place is not :entry)
  margins: List<u32> = [4, 2, 1, 0]
  margins.first_where(
    margin => schedule_for(with_delays(plant, margin), inside, inside) is not none
  )
}

// Asks for an extra while the plan is upset, and expects it to be given just if it costs no margin.
fn SmallShift.ask_and_judge_extra_margin(edit self, rack: Int, extra: u32) {
  margin = best_margin(@rig.plant) else return
  var extended = copy @rig.plant
  extended.extend_soak(rack, extra)

  @rig.repair(0)
  @rig.extend_soak(rack, extra) catch :no_plan {
    // If the caller may be late, the extra may need the whole margin.
    needed = if @is_upset { 4 } else { margin }
    expect not (best_margin(extended) is some(left) and left >= needed)
    return
  }

  moves = @rig.hoist.planned_moves()
  expect moves.all(move => move.stage is :step(_) | :done)
  expect with_delays(@rig.plant, margin)
      .rehearse(moves.map(move => Move { ..move, down_at: move.down_at + margin }))
    == @rig.plant.rehearse(moves)
}

test "an extra keeps as much of the margin as a new plan would have had without it" (seed: Int) {
  run_shifts(seed, [roomy], shift => {
    if not shift.rig.plant.failed.has(0) and shift.perhaps_draw_extra() is some((rack, extra)) {
      shift.ask_and_judge_extra_margin(rack, extra)
    }

    shift.rig.next()
  })
}
