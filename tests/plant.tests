// A plain model of the machinery, written from the spec. It uses the library's data types and none
// of its code, and expects each move to be one that a real line could make.

import ../line/layout { Chemistry, Layout, Place, water }
import ../line/line { Departure, Outcome, Report }
import ../line/rack { Move, Overstay, Step }

// A rack in the model. `step` is none at the entry and in a rescue's rinse.
pub data Load {
  recipe: List<Step>,
  // The baths whose present fill it has been in.
  fills: Set<Int> = Set(),
  place: Place = :entry,
  step: Size? = none,
  since: Int = 0,
  good_soaks: Size = 0,
  is_spoiled: Bool = false,
  is_in_bad_bath: Bool = false,
  // Whether its present soak has been given an extra.
  is_extended: Bool = false,
}

pub data Plant {
  layout: Layout,
  failed: Set<Int> = Set(),
  // How many racks each bath's fill has taken, if any.
  counts: Map<Int, Int> = Map(),
  lives: List<u32> = [],
  asked_times: Map<Int, Int> = Map(),
  handed_over: Set<Int> = Set(),
  loads: Map<Int, Load> = Map(),
  robot: Place = :entry,
  now: Int = 0,
}

fn Plant.millis(self, from: Place, to: Place, speed: u32) -> Int {
  [a, b] = [from, to].map(place => match place {
    :entry => Int(@layout.entry)
    :bath(bath) => Int(@layout.baths[bath].position)
    :exit => Int(@layout.exit)
  }) else panic("there are two places")

  ((a - b).abs() * 1000 + speed - 1) / speed
}

pub fn Plant.travel(self, to: Place) -> Int { @millis(@robot, to, @layout.robot.empty_speed) }

pub fn Plant.carry(self, from: Place, to: Place) -> Int {
  robot = @layout.robot
  @millis(from, to, robot.loaded_speed) + robot.lift_time + robot.lower_time
}

pub fn Plant.baths_in_use(self, chemistry: Chemistry) -> List<Size> {
  @working_baths(chemistry).filter(bath => not @handed_over.has(bath))
}

fn Plant.working_baths(self, chemistry: Chemistry) -> List<Size> {
  var baths = List<Size>()
  for i, bath in @layout.baths {
    if bath.chemistry == chemistry and not @failed.has(i) { baths.push(i) }
  }

  baths
}

pub fn Plant.has_working(self, chemistry: Chemistry) -> Bool {
  not @baths_in_use(chemistry).is_empty()
}

pub fn Plant.count(self, bath: Size) -> Int { @counts.get(bath) else 0 }

fn Plant.is_used_up(self, bath: Size) -> Bool {
  @lives.get(bath) is some(life) and life != 0 and @count(bath) == life
}

pub fn Plant.can_take(self, bath: Size, rack: Int) -> Bool {
  not @is_used_up(bath) or @loads[rack].fills.has(bath)
}

fn Plant.is_due(self, bath: Size) -> Bool {
  @is_used_up(bath) or (@asked_times.get(bath) is some(time) and time <= @now)
}

// Returns the bath that's to be handed over now, if the racks inside have these moves to come.
pub fn Plant.bath_to_hand_over(self, planned: [Move]) -> Size? {
  inside = @loads.values().filter(load => load.place is not :entry)
  for bath in 0..@layout.baths.size {
    is_needed = inside.any(load => load.place == :bath(bath))
      or planned.any(move => move.to == :bath(bath))
      or (@baths_in_use(water) == [bath] and not inside.is_empty())
    if @is_due(bath) and not is_needed and not @handed_over.has(bath) { return bath }
  }

  none
}

pub fn Plant.refill(edit self, bath: Size) {
  _ = @handed_over.swap_remove(bath)
  _ = @asked_times.swap_remove(bath)
  _ = @counts.swap_remove(bath)
  for _, edit load in @loads { _ = load.fills.swap_remove(bath) }
}

// Returns the rack whose turn it is to be admitted, if the racks inside have these moves to come.
// Racks are numbered in the order of their arrival.
pub fn Plant.rack_in_turn(self, planned: [Move], margin: u32) -> Int? {
  waters = @working_baths(water)
  if not waters.is_empty() and waters.all(bath => @is_due(bath) or @handed_over.has(bath)) {
    return none
  }

  var booked = copy self
  for move in planned { _ = booked.make(move) }
  waiting = @loads.keys().filter(id => @loads[id].place is :entry).sorted()
  lift_at = @now + @travel(:entry)
  waiting.first_where(id => booked.could_go_alone(@loads[id].recipe, :entry, lift_at, margin))
}

// Returns whether a new rack that's lifted at this time could do these steps on an empty line.
fn Plant.could_go_alone(self, steps: [Step], from: Place, lift_at: Int, margin: u32) -> Bool {
  step = steps.first() else return true
  soak = step.min_soak + min(margin, (step.max_soak - step.min_soak) / 2)
  @baths_in_use(step.chemistry).any(bath => {
    next_lift = lift_at + @carry(from, :bath(bath)) + soak
    not @is_used_up(bath)
      and next_lift <= (@asked_times.get(bath) else next_lift)
      and @could_go_alone(steps[1..], :bath(bath), next_lift, margin)
  })
}

// Returns whether the move's lift is after the asked time of the bath that it's from.
pub fn Plant.is_past_asked_time(self, move: Move) -> Bool {
  move.from is :bath(bath) and @asked_times.get(bath) is some(time) and move.lift_at > time
}

pub fn Plant.fail_bath(edit self, bath: Size) {
  @failed.add(bath)
  for _, edit load in @loads {
    if load.place == :bath(bath) { load.is_in_bad_bath = true }
  }
}

// Returns whether the rack is on a step of its recipe, and has come to no harm by now.
pub fn Plant.is_soaking_well(self, rack: Int) -> Bool {
  load = @loads[rack]
  load.step is some(step)
    and not load.is_spoiled
    and not load.is_in_bad_bath
    and @now - load.since <= load.recipe[step].max_soak
}

// Returns the racks that have come to harm, and are yet to be taken to water.
pub fn Plant.awaiting_rescue(self) -> List<Int> {
  @loads.keys().filter(rack => {
    load = @loads[rack]
    load.place is not :entry and not @is_in_water(load) and not @is_soaking_well(rack)
  })
}

// Returns whether the robot could set off now to take the rack to this water, and later unload it,
// in the gaps between the other racks' moves and with the whole margin.
pub fn Plant.could_rescue(self, rack: Int, bath: Size, others: [Move], margin: u32) -> Bool {
  (from, rinse) = (@loads[rack].place, Place.bath(bath))
  if @loads.any((id, load) => id != rack and load.place == rinse) { return false }

  var robot = rinse, free_at = @now + @travel(from) + @carry(from, rinse) + margin
  rinsed_at = free_at + @layout.rescue_rinse
  speed = @layout.robot.empty_speed
  for move in others {
    out_at = max(rinsed_at, free_at + @millis(robot, rinse, speed)) + @carry(rinse, :exit)
    if out_at + margin + @millis(:exit, move.from, speed) <= move.lift_at { return true }
    is_first = robot == rinse
    if move.to == rinse
        or (is_first and free_at + @millis(rinse, move.from, speed) > move.lift_at) {
      return false
    }

    (robot, free_at) = (move.to, move.down_at + margin)
  }

  true
}

pub fn Plant.extend_soak(edit self, rack: Int, extra: u32) {
  edit load = @loads[rack]
  step = load.step else panic("the rack is on a step")
  Step { chemistry, min_soak, max_soak } = load.recipe[step]
  load.recipe[step] = Step { chemistry, min_soak: min_soak + extra, max_soak: max_soak + extra }
  if extra > 0 { load.is_extended = true }
}

// Returns whether the move ends a soak that was given an extra before its new minimum.
pub fn Plant.cuts_extra_short(self, move: Move) -> Bool {
  load = @loads[move.rack]
  load.is_extended
    and load.step is some(step)
    and move.lift_at - load.since < load.recipe[step].min_soak
}

pub fn Plant.expect_possible(self, move: Move) {
  load = @loads[move.rack]
  expect load.place == move.from
  expect move.lift_at >= @now + @travel(move.from)
  expect move.down_at - move.lift_at == @carry(move.from, move.to)

  if move.to is :bath(bath) {
    expect not @failed.has(bath) and not @handed_over.has(bath) and @can_take(bath, move.rack)
    expect @loads.all((id, other) => id == move.rack or other.place != move.to)
  }

  next_step = if load.step is some(step) { step + 1 } else { 0 }
  chemistry = if move.to is :bath(bath) { some(@layout.baths[bath].chemistry) } else { none }
  match move.stage {
    :step(step) => expect step == next_step and chemistry == load.recipe[step].chemistry
    :done => expect next_step == load.recipe.size and move.to is :exit
    :rescue => expect chemistry == water
    :withdrawn => expect move.to is :exit and (@is_in_water(load) or not @has_working(water))
    :waiting => expect false
  }

  // A rack that has come to harm goes no further with its recipe.
  if load.is_spoiled or load.is_in_bad_bath {
    expect move.stage is :rescue | :withdrawn
  } else if move.stage is :withdrawn and next_step == load.recipe.size {
    // One that has done all of it isn't withdrawn.
    last = load.recipe[next_step - 1]
    expect not last.min_soak <= move.lift_at - load.since <= last.max_soak
  }
}

pub fn Plant.is_in_water(self, load: Load) -> Bool {
  load.place is :bath(bath) and @layout.baths[bath].chemistry == water and not load.is_in_bad_bath
}

// Lifts the move's rack now, and returns the report that's due when it's set down.
pub fn Plant.lift(edit self, move: Move) -> Report {
  is_in_water = @is_in_water(@loads[move.rack])
  edit load = @loads[move.rack]
  var overstay: Overstay? = none, rinse = Int(@layout.rescue_rinse)
  soak = @now - load.since
  if load.step is some(step) and load.place is :bath(bath) {
    Step { min_soak, max_soak, .. } = load.recipe[step]
    if soak > max_soak {
      overstay = Overstay { rack: move.rack, bath, step, length: soak - max_soak }
    }

    if soak < min_soak or soak > max_soak or load.is_in_bad_bath { load.is_spoiled = true }
    if not load.is_spoiled { load.good_soaks += 1 }
    rinse = min(rinse, min_soak)
  }

  if move.stage is :rescue | :withdrawn { load.is_spoiled = true }
  var outcome = Outcome.completed
  if load.is_spoiled {
    outcome = if is_in_water and soak >= rinse { :rinsed } else { :unrinsed }
  }

  load.place = :exit  // It's in the air, where no fault can reach it.
  departure = Departure { rack: move.rack, outcome, steps_done: load.good_soaks }
  Report { overstay, departure: if move.to is :exit { departure } else { none } }
}

// Sets the move's rack down now.
pub fn Plant.lower(edit self, move: Move) {
  @robot = move.to
  :bath(bath) = move.to else {
    _ = @loads.swap_remove(move.rack)
    return
  }

  if @loads[move.rack].fills.add(bath) { @counts.increment(bath) }

  // A rack that's already harmed when it's set down in water is on a rescue's rinse.
  is_rescued = @loads[move.rack].is_spoiled and @layout.baths[bath].chemistry == water
  step = if move.stage is :step(step) and not is_rescued { some(step) } else { none }
  @loads[move.rack] = Load {
    ..@loads[move.rack],
    place: move.to,
    step,
    since: @now,
    is_extended: false,
    is_in_bad_bath: @failed.has(bath),
  }
}

// Makes the move at its planned times.
pub fn Plant.make(edit self, move: Move) -> Report {
  @now = move.lift_at
  report = @lift(move)
  @now = move.down_at
  @lower(move)
  report
}

// Makes the moves on a copy of the plant, and expects them to empty the baths.
pub fn Plant.rehearse(self, moves: [Move]) -> List<Report> {
  var plant = copy self, reports = List<Report>()
  for move in moves {
    plant.expect_possible(move)
    reports.push(plant.make(move))
  }

  expect plant.loads.all((_, load) => load.place is :entry)
  reports
}
