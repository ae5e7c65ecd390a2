// What's known to be true of the line now. It changes only by a move or by the caller's report, and
// holds no plans.

import ./fill { Fill }
import ./layout { Chemistry, Layout, Millis, Place, water }
import ./rack { Move, Overstay, Rack, RackId, Stage }
import ./change_rules { is_handed_over, is_within_life }
import ./report_rules { is_rescued_if_harmed }

// `completed` means that the rack was never diverted, and every soak of the recipe was within its
// limits, in a working bath. Any other rack is `rinsed` if it comes from a rinse in working water,
// and otherwise `unrinsed`. The layout's `rescue_rinse` says how long that rinse has to be.
pub type Outcome = completed | rinsed | unrinsed

// A rack has reached the exit. It finished `steps_done` steps before anything went wrong.
pub data Departure { rack: RackId, outcome: Outcome, steps_done: Size }

// What came of one move.
pub data Report { overstay: Overstay?, departure: Departure? }

// A move that's under way, and its rack as it was before the move.
pub data Trip {
  move: Move,
  rack: Rack,
  started_at: Int,
  // When the bath that the rack comes from failed, if it did. Only the time of the lift will show
  // whether the rack was still in it.
  source_failed_at: Int? = none,
}

pub type Line {
  pub readonly layout: Layout,
  pub readonly is_working: List<Bool>,
  pub readonly fills: List<Fill>,
  // The racks in the baths, apart from one that's on a trip.
  pub readonly racks: List<Rack> = [],
  pub readonly trip: Trip? = none,
  // When the new minimum ends, for each rack whose soak has been given an extra. No plan may lift
  // it sooner. A fault or a delay beyond the margin clears this, so that others can be rescued.
  pub readonly promised_soaks: Map<RackId, Int> = Map(),
  // Where the last move ended.
  pub readonly robot: Place = :entry,
  pub readonly now: Int = 0,
}
  // A bath holds one rack at a time, and the one that the robot is heading for is empty.
  claim every rack in @racks { rack.place is :bath(bath) and bath < @is_working.size }
  claim every i in 0..@racks.size {
    every j in 0..i { @racks[i].place != @racks[j].place }
  }
  claim if @trip is some(trip) {
    every rack in @racks { rack.place != trip.move.to }
  }
  // No rack is recorded twice.
  claim every i in 0..@racks.size {
    every j in 0..i { @racks[i].id != @racks[j].id }
  }
  claim if @trip is some(trip) {
    trip.rack.id == trip.move.rack and every rack in @racks { rack.id != trip.rack.id }
  }
  // The robot can move, and is only ever at a place on the line.
  claim @layout.robot.empty_speed > 0 and @layout.robot.loaded_speed > 0
  claim @layout.has(@robot)
  claim if @trip is some(trip) { @layout.has(trip.move.to) }
  // Each bath either works or doesn't, and a rack that's in one which doesn't is marked.
  claim @is_working.size == @layout.baths.size
  claim every rack in @racks {
    if rack.place is :bath(bath) { @is_working.get(bath) == true or rack.has_bath_failed }
  }
  // Each bath has a fill.
  claim @fills.size == @layout.baths.size
  // One that's handed over is empty, and no rack is on its way there.
  claim every rack in @racks { not is_handed_over(@fills, rack.place) }
  claim if @trip is some(trip) { not is_handed_over(@fills, trip.move.to) }
  // No fill has taken more racks than its life, nor will when the move under way ends.
  claim every fill in @fills { fill.life == 0 or fill.count <= fill.life }
  claim if @trip is some(trip) { is_within_life(@fills, trip.move.to, trip.move.rack) }
  // Water can take any number, so a life never stands in the way of a rescue.
  claim every i, fill in @fills { fill.life == 0 or @layout.baths.get(i)?.chemistry != water }
  // No step's limits apply to a rack that was harmed before it went into water.
  claim every rack in @racks { is_rescued_if_harmed(@layout, rack) }
  claim if @trip is some(trip) { is_rescued_if_harmed(@layout, trip.rack) }

// `lives` has the life of each bath, by its number. Those past its end have none.
pub fn Line.new(layout: Layout, lives: [u32] = []) -> Line {
  proved require layout.robot.empty_speed > 0 and layout.robot.loaded_speed > 0
  proved require every i, life in lives { life == 0 or layout.baths.get(i)?.chemistry != water }

  size = layout.baths.size
  fills = List.filled_by(size, bath => Fill { life: lives.get(bath) else 0 })
  Line { layout, is_working: List.filled(size, true), fills }
}

pub fn Line.set_clock(edit self, now: Int) {
  require now >= @now

  @now = now
}

// Returns whether this place is a bath of this chemistry that works, and isn't handed over.
pub inline fn Line.offers(self, place: Place, chemistry: Chemistry) -> Bool {
  place is :bath(bath)
    and @is_working[bath]
    and @layout.baths[bath].chemistry == chemistry
    and not @fills[bath].is_handed_over
}

pub fn Line.has_lives(self) -> Bool { @fills.any(fill => fill.life > 0) }

pub fn Line.has_asked_times(self) -> Bool { @fills.any(fill => fill.asked_time is not none) }

// Returns the least time that a rack should spend at a stage.
pub fn Line.min_soak(self, rack: Rack, stage: Stage) -> Int {
  match stage {
    :step(step) => rack.recipe[step].min_soak
    :rescue => @layout.rescue_rinse
    :waiting | :done | :withdrawn => 0
  }
}

// Returns how long a rack needs in water to count as rinsed. A recipe's own rinse is enough, if
// that's shorter than a rescue's.
pub fn Line.min_rinse(self, rack: Rack, stage: Stage) -> Int {
  :step(step) = stage else return @layout.rescue_rinse
  min(rack.recipe[step].min_soak, @layout.rescue_rinse)
}

// Returns the last moment at which the idle robot can set off for a move.
pub fn Line.set_off_time(self, move: Move) -> Int {
  move.lift_at - @layout.travel_time(@robot, move.from)
}

// Returns the soonest time at which the idle robot could lift a rack.
pub fn Line.reach_time(self, rack: Rack) -> Int { @now + @layout.travel_time(@robot, rack.place) }

// Returns whether a move leaves its rack for as long as any extra promised.
pub fn Line.keeps_promise(self, move: Move) -> Bool {
  move.lift_at >= (@promised_soaks.get(move.rack) else move.lift_at)
}

// Starts a move of a rack that's in a bath.
pub fn Line.start(edit self, move: Move) {
  index = @racks.find_where(rack => rack.id == move.rack) else panic("a move's rack is inside")

  // allow(slow-guard): it's one pass over the racks inside, for each move.
  @start_trip(move, @racks.remove(index))
}

// Starts a move of a rack that isn't in `racks`. Every move passes these tests, whatever planned
// it.
pub fn Line.start_trip(edit self, move: Move, take rack: Rack) {
  proved require is_rescued_if_harmed(@layout, rack)
  require @trip is none and rack.id == move.rack and rack.place == move.from
  require @set_off_time(move) >= @now and @keeps_promise(move)
  require @racks.all(other => other.id != rack.id and other.place != move.to)
  require if move.to is :bath(bath) { @is_working[bath] } else { move.to is :exit }
  require if move.to is :bath(bath) {
    not @fills[bath].is_handed_over and @fills[bath].can_take(rack.id)
  }

  @trip = Trip { move, rack, started_at: @now }
}

// Ends the trip now. Its lift began at `lifted_at`.
pub fn Line.finish_trip(edit self, lifted_at: Int) -> Report {
  trip = @trip.take() else panic("a move is under way")
  move = trip.move
  var rack = trip.rack
  if trip.source_failed_at is some(time) and time < lifted_at { rack.has_bath_failed = true }
  overstay = rack.overstay_at(lifted_at)
  is_rinsed = @is_rinsed_by(rack, lifted_at)
  rack.record(move, lifted_at, @now)
  @robot = move.to
  _ = @promised_soaks.swap_remove(rack.id)

  if move.to is :bath(bath) {
    // The move may have been issued for the recipe's rinse, before the rack came to harm.
    if rack.is_off_recipe and @layout.is_water(move.to) { rack.stage = :rescue }
    rack.has_bath_failed = not @is_working[bath]
    @fills[bath].receive(rack.id)
    @racks.push(rack)
    return Report { overstay, departure: none }
  }

  for edit fill in @fills { fill.forget(rack.id) }

  outcome: Outcome = if not rack.is_off_recipe {
    :completed
  } else if is_rinsed {
    :rinsed
  } else {
    :unrinsed
  }

  Report { overstay, departure: Departure { rack: rack.id, outcome, steps_done: rack.steps_done } }
}

fn Line.is_rinsed_by(self, rack: Rack, lifted_at: Int) -> Bool {
  @layout.is_water(rack.place)
    and not rack.has_bath_failed
    and lifted_at - rack.since >= @min_rinse(rack, rack.stage)
}

// Adds to both limits of the soak that `racks[index]` is in.
pub fn Line.extend_soak(edit self, index: Size, extra: Millis) {
  @racks[index].extend_soak(extra)
  rack = @racks[index]
  @promised_soaks[rack.id] = rack.since + @min_soak(rack, rack.stage)
}

// Lets the soaks that were given extras be cut short like any other. They keep their new limits.
pub fn Line.release_promises(edit self) { @promised_soaks.clear() }

// Takes a bath out of use. A rack that's in it stays marked, even if the bath is soon repaired.
pub fn Line.fail_bath(edit self, bath: Size) {
  if @is_working[bath] { @release_promises() }
  @is_working[bath] = false
  for edit rack in @racks {
    if rack.place == :bath(bath) { rack.has_bath_failed = true }
  }

  if edit @trip is some(trip) and trip.move.from == :bath(bath) and trip.source_failed_at is none {
    trip.source_failed_at = @now
  }
}

pub fn Line.repair_bath(edit self, bath: Size) { @is_working[bath] = true }

pub fn Line.set_asked_time(edit self, bath: Size, time: Int?) { @fills[bath].asked_time = time }

// Takes an empty bath out of use until it's refilled.
pub fn Line.hand_over(edit self, bath: Size) {
  proved require @trip is none and every rack in @racks { rack.place != :bath(bath) }

  @fills[bath].is_handed_over = true
}

pub fn Line.refill(edit self, bath: Size) { @fills[bath] = Fill { life: @fills[bath].life } }
