// A caller for the tests of worked examples, with the robot and the policy of the README's example.

import ../hoist { Scheduler }
import ../line/layout { Bath, Chemistry, Layout, Robot, water }
import ../line/line { Departure, Outcome }
import ../line/rack { Move, Overstay, RackId, Step }
import ../line/samples { acid, step }
import ../planning/policy { Policy, usual_search_limit }

pub const minute: u32 = 60_000
pub const dip = step(acid, 45_000, 50_000)
pub const rinse = step(water, minute, 10 * minute)

// Returns a step whose limits are given in seconds.
pub fn soak(chemistry: Chemistry, min_soak: u32, max_soak: u32) -> Step {
  step(chemistry, 1000 * min_soak, 1000 * max_soak)
}

pub fn completed(rack: RackId, steps_done: Size) -> Departure {
  Departure { rack, outcome: :completed, steps_done }
}

pub fn rinsed(rack: RackId, steps_done: Size) -> Departure {
  Departure { rack, outcome: :rinsed, steps_done }
}

// A bath was handed over, after its fill had taken `count` racks.
pub data Handover { time: Int, bath: Size, count: Int }

// A caller that asks at once after each report and wait, and makes each move on time.
pub data Caller {
  hoist: Scheduler,
  now: Int = 0,
  // Unless a test sets this, any overstay fails it.
  allows_overstays: Bool = false,
  // What has happened so far, in order.
  moves: List<Move> = [],
  overstays: List<Overstay> = [],
  handovers: List<Handover> = [],
  departures: List<Departure> = [],
}

// The baths and the exit are 500 mm apart. The racks are numbered from 1, and arrive at time 0.
pub fn Caller.new(
  chemistries: [Chemistry],
  recipes: [List<Step>],
  lives: [u32] = [],
  search_limit: u32 = usual_search_limit,
) -> Caller {
  var baths = List<Bath>()
  for i, chemistry in chemistries { baths.push(Bath { chemistry, position: u32(500 * (i + 1)) }) }

  layout = Layout {
    entry: 0,
    exit: u32(500 * (baths.size + 1)),
    baths,
    robot: Robot { empty_speed: 1000, loaded_speed: 500, lift_time: 4000, lower_time: 3000 },
    rescue_rinse: minute,
  }

  var hoist = Scheduler.with_lives(layout, lives, Policy { margin: 1000, search_limit })
  for i, recipe in recipes { hoist.arrive(0, i + 1, recipe) }
  Caller { hoist }
}

// Returns a caller whose bath has just failed, and that allows overstays.
pub fn Caller.after_failure(
  chemistries: [Chemistry],
  recipes: [List<Step>],
  bath: Size,
  time: Int,
) -> Caller {
  var caller = Caller.new(chemistries, recipes)
  caller.allows_overstays = true
  caller.fail_at(time, bath)
  caller
}

// Does as it's told until this time, at which no move may be under way.
pub fn Caller.run_until(edit self, end: Int) {
  while @now < end {
    match @hoist.next(@now) {
      :go(move) => @make(move)
      :wait_until(time) => @now = min(time, end)
      :hand_over(bath) => @note_handover(bath)
      :idle => @now = end
      :busy => expect false
    }
  }

  expect @now == end
}

fn Caller.note_handover(edit self, bath: Size) {
  @handovers.push(Handover { time: @now, bath, count: @hoist.bath_status(bath).count })
}

pub fn Caller.make(edit self, move: Move) {
  @moves.push(move)
  @now = move.down_at
  report = @hoist.move_done(@now, move.lift_at)
  expect @allows_overstays or report.overstay is none
  if report.overstay is some(overstay) { @overstays.push(overstay) }
  if report.departure is some(departure) { @departures.push(departure) }
}

// Does as it's told until a move is issued for this time, and returns it without making it.
pub fn Caller.run_until_lift(edit self, lift_at: Int) -> Move {
  loop {
    match @hoist.next(@now) {
      :go(move) if move.lift_at == lift_at => return move
      :go(move) => @make(move)
      :wait_until(time) => @now = time
      :hand_over(bath) => @note_handover(bath)
      :idle | :busy => panic("a move is issued for that time")
    }
  }
}

// The lift that's issued for one time begins at another, and its rack is down at a third.
pub fn Caller.jam(edit self, issued_for: Int, lift_at: Int, down_at: Int) {
  move = @run_until_lift(issued_for)
  @make(Move { ..move, lift_at, down_at })
}

pub fn Caller.finish(edit self) {
  @run_until(@now + 100 * minute)
  expect @hoist.next(@now) == :idle
}

pub fn Caller.refill_at(edit self, time: Int, bath: Size) {
  @run_until(time)
  @hoist.bath_refilled(time, bath)
}

pub fn Caller.fail_at(edit self, time: Int, bath: Size) {
  @run_until(time)
  @hoist.bath_failed(time, bath)
}

pub fn Caller.extend_at(edit self, time: Int, rack: RackId, extra: Int) {
  @run_until(time)
  @hoist.extend_soak(time, rack, extra)
}

// Asks for an extra that may be either given or refused.
pub fn Caller.ask_for_extra(edit self, time: Int, rack: RackId, extra: Int) {
  @extend_at(time, rack, extra) catch :no_plan {}
}

// Returns the racks that have been admitted, in that order.
pub fn Caller.admitted(self) -> List<RackId> {
  @moves.filter(move => move.from is :entry).map(move => move.rack)
}

// Returns when the rack was lifted from the entry.
pub fn Caller.entered_at(self, rack: RackId) -> Int? {
  @moves.first_where(move => move.rack == rack)?.lift_at
}

// Returns when the rack was set down at the exit.
pub fn Caller.left_at(self, rack: RackId) -> Int? {
  @moves.first_where(move => move.rack == rack and move.to is :exit)?.down_at
}

// Returns the outcome of each rack that has left, in the order of their numbers.
pub fn Caller.outcomes(self) -> List<Outcome> {
  @departures.sorted_by(it => it.rack).map(it => it.outcome)
}

// Returns the move that took the rack to its rescue.
pub fn Caller.rescue(self, rack: RackId) -> Move {
  @moves.first_where(move => move.rack == rack and move.stage is :rescue)
    else panic("it was rescued")
}

// Returns how long the rack has overstayed in all.
pub fn Caller.overstay(self, rack: RackId) -> Int {
  @overstays.filter(it => it.rack == rack).sum(it => it.length)
}
