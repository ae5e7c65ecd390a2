// A caller for the tests of worked examples, with the robot and the policy of the README's example.

import ../hoist { Scheduler }
import ../line/layout { Bath, Chemistry, Layout, Robot, water }
import ../line/line { Outcome }
import ../line/rack { Move, Step }
import ../line/samples { acid, step }
import ../planning/policy { Policy, usual_search_limit }

pub const minute: u32 = 60_000
pub const dip = step(acid, 45_000, 50_000)
pub const rinse = step(water, minute, 10 * minute)

// A caller that asks at once after each report and wait, and makes each move on time.
pub data Caller {
  hoist: Scheduler,
  now: Int = 0,
  moves: List<Move> = [],
  // The one rack that's expected to overstay, at its next move.
  overstaying: Int? = none,
  // Whether any rack may overstay, for a test that looks at `overstays` itself.
  allows_overstays: Bool = false,
  // The length of each rack's overstay.
  overstays: Map<Int, Int> = Map(),
  // The time, the bath and its count.
  handed: List<(Int, Int, Int)> = [],
  // The time, the rack, its outcome and its steps done.
  left: List<(Int, Int, Outcome, Int)> = [],
}

// The baths and the exit are 500 mm apart. The racks are numbered from 1, and arrive at time 0.
pub fn Caller.new(
  chemistries: [Chemistry],
  recipes: [List<Step>],
  lives: [u32] = [],
  search_limit: u32 = usual_search_limit,
) -> Caller {
  var baths = List<Bath>()
  for i, chemistry in chemistries { baths.push(Bath { chemistry, position: u32(500 * (i + 1)) }) }

  layout = Layout {
    entry: 0,
    exit: u32(500 * (baths.size + 1)),
    baths,
    robot: Robot { empty_speed: 1000, loaded_speed: 500, lift_time: 4000, lower_time: 3000 },
    rescue_rinse: minute,
  }

  var hoist = Scheduler.with_lives(layout, lives, Policy { margin: 1000, search_limit })
  for i, recipe in recipes { hoist.arrive(0, i + 1, recipe) }
  Caller { hoist }
}

// Does as it's told until this time, at which no move may be under way.
pub fn Caller.run_until(edit self, end: Int) {
  while @now < end {
    match @hoist.next(@now) {
      :go(move) => @make(move)
      :wait_until(time) => @now = min(time, end)
      :hand_over(bath) => @note_handover(bath)
      :idle => @now = end
      :busy => expect false
    }
  }

  expect @now == end
}

fn Caller.note_handover(edit self, bath: Size) {
  @handed.push((@now, bath, @hoist.bath_status(bath).count))
}

pub fn Caller.make(edit self, move: Move) {
  @moves.push(move)
  @now = move.down_at
  report = @hoist.move_done(@now, move.lift_at)
  if not @allows_overstays {
    expect report.overstay?.rack == if move.rack == @overstaying { @overstaying } else { none }
  }

  if report.overstay is some(it) {
    @overstays[it.rack] = it.length
    @overstaying = none
  }

  if report.departure is some(it) { @left.push((@now, it.rack, it.outcome, it.steps_done)) }
}

// Does as it's told until a move is issued for this time, and returns it without making it.
pub fn Caller.run_until_lift(edit self, lift_at: Int) -> Move {
  loop {
    match @hoist.next(@now) {
      :go(move) if move.lift_at == lift_at => return move
      :go(move) => @make(move)
      :wait_until(time) => @now = time
      :hand_over(bath) => @note_handover(bath)
      :idle | :busy => panic("a move is issued for that time")
    }
  }
}

pub fn Caller.finish(edit self) {
  @run_until(@now + 100 * minute)
  expect @hoist.next(@now) == :idle
}

pub fn Caller.refill_at(edit self, time: Int, bath: Size) {
  @run_until(time)
  @hoist.bath_refilled(time, bath)
}

// Returns each rack that was admitted, with the time of its first lift.
pub fn Caller.admitted(self) -> List<(Int, Int)> {
  @moves.filter(move => move.from is :entry).map(move => (move.rack, move.lift_at))
}
