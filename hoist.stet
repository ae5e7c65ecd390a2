// Directs one robot that carries wafer racks through timed baths.
//
// The caller keeps the clock and the machinery. It reports what happens, and calls `next` after
// each report and at the end of each wait. Times are in milliseconds, and a call that fails changes
// nothing.

import ./line/change_rules {
  has_water_to_admit, is_counted, is_handed_over, is_ready, keeps_asked_times, keeps_lives,
}
import ./line/extra_rules {
  has_room_for, has_same_promises, holds_up_no_rescue, is_extended, is_lifted_in_time,
  costs_no_recipe_or_overstay, is_promised, keeps_promise,
}
import ./line/fill { Fill }
import ./line/layout { BadLayout, Layout, Millis }
import ./line/line { Line, Report }
import ./line/rack { Move, Overstay, Rack, RackId, Step }
import ./line/report_rules {
  are_exact, are_marked, has_had_its_rinse, is_exact, is_noted, is_set_down, is_spoiled,
}
import ./planning/admission
import ./planning/changes
import ./planning/extras
import ./planning/openings { Openings }
import ./planning/plan { Plan }
import ./planning/policy { Policy }
import ./planning/queue { Queue }
import ./planning/recovery
import ./planning/rescues
import ./planning/safety
import ./planning/safety_rules { has_diversion, has_exit, is_safe_plan, puts_nothing_off }
import ./planning/way_out_rules { is_way_out }

// The clock runs from 0 to this, which leaves room to plan ahead without overflow.
export const max_time = 1_000_000_000_000_000_000

pub type Instruction =
  // Set off now. A move from the entry admits its rack.
  | go(Move)
  // Ask again at this time.
  | wait_until(Int)
  // A move is under way.
  | busy
  // There's nothing to do until something is reported.
  | idle
  // This bath is empty, and out of use until it's reported refilled. It's said once. Ask again.
  | hand_over(Size)

// How things stand with the chemistry in one bath.
pub data BathStatus {
  // How many racks have been set down in this fill. Each counts once, unless it's sent in again.
  count: Int,
  // The time that `request_change` was given, unless that's been canceled or the bath refilled.
  asked_time: Int?,
  is_handed_over: Bool,
}

// Why a call was refused.
pub type Problem =
  | bad_time
  | bad_lift_time
  | no_move_under_way
  | unknown_bath
  | duplicate_rack
  | empty_recipe
  | crossed_limits
  | unknown_chemistry
  | handed_over
  | not_handed_over
  | negative_extra
  | move_under_way
  | not_soaking
  | soak_too_long
  | rack_harmed
  | no_plan

export table describe_problem(problem: Problem) -> Str {
  :bad_time          => "the clock can't go back, or pass max_time"
  :bad_lift_time     => "a lift has to be between the start of its move and now"
  :no_move_under_way => "no move is under way"
  :unknown_bath      => "the line has no bath with that number"
  :duplicate_rack    => "a rack with that id is already waiting or inside"
  :empty_recipe      => "a recipe needs at least one step"
  :crossed_limits    => "a step's min_soak is above its max_soak"
  :unknown_chemistry => "a step needs a chemistry that no bath has"
  :handed_over       => "that bath is already handed over"
  :not_handed_over   => "only a bath that's handed over can be refilled"
  :negative_extra    => "an extra can't be negative"
  :move_under_way    => "a soak can't be extended while a move is under way"
  :not_soaking       => "that rack isn't in a bath on a step of its recipe"
  :soak_too_long     => "that extra would make a limit larger than a recipe can have"
  :rack_harmed       => "that rack has already overstayed, or come to other harm"
  :no_plan           => "no plan was found that fits that extra in without putting a rack at risk"
}

pub type Scheduler {
  line: Line,
  policy: Policy,
  queue: Queue = Queue.new(),
  // The racks that have arrived and not yet left.
  present: Set<RackId> = Set(),
  // The moves that haven't been issued.
  plan: Plan = Plan.empty(),
  // Whether `next` has to replace the plan, once the robot is free. Either a report has upset it,
  // or it was made for a caller that was late, and may be short of margin.
  needs_new_plan: Bool = false,
  // When a caller that's on time asks for a move: at the end of the latest wait or move, or as
  // soon as it has given an extra.
  ask_at: Int = 0,
}
  // Only the caller's word takes a bath out of use, or puts it back.
  claim every method except [bath_failed, bath_repaired] {
    @line.is_working == old @line.is_working
  }
  // The layout never changes, and the robot stays where its last move ended.
  claim every method { @line.layout == old @line.layout }
  claim every method except [move_done] { @line.robot == old @line.robot }
  // Whatever has happened, the plan takes each rack inside to the exit.
  claim every rack in @line.racks { has_exit(@plan.moves, rack.id) }
  claim if @line.trip is some(trip) { trip.move.to is :exit or has_exit(@plan.moves, trip.rack.id) }
  // A rack keeps its place at the entry until it's admitted.
  claim every pub method except [arrive, next] { @queue.racks() == (old self).queue.racks() }
  // Only `next` and an extra change the plan, or forget that a new one is needed.
  claim every pub method except [next, extend_soak] { @plan.moves == old @plan.moves }
  claim every pub method except [next, extend_soak] { @needs_new_plan or not old @needs_new_plan }
  // Only these calls change the record of a rack inside, so no other can clear its marks.
  claim every pub method except [next, move_done, bath_failed, extend_soak] {
    @line.racks == old @line.racks
  }
  claim every pub method except [next, move_done, bath_failed] { @line.trip == old @line.trip }
  // Only a move, a fault or a delay ends the promise of an extra.
  claim every pub method except [next, move_done, bath_failed, extend_soak] {
    @line.promised_soaks == old @line.promised_soaks
  }
  // So a failure or a repair is never a refill.
  claim every pub method except [next, move_done, request_change, cancel_change, bath_refilled] {
    @line.fills == old @line.fills
  }

// Begins at time 0, with every bath empty and working, and the robot at the entry.
export fn Scheduler.new(layout: Layout, policy: Policy) -> Scheduler fails BadLayout {
  claim if succeeds {
    result.line.layout == layout
      and result.line.robot is :entry
      and result.line.racks.is_empty()
      and result.line.is_working.all(works => works)
      and every fill in result.line.fills { fill == Fill { life: 0 } }
  }

  Scheduler.with_lives(layout, [], policy)
}

// Begins as `new` does, with a life for each bath, by its number. A life is how many racks one fill
// can take. 0 means no limit, as for any bath past the end of the list. Water can't have one.
export fn Scheduler.with_lives(layout: Layout, lives: [u32], policy: Policy) -> Scheduler
    fails BadLayout {
  claim if succeeds {
    result.line.layout == layout
      and result.line.robot is :entry
      and result.line.racks.is_empty()
      and result.line.is_working.all(works => works)
      and every i, fill in result.line.fills { fill == Fill { life: lives.get(i) else 0 } }
  }

  // The lives aren't in the layout, since a new field there would make C callers fill it in.
  layout.validate()
  layout.validate_lives(lives)
  Scheduler { line: Line.new(layout, lives), policy }
}

// Reports that a rack is waiting at the entry. Its id may be used again once it has left.
export fn Scheduler.arrive(edit self, now: Int, id: RackId, recipe: [Step]) fails Problem {
  claim if succeeds {
    @queue.racks().last() is some(rack)
      and @queue.racks() == (old self).queue.racks() + [rack]
      and rack.id == id
      and rack.recipe == recipe
      and rack.stage is :waiting
      and @needs_new_plan == old @needs_new_plan
  } else {
    identical(self, old self)
  }

  @check_time(now)
  if @present.has(id) { fail :duplicate_rack }
  if recipe.is_empty() { fail :empty_recipe }
  for step in recipe {
    if step.min_soak > step.max_soak { fail :crossed_limits }
    if not @line.layout.baths.any(bath => bath.chemistry == step.chemistry) {
      fail :unknown_chemistry
    }
  }

  @line.set_clock(now)
  @present.add(id)
  @queue.push(Rack { id, recipe, since: now })
}

// Returns what the robot should do now.
export fn Scheduler.next(edit self, now: Int) -> Instruction fails Problem {
  claim succeeds == (old @line.now <= now <= max_time)
  claim if fails { identical(self, old self) }
  claim if succeeds and result is :go(move) { @line.now == now and @has_issued(move) }

  // It's only busy during a move, and only idle when the baths are empty. A wait is a real one, and
  // ends in time for the next planned move.
  claim if succeeds {
    match result {
      :busy => old @line.trip is not none
      :idle => @line.racks.is_empty() and @plan.moves.is_empty()
      :wait_until(time) => now < time and @leaves_time(time)
      :go(_) | :hand_over(_) => true
    }
  }

  claim if succeeds and old @line.trip is not none {
    result is :busy and @plan.moves == old @plan.moves and @needs_new_plan == old @needs_new_plan
  }

  claim if succeeds and result is not :go(_) { @line.trip == old @line.trip }

  // A plan that still stands is followed, unless an admission takes its place, or a rescue is
  // brought forward and no other move is put off.
  claim if succeeds
      and old @line.trip is none
      and (old self).stands_at(now)
      and not admits(result) {
    not @needs_new_plan
      and (moves_from(result, @plan.moves) == old @plan.moves
        or (has_diversion(old @plan.moves)
          and puts_nothing_off(old @plan.moves, moves_from(result, @plan.moves))))
  }

  // Otherwise there's a new one. Any new plan takes every rack out.
  claim if succeeds
      and old @line.trip is none
      and not admits(result)
      and not ((old self).stands_at(now) and moves_from(result, @plan.moves) == old @plan.moves) {
    is_way_out(@line, old @line.racks, moves_from(result, @plan.moves))
      and keeps_lives(old @line.fills, old @line.racks, moves_from(result, @plan.moves))
  }

  // The first bath that's ready is handed over, ahead of any move or wait. No other fill changes.
  claim if succeeds and result is :hand_over(bath) {
    is_ready(@line, old @line.fills, @line.racks, @plan.moves, bath)
      and (old @line.fills).get(bath) is some(fill)
      and @line.fills == (old @line.fills).with_item_at(bath, Fill { ..fill, is_handed_over: true })
  } else {
    @line.fills == old @line.fills
  }

  claim if succeeds and old @line.trip is none and not admits(result) {
    every bath in 0..(if result is :hand_over(first) { first } else { @line.fills.size }) {
      not is_ready(@line, old @line.fills, old @line.racks, moves_from(result, @plan.moves), bath)
    }
  }

  // While an asked time lies ahead, no wait passes it, and it's never idle.
  claim if succeeds {
    every fill in @line.fills {
      if fill.asked_time is some(time) and time > now {
        result is not :idle and not (result is :wait_until(end) and end > time)
      }
    }
  }

  // An admission passes over no bath that's ready, and keeps to the asked times. After an upset,
  // the same goes for the new plan that it's fitted into, which can't be named here.
  claim if succeeds and admits(result) and (old self).stands_at(now) {
    keeps_asked_times(@line.fills, old @plan.moves, moves_from(result, @plan.moves))
      and every bath in 0..@line.fills.size {
        not is_ready(@line, @line.fills, @line.racks, old @plan.moves, bath)
      }
  }

  claim if succeeds and admits(result) {
    @has_taken_from((old self).queue.racks())
  } else {
    @queue.racks() == (old self).queue.racks()
  }

  // No rack inside is forgotten or changed, so an admission's plan has to cover them all.
  claim if succeeds and result is :go(move) and move.from is not :entry {
    @line.trip is some(trip)
      and (old @line.racks).has(trip.rack)
      and @line.racks.size == old @line.racks.size - 1
      and every rack in old @line.racks { rack == trip.rack or @line.racks.has(rack) }
  } else {
    @line.racks == old @line.racks
  }

  // An extra's promise stands, unless the free robot is asked for later than the margin allows.
  claim if old @line.trip is not none or now <= old @ask_at + @policy.margin {
    @line.promised_soaks == old @line.promised_soaks
  }

  @check_time(now)
  @line.set_clock(now)
  if @line.trip is not none { return :busy }

  is_new = @catch_up()
  if not is_new and rescues.instead_of_waiting(@line, @plan, @policy.search_limit) is some(sooner) {
    @plan = sooner
  }

  spec before = @line
  spec followed = @plan.moves
  var instruction = @next_handover() else @next_admission() else @next_planned()
  spec moves = moves_from(instruction, @plan.moves)
  prove if is_new or followed != old @plan.moves {
    admits(instruction) or is_way_out(@line, before.racks, moves)
  } by {
    if not admits(instruction) {
      way_out_rules.ignores_the_trip(before, @line, before.racks, moves)
    }
  }

  instruction = @until_asked_time(instruction)
  if instruction is :wait_until(time) { @ask_at = time }
  instruction
}

// Allows for how late the caller is asking, by the line's clock, and replaces a plan that no longer
// stands. Returns whether it did.
fn Scheduler.catch_up(edit self) -> Bool {
  proved require @line.trip is none

  if @is_late_beyond_margin(@line.now) { @line.release_promises() }
  if not @needs_new_plan and not @is_overdue() { return false }
  @plan = recovery.replan(@line, @plan, @policy)

  // Asking late uses up some of the next move's margin, and the new plan may have cut every later
  // move's to match. So it's only good for this call, and the plan that's made after that move
  // gives the others their whole margin back. The caller's lateness counts even if the move wasn't
  // overdue, since the plan that it's measured by may itself have been put off.
  @needs_new_plan = not @plan.moves.is_empty() and @is_late_within_margin(@line.now)
  true
}

// Returns whether it's too late to set off for the next planned move.
fn Scheduler.is_overdue(self) -> Bool {
  @plan.moves.first() is some(first) and @line.set_off_time(first) < @line.now
}

fn Scheduler.is_late_within_margin(self, now: Int) -> Bool { 0 < now - @ask_at <= @policy.margin }

fn Scheduler.is_late_beyond_margin(self, now: Int) -> Bool { now - @ask_at > @policy.margin }

// Has the caller ask again by the next asked time, when there may be a bath to hand over.
fn Scheduler.until_asked_time(self, instruction: Instruction) -> Instruction {
  asked_time = changes.next_asked_time(@line) else return instruction
  match instruction {
    :wait_until(time) => :wait_until(min(time, asked_time))
    :idle => :wait_until(asked_time)
    :go(_) | :busy | :hand_over(_) => instruction
  }
}

// The robot can set off at this time, and still reach the next planned move.
spec fn Scheduler.leaves_time(self, time: Int) -> Bool {
  move = @plan.moves.first() else return true
  time + @line.layout.travel_time(@line.robot, move.from) <= move.lift_at
}

spec fn Scheduler.stands_at(self, time: Int) -> Bool { not @needs_new_plan and @leaves_time(time) }

spec fn admits(instruction: Instruction) -> Bool {
  instruction is :go(move) and move.from is :entry
}

spec fn moves_from(instruction: Instruction, planned: [Move]) -> [Move] {
  if instruction is :go(move) { [move] + planned } else { planned }
}

// The trip's rack is one of those that were waiting, as it arrived, and the others still wait.
spec fn Scheduler.has_taken_from(self, waiting: [Rack]) -> Bool {
  trip = @line.trip else return false
  any i, rack in waiting {
    trip.rack == Rack { ..rack, due: trip.rack.due } and @queue.racks() == waiting.without(i)
  }
}

// The move is under way. The robot can reach its lift, which breaks no promise of an extra, and its
// bath works, is empty and isn't handed over. If it admits a rack, then it's the start of a safe
// plan for that rack and all those inside, within the fills' lives, and the working water isn't all
// due or handed over.
spec fn Scheduler.has_issued(self, move: Move) -> Bool {
  trip = @line.trip else return false
  trip.move == move
    and trip.started_at == @line.now
    and trip.source_failed_at is none
    and trip.rack.id == move.rack
    and trip.rack.place == move.from
    and move.lift_at >= @line.now + @line.layout.travel_time(@line.robot, move.from)
    and keeps_promise(@line.promised_soaks, move)
    and (every rack in @line.racks { rack.place != move.to })
    and (if move.to is :bath(bath) { @line.is_working.get(bath) == true } else { move.to is :exit })
    and not is_handed_over(@line.fills, move.to)
    and (move.from is not :entry
      or (is_safe_plan(@line, @line.racks + [trip.rack], [move] + @plan.moves)
        and keeps_lives(@line.fills, @line.racks + [trip.rack], [move] + @plan.moves)
        and has_water_to_admit(@line)))
}

fn Scheduler.next_handover(edit self) -> Instruction? {
  proved require @line.trip is none

  bath = try changes.next_to_hand_over(@line, @plan.moves)
  @line.hand_over(bath)
  :hand_over(bath)
}

// A rack is only admitted as the robot sets off for it, so an admission never has to be undone.
fn Scheduler.next_admission(edit self) -> Instruction? {
  claim if result is some(:go(move)) { @has_issued(move) and move.from is :entry }
  claim if result is some(:go(move)) {
    keeps_asked_times(@line.fills, old @plan.moves, [move] + @plan.moves)
  }

  claim if has_diversion(old @plan.moves) { result is none }
  claim @line.fills == old @line.fills
  claim @line.now == old @line.now
  claim if result is some(:wait_until(time)) { @line.now < time and @leaves_time(time) }
  claim if result is some(:go(_)) {
    @has_taken_from((old self).queue.racks())
  } else {
    @queue.racks() == (old self).queue.racks()
  }

  if changes.is_short_of_water(@line) { return none }
  var newcomer = try @queue.next_in_turn(@line, Openings.new(@line, @plan.moves, @policy.margin))
  var moves = try admission.plan_with(@line, @plan.moves, newcomer, @policy)
  set_off = @line.set_off_time(moves[0])
  if set_off > @line.now { return :wait_until(set_off) }

  newcomer.due = admission.due_time(@line, moves, newcomer)
  entering = moves.remove(0)

  // allow(slow-guard): it's one pass over the racks inside, for each move.
  @line.start_trip(entering, newcomer)
  @queue.end_turn()
  @plan = Plan.completing(moves, @policy.margin)
  :go(entering)
}

fn Scheduler.next_planned(edit self) -> Instruction {
  claim if result is :go(move) { @has_issued(move) }
  claim moves_from(result, @plan.moves) == old @plan.moves and not admits(result)
  claim if result is :go(_) {
    @line.trip is some(trip)
      and (old @line.racks).has(trip.rack)
      and @line.racks.size == old @line.racks.size - 1
      and every rack in old @line.racks { rack == trip.rack or @line.racks.has(rack) }
  }

  claim @line.now == old @line.now

  move = @plan.moves.first() else return :idle
  set_off = @line.set_off_time(move)
  if set_off > @line.now { return :wait_until(set_off) }

  @line.start(move)
  :go(@plan.take_first())
}

// Reports that the move's rack has just been set down, and when its lift really began. A rack that
// has come to harm and is now in water is on a rescue's rinse, whatever the move's `stage` said.
export fn Scheduler.move_done(edit self, now: Int, lifted_at: Int) -> Report fails Problem {
  // Any report that could be true is accepted.
  claim succeeds
    == (old @line.trip is some(was)
      and old @line.now <= now <= max_time
      and was.started_at <= lifted_at <= now)

  claim if succeeds and old @line.trip is some(was) {
    is_exact(result.overstay, was.rack, lifted_at)
  }

  claim if succeeds and old @line.trip is some(was) and result.departure is some(departure) {
    (departure.outcome is :completed) == not is_spoiled(was, lifted_at)
  }

  claim if succeeds and old @line.trip is some(was) and result.departure is some(departure) {
    (departure.outcome is :rinsed)
      == (is_spoiled(was, lifted_at) and has_had_its_rinse(@line.layout, was, lifted_at))
  }

  claim if succeeds and old @line.trip is some(was) {
    @line.trip is none and @line.robot == was.move.to and @line.now == now
  } else {
    identical(self, old self)
  }

  claim if succeeds and old @line.trip is some(was) {
    is_counted(@line.fills, old @line.fills, was.move)
  }

  // A move upsets the plan if it didn't keep to its times, and not otherwise.
  claim if succeeds and old @line.trip is some(was) {
    @needs_new_plan
      == (old @needs_new_plan or lifted_at != was.move.lift_at or now != was.move.down_at)
  }

  // The other racks' promises stand, if the caller and the robot together were within the margin.
  claim if succeeds and old @line.trip is some(was) {
    spare = @policy.margin - max(0, was.started_at - old @ask_at)
    lifted_at > was.move.lift_at + spare
      or now > was.move.down_at + spare
      or has_same_promises(@line.promised_soaks, old @line.promised_soaks, was.rack.id)
  }

  // The rack is either reported as gone, or joins the others, which are left as they were.
  claim if succeeds and old @line.trip is some(was) {
    if was.move.to is :bath(bath) {
      result.departure is none
        and @line.racks.last() is some(rack)
        and @line.racks == old @line.racks + [rack]
        and is_set_down(@line.layout, rack, was, lifted_at, now)
        and @line.is_working.get(bath) == not rack.has_bath_failed
    } else {
      result.departure?.rack == was.rack.id and @line.racks == old @line.racks
    }
  }

  @check_time(now)
  trip = @line.trip else fail :no_move_under_way
  if not trip.started_at <= lifted_at <= now { fail :bad_lift_time }

  if lifted_at != trip.move.lift_at or now != trip.move.down_at { @needs_new_plan = true }

  // The robot's delay adds to the caller's, if the move was asked for late.
  delay = max(lifted_at - trip.move.lift_at, now - trip.move.down_at)
  if @is_late_beyond_margin(max(trip.started_at, @ask_at) + delay) { @line.release_promises() }
  @line.set_clock(now)
  @ask_at = now
  report = @line.finish_trip(lifted_at)
  if report.departure is some(departure) { _ = @present.swap_remove(departure.rack) }
  report
}

// Reports that a bath can't be used. Reporting it twice does no harm.
export fn Scheduler.bath_failed(edit self, now: Int, bath: Int) fails Problem {
  claim succeeds == (old @line.now <= now <= max_time and 0 <= bath < @line.layout.baths.size)
  claim if succeeds {
    @line.is_working == (old @line.is_working).with_item_at(bath, false)
      and @needs_new_plan
      and are_marked(@line.racks, old @line.racks, bath)
      and is_noted(@line.trip, old @line.trip, bath, now)
  } else {
    identical(self, old self)
  }

  @check_time(now)
  if not 0 <= bath < @line.layout.baths.size { fail :unknown_bath }

  @line.set_clock(now)
  @line.fail_bath(bath)
  @needs_new_plan = true
}

// Reports that a bath can be used again.
export fn Scheduler.bath_repaired(edit self, now: Int, bath: Int) fails Problem {
  claim succeeds == (old @line.now <= now <= max_time and 0 <= bath < @line.layout.baths.size)
  claim if succeeds {
    @line.is_working == (old @line.is_working).with_item_at(bath, true) and @needs_new_plan
  } else {
    identical(self, old self)
  }

  @check_time(now)
  if not 0 <= bath < @line.layout.baths.size { fail :unknown_bath }

  @line.set_clock(now)
  @line.repair_bath(bath)
  @needs_new_plan = true
}

// Asks for a bath to be handed over from a given time, which may have passed. It replaces any time
// that was asked before. The planned moves stay as they are, and the change waits for them.
export fn Scheduler.request_change(edit self, now: Int, bath: Int, from: Int) fails Problem {
  claim succeeds == ((old self).can_ask_for(now, bath) and 0 <= from <= max_time)
  claim if succeeds { @has_only_asked(old self, bath, from) } else { identical(self, old self) }

  if not 0 <= from <= max_time { fail :bad_time }
  @set_asked_time(now, bath, from)
}

// Takes back the request for a change, if there is one. A bath whose life is used is still due.
export fn Scheduler.cancel_change(edit self, now: Int, bath: Int) fails Problem {
  claim succeeds == (old self).can_ask_for(now, bath)
  claim if succeeds { @has_only_asked(old self, bath, none) } else { identical(self, old self) }

  @set_asked_time(now, bath, none)
}

spec fn Scheduler.can_ask_for(self, now: Int, bath: Int) -> Bool {
  @line.now <= now <= max_time and @line.fills.get(bath)?.is_handed_over == false
}

// The bath has this asked time. The fills are otherwise as they were, and the plan still stands.
spec fn Scheduler.has_only_asked(self, before: Scheduler, bath: Int, asked_time: Int?) -> Bool {
  before.line.fills.get(bath) is some(fill)
    and @line.fills == before.line.fills.with_item_at(bath, Fill { ..fill, asked_time })
    and @needs_new_plan == before.needs_new_plan
}

fn Scheduler.set_asked_time(edit self, now: Int, bath: Int, time: Int?) fails Problem {
  @check_time(now)
  fill = @line.fills.get(bath) else fail :unknown_bath
  if fill.is_handed_over { fail :handed_over }

  @line.set_clock(now)
  @line.set_asked_time(bath, time)
}

// Reports that a bath that was handed over has a new fill. That clears its count and any request,
// but doesn't repair it.
export fn Scheduler.bath_refilled(edit self, now: Int, bath: Int) fails Problem {
  claim succeeds
    == (old @line.now <= now <= max_time and (old @line.fills).get(bath)?.is_handed_over == true)
  claim if succeeds {
    (old @line.fills).get(bath) is some(fill)
      and @line.fills == (old @line.fills).with_item_at(bath, Fill { life: fill.life })
      and @needs_new_plan
  } else {
    identical(self, old self)
  }

  @check_time(now)
  fill = @line.fills.get(bath) else fail :unknown_bath
  if not fill.is_handed_over { fail :not_handed_over }

  @line.set_clock(now)
  @line.refill(bath)
  @needs_new_plan = true
}

// Adds `extra` to both limits of the soak that a rack is in now, and puts moves off as needed. It's
// refused if that would put any rack at risk. Call `next` afterward, since a wait may end sooner.
export fn Scheduler.extend_soak(edit self, now: Int, id: RackId, extra: Int) fails Problem {
  spec could_ask = old @line.now <= now <= max_time
    and extra >= 0
    and old @line.trip is none
    and any rack in old @line.racks { rack.id == id and has_room_for(rack, extra) }

  claim if succeeds {
    could_ask and @line.now == now and is_extended(@line.racks, old @line.racks, id, extra)
  } else {
    identical(self, old self)
  }

  claim if could_ask and extra == 0 {
    succeeds
      and (@plan.moves, @needs_new_plan, @ask_at) == old (@plan.moves, @needs_new_plan, @ask_at)
      and @line.promised_soaks == old @line.promised_soaks
  }

  // It never wipes out an overstay, or keeps a harmed rack from its rescue. Any other rack is only
  // refused for want of a plan.
  claim if could_ask and extra > 0 {
    every rack in old @line.racks {
      is_harmed = rack.is_off_recipe or rack.has_bath_failed or not is_exact(none, rack, now)
      rack.id != id or if is_harmed { fails :rack_harmed } else { succeeds or fails :no_plan }
    }
  }

  // There's a new plan for every rack, which lifts this one within its new limits. It stands, so
  // `next` will follow it.
  claim if succeeds and extra > 0 {
    is_way_out(@line, @line.racks, @plan.moves)
      and @stands_at(now)
      and keeps_lives(@line.fills, @line.racks, @plan.moves)
      and (every move in @plan.moves { keeps_promise(@line.promised_soaks, move) })
      and every rack in @line.racks {
        rack.id != id
          or (is_promised(@line.promised_soaks, rack) and is_lifted_in_time(rack, @plan.moves))
      }
  }

  // No rack pays for it. After an upset, the plan that it's measured against can't be named here.
  claim if succeeds and extra > 0 and (old self).stands_at(now) {
    costs_no_recipe_or_overstay(@line.racks, old @plan.moves, @plan.moves)
      and holds_up_no_rescue(@line.racks, id, old @plan.moves, @plan.moves)
  }

  claim if now <= old @ask_at + @policy.margin {
    has_same_promises(@line.promised_soaks, old @line.promised_soaks, id)
  }

  index = @find_soak_to_extend(now, id, extra)
  if extra == 0 {
    @line.set_clock(now)
    return
  }

  extended = @with_extra(now, index, Millis(extra)) else fail :no_plan
  if not @passes_trial(extended, id) { fail :no_plan }
  (@line, @plan, @needs_new_plan, @ask_at) = (extended.line, extended.plan, false, now)
}

// Returns where the rack is in the line's list, or fails with the first reason to refuse the extra
// that needs no planning.
fn Scheduler.find_soak_to_extend(self, now: Int, id: RackId, extra: Int) -> Size fails Problem {
  @check_time(now)
  if extra < 0 { fail :negative_extra }
  if @line.trip is not none { fail :move_under_way }
  index = @line.racks.find_where(rack => rack.id == id) else fail :not_soaking
  rack = @line.racks[index]
  :step(step) = rack.stage else fail :not_soaking
  if extra > Millis.max_value() - rack.recipe[step].max_soak { fail :soak_too_long }
  is_harmed = not rack.is_intact() or rack.overstay_at(now) is not none
  if extra > 0 and is_harmed { fail :rack_harmed }
  index
}

// Returns a trial copy that has been given the extra now, if there's a plan for it that's no worse
// than the one that `next` would follow.
fn Scheduler.with_extra(self, now: Int, index: Size, extra: Millis) -> Scheduler? {
  proved require @line.trip is none

  var before = @trial_copy()
  before.line.set_clock(now)
  _ = before.catch_up()
  var line = copy before.line
  line.extend_soak(index, extra)

  // If asking late has cut that plan's margin, only its own order of moves is sure to get it back.
  needs_whole_margin = @is_late_within_margin(now)
  plan = try extras.plan_with(before.line, line, index, before.plan, @policy, needs_whole_margin)
  Scheduler { line, policy: @policy, plan, ask_at: now }
}

// Returns whether an extra costs nothing in the moves that would really be issued, since `next` may
// go on to better either plan. One that completes every rack can't be bettered.
fn Scheduler.passes_trial(self, extended: Scheduler, id: RackId) -> Bool {
  if not extended.plan.moves.any(move => move.is_diversion()) { return true }
  now = extended.line.now
  safety.is_harmless_extra(extended.line.racks, id, @forecast(now), extended.forecast(now))
}

// Returns a copy to try things on, which has no racks waiting at the entry.
fn Scheduler.trial_copy(self) -> Scheduler {
  Scheduler {
    line: @line,
    policy: @policy,
    plan: @plan,
    needs_new_plan: @needs_new_plan,
    ask_at: @ask_at,
  }
}

// Returns the moves that the racks inside would be given, if the caller asked now, reported nothing
// more and was on time from then on. It leaves out admissions, which wait for every rescue and cost
// no rack its recipe. The robot has to be idle.
fn Scheduler.forecast(self, now: Int) -> List<Move> {
  var trial = @trial_copy(), issued = List<Move>(), time = now
  while not trial.plan.moves.is_empty() {
    // A call is only refused if the clock ends before the plan does.
    match trial.next(time) catch _ { break } {
      :go(move) => {
        issued.push(move)
        time = move.down_at
        _ = trial.move_done(time, move.lift_at) catch _ { break }
      }
      :wait_until(end) => time = end
      :hand_over(_) => {}
      :idle | :busy => panic("the robot is free, and has a move to make")
    }
  }

  issued + trial.plan.moves
}

// Returns the moves that are yet to be issued, as they were last planned.
export fn Scheduler.planned_moves(self) -> List<Move> { @plan.moves }

// Returns the racks at the entry that haven't been admitted, in the order of their arrival.
export fn Scheduler.waiting_racks(self) -> List<RackId> {
  claim result == @queue.racks().map(rack => rack.id)

  @queue.ids()
}

// Returns the overstays that are still growing, with their lengths so far. It leaves out the rack
// of a move that's under way, since only `move_done` says when that one was lifted.
export fn Scheduler.overstays(self, now: Int) -> List<Overstay> fails Problem {
  claim succeeds == (@line.now <= now <= max_time)
  claim if succeeds { are_exact(result, @line.racks, now) }

  @check_time(now)
  @line.racks.filter_map(rack => rack.overstay_at(now))
}

// Returns how things stand with a bath's chemistry.
export fn Scheduler.bath_status(self, bath: Int) -> BathStatus fails Problem {
  claim if @line.fills.get(bath) is some(fill) {
    succeeds
      and (result.count, result.asked_time, result.is_handed_over)
        == (fill.count, fill.asked_time, fill.is_handed_over)
  } else {
    fails
  }

  fill = @line.fills.get(bath) else fail :unknown_bath
  BathStatus { count: fill.count, asked_time: fill.asked_time, is_handed_over: fill.is_handed_over }
}

fn Scheduler.check_time(self, now: Int) fails Problem {
  if not @line.now <= now <= max_time { fail :bad_time }
}
