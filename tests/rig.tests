// The scheduler and the model of the plant, side by side, for the random tests. Whatever happens is
// told to both here, at the plant's time.

import ../hoist { Instruction, Scheduler }
import ../line/layout { Layout }
import ../line/line { Report }
import ../line/rack { Move, RackId, Step }
import ../planning/policy { Policy }
import ./plant { Load, Plant }

pub data Rig { hoist: Scheduler, plant: Plant }

pub fn Rig.new(layout: Layout, lives: [u32], policy: Policy) -> Rig {
  Rig { hoist: Scheduler.with_lives(layout, lives, policy), plant: Plant { layout, lives } }
}

pub fn Rig.next(edit self) -> Instruction { @hoist.next(@plant.now) }

// Returns the move that this instruction issued, if any, and then those that are still planned.
pub fn Rig.moves_from(self, instruction: Instruction) -> List<Move> {
  planned = @hoist.planned_moves()
  if instruction is :go(move) { [move] + planned } else { planned }
}

pub fn Rig.arrive(edit self, id: RackId, recipe: [Step]) {
  @hoist.arrive(@plant.now, id, recipe)
  @plant.loads[id] = Load { recipe }
}

// Sets the move's rack down, and expects the report that the plant gave when it was lifted.
pub fn Rig.finish_move(edit self, move: Move, lifted_at: Int, report: Report) {
  @plant.lower(move)
  expect @hoist.move_done(@plant.now, lifted_at) == report
}

pub fn Rig.fail_bath(edit self, bath: Size) {
  @hoist.bath_failed(@plant.now, bath)
  @plant.fail_bath(bath)
}

pub fn Rig.repair(edit self, bath: Size) {
  @hoist.bath_repaired(@plant.now, bath)
  _ = @plant.failed.swap_remove(bath)
}

pub fn Rig.request_change(edit self, bath: Size, time: Int) {
  @hoist.request_change(@plant.now, bath, time)
  @plant.asked_times[bath] = time
}

pub fn Rig.cancel_change(edit self, bath: Size) {
  @hoist.cancel_change(@plant.now, bath)
  _ = @plant.asked_times.swap_remove(bath)
}

pub fn Rig.refill(edit self, bath: Size) {
  @hoist.bath_refilled(@plant.now, bath)
  @plant.refill(bath)
}

// If the scheduler refuses, this fails as it did, and the plant is left alone.
pub fn Rig.extend_soak(edit self, rack: RackId, extra: u32) {
  @hoist.extend_soak(@plant.now, rack, extra)
  @plant.extend_soak(rack, extra)
}
