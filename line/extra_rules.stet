// What an extra, which is more time for a rack's present soak, has to keep to. It's stated apart
// from the code that gives one, and these are only used in claims.

import ./rack { Move, Rack, RackId }
import ./report_rules { is_exact }

// The rack is on a step of its recipe, whose limits could be this much larger.
pub spec fn has_room_for(rack: Rack, extra: Int) -> Bool {
  rack.stage is :step(step)
    and rack.recipe.get(step) is some(limits)
    and limits.max_soak + extra <= 4_294_967_295
}

// The extra has been added to both limits of the soak that this rack is in. Nothing else changes,
// in that rack or any other.
pub spec fn is_extended(after: [Rack], before: [Rack], id: RackId, extra: Int) -> Bool {
  after.size == before.size and every i, was in before {
    rack = after[i]
    rack == Rack { ..was, recipe: rack.recipe }
      and rack.recipe.size == was.recipe.size
      and every k, limits in was.recipe {
        added = if was.id == id and was.stage is :step(step) and step == k { extra } else { 0 }
        rack.recipe[k].chemistry == limits.chemistry
          and rack.recipe[k].min_soak == limits.min_soak + added
          and rack.recipe[k].max_soak == limits.max_soak + added
      }
  }
}

// The rack is promised the whole of its present soak's minimum.
pub spec fn is_promised(promises: Map<RackId, Int>, rack: Rack) -> Bool {
  rack.stage is :step(step)
    and rack.recipe.get(step) is some(limits)
    and promises.get(rack.id) is some(time)
    and time == rack.since + limits.min_soak
}

// No promise has been made, changed or dropped, except perhaps this rack's.
pub spec fn has_same_promises(
  after: Map<RackId, Int>,
  before: Map<RackId, Int>,
  except_for: RackId,
) -> Bool {
  every id: RackId { id == except_for or after.get(id) == before.get(id) }
}

pub spec fn keeps_promise(promises: Map<RackId, Int>, move: Move) -> Bool {
  if promises.get(move.rack) is some(time) { move.lift_at >= time } else { true }
}

// The moves complete each rack that the planned ones did, and end no present soak later past its
// limit than those did.
pub spec fn costs_no_recipe_or_overstay(racks: [Rack], planned: [Move], moves: [Move]) -> Bool {
  every rack in racks {
    (is_completed(rack, moves) or not is_completed(rack, planned))
      and (is_lifted_in_time(rack, moves) or is_lifted_no_later(rack, planned, moves))
  }
}

// Apart from the extended one, no rack is rescued later than was planned. One that's in a failed
// bath, or is harmed and not yet on a rescue's rinse, is lifted no later even if no water works.
pub spec fn holds_up_no_rescue(
  racks: [Rack],
  extended: RackId,
  planned: [Move],
  moves: [Move],
) -> Bool {
  every rack in racks {
    is_safe = not rack.has_bath_failed and (not rack.is_off_recipe or rack.stage is not :step(_))
    is_held_up = rescue_time(rack, planned) is some(was)
      and rescue_time(rack, moves) is some(time)
      and time > was
    rack.id == extended
      or (not is_held_up and (is_safe or is_lifted_no_later(rack, planned, moves)))
  }
}

spec fn rescue_time(rack: Rack, moves: [Move]) -> Int? {
  moves[try moves.find_where(move => move.rack == rack.id and move.stage is :rescue)].lift_at
}

spec fn is_completed(rack: Rack, moves: [Move]) -> Bool {
  any move in moves { move.rack == rack.id and move.stage is :done }
}

pub spec fn is_lifted_in_time(rack: Rack, moves: [Move]) -> Bool {
  next_lift(rack, moves) is some(time) and is_exact(none, rack, time)
}

spec fn is_lifted_no_later(rack: Rack, planned: [Move], moves: [Move]) -> Bool {
  next_lift(rack, moves) is some(time) and next_lift(rack, planned) is some(was) and time <= was
}

spec fn next_lift(rack: Rack, moves: [Move]) -> Int? {
  moves[try moves.find_where(move => move.rack == rack.id)].lift_at
}
