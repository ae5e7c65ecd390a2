// What it means for a plan to be safe, in the spec's terms. These are only used in claims.

import ../line/change_rules { is_handed_over }
import ../line/layout { Place }
import ../line/line { Line }
import ../line/rack { Move, Rack, RackId, Stage }

// The robot can make all of the moves, and they take each of the racks through its recipe.
pub spec fn is_safe_plan(line: Line, racks: [Rack], moves: [Move]) -> Bool {
  (every i in 0..moves.size { robot_can_make(line, moves, i) })
    and (every rack in racks {
      is_sound_so_far(line, rack) and is_seen_through(line, rack, moves)
    })
}

// The rack has come to no harm. It's either at the entry, or in a working bath that suits its step.
pub spec fn is_sound_so_far(line: Line, rack: Rack) -> Bool {
  not rack.is_off_recipe
    and not rack.has_bath_failed
    and if rack.stage is :waiting {
      rack.place is :entry
    } else {
      is_right_bath(line, rack, rack.stage, rack.place)
    }
}

// The stage is a step of the rack's recipe, and the place is a working bath of its chemistry that
// isn't handed over.
pub spec fn is_right_bath(line: Line, rack: Rack, stage: Stage, place: Place) -> Bool {
  (:step(step), :bath(bath)) = (stage, place) else return false
  step < rack.recipe.size
    and bath < line.is_working.size
    and bath < line.layout.baths.size
    and line.is_working[bath]
    and not is_handed_over(line.fills, place)
    and line.layout.baths[bath].chemistry == rack.recipe[step].chemistry
}

// The robot has time to travel empty from its previous move, and to carry the rack.
pub spec fn robot_can_make(line: Line, moves: [Move], i: Int) -> Bool {
  if not 0 <= i < moves.size { return false }
  move = moves[i]
  (place, free_at) = if i == 0 {
    (line.robot, line.now)
  } else {
    (moves[i - 1].to, moves[i - 1].down_at)
  }

  move.lift_at >= free_at + line.layout.travel_time(place, move.from)
    and move.down_at == move.lift_at + line.layout.carry_time(move.from, move.to)
}

// The rack's present stay ends well, and so does each stay that a move begins.
pub spec fn is_seen_through(line: Line, rack: Rack, moves: [Move]) -> Bool {
  stay_ends_well(rack, rack.place, rack.stage, rack.since, moves, 0)
    and every i in 0..moves.size { moves[i].rack != rack.id or leads_on(line, rack, moves, i) }
}

// Move i takes the finished rack to the exit, or else to the right bath for a stay that ends well.
pub spec fn leads_on(line: Line, rack: Rack, moves: [Move], i: Int) -> Bool {
  if not 0 <= i < moves.size { return false }
  move = moves[i]
  if move.stage is :done { return move.to is :exit }
  is_right_bath(line, rack, move.stage, move.to)
    and stay_ends_well(rack, move.to, move.stage, move.down_at, moves, i + 1)
}

// Some move from `first` on lifts the rack on time. Until then, the rack isn't moved, and no other
// is put in with it.
pub spec fn stay_ends_well(
  rack: Rack,
  place: Place,
  stage: Stage,
  since: Int,
  moves: [Move],
  first: Int,
) -> Bool {
  first >= 0 and any k in first..moves.size {
    moves[k].rack == rack.id
      and moves[k].from == place
      and is_right_lift(rack, stage, moves[k].lift_at - since, moves[k].stage)
      and every j in first..k { moves[j].rack != rack.id and moves[j].to != place }
  }
}

// A soak of this length is within the limits of its step, and no step is skipped after it.
pub spec fn is_right_lift(rack: Rack, stage: Stage, soak: Int, next: Stage) -> Bool {
  match stage {
    :waiting => is_step(rack, next, 0)
    :step(step) => step < rack.recipe.size
      and rack.recipe[step].min_soak <= soak <= rack.recipe[step].max_soak
      and is_step(rack, next, step + 1)
    :rescue | :done | :withdrawn => false
  }
}

spec fn is_step(rack: Rack, stage: Stage, wanted: Int) -> Bool {
  if wanted == rack.recipe.size { stage is :done } else { stage is :step(step) and step == wanted }
}

// One of the moves takes the rack to the exit.
pub spec fn has_exit(moves: [Move], rack: RackId) -> Bool {
  any move in moves { move.rack == rack and move.to is :exit }
}

// One of the moves rescues or withdraws a rack.
pub spec fn has_diversion(moves: [Move]) -> Bool {
  any move in moves { move.stage is :rescue | :withdrawn }
}

// Each planned move is still made, and no later. Only a rescued rack may be unloaded later.
pub spec fn puts_nothing_off(planned: [Move], moves: [Move]) -> Bool {
  every was in planned {
    may_wait = was.stage is :withdrawn
      and any rescue in planned { rescue.rack == was.rack and rescue.stage is :rescue }
    any move in moves {
      move.rack == was.rack
        and move.stage == was.stage
        and (move.lift_at <= was.lift_at or may_wait)
    }
  }
}

pub proof fn safe_plan_has_exits(line: Line, racks: [Rack], moves: [Move]) {
  require is_safe_plan(line, racks, moves)
  claim every rack in racks { has_exit(moves, rack.id) } by {
    // Its last move can't begin another stay.
    if moves.find_last_where(move => move.rack == rack.id) is some(last) {
      prove leads_on(line, rack, moves, last)
      prove moves[last].to is :exit
    }
  }
}
