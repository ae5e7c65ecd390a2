// What any plan has to do after a fault, in the spec's terms. These are only used in claims.

import ../line/change_rules { is_handed_over }
import ../line/layout { Place, water }
import ../line/line { Line }
import ../line/rack { Move, Rack }
import ./safety_rules { has_exit, is_right_bath, is_right_lift, robot_can_make }

// The robot can make all of the moves, and they leave each of the racks at the exit.
pub spec fn is_way_out(line: Line, racks: [Rack], moves: [Move]) -> Bool {
  is_sound_start(line, racks, moves)
    and every rack in racks_after(racks, moves) { rack.place is :exit }
}

pub spec fn is_sound_start(line: Line, racks: [Rack], moves: [Move]) -> Bool {
  every i in 0..moves.size {
    robot_can_make(line, moves, i) and is_sound_move(line, racks_after(racks, moves[..i]), moves[i])
  }
}

// Where the racks are once the moves have been made on time.
pub spec fn racks_after(racks: [Rack], moves: [Move]) -> [Rack] {
  claim result.size == racks.size

  move = moves.last() else return racks
  racks_after(racks, moves[..moves.size - 1]).map(rack => rack_after(rack, move))
}

pub spec fn rack_after(rack: Rack, move: Move) -> Rack {
  if rack.id != move.rack { return rack }
  Rack { ..rack, place: move.to, stage: move.stage, since: move.down_at, has_bath_failed: false }
}

// The move is right for one of the racks, and doesn't put it in a bath with another.
pub spec fn is_sound_move(line: Line, racks: [Rack], move: Move) -> Bool {
  (any rack in racks { rack.id == move.rack }) and every rack in racks {
    if rack.id == move.rack {
      is_right_move(line, rack, move)
    } else {
      move.to is :exit or rack.place != move.to
    }
  }
}

// Only an unharmed rack goes on with its recipe, and only from a soak that's within its limits. Any
// other is taken to working water, and leaves once it's rinsed, unless no water works. No rack is
// withdrawn by a move that would complete it.
pub spec fn is_right_move(line: Line, rack: Rack, move: Move) -> Bool {
  soak = move.lift_at - rack.since
  is_unharmed = not rack.is_off_recipe and not rack.has_bath_failed
  goes_on = is_unharmed and is_right_lift(rack, rack.stage, soak, move.stage)
  rack.place is :bath(_) and move.from == rack.place and match move.stage {
    :step(_) => goes_on and is_right_bath(line, rack, move.stage, move.to)
    :done => goes_on and move.to is :exit
    :rescue => is_working_water(line, move.to)
    :withdrawn => move.to is :exit
      and (is_rinsed(line, rack, soak) or not has_working_water(line))
      and not (is_unharmed
        and rack.stage is :step(_)
        and is_right_lift(rack, rack.stage, soak, :done))
    :waiting => false
  }
}

// The rack has been in working water for as long as a rescue needs, or as its own step does.
pub spec fn is_rinsed(line: Line, rack: Rack, soak: Int) -> Bool {
  is_working_water(line, rack.place)
    and not rack.has_bath_failed
    and (soak >= line.layout.rescue_rinse
      or (rack.stage is :step(step) and rack.recipe.get(step) is some(it) and soak >= it.min_soak))
}

// Water that's handed over doesn't count.
pub spec fn is_working_water(line: Line, place: Place) -> Bool {
  place is :bath(bath)
    and line.is_working.get(bath) == true
    and not is_handed_over(line.fills, place)
    and line.layout.baths.get(bath)?.chemistry == water
}

pub spec fn has_working_water(line: Line) -> Bool {
  any i, bath in line.layout.baths {
    bath.chemistry == water
      and line.is_working.get(i) == true
      and not (line.fills.get(i) is some(fill) and fill.is_handed_over)
  }
}

pub proof fn only_moves_reach_the_exit(racks: [Rack], moves: [Move]) {
  claim every i, rack in racks_after(racks, moves) {
    rack.id == racks[i].id
      and (rack.place == racks[i].place or rack.place is not :exit or has_exit(moves, rack.id))
  }

  if not moves.is_empty() { only_moves_reach_the_exit(racks, moves[..moves.size - 1]) }
}

// A way out is still one after its first move has been issued, or a bath that it doesn't use has
// been handed over.
pub proof fn ignores_the_trip(before: Line, after: Line, racks: [Rack], moves: [Move]) {
  require after.layout == before.layout and after.is_working == before.is_working
  require after.robot == before.robot and after.now == before.now
  require every i, fill in before.fills {
    if fill.is_handed_over { after.fills.get(i)?.is_handed_over == true }
  }

  require every move in moves {
    every place in [move.from, move.to] {
      is_handed_over(after.fills, place) == is_handed_over(before.fills, place)
    }
  }

  require is_way_out(before, racks, moves)
  claim is_way_out(after, racks, moves)
}
