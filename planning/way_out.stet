// The check that any new plan for the racks inside has to pass. It plays the moves through on a
// copy of the racks.

import ../line/change_rules { keeps_lives }
import ../line/extra_rules { keeps_promise }
import ../line/layout { Place, water }
import ../line/line { Line }
import ../line/rack { Move, Rack }
import ./way_out_rules as rules
import ./safety

// Returns whether the moves are a way out that keeps within each fill's life, and cuts no extra
// short.
pub fn is_sound(line: Line, moves: [Move]) -> Bool {
  claim if result {
    rules.is_way_out(line, line.racks, moves)
      and keeps_lives(line.fills, line.racks, moves)
      and every move in moves { keeps_promise(line.promised_soaks, move) }
  }

  is_way_out(line, moves)
    and safety.keeps_lives(line, line.racks, moves)
    and moves.all(move => line.keeps_promise(move))
}

// Returns whether the moves take every rack to the exit, by its recipe or else by way of water.
pub fn is_way_out(line: Line, moves: [Move]) -> Bool {
  claim if result { rules.is_way_out(line, line.racks, moves) }

  if not safety.robot_keeps_up(line, moves) { return false }

  var racks = copy line.racks
  for i, move in moves {
    invariant racks == rules.racks_after(line.racks, moves[..i])
    invariant every j in 0..i {
      rules.is_sound_move(line, rules.racks_after(line.racks, moves[..j]), moves[j])
    }

    if not is_sound_move(line, racks, move) { return false }
    play(edit racks, move)
  }

  racks.all(rack => rack.place is :exit)
}

// Sets the move's rack down where the move ends.
pub fn play(edit racks: List<Rack>, move: Move) {
  claim racks == (old racks).map(rack => rules.rack_after(rack, move))

  for edit rack in racks {
    if rack.id != move.rack { continue }
    (rack.place, rack.stage, rack.since, rack.has_bath_failed) =
      (move.to, move.stage, move.down_at, false)
  }
}

fn is_sound_move(line: Line, racks: [Rack], move: Move) -> Bool {
  claim if result { rules.is_sound_move(line, racks, move) }

  racks.any(rack => rack.id == move.rack) and racks.all(rack => {
    if rack.id == move.rack {
      is_right_move(line, rack, move)
    } else {
      move.to is :exit or rack.place != move.to
    }
  })
}

fn is_right_move(line: Line, rack: Rack, move: Move) -> Bool {
  claim if result { rules.is_right_move(line, rack, move) }

  if rack.place is not :bath(_) or move.from != rack.place { return false }
  soak = move.lift_at - rack.since
  goes_on = rack.is_intact()
    and rack.stage_after(rack.stage) == move.stage
    and safety.is_within_limits(rack, rack.stage, soak)
  match move.stage {
    :step(step) => goes_on and line.offers(move.to, rack.recipe[step].chemistry)
    :done => goes_on and move.to is :exit
    :rescue => line.offers(move.to, water)
    :withdrawn => move.to is :exit
      and (is_rinsed(line, rack, soak) or find_water(line) is none)
      and not rack.is_finished_by(rack.stage, rack.since, move.lift_at)
    :waiting => false
  }
}

fn is_rinsed(line: Line, rack: Rack, soak: Int) -> Bool {
  needed = line.min_rinse(rack, rack.stage)
  line.offers(rack.place, water) and not rack.has_bath_failed and soak >= needed
}

// Returns a bath of working water, if there is one.
pub fn find_water(line: Line) -> Place? {
  claim if result is some(place) {
    rules.is_working_water(line, place)
  } else {
    not rules.has_working_water(line)
  }

  for bath in 0..line.layout.baths.size {
    if line.offers(:bath(bath), water) { return :bath(bath) }
  }

  none
}
