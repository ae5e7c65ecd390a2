// Checks on the search's answers: that an admission's plan is safe, that any plan keeps within the
// fills' lives, and that neither an extra nor a sooner rescue costs another rack anything. They
// share no timing code with the search, which can therefore be changed freely. way_out.stet has the
// check of the plans that aren't for an admission.

import ../line/change_rules
import ../line/extra_rules
import ../line/layout { Place }
import ../line/line { Line }
import ../line/rack { Move, Rack, RackId, Stage }
import ./safety_rules as rules

// Returns whether the moves take each of the racks through the rest of its recipe to the exit.
pub fn is_safe(line: Line, racks: [Rack], moves: [Move]) -> Bool {
  claim if result { rules.is_safe_plan(line, racks, moves) }

  robot_keeps_up(line, moves)
    and moves.all(move => racks.any(rack => rack.id == move.rack))
    and racks.all(rack => is_unharmed(line, rack) and completes_recipe(line, rack, moves))
}

fn is_unharmed(line: Line, rack: Rack) -> Bool {
  claim result == rules.is_sound_so_far(line, rack)

  rack.is_intact() and match rack.stage {
    :waiting => rack.place is :entry
    :step(step) => step < rack.recipe.size and line.offers(rack.place, rack.recipe[step].chemistry)
    :rescue | :done | :withdrawn => false
  }
}

pub fn robot_keeps_up(line: Line, moves: [Move]) -> Bool {
  claim if result {
    every i in 0..moves.size { rules.robot_can_make(line, moves, i) }
  }

  var place = line.robot, free_at = line.now
  for i, move in moves {
    invariant if i == 0 {
      place == line.robot and free_at == line.now
    } else {
      place == moves[i - 1].to and free_at == moves[i - 1].down_at
    }

    if move.lift_at < free_at + line.layout.travel_time(place, move.from) { return false }
    if move.down_at != move.lift_at + line.layout.carry_time(move.from, move.to) { return false }
    (place, free_at) = (move.to, move.down_at)
  }

  true
}

// A rack's time in one place, up to its next lift.
data Stay { place: Place, stage: Stage, since: Int }

fn completes_recipe(line: Line, rack: Rack, moves: [Move]) -> Bool {
  claim if result { rules.is_seen_through(line, rack, moves) }

  present = Stay { place: rack.place, stage: rack.stage, since: rack.since }
  if not ends_well(rack, present, moves, 0) { return false }

  for i, move in moves {
    if move.rack != rack.id { continue }
    is_sound = match move.stage {
      :step(step) => step < rack.recipe.size
        and line.offers(move.to, rack.recipe[step].chemistry)
        and ends_well(
          rack,
          Stay { place: move.to, stage: move.stage, since: move.down_at },
          moves,
          i + 1,
        )
      :done => move.to is :exit and moves[i + 1..].all(later => later.rack != rack.id)
      :waiting | :rescue | :withdrawn => false
    }

    if not is_sound { return false }
  }

  true
}

// Returns whether the moves from `first` on lift the rack for its next step, within its limits, and
// before any other rack is put in its place.
fn ends_well(rack: Rack, stay: Stay, moves: [Move], first: Size) -> Bool {
  claim if result {
    rules.stay_ends_well(rack, stay.place, stay.stage, stay.since, moves, first)
  }

  for i in first..moves.size {
    move = moves[i]
    if move.rack == rack.id {
      return move.from == stay.place
        and rack.stage_after(stay.stage) == move.stage
        and is_within_limits(rack, stay.stage, move.lift_at - stay.since)
    }

    if move.to == stay.place { return false }
  }

  false
}

pub fn is_within_limits(rack: Rack, stage: Stage, soak: Int) -> Bool {
  :step(step) = stage else return true
  rack.recipe[step].min_soak <= soak <= rack.recipe[step].max_soak
}

// Returns whether each fill's life is enough for the racks that the moves would add to it.
pub fn keeps_lives(line: Line, racks: [Rack], moves: [Move]) -> Bool {
  claim if result { change_rules.keeps_lives(line.fills, racks, moves) }

  for bath, fill in line.fills {
    if fill.life == 0 { continue }
    added = racks.count(rack => {
      not fill.racks.has(rack.id)
        and moves.any(move => move.rack == rack.id and move.to == :bath(bath))
    })

    if fill.count + added > fill.life { return false }
  }

  true
}

// Returns whether each lift that's after its bath's asked time was already planned, and isn't put
// off.
pub fn keeps_asked_times(line: Line, planned: [Move], moves: [Move]) -> Bool {
  claim if result { change_rules.keeps_asked_times(line.fills, planned, moves) }

  moves.all(move => {
    :bath(bath) = move.from else return true
    time = line.fills[bath].asked_time else return true
    move.lift_at <= time or planned.any(was => {
      (was.rack, was.from, was.stage) == (move.rack, move.from, move.stage)
        and was.lift_at >= move.lift_at
    })
  })
}

// Returns whether each planned move is still made, and no later unless it unloads a rescued rack.
pub fn puts_nothing_off(planned: [Move], moves: [Move]) -> Bool {
  claim if result { rules.puts_nothing_off(planned, moves) }

  planned.all(was => {
    move = moves.first_where(it => it.rack == was.rack and it.stage == was.stage) else return false
    move.lift_at <= was.lift_at
      or (was.stage is :withdrawn
        and planned.any(it => it.rack == was.rack and it.stage is :rescue))
  })
}

// Returns whether the moves cost no rack its recipe, add to no overstay and hold up no rescue,
// compared with the planned ones. The rack that's been given an extra may be rescued later, but may
// not overstay at all.
pub fn is_harmless_extra(racks: [Rack], extended: RackId, planned: [Move], moves: [Move]) -> Bool {
  claim if result {
    extra_rules.costs_no_recipe_or_overstay(racks, planned, moves)
      and extra_rules.holds_up_no_rescue(racks, extended, planned, moves)
      and every rack in racks {
        rack.id != extended or extra_rules.is_lifted_in_time(rack, moves)
      }
  }

  racks.all(rack => {
    if rack.is_completed_by(planned) and not rack.is_completed_by(moves) { return false }
    lift_at = rack.next_lift_in(moves)
    is_late = rack.overstay_at(lift_at) is not none
    if rack.id == extended { return not is_late }

    is_being_harmed = rack.has_bath_failed or (rack.is_off_recipe and rack.stage is :step(_))
    if (is_late or is_being_harmed) and lift_at > rack.next_lift_in(planned) { return false }
    not (rack.rescue_in(moves) is some(time)
      and rack.rescue_in(planned) is some(was)
      and time > was)
  })
}
