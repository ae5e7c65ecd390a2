// The plan of last resort. It gives up every recipe and takes the racks out one at a time, so it
// needs no search, and is proved to work however things stand.

import ../line/change_rules { keeps_lives }
import ../line/extra_rules { keeps_promise }
import ../line/layout { Place, water }
import ../line/line { Line }
import ../line/rack { Move, Rack, Stage }
import ./safety_rules { robot_can_make }
import ./way_out
import ./way_out_rules as rules

// Returns moves that take every rack to the exit, by way of water if any works.
pub fn evacuate(line: Line) -> List<Move> {
  claim rules.is_way_out(line, line.racks, result)
  claim keeps_lives(line.fills, line.racks, result)
  claim every move in result { keeps_promise(line.promised_soaks, move) }
  claim terminates
  claim never panics except [later]

  var racks = copy line.racks, moves = List<Move>()
  while next_to_move(line, racks) is some(index) {
    invariant racks == rules.racks_after(line.racks, moves)
    invariant rules.is_sound_start(line, line.racks, moves)
    invariant are_apart(line, racks)
    invariant if moves.last() is some(last) { line.layout.has(last.to) }
    invariant every move in moves { move.to is :exit or rules.is_working_water(line, move.to) }
    invariant every move in moves { keeps_promise(line.promised_soaks, move) }
    decreases moves_left(line, racks)

    move = next_move(line, racks[index], moves.last())
    spec before = racks
    way_out.play(edit racks, move)
    prove racks == before.with_item_at(index, rules.rack_after(before[index], move))
    prove moves_left(line, racks) < moves_left(line, before)
    moves.push(move)
  }

  moves
}

// Racks in water go first, which leaves it free for the others.
fn next_to_move(line: Line, racks: [Rack]) -> Size? {
  racks.find_where(rack => line.offers(rack.place, water))
    else racks.find_where(rack => rack.place is not :exit)
}

inline fn next_move(line: Line, rack: Rack, previous: Move?) -> Move {
  (robot, free_at) = if previous is some(move) {
    (move.to, move.down_at)
  } else {
    (line.robot, line.now)
  }

  var lift_at = later(free_at, line.layout.travel_time(robot, rack.place))
  var to = Place.exit, stage = Stage.withdrawn
  if not line.offers(rack.place, water) {
    if way_out.find_water(line) is some(rinse) { (to, stage) = (rinse, :rescue) }
  } else if rack.has_bath_failed {
    // The water has been repaired, and the rack's rinse begins again.
    (to, stage) = (rack.place, :rescue)
  } else {
    lift_at = max(lift_at, later(rack.since, line.layout.rescue_rinse))
  }

  if line.promised_soaks.get(rack.id) is some(time) { lift_at = max(lift_at, time) }
  if to is :exit and rack.is_finished_by(rack.stage, rack.since, lift_at) { stage = :done }
  down_at = later(lift_at, line.layout.carry_time(rack.place, to))
  Move { rack: rack.id, from: rack.place, to, stage, lift_at, down_at }
}

// This only overflows for a plan that runs 260 million years past the end of the caller's clock.
fn later(time: Int, delay: Int) -> Int { time + delay }

// No two racks have one id, or are in one bath.
spec fn are_apart(line: Line, racks: [Rack]) -> Bool {
  (every rack in racks { rack.place is not :entry and line.layout.has(rack.place) })
    and every i in 0..racks.size {
      every j in 0..i {
        racks[i].id != racks[j].id and (racks[i].place is :exit or racks[i].place != racks[j].place)
      }
    }
}

// A rack that's being rinsed needs one more move, and any other that's inside needs two at most.
spec fn moves_left(line: Line, racks: [Rack]) -> Int {
  claim result >= 0

  racks.sum(rack => {
    is_rinsing = rules.is_working_water(line, rack.place) and not rack.has_bath_failed
    if rack.place is :exit { 0 } else if is_rinsing { 1 } else { 2 }
  })
}
