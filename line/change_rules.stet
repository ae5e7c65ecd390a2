// What the changing of a bath's chemistry has to keep to, stated apart from the code that does
// it. These are only used in claims.

import ./fill { Fill }
import ./layout { Place, water }
import ./line { Line }
import ./rack { Move, Rack, RackId }

pub spec fn is_handed_over(fills: [Fill], place: Place) -> Bool {
  place is :bath(bath) and fills.get(bath) is some(fill) and fill.is_handed_over
}

// Setting this rack down there wouldn't take a fill beyond its life.
pub spec fn is_within_life(fills: [Fill], place: Place, rack: RackId) -> Bool {
  :bath(bath) = place else return true
  fills.get(bath) is some(fill)
    and (fill.life == 0 or fill.count < fill.life or fill.racks.has(rack))
}

// Only the fill that the move ends in counts its rack, and only if it hasn't yet. At the exit,
// every fill forgets the rack. Nothing else changes.
pub spec fn is_counted(after: [Fill], before: [Fill], move: Move) -> Bool {
  after.size == before.size and every i, was in before {
    fill = after[i]
    is_new = move.to is :bath(bath) and bath == i and not was.racks.has(move.rack)
    fill.count == was.count + (if is_new { 1 } else { 0 })
      and fill == Fill { ..was, count: fill.count, racks: fill.racks }
      and if move.to is :bath(_) {
        fill.racks == if is_new { was.racks + [move.rack] } else { was.racks }
      } else {
        fill.racks == was.racks.filter(rack => rack != move.rack)
      }
  }
}

pub spec fn is_due(fill: Fill, now: Int) -> Bool {
  (fill.life != 0 and fill.count >= fill.life) or (fill.asked_time is some(time) and time <= now)
}

spec fn is_working_water(line: Line, bath: Int) -> Bool {
  line.layout.baths.get(bath)?.chemistry == water and line.is_working.get(bath) == true
}

// With these fills and racks, the bath is due, empty and not in the plan. If it's the last working
// water in use, no rack is inside.
pub spec fn is_ready(
  line: Line,
  fills: [Fill],
  racks: [Rack],
  planned: [Move],
  bath: Size,
) -> Bool {
  fill = fills.get(bath) else return false
  is_due(fill, line.now)
    and not fill.is_handed_over
    and (every rack in racks { rack.place != :bath(bath) })
    and (every move in planned { move.from != :bath(bath) and move.to != :bath(bath) })
    and (racks.is_empty() or not is_working_water(line, bath) or any i, other in fills {
      i != bath and is_working_water(line, i) and not other.is_handed_over
    })
}

// No water works, or else some that does is neither due nor handed over.
pub spec fn has_water_to_admit(line: Line) -> Bool {
  (every i in 0..line.fills.size { not is_working_water(line, i) }) or any i, fill in line.fills {
    is_working_water(line, i) and not is_due(fill, line.now) and not fill.is_handed_over
  }
}

// No fill's life is too short for its count and the racks that the moves would add to that.
pub spec fn keeps_lives(fills: [Fill], racks: [Rack], moves: [Move]) -> Bool {
  every bath, fill in fills {
    fill.life == 0
      or fill.count + racks.count(rack => is_added(fill, bath, rack, moves)) <= fill.life
  }
}

pub spec fn is_added(fill: Fill, bath: Int, rack: Rack, moves: [Move]) -> Bool {
  not fill.racks.has(rack.id)
    and any move in moves { move.rack == rack.id and move.to is :bath(to) and to == bath }
}

// A lift is only after its bath's asked time if it was already planned, and for no sooner.
pub spec fn keeps_asked_times(fills: [Fill], planned: [Move], moves: [Move]) -> Bool {
  every move in moves {
    if move.from is :bath(bath) and fills.get(bath)?.asked_time is some(time) {
      move.lift_at <= time or any was in planned {
        was.rack == move.rack
          and was.from == move.from
          and was.stage == move.stage
          and was.lift_at >= move.lift_at
      }
    }
  }
}
