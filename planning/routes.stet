// Where a rack may be taken next, leaving aside the time and the other racks.

import ../line/layout { Chemistry, Place }
import ../line/line { Line }
import ../line/rack { Move, Rack, Stage }

// A way on for a rack, once it has spent `min_soak` where it is.
pub data Leg { to: Place, stage: Stage, min_soak: Int }

pub fn Leg.matches(self, move: Move) -> Bool { @to == move.to and @stage == move.stage }

// Returns the ways on for a rack that has got to this stage.
pub fn legs(line: Line, rack: Rack, stage: Stage) -> List<Leg> {
  next = rack.stage_after(stage) else return []
  min_soak = line.min_soak(rack, stage)
  :step(step) = next else return [Leg { to: :exit, stage: next, min_soak }]
  baths_of(line, rack.recipe[step].chemistry).map(to => Leg { to, stage: next, min_soak })
}

fn baths_of(line: Line, chemistry: Chemistry) -> List<Place> {
  var places = List<Place>()
  for bath in 0..line.layout.baths.size {
    if line.offers(:bath(bath), chemistry) { places.push(:bath(bath)) }
  }

  places
}
