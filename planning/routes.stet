// Where a rack may be taken next, leaving aside the time and the other racks.

import ../line/layout { Chemistry, Place, water }
import ../line/line { Line }
import ../line/rack { Move, Rack, Stage }

// How much a plan does for a rack, from least to most.
pub type Care =
  // It's taken to water, however late.
  | salvage
  // It never overstays, but a soak may be cut short to take it to water, or to free that water.
  | protect
  // It may be taken to water, but only at the end of a soak.
  | whole_soaks
  // It follows its recipe, but stops short of this step, whose fills are booked for other racks.
  | short_of(Size)
  // It follows its recipe, as far as there are baths that could take it.
  | full

pub fn Care.is_below(self, other: Care) -> Bool { @rank() < other.rank() }

fn Care.rank(self) -> (Int, Int) {
  match self {
    :salvage => (0, 0)
    :protect => (1, 0)
    :whole_soaks => (2, 0)
    :short_of(step) => (3, step)
    :full => (4, 0)
  }
}

// A way on for a rack, once it has spent `min_soak` where it is.
pub data Leg { to: Place, stage: Stage, min_soak: Int }

pub fn Leg.matches(self, move: Move) -> Bool { @to == move.to and @stage == move.stage }

pub fn Leg.is_diversion(self) -> Bool { @stage is :rescue | :withdrawn }

// Returns the stay that it leads to.
pub fn Leg.stay(self) -> Stay { Stay { place: @to, stage: @stage } }

// A rack's present stay, or one that's planned. `has_failed` says that the bath failed during it.
pub data Stay { place: Place, stage: Stage, has_failed: Bool = false }

pub fn present_stay(rack: Rack) -> Stay {
  Stay { place: rack.place, stage: rack.stage, has_failed: rack.has_bath_failed }
}

pub fn Stay.is_in_good_water(self, line: Line) -> Bool {
  line.offers(@place, water) and not @has_failed
}

// Returns the ways on from a stay, of which there's always at least one.
pub fn legs(line: Line, rack: Rack, care: Care, stay: Stay) -> List<Leg> {
  is_stopped = care is :short_of(stop) and rack.stage_after(stay.stage) == :step(stop)
  may_go_on = rack.is_intact() and care is not :salvage and not is_stopped
  onward = if may_go_on { recipe_legs(line, rack, stay.stage) } else { [] }
  if care is :full | :short_of(_) and not onward.is_empty() { return onward }

  whole_soak = line.min_soak(rack, stay.stage)
  is_promised = stay.stage == rack.stage and line.promised_soaks.has(rack.id)
  may_cut_short = care.is_below(:whole_soaks) and not is_promised
  if not stay.is_in_good_water(line) {
    return onward + rescue_legs(line, rack, if may_cut_short { 0 } else { whole_soak })
  }

  // A rack in good water needs no rescue, and can leave once it's rinsed.
  min_soak = if may_cut_short { line.min_rinse(rack, stay.stage) } else { whole_soak }
  if min_soak == whole_soak and onward.any(leg => leg.stage is :done) { return onward }
  onward + [Leg { to: :exit, stage: :withdrawn, min_soak }]
}

// Returns whether the rack could be completed if it were alone, and time were no object.
pub fn can_complete(line: Line, rack: Rack) -> Bool {
  rack.is_intact() and has_baths_for(line, rack)
}

// Returns whether there's a bath that could take the rack for each of the steps that it has left.
fn has_baths_for(line: Line, rack: Rack) -> Bool {
  rack.recipe[rack.steps_done..].all(step => not baths_of(line, rack, step.chemistry).is_empty())
}

fn recipe_legs(line: Line, rack: Rack, stage: Stage) -> List<Leg> {
  next = rack.stage_after(stage) else return []
  min_soak = line.min_soak(rack, stage)
  :step(step) = next else return [Leg { to: :exit, stage: next, min_soak }]
  baths_of(line, rack, rack.recipe[step].chemistry).map(to => Leg { to, stage: next, min_soak })
}

fn rescue_legs(line: Line, rack: Rack, min_soak: Int) -> List<Leg> {
  rinses = baths_of(line, rack, water)
  if rinses.is_empty() { return [Leg { to: :exit, stage: :withdrawn, min_soak }] }
  rinses.map(to => Leg { to, stage: :rescue, min_soak })
}

fn baths_of(line: Line, rack: Rack, chemistry: Chemistry) -> List<Place> {
  var places = List<Place>()
  for bath in 0..line.layout.baths.size {
    if line.offers(:bath(bath), chemistry) and line.fills[bath].can_take(rack.id) {
      places.push(:bath(bath))
    }
  }

  places
}
