// Shares out the places that are left in the fills that have a life.

import ../line/layout { Chemistry, Place }
import ../line/line { Line }
import ../line/rack { Move, Rack, RackId }

pub type Stock {
  line: read Line,
  // For each bath, the racks that are planned into its fill, and that it hasn't counted yet. It's
  // empty if no bath has a life.
  booked: List<List<RackId>>,
  // The racks that are sure of a place in some fill of each chemistry, whichever that turns out to
  // be.
  reserved: Map<Chemistry, List<RackId>> = Map(),
}

pub fn Stock.new(line: Line, planned: [Move]) -> Stock {
  if not line.has_lives() { return Stock { line, booked: [] } }
  var stock = Stock { line, booked: List.filled(line.fills.size, List<RackId>()) }
  for move in planned { _ = stock.book(move.to, move.rack) }
  stock
}

// Returns whether a fill could take one more rack.
pub fn Stock.has_room(self, bath: Size) -> Bool {
  fill = @line.fills[bath]
  fill.life == 0 or fill.count + @booked[bath].size < fill.life
}

// Returns whether a rack may be planned into a place, and still leave what's reserved for the
// others.
pub fn Stock.can_take(self, place: Place, rack: RackId) -> Bool {
  :bath(bath) = place else return true
  @has_place(bath, rack)
    or (@has_room(bath) and @can_spare(@line.layout.baths[bath].chemistry, rack))
}

// Returns whether the rack could go into a bath without using up any more of its life.
fn Stock.has_place(self, bath: Size, rack: RackId) -> Bool {
  fill = @line.fills[bath]
  fill.life == 0 or fill.racks.has(rack) or @booked[bath].has(rack)
}

// Plans a rack into a place. Returns whether that used up any of a life.
pub fn Stock.book(edit self, place: Place, rack: RackId) -> Bool {
  :bath(bath) = place else return false
  if @has_place(bath, rack) { return false }
  @booked[bath].push(rack)
  true
}

// Takes back the latest booking that used up some of this place's life.
pub fn Stock.take_back(edit self, place: Place) {
  if place is :bath(bath) { _ = @booked[bath].pop() }
}

// Returns the first of these steps of a rack's for which no place is left.
pub fn Stock.shortage(self, rack: Rack, steps: [Size]) -> Size? {
  steps.first_where(step => {
    chemistry = rack.recipe[step].chemistry
    not @has_any_place(chemistry, rack.id) and not @can_spare(chemistry, rack.id)
  })
}

// Keeps places for these steps of a rack's. Returns false, and keeps none, if there are too few.
pub fn Stock.reserve(edit self, rack: Rack, steps: [Size]) -> Bool {
  if @shortage(rack, steps) is not none { return false }
  for step in steps {
    @reserved.get_or_insert(rack.recipe[step].chemistry, []).push_unique(rack.id)
  }

  true
}

fn Stock.has_any_place(self, chemistry: Chemistry, rack: RackId) -> Bool {
  for bath in 0..@line.fills.size {
    if @line.offers(:bath(bath), chemistry) and @has_place(bath, rack) { return true }
  }

  false
}

// Returns whether a chemistry's fills have more places left than are reserved for other racks.
fn Stock.can_spare(self, chemistry: Chemistry, rack: RackId) -> Bool {
  var left = 0
  for bath, fill in @line.fills {
    if not @line.offers(:bath(bath), chemistry) { continue }
    if fill.life == 0 { return true }
    left += fill.life - fill.count - @booked[bath].size
  }

  racks = @reserved.get(chemistry) else return left > 0
  left > racks.size
    or left > racks.count(other => other != rack and not @has_any_place(chemistry, other))
}
