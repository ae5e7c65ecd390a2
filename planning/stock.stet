// Shares out the places that are left in the fills that have a life.

import ../line/layout { Place }
import ../line/line { Line }
import ../line/rack { Move, RackId }

pub type Stock {
  line: read Line,
  // For each bath, the racks that are planned into its fill, and that it hasn't counted yet.
  promised: List<List<RackId>>,
}

pub fn Stock.new(line: Line, planned: [Move]) -> Stock {
  var stock = Stock { line, promised: List.filled(line.fills.size, List<RackId>()) }
  for move in planned { _ = stock.promise(move.to, move.rack) }
  stock
}

// Returns whether a fill could take one more rack.
pub fn Stock.has_room(self, bath: Size) -> Bool {
  fill = @line.fills[bath]
  fill.life == 0 or fill.count + @promised[bath].size < fill.life
}

// Returns whether a rack may be planned into a place.
pub fn Stock.can_take(self, place: Place, rack: RackId) -> Bool {
  :bath(bath) = place else return true
  @has_place(bath, rack) or @has_room(bath)
}

// Returns whether the rack could go into a bath without using up any more of its life.
fn Stock.has_place(self, bath: Size, rack: RackId) -> Bool {
  fill = @line.fills[bath]
  fill.life == 0 or fill.racks.has(rack) or @promised[bath].has(rack)
}

// Plans a rack into a place. Returns whether that used up any of a life.
pub fn Stock.promise(edit self, place: Place, rack: RackId) -> Bool {
  :bath(bath) = place else return false
  if @has_place(bath, rack) { return false }
  @promised[bath].push(rack)
  true
}

// Takes back the latest promise that used up some of this place's life.
pub fn Stock.take_back(edit self, place: Place) {
  if place is :bath(bath) { _ = @promised[bath].pop() }
}
