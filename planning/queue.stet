// The racks that wait at the entry. They're admitted in the order of their arrival, except that a
// rack which has to wait for a repair or a refill lets the others by.

import ../line/line { Line }
import ../line/rack { Rack, RackId }
import ./openings { Openings }

pub type Queue {
  // Racks that were passed over. They arrived before all of the others.
  held: List<Rack> = [],
  others: Deque<Rack> = Deque(),
  // The latest that it was shown, which suit none of the held racks.
  openings: Openings? = none,
}

pub fn Queue.new() -> Queue { Queue {} }

// The waiting racks, in the order of their arrival.
pub spec fn Queue.racks(self) -> [Rack] { @held + @others.items() }

// The position in `racks` of the rack whose turn it is.
pub spec fn Queue.turn(self) -> Int { @held.size }

pub fn Queue.push(edit self, take rack: Rack) { @others.push_back(rack) }

// Returns the rack whose turn it is, and leaves it in the queue.
pub fn Queue.next_in_turn(edit self, line: Line, openings: Openings) -> Rack? {
  claim @racks() == (old self).racks()
  claim result == @racks().get(@turn())

  if @openings is some(earlier) and openings.improve_on(earlier) { @release_held() }
  @openings = openings

  while @others.first() is some(rack) {
    invariant @racks() == (old self).racks()

    if openings.suit(line, rack.recipe) { return rack }
    @held.push(@others.remove(0))
  }

  none
}

// Removes the rack that `next_in_turn` returned.
pub fn Queue.end_turn(edit self) { @others.remove(0) }

// Gives the racks that were passed over their places back.
fn Queue.release_held(edit self) {
  claim @racks() == (old self).racks() and @turn() == 0

  while @held.pop() is some(rack) { @others.push_front(rack) }
}

pub fn Queue.ids(self) -> List<RackId> { @held.map(rack => rack.id) + @others.map(rack => rack.id) }
