// The chemistry that's in one bath, from one refill to the next.

import ./rack { RackId }

pub data Fill {
  // How many racks it has taken.
  count: Int = 0,
  // Those of them that are still inside, and so don't count again if they come back.
  racks: List<RackId> = [],
}

// Records that a rack has been set down in it.
pub fn Fill.receive(edit self, rack: RackId) {
  if @racks.has(rack) { return }
  @racks.push(rack)
  @count += 1
}

// Records that a rack has left the line, so that it counts again if it's sent in again.
pub fn Fill.forget(edit self, rack: RackId) { @racks.retain(other => other != rack) }
