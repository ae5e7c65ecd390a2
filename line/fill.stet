// The chemistry that's in one bath, from one refill to the next.

import ./rack { RackId }

pub data Fill {
  // How many racks it can take, or 0 for any number.
  life: u32,
  // How many racks it has taken.
  count: Int = 0,
  // Those of them that are still inside, and so don't count again if they come back.
  racks: List<RackId> = [],
  // When the caller has asked for it to be changed.
  asked_time: Int? = none,
  // Whether it's out of use until it's refilled.
  is_handed_over: Bool = false,
}

pub fn Fill.is_due(self, now: Int) -> Bool {
  @is_used_up() or (@asked_time is some(time) and time <= now)
}

fn Fill.is_used_up(self) -> Bool { @life > 0 and @count >= @life }

// Returns whether its life allows this rack to be set down in it.
pub fn Fill.can_take(self, rack: RackId) -> Bool { not @is_used_up() or @racks.has(rack) }

// Records that a rack has been set down in it.
pub fn Fill.receive(edit self, rack: RackId) {
  if @racks.has(rack) { return }
  @racks.push(rack)
  @count += 1
}

// Records that a rack has left the line, so that it counts again if it's sent in again.
pub fn Fill.forget(edit self, rack: RackId) { @racks.retain(other => other != rack) }
