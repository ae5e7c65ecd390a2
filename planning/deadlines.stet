// The latest times for some of one rack's lifts.

import ../line/rack { Stage }
import ./routes { Stay }

// Picks out one of a rack's lifts, if it has such a lift.
pub type Lift =
  // The one from where it is now.
  | next
  // The one that ends this stay.
  | from(Stay)
  // The one that takes it to this stage.
  | to(Stage)

// It's a map from a Lift to a time. A real one made admissions a tenth slower, since most goals
// have just one deadline, and the search looks for others at every move.
pub type Deadlines { next: Int? = none, from: Map<Stay, Int> = Map(), to: List<(Stage, Int)> = [] }

pub fn Deadlines.new() -> Deadlines { Deadlines {} }

pub inline fn Deadlines.get(self, lift: Lift) -> Int? {
  match lift {
    :next => @next
    :from(stay) => if @from.is_empty() { none } else { @from.get(stay) }
    :to(stage) => @to.first_where(((it, _)) => it == stage).map(((_, time)) => time)
  }
}

// Replaces any deadline that the lift had.
pub fn Deadlines.set(edit self, lift: Lift, time: Int) {
  @remove(lift)
  match lift {
    :next => @next = time
    :from(stay) => @from[stay] = time
    :to(stage) => @to.push((stage, time))
  }
}

pub fn Deadlines.remove(edit self, lift: Lift) {
  match lift {
    :next => @next = none
    :from(stay) => _ = @from.swap_remove(stay)
    :to(stage) => @to.retain(((it, _)) => it != stage)
  }
}
