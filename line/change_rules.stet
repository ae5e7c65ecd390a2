// What the changing of a bath's chemistry has to keep to, in the ticket's terms. These are only
// used in claims.

import ./fill { Fill }
import ./layout { Place }

pub spec fn is_handed_over(fills: [Fill], place: Place) -> Bool {
  place is :bath(bath) and fills.get(bath) is some(fill) and fill.is_handed_over
}
