import ../line/layout { Millis }

// The caller's choices about how to plan.
pub data Policy {
  // How late any move may be with no harm to a rack, adding up how late it was asked for, how late
  // it then lifted and how much longer its carry took. That holds if each step's limits are at
  // least twice this far apart. After a failed bath or a longer delay, the new plan keeps all of it
  // if any order of moves can, or else half, a quarter and so on, or none. It never gives up a
  // recipe or plans a new overstay for that. A larger margin admits fewer racks.
  margin: Millis,
  // How many dead ends one search may try. A lower limit answers sooner, but may keep a rack
  // waiting, rescue one, give up margin or leave an overstay long when there was no need. It never
  // makes an unsafe admission, or keeps a rescue from a gap between the other moves.
  search_limit: u32,
}

// A line of ten baths or more may need a higher one.
export const usual_search_limit: u32 = 2000

// Returns the margins to try, in turn, before making do with none: this one, half of it, a quarter
// and so on.
pub fn halvings(margin: Millis) -> Halvings { Halvings { margin } }

pub type Halvings { margin: Millis }

pub Halvings is Iterator {
  fn next(edit self) -> Millis? {
    if @margin == 0 { none } else { replace(edit @margin, @margin / 2) }
  }
}

expect halvings(11).list() == [11, 5, 2, 1]
expect halvings(0).list() == []
