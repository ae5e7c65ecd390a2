// What a report has to say, in the spec's terms. These are only used in claims.

import ./layout { Layout, Place, water }
import ./line { Trip }
import ./rack { Overstay, Rack }

// A rack that's in its bath until `time` has just this overstay.
pub spec fn is_exact(overstay: Overstay?, rack: Rack, time: Int) -> Bool {
  (:bath(bath), :step(step)) = (rack.place, rack.stage) else return overstay is none
  limits = rack.recipe.get(step) else return false
  excess = time - rack.since - limits.max_soak
  if excess <= 0 { return overstay is none }
  overstay is some(it)
    and it.rack == rack.id
    and it.bath == bath
    and it.step == step
    and it.length == excess
}

// The list has the exact overstay of each rack that's past its limit, once, and nothing else.
pub spec fn are_exact(overstays: [Overstay], racks: [Rack], time: Int) -> Bool {
  overstays.size == racks.count(rack => not is_exact(none, rack, time)) and every rack in racks {
    is_exact(none, rack, time) or any overstay in overstays { is_exact(overstay, rack, time) }
  }
}

// The trip's rack has been diverted, or has come to harm before or by a lift at this time.
pub spec fn is_spoiled(trip: Trip, lifted_at: Int) -> Bool {
  rack = trip.rack
  if rack.is_off_recipe or trip.move.stage is :rescue | :withdrawn { return true }
  :step(step) = rack.stage else return false
  limits = rack.recipe.get(step) else return true
  rack.has_bath_failed
    or (trip.source_failed_at is some(time) and time < lifted_at)
    or not limits.min_soak <= lifted_at - rack.since <= limits.max_soak
}

// By a lift at this time, the trip's rack has had a rescue's rinse, in water that didn't fail. Its
// step's minimum is enough only if it was unharmed when it went in.
pub spec fn has_had_its_rinse(layout: Layout, trip: Trip, lifted_at: Int) -> Bool {
  rack = trip.rack
  soak = lifted_at - rack.since
  is_water(layout, rack.place)
    and not rack.has_bath_failed
    and not (trip.source_failed_at is some(time) and time < lifted_at)
    and (soak >= layout.rescue_rinse
      or (not rack.is_off_recipe
        and rack.stage is :step(step)
        and rack.recipe.get(step) is some(limits)
        and soak >= limits.min_soak))
}

pub spec fn is_rescued_if_harmed(layout: Layout, rack: Rack) -> Bool {
  not (rack.is_off_recipe and is_water(layout, rack.place)) or rack.stage is :rescue
}

spec fn is_water(layout: Layout, place: Place) -> Bool {
  place is :bath(bath) and layout.baths.get(bath)?.chemistry == water
}

// The trip has begun a new stay for the rack, which is timed from `now`. Any harm is remembered,
// and none is made up. In water, a harmed rack is on a rescue's rinse.
pub spec fn is_set_down(layout: Layout, after: Rack, trip: Trip, lifted_at: Int, now: Int) -> Bool {
  is_rescued = is_spoiled(trip, lifted_at) and is_water(layout, trip.move.to)
  after.id == trip.rack.id
    and after.recipe == trip.rack.recipe
    and after.place == trip.move.to
    and after.stage == (if is_rescued { :rescue } else { trip.move.stage })
    and after.since == now
    and after.is_off_recipe == is_spoiled(trip, lifted_at)
}

// The rack in this bath is marked as having been in it when it failed, and nothing else changes.
pub spec fn are_marked(after: [Rack], before: [Rack], bath: Int) -> Bool {
  after.size == before.size and every i, rack in before {
    is_in_it = rack.place is :bath(its_bath) and its_bath == bath
    after[i] == Rack { ..rack, has_bath_failed: rack.has_bath_failed or is_in_it }
  }
}

// A trip from this bath keeps the time at which it first failed, and nothing else changes.
pub spec fn is_noted(after: Trip?, before: Trip?, bath: Int, now: Int) -> Bool {
  was = before else return after is none
  trip = after else return false
  if not (was.move.from is :bath(source) and source == bath) { return trip == was }
  trip.source_failed_at == (was.source_failed_at else now)
    and trip == Trip { ..was, source_failed_at: trip.source_failed_at }
}
