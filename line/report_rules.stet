// What a report has to say, in the spec's terms. These are only used in claims.

import ./rack { Move, Overstay, Rack }

// A rack that's in its bath until `time` has just this overstay.
pub spec fn is_exact(overstay: Overstay?, rack: Rack, time: Int) -> Bool {
  (:bath(bath), :step(step)) = (rack.place, rack.stage) else return overstay is none
  limits = rack.recipe.get(step) else return false
  excess = time - rack.since - limits.max_soak
  if excess <= 0 { return overstay is none }
  overstay is some(it)
    and it.rack == rack.id
    and it.bath == bath
    and it.step == step
    and it.length == excess
}

// The rack has come to harm, before or by a lift at this time.
pub spec fn is_harmed(rack: Rack, lifted_at: Int) -> Bool {
  if rack.is_off_recipe { return true }
  :step(step) = rack.stage else return false
  limits = rack.recipe.get(step) else return true
  rack.has_bath_failed or not limits.min_soak <= lifted_at - rack.since <= limits.max_soak
}

// The move has begun a new stay for the rack, which is timed from `now`. Any harm is remembered.
pub spec fn is_set_down(after: Rack, before: Rack, move: Move, lifted_at: Int, now: Int) -> Bool {
  after.id == before.id
    and after.recipe == before.recipe
    and after.place == move.to
    and after.stage == move.stage
    and after.since == now
    and (after.is_off_recipe or not is_harmed(before, lifted_at))
}
