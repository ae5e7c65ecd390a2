// Tries everything that the robot may do on the model of the plant, a millisecond at a time. It
// shares nothing with the planner, and is only quick enough for very small lines.

import ../line/layout { Chemistry, Place, water }
import ../line/line { Report }
import ../line/rack { Move, Stage }
import ./plant { Load, Plant }

// What a schedule has to achieve, besides emptying the baths.
pub data Demand {
  // The racks that mustn't overstay, and those that have to be completed.
  protected: Set<Int>,
  completed: Set<Int>,
  // The racks that mustn't be rescued, though they may be withdrawn from a rinse.
  undisturbed: Set<Int> = Set(),
  // How many steps some racks have to finish, at least.
  steps_done: Map<Int, Size> = Map(),
  // Moves that have to keep their order and their baths.
  kept: List<Move> = [],
  // Moves that may not be put off, though their order and their baths may change.
  due: List<Move> = [],
  // The latest times at which some racks may be lifted from where they are, and for the exit.
  lift_by: Map<Int, Int> = Map(),
  exit_by: Map<Int, Int> = Map(),
  // Whether a lift may only be after its bath's asked time if it's a kept one that isn't put off.
  keeps_asked_times: Bool = false,
}

// All that matters from here on: the robot's place, the time if there are times to keep to, and
// each rack's id, place, step, time in that place, and whether it's spoiled or in a bad bath. For
// each bath with a life, there's its count, and whether that includes each rack.
type Position = (Place, Int, List<LoadPosition>, List<Int>)
type LoadPosition = (Int, Place, Size?, Int, Bool, Bool, List<Bool>)

// Returns moves that meet the demand, if there are any. Racks at the entry are left there.
pub fn find_schedule(plant: Plant, demand: Demand) -> List<Move>? {
  var inside = copy plant, seen = Set<Position>()
  inside.loads.retain((_, load) => load.place is not :entry)
  explore(inside, demand, demand.kept, edit seen)
}

// Returns the soonest time at which the robot could set off to admit a rack, and then meet the
// demand. It looks no further than `last_chance`.
pub fn soonest_admission(plant: Plant, rack: Int, demand: Demand, last_chance: Int) -> Int? {
  for now in plant.now..=last_chance {
    waited = Plant { ..plant, now }
    for move in options(waited, rack) {
      var after = copy waited
      _ = after.make(move)
      if move.stage is :step(_) and find_schedule(after, demand) is not none { return now }
    }
  }

  none
}

fn explore(
  take plant: Plant,
  demand: Demand,
  kept: [Move],
  edit seen: Set<Position>,
) -> List<Move>? {
  if plant.loads.is_empty() { return List<Move>() }

  while not has_missed(plant, demand) and seen.add(position(plant, demand)) {
    for rack, _ in plant.loads {
      for move in options(plant, rack) {
        is_kept = kept.any(other => other.rack == rack)
        if is_kept and (kept[0].rack, kept[0].to) != (rack, move.to) { continue }

        is_new_time = not is_kept or move.lift_at > kept[0].lift_at
        if demand.keeps_asked_times and is_new_time and plant.is_past_asked_time(move) { continue }

        var after = copy plant
        if not meets(demand, move, after.make(move)) { continue }

        // No rack is put into a soak that it's known to overstay.
        var rest = copy demand
        if rest.due.find_where(other => other.rack == rack) is some(index) {
          due = rest.due.remove(index)
          if move.stage != due.stage or move.lift_at > due.lift_at { continue }
        }

        _ = rest.lift_by.swap_remove(rack)
        if move.stage is :step(_) { rest.protected.add(rack) }
        left = if is_kept { kept[1..] } else { kept }
        if explore(after, rest, left, edit seen) is some(moves) { return [move] + moves }
      }
    }

    plant.now += 1
  }

  none
}

fn meets(demand: Demand, move: Move, report: Report) -> Bool {
  not (report.overstay is not none and demand.protected.has(move.rack))
    and not (report.departure is some(it)
      and it.steps_done < (demand.steps_done.get(it.rack) else 0))
    and not (move.stage is :rescue | :withdrawn and demand.completed.has(move.rack))
    and not (move.stage is :rescue and demand.undisturbed.has(move.rack))
    and not (demand.lift_by.get(move.rack) is some(latest) and move.lift_at > latest)
    and not (demand.exit_by.get(move.rack) is some(time) and move.lift_at > time)
}

fn has_missed(plant: Plant, demand: Demand) -> Bool {
  if demand.due.any(move => plant.now > move.lift_at) { return true }
  demand.lift_by.any((_, latest) => plant.now > latest) or plant.loads.any((rack, load) => {
    demand.protected.has(rack)
      and load.step is some(step)
      and plant.now - load.since > load.recipe[step].max_soak
  })
}

fn position(plant: Plant, demand: Demand) -> Position {
  var limited = List<Size>()
  for bath, life in plant.lives {
    if life > 0 { limited.push(bath) }
  }

  loads: List<LoadPosition> = plant.loads.map((rack, load) => {
    // Past this, it makes no difference how long the rack has been there.
    longest = load.step.map(step => load.recipe[step].max_soak + 1) else plant.layout.rescue_rinse
    age = min(plant.now - load.since, longest)
    fills = limited.map(bath => load.fills.has(bath))
    (rack, load.place, load.step, age, load.is_spoiled, load.is_in_bad_bath, fills)
  })

  has_times =
    demand.keeps_asked_times or demand.exit_by.size + demand.lift_by.size + demand.due.size > 0
  now = if has_times { plant.now } else { 0 }
  (plant.robot, now, loads.sorted_by(load => load.0), limited.map(bath => plant.count(bath)))
}

// Returns each move of this rack that the robot could set off for now.
fn options(plant: Plant, rack: Int) -> List<Move> {
  load = plant.loads[rack]
  lift_at = plant.now + plant.travel(load.place)
  soak = lift_at - load.since
  ways = onward(plant, rack, soak) + diversions(plant, rack, soak)
  ways.map(((to, stage)) => {
    down_at = lift_at + plant.carry(load.place, to)
    Move { rack, from: load.place, to, stage, lift_at, down_at }
  })
}

fn onward(plant: Plant, rack: Int, soak: Int) -> List<(Place, Stage)> {
  load = plant.loads[rack]
  if load.is_spoiled or load.is_in_bad_bath { return [] }

  var next = 0
  if load.step is some(step) {
    if not load.recipe[step].min_soak <= soak <= load.recipe[step].max_soak { return [] }
    next = step + 1
  }

  step = load.recipe.get(next) else return [(:exit, :done)]
  free_baths(plant, rack, step.chemistry).map(to => (to, Stage.step(next)))
}

// A rack that's in working water only leaves its recipe for the exit, once it's rinsed.
fn diversions(plant: Plant, rack: Int, soak: Int) -> List<(Place, Stage)> {
  load = plant.loads[rack]
  if plant.is_in_water(load) {
    var rinse = plant.layout.rescue_rinse
    if load.step is some(step) { rinse = min(rinse, load.recipe[step].min_soak) }
    return if soak >= rinse { [(:exit, :withdrawn)] } else { [] }
  }

  if not plant.has_working(water) { return [(:exit, :withdrawn)] }
  free_baths(plant, rack, water).map(to => (to, Stage.rescue))
}

fn free_baths(plant: Plant, rack: Int, chemistry: Chemistry) -> List<Place> {
  var places = List<Place>()
  for bath in plant.baths_in_use(chemistry) {
    is_free = plant.loads.all((id, load) => id == rack or load.place != :bath(bath))
    if is_free and plant.can_take(bath, rack) { places.push(:bath(bath)) }
  }

  places
}
