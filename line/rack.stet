// A rack, its recipe, and the verdict on each of its soaks.

import ./layout { Chemistry, Millis, Place }

pub type RackId = Int

// One soak of a recipe. It lasts from when the rack is set down until its lift begins, and both
// limits are allowed.
pub data Step { chemistry: Chemistry, min_soak: Millis, max_soak: Millis }

// How far a rack has got. `step` holds an index into its recipe, and `rescue` is a stay in water
// that's not in the recipe. A rack ends at the exit, either `done` or `withdrawn` part way.
pub type Stage = waiting | step(Size) | rescue | done | withdrawn

// The robot travels empty to `from`, begins to lift the rack at `lift_at`, and has set it down at
// `to` by `down_at`. The rack is then at `stage`.
pub data Move { rack: RackId, from: Place, to: Place, stage: Stage, lift_at: Int, down_at: Int }

pub fn Move.is_diversion(self) -> Bool { @stage is :rescue | :withdrawn }

// A rack stayed in a bath for `length` milliseconds more than that step of its recipe allows.
pub data Overstay { rack: RackId, bath: Size, step: Size, length: Int }

pub data Rack {
  id: RackId,
  recipe: List<Step>,
  place: Place = :entry,
  stage: Stage = :waiting,
  // When it was set down at its place.
  since: Int,
  // No later admission may put off its lift for the exit beyond this time.
  due: Int = 0,
  // How many steps it finished before anything went wrong.
  steps_done: Size = 0,
  // True once it has broken a limit or been diverted, so that it can't complete its recipe.
  is_off_recipe: Bool = false,
  // Whether its bath has been out of order at any time during this stay.
  has_bath_failed: Bool = false,
}

// Returns whether nothing has yet happened that stops the rack from completing its recipe.
pub fn Rack.is_intact(self) -> Bool { not @is_off_recipe and not @has_bath_failed }

// Returns the stage that the recipe has after this one, if this one is in the recipe.
pub fn Rack.stage_after(self, stage: Stage) -> Stage? {
  next = match stage {
    :waiting => 0
    :step(step) => step + 1
    :rescue | :done | :withdrawn => return none
  }

  if next < @recipe.size { :step(next) } else { :done }
}

// Returns whether a soak between these times, at this stage, is the last that the recipe needs.
pub fn Rack.is_finished_by(self, stage: Stage, since: Int, lift_at: Int) -> Bool {
  :step(step) = stage else return false
  @is_intact()
    and step == @recipe.size - 1
    and @recipe[step].min_soak <= i128(lift_at) - since <= @recipe[step].max_soak
}

// Returns the latest time at which the rack may be lifted, if its stay has a limit.
pub fn Rack.deadline(self) -> Int? {
  :step(step) = @stage else return none
  @since + @recipe[step].max_soak
}

// Returns the overstay that the rack has if it stays until `time`.
pub fn Rack.overstay_at(self, time: Int) -> Overstay? {
  (:bath(bath), :step(step)) = (@place, @stage) else return none
  length = time - try @deadline()
  if length > 0 { Overstay { rack: @id, bath, step, length } } else { none }
}

// Returns where the rack's next move is in a plan.
pub fn Rack.next_move_in(self, moves: [Move]) -> Size {
  moves.find_where(move => move.rack == @id) else panic("each rack has a plan")
}

// Returns when a plan next lifts the rack.
pub fn Rack.next_lift_in(self, moves: [Move]) -> Int { moves[@next_move_in(moves)].lift_at }

// Returns when a plan lifts the rack for a rescue, if it does.
pub fn Rack.rescue_in(self, moves: [Move]) -> Int? {
  moves.first_where(move => move.rack == @id and move.stage is :rescue)?.lift_at
}

pub fn Rack.is_completed_by(self, moves: [Move]) -> Bool {
  moves.any(move => move.rack == @id and move.stage is :done)
}

// Adds to both limits of the soak that the rack is in.
pub fn Rack.extend_soak(edit self, extra: Millis) {
  :step(step) = @stage else panic("the rack is on a step")
  @recipe[step].min_soak += extra
  @recipe[step].max_soak += extra
}

// Records a finished move, with the times at which it really happened.
pub fn Rack.record(edit self, move: Move, lifted_at: Int, down_at: Int) {
  if @stage is :step(step) and not @is_off_recipe {
    limits = @recipe[step]
    if limits.min_soak <= lifted_at - @since <= limits.max_soak and not @has_bath_failed {
      @steps_done += 1
    } else {
      @is_off_recipe = true
    }
  }

  if move.stage is :rescue | :withdrawn { @is_off_recipe = true }
  (@place, @stage, @since, @has_bath_failed) = (move.to, move.stage, down_at, false)
}
