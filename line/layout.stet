// The fixed facts of a line: where its baths are, and how long the robot takes between them.
//
// The functions that work out times are inline, so that a caller can prove that they never panic.

// A length of time in milliseconds. A time on the caller's clock is an Int, in the same unit.
pub type Millis = u32
pub type Millimeters = u32

// What a bath is filled with. The caller chooses the numbers, apart from `water`.
pub type Chemistry = u32

// Rinse water, where endangered racks are sent. Recipes may use it too.
export const water: Chemistry = 0

// Somewhere that the robot can stop. The entry and the exit hold any number of racks. A bath's
// number is its index in the layout.
pub type Place = entry | bath(Size) | exit

// `position` is measured along the rail. Baths of one chemistry can stand in for each other.
pub data Bath { chemistry: Chemistry, position: Millimeters }

// Speeds are in millimeters per second. `lift_time` includes any time to drip.
pub data Robot { empty_speed: u32, loaded_speed: u32, lift_time: Millis, lower_time: Millis }

pub data Layout {
  entry: Millimeters,
  exit: Millimeters,
  baths: List<Bath>,
  robot: Robot,
  // How long a rescued rack stays in water, at least, before it's unloaded. That includes one that
  // comes to harm on the way to its recipe's rinse. For a rack that was unharmed when it went into
  // that rinse, the step's `min_soak` is enough, even if it's shorter.
  //
  // If a rack can't be kept from overstaying outside water, another's rinse is cut short when that
  // gets it lifted more than this much sooner. The other rack is withdrawn, and leaves as rinsed.
  rescue_rinse: Millis,
}

pub type BadLayout = no_rinse_bath | bad_speed | water_with_life | too_many_lives

export table describe_bad_layout(reason: BadLayout) -> Str {
  :no_rinse_bath   => "the line needs a bath of water, to rescue racks in"
  :bad_speed       => "the loaded speed has to be above 0, and no higher than the empty speed"
  :water_with_life => "a bath of water can't have a life"
  :too_many_lives  => "there are more lives than baths"
}

pub fn Layout.validate(self) fails BadLayout {
  if not @baths.any(bath => bath.chemistry == water) { fail :no_rinse_bath }

  // The planner counts on empty travel being the quickest way to get anywhere.
  if not 0 < @robot.loaded_speed <= @robot.empty_speed { fail :bad_speed }
}

pub fn Layout.validate_lives(self, lives: [u32]) fails BadLayout {
  if lives.size > @baths.size { fail :too_many_lives }
  for bath, life in lives {
    if life > 0 and @baths[bath].chemistry == water { fail :water_with_life }
  }
}

// The place is on this line.
pub spec fn Layout.has(self, place: Place) -> Bool {
  if place is :bath(bath) { bath < @baths.size } else { true }
}

// Returns whether this place is a bath of water, working or not.
pub fn Layout.is_water(self, place: Place) -> Bool {
  place is :bath(bath) and @baths[bath].chemistry == water
}

// Returns how long the robot takes to get from one place to another with no rack.
pub inline fn Layout.travel_time(self, from: Place, to: Place) -> Int {
  claim is_time_between(self, from, to, @robot.empty_speed, result)

  time_to_cover(@distance(from, to), @robot.empty_speed)
}

// Returns how long a rack is out of the baths, from the start of its lift until it's set down.
pub inline fn Layout.carry_time(self, from: Place, to: Place) -> Int {
  claim is_time_between(
    self,
    from,
    to,
    @robot.loaded_speed,
    result - @robot.lift_time - @robot.lower_time,
  )

  time_to_cover(@distance(from, to), @robot.loaded_speed) + @robot.lift_time + @robot.lower_time
}

// This is the first whole millisecond by which the robot can have gone along the rail from one
// place to the other.
spec fn is_time_between(layout: Layout, from: Place, to: Place, speed: Int, time: Int) -> Bool {
  opaque
  gap = (mark_on_rail(layout, to) - mark_on_rail(layout, from)).abs()
  (time - 1) * speed < gap * 1000 <= time * speed
}

spec fn mark_on_rail(layout: Layout, place: Place) -> Int {
  if place is :bath(bath) { return layout.baths.get(bath)?.position else 0 }
  if place is :entry { layout.entry } else { layout.exit }
}

inline fn Layout.distance(self, from: Place, to: Place) -> Millimeters {
  (a, b) = (@position(from), @position(to))
  max(a, b) - min(a, b)
}

inline fn Layout.position(self, place: Place) -> Millimeters {
  match place {
    :entry => @entry
    :bath(bath) => @baths[bath].position
    :exit => @exit
  }
}

inline fn time_to_cover(distance: Millimeters, speed: u32) -> Int {
  // The robot is never given less time than it needs, nor a whole millisecond more.
  claim (result - 1) * speed < distance * 1000 <= result * speed

  (Int(distance) * 1000).ceil_div(speed)
}
