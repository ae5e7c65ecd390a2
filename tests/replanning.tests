// The plans that follow a fault or a long delay, with the robot and the policy of the README's
// example.

import ../line/layout { Chemistry, water }
import ../line/line { Outcome }
import ../line/rack { Move, Step }
import ../line/samples { acid, step }
import ./caller { Caller }

// The limits are in seconds.
fn soak(chemistry: Chemistry, min_soak: u32, max_soak: u32) -> Step {
  step(chemistry, 1000 * min_soak, 1000 * max_soak)
}

// The lift that's issued for one time begins at another, and its rack is down at a third.
fn Caller.jam(edit self, issued_for: Int, lift_at: Int, down_at: Int) {
  move = @run_until_lift(issued_for)
  @make(Move { ..move, lift_at, down_at })
}

// Returns the outcome of each rack that has left, in the order of their numbers.
fn Caller.outcomes(self) -> List<Outcome> { @left.sorted_by(it => it.1).map(it => it.2) }

test "a rack that has done its whole recipe is completed, even with no search" {
  recipes: List<List<Step>> = [
    [soak(water, 170, 470)],
    [soak(acid, 90, 390), soak(water, 70, 75)],
    [soak(acid, 80, 85), soak(water, 120, 125)],
  ]

  var caller = Caller.new([acid, water, water, water, water], recipes, search_limit: 0)
  caller.jam(120_000, 180_000, 188_000)
  caller.finish()
  expect caller.outcomes() == [:completed, :completed, :completed]
}
