# Notes

## Open questions
- How much longer may an overstay that can't be prevented become, so that the others keep their
  margin? Today another order of moves may leave that rack until `rescue_rinse` after the robot could
  first reach it, or for one margin more for each move that was already ahead of it. If the whole
  margin needs more than that, the plan keeps less. With no bound, it could be half an hour in acid.
- Should several rinses be cut for an overstay, if none gains more than `rescue_rinse` by itself but
  together they do? Today they aren't, since each would cost a recipe.
- Should a rinse be cut for a rack that overstays in water that has failed? Today it isn't, since
  that rack is still in water.

## Rules that must always hold
1. A rack is admitted only with a complete plan that keeps it, and every rack already inside,
   within its soaking limits.
2. The robot is never asked for a move that it can't reach in time, counting its empty travel,
   however late the caller asks.
3. A bath holds one rack at a time, and no rack is sent to a bath that's known to have failed.
4. Every overstay is reported, with its exact length.
5. After a fault or a late move there's still a plan for every rack inside, and one that can't
   finish its recipe leaves by way of rinse water, if any works, unless its move to the exit had
   already been issued.
6. No rack is lost, and none is called completed unless each of its soaks was within its limits.
7. Lateness within the margin never harms a rack, whether it's the robot's or the caller's, if no
   bath fails and each step's limits are at least twice the margin apart. README.md says how it adds
   up.
8. A rack that was harmed before it went into water is never reported as rinsed after less than
   `rescue_rinse` there. Harmed means that it overstayed, was lifted early or was in a bath that
   failed.
9. Keeping the margin never costs a recipe, and neither that nor shortening an overstay puts a new
   overstay in the plan.

## Other rules
- A soak lasts from when the rack is set down until its lift begins. Either limit is allowed.
- The entry and the exit hold any number of racks, and have no time limit.
- Baths of one chemistry stand in for each other. Two steps in a row may use the same bath.
- Racks are admitted in the order of their arrival, but one that needs a failed bath lets others by.
- A rack is admitted when the move that takes it from the entry is issued.
- An admission keeps the order and the baths of the planned moves. It may put them off, but never so
  far as to more than double the time that a rack was first planned to be inside.
- The robot sets off for a rack at the soonest time that the search finds a plan for. It never stands
  idle for one when a planned move is due.
- No rack is admitted while a plan has any rack to rescue or withdraw.
- Replanning happens at the first call of `next` when the robot is free. It puts avoiding overstays
  ahead of completing recipes, and then favors the racks with the most steps done.
- One rack may be given up to complete several that have fewer steps done. A choice between two
  isn't reopened just because the one that lost has since done more steps.
- A new plan keeps the whole margin if any order of moves can, or else half, a quarter and so on. A
  rack in a failed bath may wait longer for this, within its upper limit.
- If an overstay outside water can't be prevented, another rack's rinse is cut short if that gets
  the first rack lifted more than `rescue_rinse` sooner. The gain is measured before margins are
  added, and without making another such overstay longer. No soak outside water is cut short for it.
- If several rinses would do about as well, the one that's cut is of a rack that can't be completed
  anyway, or else of the one with the fewest steps done. It may be a rinse that's still to come, or
  one in which a rack is waiting for its next bath.
- A rack that had been given up for the one whose rinse is cut gets its recipe back in that plan,
  unless that would make the overstay more than `rescue_rinse` longer, or undo the cut's gain.
- No rack is put into a soak that it's planned to overstay.
- A harmed rack goes no further with its recipe, even if its bath is repaired. Its stay there keeps
  its upper limit.
- A rack that's already harmed when it's set down in water is on a rescue's rinse, even if the move
  was issued for a step of its recipe. That step's limits don't apply.
- A bath that fails in the very millisecond of a lift does the rack no harm, if that move was already
  under way. If the failure is reported before the move is issued, the rack is rescued.
- A rack whose later step has no working bath goes on as far as it can, and is only rescued if the
  bath is still out by then.
- To prevent an overstay, another rack's soak may be cut short. So may the soak of a rack that won't
  be completed anyway, for one that can be. A rinse is never cut so short that the rack would
  be reported as unrinsed. A rescue's own rinse has no upper limit.
- A rack that goes into its recipe's rinse unharmed, and then leaves the recipe, is unloaded from
  there. If that step's minimum is less than `rescue_rinse`, it's enough to be reported as rinsed.
- A rack is never moved from working water to other water outside its recipe, since that would only
  hide an overstay.
- A rescued rack doesn't resume its recipe. It's rinsed and unloaded, with a count of the steps that
  it finished, and the caller may send it in again with the rest.
- An issued move can't be called back. If a bath fails while a rack is on its way there, the rack is
  lowered into it, and then rescued.
- With no working rinse bath, an endangered rack is unloaded, and reported as unrinsed.
- A line needs a bath of water, and its robot can't be faster loaded than empty.
