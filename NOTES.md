# Notes

## Open questions
- Does the pause between two moves count as a wait, for rule 17? Today it counts as margin, so a
  rescue that's next in the plan still waits that long after a move that was on time. The ticket's
  figures include that pause. Without it, such a rescue would be one margin sooner.
- Should a rack be completed if its withdrawal was issued for a time that cut its last soak short,
  but the lift was so late that the soak was within its limits? Today it leaves as rinsed, with every
  step done, since rule 16 is about planned moves.

## Rules that must always hold
1. A rack is admitted only with a complete plan that keeps it, and every rack already inside,
   within its soaking limits.
2. The robot is never asked for a move that it can't reach in time, counting its empty travel,
   however late the caller asks.
3. A bath holds one rack at a time, and no rack is sent to a bath that's known to have failed.
4. Every overstay is reported, with its exact length.
5. After a fault or a late move there's still a plan for every rack inside, and one that can't
   finish its recipe leaves by way of rinse water, if any works and isn't handed over, unless its
   move to the exit had already been issued.
6. No rack is lost, and none is called completed unless each of its soaks was within its limits.
7. Lateness within the margin never harms a rack, whether it's the robot's or the caller's, if no
   bath fails and each step's limits are at least twice the margin apart. README.md says how it adds
   up.
8. A rack that was harmed before it went into water is never reported as rinsed after less than
   `rescue_rinse` there. Harmed means that it overstayed, was lifted early or was in a bath that
   failed.
9. Keeping the margin never costs a recipe, and neither that nor shortening an overstay puts a new
   overstay in the plan.
10. No fill takes more racks than its life, whatever fails or runs late.
11. A bath is only handed over empty, and no rack is sent there until it's refilled.
12. If no bath fails and lateness is within the margin, on the terms of rule 7, changes of chemistry
    cost no rack its recipe, however long they take.
13. An extra changes the limits of that one soak, and of no other.
14. If no bath fails and lateness is within the margin, a rack that was given an extra soaks for at
    least its new minimum.
15. A refused call changes nothing.
16. No rack is planned to be withdrawn by a move that would complete it, whatever the search limit.
17. The robot is never told to wait while it could take a harmed rack to its rescue without putting
    off another rack's move or costing margin.
18. If nothing more is reported and moves are on time, no rack inside ends up worse for an extra than
    it would have without it: no recipe is lost, no overstay is added or longer, and no other
    rack's rescue is later.

## Other rules
- A soak lasts from when the rack is set down until its lift begins. Either limit is allowed.
- The entry and the exit hold any number of racks, and have no time limit.
- Baths of one chemistry stand in for each other. Two steps in a row may use the same bath.
- Racks are admitted in the order of their arrival, but one that needs a failed bath or has to wait
  for a refill lets others by, and keeps its place.
- A rack is admitted when the move that takes it from the entry is issued.
- An admission keeps the order and the baths of the planned moves. It may put them off, but never so
  far as to more than double the time that a rack was first planned to be inside.
- The robot sets off for a rack at the soonest time that the search finds a plan for. It never stands
  idle for one when a planned move is due.
- No rack is admitted while a plan has any rack to rescue or withdraw.
- Replanning happens at the first call of `next` when the robot is free. It puts avoiding overstays
  ahead of completing recipes, and then favors the racks with the most steps done.
- One rack may be given up to complete several that have fewer steps done. A choice between two
  isn't reopened just because the one that lost has since done more steps.
- If the old plan's moves can still be made, a new plan only costs a rack its recipe, or lengthens
  an overstay outside water, for a gain. It has to complete more racks, avoid an overstay, or take
  more than `rescue_rinse` off those overstays in all. That's judged before margins are added.
- A new plan keeps the whole margin if any order of moves can, or else half, a quarter and so on. A
  rack in a failed bath may wait longer for this, within its upper limit.
- For the others' margin, a rack that can't be kept from overstaying may be left until
  `rescue_rinse` after the robot could first have reached it, or for one margin more for each move
  that was already ahead of it. If the whole margin needs more than that, the plan keeps less. That
  time is counted once, from the first plan in which the rack was harmed or was going to overstay.
- Each rescue of a rack that's harmed, or is going to overstay, is as soon as it can be without
  putting off another rack's move or costing margin. The others may change their order and their
  baths for it, and the rescued rack may be unloaded later.
- If an overstay outside water can't be prevented, another rack's rinse is cut short if that gets
  the first rack lifted more than `rescue_rinse` sooner. The gain is measured before margins are
  added, and without making another such overstay longer. No soak outside water is cut short for it.
- Each rinse that's cut has to gain that much by itself. None is cut for a rack that overstays in
  water, even water that has failed.
- If several rinses would do about as well, the one that's cut is of a rack that can't be completed
  anyway, or else of the one with the fewest steps done. It may be a rinse that's still to come, or
  one in which a rack is waiting for its next bath.
- A rack that had been given up for the one whose rinse is cut gets its recipe back in that plan,
  unless that would make the overstay more than `rescue_rinse` longer, or undo the cut's gain.
- No rack is put into a soak that it's planned to overstay.
- A harmed rack goes no further with its recipe, even if its bath is repaired. Its stay there keeps
  its upper limit.
- A rack that's already harmed when it's set down in water is on a rescue's rinse, even if the move
  was issued for a step of its recipe. That step's limits don't apply.
- A bath that fails in the very millisecond of a lift does the rack no harm, if that move was already
  under way. If the failure is reported before the move is issued, the rack is rescued.
- A rack whose later step has no working bath goes on as far as it can, and is only rescued if the
  bath is still out by then.
- To prevent an overstay, another rack's soak may be cut short. So may the soak of a rack that won't
  be completed anyway, for one that can be. A rinse is never cut so short that the rack would
  be reported as unrinsed. A rescue's own rinse has no upper limit.
- A rack that goes into its recipe's rinse unharmed, and then leaves the recipe, is unloaded from
  there. If that step's minimum is less than `rescue_rinse`, it's enough to be reported as rinsed.
- A rack is never moved from working water to other water outside its recipe, since that would only
  hide an overstay.
- A rescued rack doesn't resume its recipe. It's rinsed and unloaded, with a count of the steps that
  it finished, and the caller may send it in again with the rest.
- An issued move can't be called back. If a bath fails while a rack is on its way there, the rack is
  lowered into it, and then rescued.
- With no working rinse bath in use, an endangered rack is unloaded, and reported as unrinsed. It
  doesn't wait for the refill of water that's handed over.
- A line needs a bath of water, and its robot can't be faster loaded than empty.

### Changing a bath's chemistry
- A rack counts against a fill when it's first set down there, even in a rescue or a failed bath. One
  that's sent in again counts again. Baths with no life are counted too. Water can't have a life.
- A bath is due once its life is used, or from its asked time. Asking again replaces that time.
  Asking and cancelling don't alter the planned moves.
- An asked time has to be from 0 to `max_time`. It's kept as it was given, even if it had passed.
- When the robot is free, `next` first makes any new plan. Then it hands over a bath that's due,
  empty and not in the plan, ahead of any move or wait, lowest number first. That may be a failed one.
- No wait passes an asked time that lies ahead, and `next` isn't idle until then. That holds even for
  a bath that was handed over sooner, because its life was used.
- A refill clears the count and the request, and brings a new plan. It isn't a repair, and a repair
  isn't a refill.
- A new plan may use a due bath that hasn't been handed over, whatever its asked time, but not beyond
  its life. A step with no fill left for it is like one with no working bath.
- If there are too few places left in the fills for the racks inside, they go to racks that can be
  completed, and first to those with the most steps done. The others go on as far as they can.
- An admission never counts on a refill, and counts the racks that are planned into a fill. It plans
  no new soak whose lift is after the bath's asked time, and puts off no lift there beyond that time.
  A lift that's already planned for later isn't put off at all.
- A rack has to wait for a refill once the fills that it needs are used, promised or handed over, or
  once it couldn't meet the asked times on an empty line, with the margin, and with the robot setting
  off from where it is. That's judged at each call of `next`, and no wait is cut short for it.
- The last working water in use is only handed over when no rack is inside. While some water works
  but all of that is due or handed over, no rack is admitted.

### Leaving a rack in longer
- An extra is added to both limits of the soak that the rack is in, which is still timed from its
  set-down. Extras add up. The new minimum also counts for whether the rack is reported as rinsed.
- It's refused for a bad time, a negative extra, a move under way, a rack that isn't in a bath on a
  step of its recipe, or an upper limit beyond 4294967295, in that order. An extra of 0 is refused
  for just those, and otherwise only moves the clock.
- Any other is also refused for a rack that's harmed, or already past its upper limit, since it would
  wipe out an overstay that has happened.
- It's only given with a plan that lifts the rack within its new limits, and is no worse than the
  plan without it, by rule 18, even if some rack would gain. As much margin is kept, too. A rescue
  that's planned for a rack that's still unharmed counts, apart from the extended rack's own.
- If the plan has been upset, the extra is measured against the one that `next` would make then.
- While the caller is late by no more than the margin, an extra needs the whole margin from then on.
  So one may be refused while another rack's move is overdue, and given after that move.
- A rack that was going to overstay may be saved by an extra, even at the cost of margin. A rack
  that had been given up gets its recipe back if the extra makes room for it at no cost.
- The planned moves keep their order and their baths, and are put off, if that will do. Otherwise
  they're planned again. Neither an asked time nor the doubling of a rack's time inside limits that.
- A soak that's been given an extra is never cut short, even to prevent an overstay, until a working
  bath fails or a move is late beyond the margin. From then on it may be, like any other. So a rack
  whose limits are less than twice the margin apart may overstay until a longer rinse ends.
