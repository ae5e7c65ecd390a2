# Notes

A rack is *harmed* once it has overstayed, been lifted early or been in a bath that failed.

## Rules that must always hold
1. A rack is admitted only with a complete plan that keeps it, and every rack already inside,
   within its soaking limits.
2. The robot is never asked for a move that it can't reach in time, counting its empty travel,
   however late the caller asks.
3. A bath holds one rack at a time, and is only handed over empty. No rack is sent to a bath that's
   known to have failed, or that's handed over and not yet refilled.
4. No fill takes more racks than its life, whatever fails or runs late.
5. Every overstay is reported, with its exact length. No rack is called completed unless each of its
   soaks was within its limits. One that was harmed before it went into water is never called rinsed
   after less than `rescue_rinse` there.
6. No rack is lost. After a fault or a late move there's still a plan for every rack inside. One
   that can't finish its recipe leaves by way of rinse water, if any works and isn't handed over,
   unless its move to the exit had already been issued.
7. While no bath fails and lateness is within the margin, as README.md adds it up, a rack that was
   given an extra soaks for at least its new minimum. If each step's limits are also at least twice
   the margin apart, no rack is harmed or loses its recipe, however long a change of chemistry
   takes.
8. Keeping the margin never costs a recipe, and neither that nor shortening an overstay puts a new
   overstay in the plan.
9. No rack is planned to be withdrawn by a move that would complete it, whatever the search limit.
10. The robot is never told to wait while it could take a harmed rack to its rescue without putting
    off another rack's move or costing margin. The pause between two moves counts as margin, so a
    rescue that's next in the plan still waits that long after a move that was on time.
11. An extra changes the limits of that one soak, and of no other. If nothing more is reported and
    moves are on time, no rack inside ends up worse for it: no recipe is lost, no overstay is added
    or longer, and no other rack's rescue is later.
12. A refused call changes nothing.

## Other rules

### The line
- A line needs a bath of water, and its robot can't be faster loaded than empty. Travel and carry
  times are rounded up to a millisecond.
- The entry and the exit hold any number of racks, and have no time limit.
- Baths of one chemistry stand in for each other. Two steps in a row may use the same bath.
- A soak lasts from when the rack is set down until its lift begins. Either limit is allowed.

### Admission
- Racks are admitted in the order of their arrival, but one that needs a failed bath lets others by,
  and keeps its place.
- A rack is admitted when the move that takes it from the entry is issued.
- An admission keeps the order and the baths of the planned moves. It may put them off, but never so
  far as to more than double the time that a rack was first planned to be inside.
- The robot sets off for a rack at the soonest time that the search finds a plan for. It never
  stands idle for one when a planned move is due.
- No rack is admitted while a plan has any rack to rescue or withdraw.

### Harmed racks
- A harmed rack goes no further with its recipe, even if its bath is repaired. Its stay there keeps
  its upper limit.
- A bath that fails in the very millisecond of a lift does the rack no harm, if that move was
  already under way. If the failure is reported before the move is issued, the rack is rescued.
- An issued move can't be called back. If a bath fails while a rack is on its way there, the rack is
  lowered into it, and then rescued.
- A withdrawal that's been issued stays one, however late its lift. So the rack leaves as rinsed,
  with every step done, even if the delay brings its last soak within its limits.
- A rescue's rinse has no upper limit. That also goes for a rack that's already harmed when it's set
  down for a rinse in its recipe, since that step's limits no longer apply.
- A rescued rack doesn't resume its recipe. It's rinsed and unloaded, with a count of the steps that
  it finished, and the caller may send it in again with the rest.
- A rack that goes into its recipe's rinse unharmed, and then leaves the recipe, is unloaded from
  there. If that step's minimum is less than `rescue_rinse`, it's enough to be reported as rinsed.
- A rack is never moved from working water to other water outside its recipe, since that would only
  hide an overstay.
- With no working rinse bath in use, an endangered rack is unloaded, and reported as unrinsed. It
  doesn't wait for the refill of water that's handed over.

### New plans
- A new plan is made at the first call of `next` when the robot is free. It puts avoiding overstays
  ahead of completing recipes, and then favors the racks with the most steps done. One rack may be
  given up to complete several that have fewer steps done.
- If the old plan's moves can still be made, a new plan only costs a rack its recipe, or lengthens
  an overstay outside water, for a gain. It has to complete more racks, avoid an overstay, or take
  more than `rescue_rinse` off those overstays in all. That's judged before margins are added.
- No rack is put into a soak that it's planned to overstay.
- A rack whose later step has no working bath goes on as far as it can, and is only rescued if the
  bath is still out by then.
- To prevent an overstay, another rack's soak may be cut short. So may the soak of a rack that won't
  be completed anyway, for one that can be. A rinse is never cut so short that the rack would be
  reported as unrinsed.
- For the others' margin, a rack that can't be kept from overstaying may be left until
  `rescue_rinse` after the robot could first have reached it, or for one margin more for each move
  that was already ahead of it. If the whole margin needs more than that, the plan keeps less. That
  time is counted once, from the first plan in which the rack was harmed or was going to overstay.
- Each rescue of a rack that's harmed, or is going to overstay, is as soon as it can be without
  putting off another rack's move or costing margin. The others may change their order and their
  baths for it, and the rescued rack may be unloaded later.

### Cutting a rinse to shorten an overstay
- Each rinse that's cut has to gain more than `rescue_rinse` by itself. The gain is measured before
  margins are added, and without making another overstay outside water longer. None is cut for a
  rack that overstays in water, even water that has failed.
- If several rinses would do about as well, the one that's cut is of a rack that can't be completed
  anyway, or else of the one with the fewest steps done. It may be a rinse that's still to come, or
  one in which a rack is waiting for its next bath.
- A rack that had been given up for the one whose rinse is cut gets its recipe back in that plan,
  unless that would make the overstay more than `rescue_rinse` longer, or undo the cut's gain.

### Changes of chemistry
- A rack counts against a fill when it's first set down there, even in a rescue or a failed bath.
  One that's sent in again counts again. Baths with no life are counted too.
- An asked time has to be from 0 to `max_time`. It's kept as it was given, even if it had passed.
  Asking again replaces it.
- When the robot is free, `next` first makes any new plan. A handover then comes ahead of any move
  or wait, lowest bath first. That may be a failed one.
- An asked time ends a wait even if its bath was handed over sooner, because its life was used.
- A refill clears the count and the request, and brings a new plan.
- If there are too few places left in the fills for the racks inside, they go to racks that can be
  completed, and first to those with the most steps done.
- An admission counts the racks that are planned into a fill. It puts off no lift beyond its bath's
  asked time, and a lift that's already planned for later than that isn't put off at all.
- A rack has to wait for a refill once the fills that it needs are used, booked for other racks or
  handed over, or once it couldn't meet the asked times on an empty line, with the margin, and with
  the robot setting off from where it is. That's judged at each call of `next`, and no wait is cut
  short for it.

### Extras
- The new minimum also counts for whether the rack is reported as rinsed.
- The first reason to refuse that applies is the one that's given. Their order is a bad time, a
  negative extra, a move under way, a rack that isn't in a bath on a step of its recipe, too large a
  limit, a harmed rack, and no plan. An extra of 0 isn't refused for the last two.
- A rescue that's planned for a rack that's still unharmed can't be held up either, unless it's the
  extended rack's own.
- If a new plan is due, the extra is measured against the one that `next` would make then.
- While the caller is late by no more than the margin, an extra needs the whole margin from then on.
  So one may be refused while another rack's move is overdue, and given after that move.
- The planned moves keep their order and their baths if that will do. The doubling of a rack's time
  inside doesn't limit how far they're put off.
