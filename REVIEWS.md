# Reviews

Bugs 1 to 3 below have since been fixed, and so has the overstay that grew with each new plan.

## 2027-01-09, of 18795e5

Two bugs were found. Both were only seen after a bath had failed or a move was late beyond the margin.

### What was tried
A C++ caller with its own model of the plant drove the released library.
- About 220,000 random shifts on 2 to 20 baths, with extras, lives, changes and lateness within the
  margin. No extra was cut short, and no rack was harmed where the limits were wide enough.
- About 38,000 in which carries ended up to 300 ms early. No rack was harmed.
- About 870,000 with failures and long delays. No move was impossible, no report was wrong, no rack
  was stuck and nothing aborted. Many were forked at an extra, or at a report of no news, and both
  halves were run to the end. That found the bugs, which are rare.
- The end of the clock, the largest extra and one more, 100,000 extras of 1 ms, recipes of 1,000
  steps, and 80 baths with 48 racks inside. All were right, and the slowest call took 10 ms.

The cases below use the robot, `rescue_rinse` and policy of the README's example. Baths are listed
from number 0. They stand 500 mm apart, with the entry at 0 and the exit 500 mm past the last. A, B
and C are chemistries other than water. Limits are in seconds, and other times in ms. Racks 1, 2 and
3 arrive at 0, in that order. The caller asks at once after each report and wait, and moves are on
time, unless a case says otherwise. Both bugs are the same with a `search_limit` of 4,000,000,000.

### Bug 1: an extra that's given can cost another rack its recipe, lengthen its overstay or hold up its rescue
README.md says that an extra "may not cost any rack its recipe, cause or lengthen an overstay, hold
up a rescue or use up the margin", and NOTES.md says the same. So in each case, the extra should be
refused, or else the other rack should do no worse than without it. Each extra is given, and
`planned_moves` then shows no cost, but the moves that `next` goes on to issue are different.

**A recipe is lost.** The baths are A, A, A, water. Rack 1 needs A 100–120. Rack 2 needs water
100–400. Rack 3 needs A 120–125, then water 30–330. Bath 0 fails at 60000. At 80000, give rack 3 an
extra of 60000.
- Without the extra, rack 2 is completed. Rack 1 overstays by 73500.
- With it, rack 2 is lifted at 81000, and leaves as rinsed with 0 steps done. Rack 1 doesn't overstay.

**An overstay in acid grows.** The baths are A, A, water, water. Rack 1 needs water 40–60. Rack 2
needs A 60–65, then water 90–150. Rack 3 needs A 10–30, then water 200–500. Bath 2 fails at 40000. At
60000, give rack 2 an extra of 60000.
- Without the extra, rack 3 overstays in A by 132000. Rack 1 overstays in the failed water.
- With it, `planned_moves` has rack 3 lifted at 60000, but it's lifted at 252000, and overstays by
  193000. Rack 1 doesn't overstay.

**A rescue is held up.** The baths are water, A, B. Rack 1 needs B 220–225. Rack 2 needs water
180–200. Rack 3 needs A 240–250, then water 20–320. Bath 2 fails at 40000. Ask what's next, and then,
still at 40000, give rack 3 an extra of 120000.
- Without the extra, rack 1 is lifted from the failed bath at 91000. Rack 2 is withdrawn.
- With it, rack 1 is left there until 211000. Rack 2 is completed.

In each of these a different rack gains, and NOTES.md does let an extra give a recipe back. If such
trades are wanted, it's the promise that has to change. But they can also gain nothing: see bug 2.

### Bug 2: a move that's 1 ms late reverses which rack is given up, and lengthens an overstay in acid
The baths are water, A, A, water, B. Rack 1 needs A 120–125, then water 240–540. Rack 2 needs B
100–110. Rack 3 needs A 70–75, then water 180–480. Bath 4 fails at 100000, when no rack has a step
done. The new plan completes rack 1, and cuts rack 3's rinse to get rack 2 out. Rack 3 is then lifted
from A at 113500, to be down at 121500. Report it down at 121501.
- Right: rack 1 is completed, rack 3 leaves as rinsed, and rack 2 overstays by about 52000, as when
  that move is on time. NOTES.md says that a choice between two racks "isn't reopened just because
  the one that lost has since done more steps".
- Seen: rack 1 leaves as rinsed, rack 3 is completed, and rack 2 overstays by 70500.

With the move on time, reporting at 121500 that bath 0 is repaired, though it never failed, does the
same. That report changes nothing at 110000, before rack 3's step is done. An extra of 1000 for rack
1 at 121500 is given, costs rack 1 its own recipe, and takes rack 2's overstay to 71500.

### For the owner to decide
README.md or NOTES.md allows each of these, but they could hurt.
- **An extra can leave another rack in acid for as long as the extra lasts.** This is the third open
  question in NOTES.md. The baths are A, water. Rack 1 needs water 300–600, and rack 2 needs A 45–45.
  At 30000, give rack 1 an hour more, and then ask 1 ms after the next wait ends. Rack 2 overstays by
  64 minutes, against 16 s without the extra.
- **A lift that's 1 ms early can spoil a rack.** The margin doesn't cover early moves, and a lift is
  often planned for the very millisecond of the minimum. The baths are A, water. Rack 1 needs A 45–50,
  and rack 2 needs water 600–900. Rack 1's lift is issued for 53000. Begun at 52999, it leaves unrinsed.
- **Any new plan can lengthen an overstay again to gain margin,** since the `rescue_rinse` that's
  allowed for that runs from each new plan. The baths are A, B, water. Rack 1 needs B 60–65, rack 2 A
  110–130, and rack 3 water 100–400. Bath 1 fails at 50000, and rack 1 is to overstay by 64000.
  Reporting at 110000 that bath 0 is repaired, though it never failed, makes that 75500.

## 2027-01-09, a second review, of 81ddf3b

One new bug was found. The two above are still open, since no code has changed.

### What was tried
A new C++ caller, with its own model of the plant, looked where the first review didn't. It gave no
extras.
- How soon an endangered rack is lifted, in about 450,000 shifts with failures, jams, repairs and
  refills. At each wait, it looked for a rescue that would have put off no other rack's move. That
  found the bug.
- About 1.4 million shifts on odd lines: baths in any order along the rail or at one spot, moves that
  take no time, extreme speeds, margins and rinses, and a `search_limit` as low as 0. No move was
  impossible, no report was wrong, no rack was stuck and nothing aborted. In the 500,000 with no
  fault and lateness within the margin, every rack was completed.
- Jams of up to 10 minutes on 12 to 80 baths. The slowest call took 180 ms.
- Calling `next` every second, and repeating `bath_failed` each time. From the same state, neither
  cost a recipe or added an overstay.
- The C++ class, with extreme arguments, passed between threads, and with four schedulers at once that
  each took 250,000 racks. Memory didn't grow, and valgrind found nothing in a shorter run.

The cases below are set up as in the first review.

### Bug 3: an endangered rack is left in acid while rinse water stands empty and the robot waits
SPEC.md says that the library "sends endangered racks to rinse water". NOTES.md lets such a rack wait
for another's recipe, limits or margin, but in these cases no rack gains by the wait. It's mostly seen
when a water is repaired or refilled while a rack awaits its rescue. Each case is the same with a
`search_limit` of 4,000,000,000, and the first two are much the same with a margin of 0.

**Overstays run on after a repair or a refill.** The baths are A, A, A, water, water. Bath 4 fails at
0, before the racks arrive. Racks 1, 2 and 3 need A 100–105, 200–205 and 300–305, each followed by
water 60–600. Rack 1's lift is issued for 108000, but the robot jams. Report it lifted at 348000 and
down at 358000, and ask what's next. At 360000, report that bath 4 is repaired.
- Right: rack 2 or 3 is taken to bath 4 at once. If the repair is reported at 350000, that's what
  happens, and they overstay by 207500 and 25000.
- Seen: the robot is told to wait until 418000, and bath 4 is never used. They overstay by 288000 and
  96000. It's the same if bath 4 was handed over at 0, and is refilled at 360000.

**A rack stays in a failed bath for five minutes more.** The baths are A, A, water, water. Bath 3
fails at 0, before the racks arrive. Rack 1 needs A 60–65, then water 300–600. Rack 2 needs A 300–420,
then water 60–600. Bath 1 fails at 50000, with rack 2 in it. Bath 3 is repaired at 70000.
- Right: rack 2 is taken to bath 3 when the robot is free, at 77000, and rack 1 is still completed.
  If the repair is reported at 49000, rack 2 is lifted at 50000.
- Seen: the robot is told to wait from 77000 to 377000. Rack 2 is lifted at 388500, for bath 2.

**One jam is enough, though that's rare.** The baths are A, A, water, water, A, A. Rack 1 needs A
270–390, then water 90–690. Rack 2 needs A 240–360, then water 90–390. Rack 3 needs A 170–180, then
water 240–840. Rack 3's lift is issued for 201500. Report it lifted at 361500 and down at 369500.
- Right: bath 3 is empty and the robot is free at 439500, so rack 2 is lifted at about 442000. It
  overstays by about 65000, and rack 1 still leaves on time.
- Seen: the robot waits until 469000, and rack 2 is lifted at 485500, for bath 2. It overstays by
  108000.

### For the owner to decide
README.md or NOTES.md allows each of these, but they could hurt.
- **A good rack is given up for one that's already spoiled, and only in water.** The baths are water,
  water. Rack 1 needs water 60–120, and rack 2 water 600–900. Bath 0 fails at 30000. Rack 2 is
  withdrawn at 77500, so that rack 1 doesn't overstay in the failed water. Neither is completed.
- **A rack in failed water is rescued ahead of one that's overstaying in acid.** The baths are water,
  A, A, water. Rack 1 needs water 100–260. Racks 2 and 3 need A 100–105 and 30–35, each followed by
  water 60–600. Rack 3's lift is issued for 59500, but begins at 159500 and is down at 167500. Bath 0
  fails at 60000. Rack 1 gets the free water first, which leaves rack 2 in acid for about 80 s more.
- **The usual `search_limit` can cost a recipe on a line of 10 or 12 baths.** After one failure or one
  jam of up to a minute, 29 of about 23,000 shifts lost a rack that a limit of 300,000 completed from
  the same state, and one of those had an overstay too. In the two that were timed, no call took over
  4 ms with the higher limit. On the demo's 8 baths, the limit cost nothing in 60,000 shifts.
- **A rack is given up as soon as its rinse has had its minimum, if its next bath is out.** The baths
  are A, water, B. Rack 1 needs A 45–50, water 60–600, B 45–50 and water 60–600. Bath 2 fails at 20000,
  and is repaired at 130000. The rack is withdrawn at 122000, though it could have waited in the water
  until 661000, and no other rack needed that.
