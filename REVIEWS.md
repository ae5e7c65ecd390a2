# Reviews

## 2027-01-09, of 18795e5

Two bugs were found. Both were only seen after a bath had failed or a move was late beyond the margin.

### What was tried
A C++ caller with its own model of the plant drove the released library.
- About 220,000 random shifts on 2 to 20 baths, with extras, lives, changes and lateness within the
  margin. No extra was cut short, and no rack was harmed where the limits were wide enough.
- About 38,000 in which carries ended up to 300 ms early. No rack was harmed.
- About 870,000 with failures and long delays. No move was impossible, no report was wrong, no rack
  was stuck and nothing aborted. Many were forked at an extra, or at a report of no news, and both
  halves were run to the end. That found the bugs, which are rare.
- The end of the clock, the largest extra and one more, 100,000 extras of 1 ms, recipes of 1,000
  steps, and 80 baths with 48 racks inside. All were right, and the slowest call took 10 ms.

The cases below use the robot, `rescue_rinse` and policy of the README's example. Baths are listed
from number 0. They stand 500 mm apart, with the entry at 0 and the exit 500 mm past the last. A, B
and C are chemistries other than water. Limits are in seconds, and other times in ms. Racks 1, 2 and
3 arrive at 0, in that order. The caller asks at once after each report and wait, and moves are on
time, unless a case says otherwise. Both bugs are the same with a `search_limit` of 4,000,000,000.

### Bug 1: an extra that's given can cost another rack its recipe, lengthen its overstay or hold up its rescue
README.md says that an extra "may not cost any rack its recipe, cause or lengthen an overstay, hold
up a rescue or use up the margin", and NOTES.md says the same. So in each case, the extra should be
refused, or else the other rack should do no worse than without it. Each extra is given, and
`planned_moves` then shows no cost, but the moves that `next` goes on to issue are different.

**A recipe is lost.** The baths are A, A, A, water. Rack 1 needs A 100–120. Rack 2 needs water
100–400. Rack 3 needs A 120–125, then water 30–330. Bath 0 fails at 60000. At 80000, give rack 3 an
extra of 60000.
- Without the extra, rack 2 is completed. Rack 1 overstays by 73500.
- With it, rack 2 is lifted at 81000, and leaves as rinsed with 0 steps done. Rack 1 doesn't overstay.

**An overstay in acid grows.** The baths are A, A, water, water. Rack 1 needs water 40–60. Rack 2
needs A 60–65, then water 90–150. Rack 3 needs A 10–30, then water 200–500. Bath 2 fails at 40000. At
60000, give rack 2 an extra of 60000.
- Without the extra, rack 3 overstays in A by 132000. Rack 1 overstays in the failed water.
- With it, `planned_moves` has rack 3 lifted at 60000, but it's lifted at 252000, and overstays by
  193000. Rack 1 doesn't overstay.

**A rescue is held up.** The baths are water, A, B. Rack 1 needs B 220–225. Rack 2 needs water
180–200. Rack 3 needs A 240–250, then water 20–320. Bath 2 fails at 40000. Ask what's next, and then,
still at 40000, give rack 3 an extra of 120000.
- Without the extra, rack 1 is lifted from the failed bath at 91000. Rack 2 is withdrawn.
- With it, rack 1 is left there until 211000. Rack 2 is completed.

In each of these a different rack gains, and NOTES.md does let an extra give a recipe back. If such
trades are wanted, it's the promise that has to change. But they can also gain nothing: see bug 2.

### Bug 2: a move that's 1 ms late reverses which rack is given up, and lengthens an overstay in acid
The baths are water, A, A, water, B. Rack 1 needs A 120–125, then water 240–540. Rack 2 needs B
100–110. Rack 3 needs A 70–75, then water 180–480. Bath 4 fails at 100000, when no rack has a step
done. The new plan completes rack 1, and cuts rack 3's rinse to get rack 2 out. Rack 3 is then lifted
from A at 113500, to be down at 121500. Report it down at 121501.
- Right: rack 1 is completed, rack 3 leaves as rinsed, and rack 2 overstays by about 52000, as when
  that move is on time. NOTES.md says that a choice between two racks "isn't reopened just because
  the one that lost has since done more steps".
- Seen: rack 1 leaves as rinsed, rack 3 is completed, and rack 2 overstays by 70500.

With the move on time, reporting at 121500 that bath 0 is repaired, though it never failed, does the
same. That report changes nothing at 110000, before rack 3's step is done. An extra of 1000 for rack
1 at 121500 is given, costs rack 1 its own recipe, and takes rack 2's overstay to 71500.

### For the owner to decide
README.md or NOTES.md allows each of these, but they could hurt.
- **An extra can leave another rack in acid for as long as the extra lasts.** This is the third open
  question in NOTES.md. The baths are A, water. Rack 1 needs water 300–600, and rack 2 needs A 45–45.
  At 30000, give rack 1 an hour more, and then ask 1 ms after the next wait ends. Rack 2 overstays by
  64 minutes, against 16 s without the extra.
- **A lift that's 1 ms early can spoil a rack.** The margin doesn't cover early moves, and a lift is
  often planned for the very millisecond of the minimum. The baths are A, water. Rack 1 needs A 45–50,
  and rack 2 needs water 600–900. Rack 1's lift is issued for 53000. Begun at 52999, it leaves unrinsed.
- **Any new plan can lengthen an overstay again to gain margin,** since the `rescue_rinse` that's
  allowed for that runs from each new plan. The baths are A, B, water. Rack 1 needs B 60–65, rack 2 A
  110–130, and rack 3 water 100–400. Bath 1 fails at 50000, and rack 1 is to overstay by 64000.
  Reporting at 110000 that bath 0 is repaired, though it never failed, makes that 75500.
