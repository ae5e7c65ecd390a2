# hoist

Wafers are cleaned and etched by dipping racks of them in a row of baths, and a rack that stays in
too long is ruined. This library, which you call from C++, directs the one robot that carries the
racks. It admits a rack only when every rack inside can still be lifted on time. When a bath fails
or a move runs late, it replans, sends endangered racks to rinse water, and reports any overstay to
the millisecond. It also hands baths over to be refilled, and lets you leave a rack in a little
longer.

## Run a rack through a line

Your program keeps the clock and drives the machinery. It reports what happens, and calls `next`
after each report and at the end of each wait. Times are in milliseconds, and positions in
millimeters. Save this as example.cpp, at the top of the project:

```cpp
#include <iostream>

#include "scheduler.hpp"

int main() {
  const std::uint32_t acid = 1;
  hoist::Scheduler scheduler(
      {.entry = 0,
       .exit = 1500,
       .baths = {{.chemistry = acid, .position = 500}, {.chemistry = hoist_water, .position = 1000}},
       .robot = {.empty_speed = 1000, .loaded_speed = 500, .lift_time = 4000, .lower_time = 3000},
       .rescue_rinse = 60'000},
      {.margin = 1000, .search_limit = hoist_usual_search_limit});

  // Rack 7 needs 45 to 50 s in acid, and then 1 to 10 minutes in water.
  hoist::Time now = 0;
  scheduler.arrive(now, 7, {{acid, 45'000, 50'000}, {hoist_water, 60'000, 600'000}});

  for (;;) {
    hoist_Instruction next = scheduler.next(now);
    if (next.kind == hoist_Instruction_idle) break;
    if (next.kind == hoist_Instruction_wait_until) now = next.wait_until;
    if (next.kind != hoist_Instruction_go) continue;

    // Drive the robot here, and then report the times at which things really happened.
    now = next.go.down_at;
    hoist_Report report = scheduler.move_done(now, next.go.lift_at);
    if (report.overstay.is_some) std::cout << "Over by " << report.overstay.value.length << " ms\n";
    if (report.departure.is_some) {
      bool is_good = report.departure.value.outcome == hoist_Outcome_completed;
      std::cout << (is_good ? "Completed" : "Not completed") << " at " << now << " ms\n";
    }
  }
}
```

Then build the library and the example, and run it:

    stet release hoist.stet --lib c -o out
    c++ -std=c++20 -O2 -isystem out -I hosts/cpp example.cpp out/libhoist.a -pthread -o out/example
    out/example

It prints `Completed at 131000 ms`.

The example chooses three settings. The `margin` is how late any move may be without harming a rack.
The `rescue_rinse` is how long a rescued rack stays in water, at least. The `search_limit` is how
many dead ends one search for a plan may try.

A rack leaves as *completed* if it followed its whole recipe within the limits, in baths that didn't
fail. Any other leaves as *rinsed* if it comes from a long enough stay in working water, or else as
*unrinsed*.

You report faults by `bath_failed` and `bath_repaired`, and can see how things stand by
`planned_moves`, `waiting_racks` and `overstays`. Every call and type is described in out/hoist.h. A
call with bad input throws, and changes nothing. A bug in the library can abort the process.

For a longer example, build hosts/cpp/demo.cpp in the same way. It simulates a shift with a failed
bath, a jammed robot and two changes of chemistry. These are some of the lines that it prints:

     9:00  piranha #1 FAILS
     9:13  rack 3: piranha #1 -> water #4, RESCUE
    10:47  HF #5 is HANDED OVER (racks: 2)
    19:27  rack 6: HF #5 -> water #4, OVERSTAYED by 8345 ms
    Completed: 6. Rinsed: 2. Unrinsed: 0. Overstays: 1.

## Lateness and faults

A rack is *harmed* if it overstays, is lifted early or is in a bath that fails. It then goes no
further with its recipe, and is *rescued*, which means that it's taken to water and unloaded. If
it's already harmed when it's set down in water, it stays for at least `rescue_rinse`, even if that
move was issued for a rinse in its recipe.

No rack is harmed so long as no bath fails, each step's limits are at least twice the margin apart,
and each move is late by no more than the margin. That holds however many moves in a row are late. A
move's lateness is the sum of how late you asked for it, how late its lift then was, and how much
longer its carry took. You can be late in asking after a wait, a handover, an extra or another move.

Beyond the margin, a rack may overstay or have to be rescued. However late you ask, the robot is
never given a move that it can't reach in time, and any overstay is reported with its exact length.
After a failed bath or such a delay, you can expect the following of the new plan.

- It keeps the whole margin if any order of moves can. Otherwise it keeps half, a quarter and so on,
  or none, and then even a small delay can harm a rack.
- It never gives up a recipe or plans a new overstay to gain margin. But a rack in a failed bath may
  wait longer for that, within its upper limit, and an overstay that can't be prevented may grow a
  little. NOTES.md says how much.
- It doesn't have you wait while the robot could take a harmed rack to empty working water, unless
  that would put off another rack's move or cost margin.
- It may give up one rack's recipe to keep another from overstaying, even in failed water. A rack
  that has been given up doesn't take another's place just because it has since done more steps.
- If a rack can't be kept from overstaying outside water, another rack's rinse is cut short when
  that gets it lifted more than `rescue_rinse` sooner. The other rack is withdrawn, with enough
  water to leave as rinsed. This never causes another overstay, or cuts short a soak outside water.

## Limits to know about

**The margin doesn't cover a move that's early.** A lift is often planned for the very millisecond
of a soak's minimum, so one that begins 1 ms early can spoil the rack.

**An issued move can't be called back.** A rack that's harmed once its move to the exit has been
issued can leave unrinsed.

**A line of ten baths or more may need a higher `search_limit`,** or a fault can cost a recipe that
could have been kept. On 10 and 12 baths, 300,000 kept recipes that the usual 2,000 lost. With any
limit, the search can miss a plan that would have admitted a rack sooner, fitted an extra in,
rescued fewer racks, kept more margin, or avoided or shortened an overstay. It can miss a sooner
rescue too, but not one that fits between the other racks' moves as they stand.

**A decision takes longer on a long line,** and can take longer with a higher limit. With the usual
one, it took up to about 1 ms on the demo's 8 baths. On 40 baths with 17 racks inside, it took up to
10 ms. After a fault that rose to about 130 ms, or 220 ms for an extra. Passing over 100,000 waiting
racks that couldn't be done before a change of chemistry took about 370 ms.

## Changing a bath's chemistry

A bath is due for a change once its *life* is used, or from a time that you ask for. A life is how
many racks one fill can take. To give some, end the example's layout with a list by bath number,
where 0 means no limit. Water can't have a life. In C, pass that list to
`hoist_Scheduler_with_lives`.

```cpp
       .rescue_rinse = 60'000,
       .lives = {20, 0}},
```

You can ask for any bath to be changed, and `cancel_change` takes that back. Neither alters the
moves that are planned. This asks for the acid from 54 s on:

```cpp
  scheduler.request_change(now, 0, 54'000);
```

Once a due bath is empty and the plan doesn't need it, `next` hands it to you. Here that's at 62 s,
when rack 7 is down in the water. You're told once, and then you ask again. Add this to the loop,
just after the call of `next`:

```cpp
    if (next.kind == hoist_Instruction_hand_over) {
      std::cout << "Change bath " << next.hand_over << " at " << now << " ms, after "
                << scheduler.bath_status(next.hand_over).count << " rack(s)\n";
    }
```

Keep calling `next` while you drain it, since the other baths carry on. It's out of use until you
call `scheduler.bath_refilled(now, 0)`. At any time, `bath_status` gives a bath's count of racks,
its asked time and whether it's handed over.

- Racks inside keep their soaks, and the change waits. After a fault or a delay, a new plan may use
  a due bath that you haven't been handed, whatever its asked time, but never beyond its life. A
  rack with no fill left for a step goes as far as it can, and is rinsed.
- An admission never counts on a refill that you haven't reported, and plans no new lift after a
  bath's asked time. A rack that has to wait for a refill lets others by, and keeps its place.
- While an asked time lies ahead, no wait passes it, and you're never told idle.
- The last working water in use is only handed over when no rack is inside, and no rack is admitted
  while all the working water is due or handed over. If one water is handed over and the rest then
  fails, racks leave unrinsed, as they do when no water works.
- A refill doesn't repair a bath, and a repair doesn't refill it.

## Leaving a rack in longer

`extend_soak` adds an *extra* to both limits of the soak that a rack is in now. In the example, rack
7 is down in the acid at 8 s, and you're told to wait until 54 s. This gives it 10 s more, at 30 s:

```cpp
  now = 30'000;
  try {
    scheduler.extend_soak(now, 7, 10'000);
  } catch (const std::invalid_argument& refusal) {
    std::cout << "No extra: " << refusal.what() << "\n";
  }
```

Then call `next`, as after any report. The soak is now 55 to 60 s, still timed from 8 s, and the
rack is lifted at 63 s. Extras add up, and one of 0 only moves the clock. The rack's later steps
keep their limits, even in the same bath. Other moves are put off, or planned again if they can't
wait. A bath that's due for a change waits too, even past its asked time.

An extra is given in full, or else it's refused and nothing changes. It's refused in these cases:
- The time is bad, the extra is negative, or a limit would pass 4,294,967,295 ms.
- A move is under way. You can try again when that's done.
- The rack isn't in a bath on a step of its recipe, or it's already harmed, as it is once it's past
  its upper limit.
- No plan is found that fits the extra in at no cost. A smaller one may fit.

An extra may not cost any rack its recipe, cause or lengthen an overstay, or hold up another rack's
rescue, even if some rack would gain. Nor may it use up margin, unless it saves its own rack from an
overstay. A rack that had been given up gets its recipe back if the extra makes room for that at no
cost.

Once an extra is given, that soak isn't cut short unless a working bath then fails, or a move is
late beyond the margin. That holds even if another rack has to overstay for as long as the extra
lasts, which can happen if that rack's limits are less than twice the margin apart.

## What is proved, and what is only tested

The search for plans isn't proved. It isn't even proved to end, and a bug in it could abort the
process. The proofs are about calls that return. They believe what you report, and don't cover the
C++ class.

**These rules are checked on every call,** and it's proved that no answer gets past the check.
- A rack is admitted only with a plan that takes it, and every rack inside, through each remaining
  step within its limits, with time for the robot's empty travel and no new lift after an asked
  time.
- No move goes to a bath that's occupied, failed, handed over or beyond its life, or has a lift that
  the robot can't reach in time.
- No new plan withdraws a rack by a move that would complete it.
- An extra is only given with a plan that lifts its rack within the new limits. Compared with the
  plan before, it loses no recipe, adds to the overstay of no soak that's under way, and holds up no
  other rack's rescue. If the plan before was already out of date, that comparison is only tested.
- No move cuts an extra short, unless a bath has since failed or something was late beyond the
  margin. Working out how late you asked is only tested.

**These rules are proved.**
- No rack is lost. After a fault or a delay, every rack inside gets a plan that the robot can make,
  and a harmed rack's plan leaves by way of water, if any is in use. How soon isn't proved. If the
  search fails, the racks are evacuated one at a time, which gives up their recipes and may let them
  overstay.
- Each overstay is reported with its exact length, and each rack that leaves is rightly called
  completed, rinsed or unrinsed.
- No wait passes the time to set off for the next planned move, or an asked time that lies ahead.
- Each fill's count is exact. A bath is only handed over when it's due, empty and not in the plan,
  and the last working water only when no rack is inside.
- An extra adds to the limits of one soak and no other, and a refused call changes nothing.

**These are only tested,** by examples, on random lines against a separate model of the plant, and
by the C++ simulator.
- Every rack gets in and out, in its turn, and the evacuation is never needed.
- Lateness within the margin harms no rack, if no bath fails and the limits are twice the margin
  apart. Changes and extras then cost no rack its recipe.
- No rack ends up worse for an extra, once all the moves that follow it have been made.
- The robot doesn't wait while a rescue fits between the other moves. A new plan gives up no recipe
  for the margin, or for no gain.
- Bad arrivals and lives are refused, and a departure's count of steps is right.

**How good the plans are is only tested too,** against a search of every schedule, on random lines
of 3 to 5 baths with no `search_limit`. No schedule that keeps the rules in NOTES.md admits a rack
sooner, avoids an overstay or a rescue at no other rack's cost, makes a rescue sooner, cuts rinses
to better effect, or fits in an extra that was refused. Most of that is only compared with a margin
of 0, and a refusal only when the plan completes every unharmed rack. That a plan keeps as much
margin as any schedule could is only compared when it has no overstay and gives up no unharmed rack.

## Working on the library

To check a change, run `stet prove --thorough` and then `stet test --thorough --scripts`.
`stet prove --list-claims` prints the exact terms of all that's proved.

| Path | What it's for |
|-|-|
| hoist.stet | It has the calls that C++ makes. |
| line/ | It has the layout, the racks and the fills, and what has happened to them. |
| planning/ | Plans come from admission.stet, recovery.stet, rescues.stet and extras.stet. Each gives goals to search.stet, and has its answer checked by safety.stet or way_out.stet. |
| `*_rules.stet` | These state the rules for the proofs, apart from the code that keeps them. |
| tests/ | It has the worked examples, by subject, and the random tests, with their model of the plant and their search of every schedule. |
| hosts/cpp/ | It has the C++ class, the simulator, the demo and their tests, which test/hosts.sh runs. |
| NOTES.md | It has the rules that must always hold, and those that this page leaves out. |
