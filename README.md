# hoist

A library for C++ that directs one robot carrying wafer racks through timed baths. It admits a rack
only when every rack inside can still be lifted on time. When a bath fails or a move runs late, it
replans, sends endangered racks to rinse water, and reports any overstay to the millisecond. It also
hands baths over to be drained and refilled, without losing racks, and lets you leave a rack in its
bath a little longer.

## Build it, and run the demo

    stet release hoist.stet --lib c -o out
    c++ -std=c++20 -O2 -isystem out hosts/cpp/demo.cpp out/libhoist.a -pthread -o out/demo
    out/demo

The demo simulates a shift with a failed bath, a jammed robot and two changes of chemistry. These
are some of its lines:

     9:00  piranha #1 FAILS
     9:13  rack 3: piranha #1 -> water #4, RESCUE
    10:00  HF #5 is to be changed
    10:47  HF #5 is HANDED OVER (racks: 2)
    13:47  HF #5 is refilled
    19:27  rack 6: HF #5 -> water #4, OVERSTAYED by 8345 ms
    22:54  SC-1 #3 is HANDED OVER (racks: 5)
    Completed: 6. Rinsed: 2. Unrinsed: 0. Overstays: 1.

## Call it

Your program keeps the clock. Report what happens, and call `next` after each report and at the end
of each wait. Times are in milliseconds, and positions in millimeters. Build this as you did the
demo, with `-I hosts/cpp`.

```cpp
#include <iostream>

#include "scheduler.hpp"

int main() {
  const std::uint32_t acid = 1;
  hoist::Scheduler scheduler(
      {.entry = 0,
       .exit = 1500,
       .baths = {{.chemistry = acid, .position = 500}, {.chemistry = hoist_water, .position = 1000}},
       .robot = {.empty_speed = 1000, .loaded_speed = 500, .lift_time = 4000, .lower_time = 3000},
       .rescue_rinse = 60'000},
      {.margin = 1000, .search_limit = hoist_usual_search_limit});

  // Rack 7 needs 45 to 50 s in acid, and then 1 to 10 minutes in water.
  hoist::Time now = 0;
  scheduler.arrive(now, 7, {{acid, 45'000, 50'000}, {hoist_water, 60'000, 600'000}});

  for (;;) {
    hoist_Instruction next = scheduler.next(now);
    if (next.kind == hoist_Instruction_idle) break;
    if (next.kind == hoist_Instruction_wait_until) now = next.wait_until;
    if (next.kind != hoist_Instruction_go) continue;

    // Drive the robot here, and then report the times at which things really happened.
    now = next.go.down_at;
    hoist_Report report = scheduler.move_done(now, next.go.lift_at);
    if (report.overstay.is_some) std::cout << "Over by " << report.overstay.value.length << " ms\n";
    if (report.departure.is_some) {
      bool is_good = report.departure.value.outcome == hoist_Outcome_completed;
      std::cout << (is_good ? "Completed" : "Not completed") << " at " << now << " ms\n";
    }
  }
}
```

Faults are reported by `bath_failed` and `bath_repaired`. `planned_moves`, `waiting_racks` and
`overstays` show how things stand. out/hoist.h describes every call and type. A call with bad input
throws, and changes nothing. If one of the library's own checks fails, that's a bug, and it aborts
the process, unless "How sure you can be" says otherwise.

## Changing a bath's chemistry

A bath is due for a change once its life is used, or from a time that you ask for. A life is how
many racks one fill can take. To give some, end the layout above with a list by bath number, where 0
means no limit. Water can't have one. In C, pass that list to `hoist_Scheduler_with_lives`.

```cpp
       .rescue_rinse = 60'000,
       .lives = {20, 0}},
```

You can ask for any bath to be changed, and `cancel_change` takes that back. This asks for the acid
from 54 s on:

```cpp
  scheduler.request_change(now, 0, 54'000);
```

Once a due bath is empty and the plan doesn't need it, `next` hands it to you. Here that's at 62 s,
when rack 7 is down in the water. It's said once, and you then ask again. Add this to the loop:

```cpp
    if (next.kind == hoist_Instruction_hand_over) {
      std::cout << "Change bath " << next.hand_over << " at " << now << " ms, after "
                << scheduler.bath_status(next.hand_over).count << " rack(s)\n";
    }
```

Keep calling `next` while you drain it, since the other baths carry on. It's out of use until you
report that it's ready:

```cpp
  scheduler.bath_refilled(now, 0);
```

`bath_status` gives a bath's count, its asked time and whether it's handed over.

- Racks inside keep their soaks, and the change waits. After a fault or a delay, a new plan may use
  a due bath that you haven't been handed, but never beyond its life. A rack with no fill left for a
  step goes as far as it can, and is rinsed.
- An admission never counts on a refill that you haven't reported, and plans no lift after a bath's
  asked time. A rack that has to wait for a refill lets others by, and keeps its place.
- While an asked time lies ahead, no wait passes it, and you're never told idle.
- The last working water in use is only handed over when no rack is inside, and no rack is admitted
  while all the working water is due or handed over. If one water is handed over and the rest then
  fails, racks leave unrinsed, as when none works.
- A refill doesn't repair a bath, and a repair doesn't refill it.

## Leaving a rack in longer

`extend_soak` adds an extra to both limits of the soak that a rack is in now. In the example above,
rack 7 is down in the acid at 8 s, and you're told to wait until 54 s. If at 30 s you want it to
have 10 s more:

```cpp
  now = 30'000;
  try {
    scheduler.extend_soak(now, 7, 10'000);
  } catch (const std::invalid_argument& refusal) {
    std::cout << "No extra: " << refusal.what() << "\n";
  }
```

Then call `next`, as after any report. The soak is now 55 to 60 s, still timed from 8 s, and the rack
is lifted at 63 s. Extras add up, and one of 0 alters nothing. The rack's later steps keep their
limits, even in the same bath. Other moves are put off, or reordered if they can't wait. A bath
that's due for a change waits too, even past its asked time.

An extra is given in full, or else refused, and then nothing changes. It's refused:
- for a bad time, a negative extra, or a limit that would pass 4,294,967,295 ms,
- for a rack that isn't in a bath on a step of its recipe,
- while a move is under way, so try again when that's done,
- for a rack that's already harmed, such as one that's past its upper limit or whose bath has failed,
- or if no plan is found that fits it in at no cost. It may not cost any rack its recipe, cause or
  lengthen an overstay, hold up another rack's rescue or use up the margin, even if some rack would
  gain. A smaller one may fit.

A rack that had been given up gets its recipe back if the extra makes room for that at no cost.

Once it's given, the soak is never cut short unless a bath then fails, or a move is late beyond the
margin. That holds even if a rack has to overstay for it, as one may whose limits are less than twice
the margin apart.

## Being late, and faults

Asking late, after a wait, a handover, an extra or a completed move, counts as lateness of the move
that follows. No rack comes to harm so long as no bath fails, each step's limits are at least twice
the margin apart, and for each move these add up to no more than the margin:
- how late you asked,
- how late its lift then was,
- and how much longer its carry took.

That holds however many moves in a row are late. The margin doesn't cover a move that's early.

However late you ask, the robot is never given a move that it can't reach in time, and any overstay
is reported with its exact length. Beyond the margin, a rack may overstay or have to be rescued.

After a bath fails, or a delay beyond the margin, the new plan keeps the whole margin if any order
of moves can, as far as `search_limit` lets it look. Otherwise it keeps half, a quarter and so on, or
none, and then even a small delay can harm a rack. It never gives up a recipe or plans a new overstay
to gain margin. A rack in a failed bath may wait longer for it, within its upper limit, and an
overstay that can't be prevented may grow a little, as NOTES.md says. That's counted once, however
many plans are made.

A line of ten baths or more may need a higher `search_limit` than the usual one, or a fault can cost
a recipe that could have been kept. On 10 and 12 baths, 300,000 kept recipes that the usual 2,000
lost. A higher limit can make a decision slower.

You're never told to wait while the robot could take a harmed rack to empty working water without
putting off another rack's move or costing margin. The pause that a plan leaves between two moves
counts as margin. A rack that has been given up doesn't take another's place just because it has
since done more steps.

If a rack can't be kept from overstaying outside water, another rack's rinse is cut short when that
gets it lifted more than `rescue_rinse` sooner. The other rack is withdrawn, with enough water to be
reported as rinsed. For a smaller gain, its recipe is kept. This never causes another overstay or
cuts a soak outside water short, and `search_limit` applies here too. A rinse that's been given an
extra is only cut on the terms above.

A rack that's already harmed when it's set down in water stays for at least `rescue_rinse`, even if
its move was issued for a rinse in its recipe. Harmed means that it overstayed, was lifted early or
was in a bath that failed.

## How sure you can be

**Checked on every call.** The planner's search isn't proved, so its answers are checked. It's proved
that no move is issued without passing, and that passing means the following.
- A rack is admitted only if it and every rack inside are unharmed so far, and those inside are in
  working baths. Its plan takes them all through each remaining step in order and within its limits,
  in working baths that no other rack is in, with time for the robot's empty travel.
- A bath holds one rack at a time. No move goes to a bath that's occupied, out of order or handed
  over, or has a lift that the robot can't reach in time.
- No fill takes more racks than its life. An admission's plan fits within every life, counting the
  racks inside. It has no lift after a bath's asked time, except one that was already planned, and
  that isn't put off.
- A wait for an admission ends in time for the next planned move.
- An extra is only given with a plan that takes every rack out, and lifts its own rack within the
  new limits. That plan completes each rack that the old one did, adds to the overstay of no soak
  that's under way, and rescues no other rack later. If a fault or a delay had already put the old
  plan out of date, that comparison is only tested. Giving the extra doesn't upset its plan.
- No new plan withdraws a rack by a move that would complete it.
- No move is issued that would lift a rack before the new minimum that an extra gave it, unless a
  bath has since failed, or a move or a call has been late beyond the margin. Working out how late a
  call was is only tested.

If an extra's plan leaves any rack uncompleted, the same comparison is also made between two trial
runs of `next`, with the extra and without. That those runs match the real ones is only tested.

**Proved,** for calls that return. Here a bath that's handed over doesn't count as working.
- After a failure, a repair, a refill, a move that missed its times or an ask that's too late for
  the next move, `next` makes a plan for every rack inside, once the robot is free, unless an extra
  has brought one first. The robot can make its moves, in working baths that no other rack is in,
  and within their lives. Only an unharmed rack goes on with its recipe, and any other is planned to
  leave by way of water, if any works. How soon it gets there isn't proved. Its rinse lasts at least
  `rescue_rinse`, or if it went into its recipe's rinse unharmed, that step's minimum if it's
  shorter. A rack that's harmed once its move to the exit has been issued can still leave unrinsed.
- That holds even if the search finds no plan, or a bad one. The racks are then evacuated one at a
  time, which gives up their recipes and may let them overstay. Working out those moves always ends,
  and can only panic if they'd run millions of years past `max_time`.
- `next` is only busy during a move, and only idle when the baths are empty. It never waits past the
  time to set off for the next planned move. Until something upsets a plan, a rack is admitted or an
  extra is given, it issues that plan's moves in order. A plan that rescues or withdraws a rack may
  still be changed, but it's then checked that each move is still made, and none is put off except
  to unload a rescued rack.
- `move_done` reports an overstay exactly when the lift is past the step's limit, with its exact
  length. It times the rack's next soak from the reported set-down. `overstays` lists just the racks
  that are past their limits, with exact lengths, leaving out one whose move is under way.
- A bath is out of use from `bath_failed` until `bath_repaired`. A rack that's in it meanwhile
  counts as harmed, even if its move had been issued, unless its lift had begun.
- A rack that reaches the exit is called completed exactly if it was never diverted, and each of its
  soaks was within its limits, in a bath that didn't fail.
- Any other is called rinsed exactly if it comes from water that didn't fail, after `rescue_rinse`
  there, or after its step's minimum if it went in unharmed. A rack that's already harmed when it's
  set down in water can't overstay there, even if the move was issued for its recipe's rinse.
- No rack is lost. One that arrives keeps its recipe, apart from its extras, and waits until it's
  admitted. It then stays on record, with a move to the exit in the plan or under way, until
  `move_done` says that it has left.
- A fill counts a rack when it's first set down there, and again only if it has left the line since.
  Only `bath_refilled` clears a count, and `bath_status` gives it as it stands.
- A bath is only handed over when it's due, empty and not in the plan, and the last working water
  only when no rack is inside. The lowest such bath is handed over ahead of any move or wait. In a
  call that both replans and admits a rack, that order is only tested.
- While an asked time lies ahead, no wait passes it, and `next` isn't idle. No rack is admitted
  while there's water that hasn't failed, and all of that is due or handed over.
- Asking, canceling and refilling are refused exactly for a bad time, an unknown bath, or a bath
  that is handed over (for a refill, one that isn't), and then change nothing. Asking and canceling
  leave the plan as it is. A refill never repairs a bath, and a repair never refills one.
- An extra adds to both limits of that one soak, and to no other. The soak is still timed from its
  set-down. An extra that's refused changes nothing, and one of 0 only moves the clock.
- An extra is refused for a bad time or amount, during a move, or for a rack that isn't on a step of
  its recipe. One above 0 is refused for a harmed rack too. The only other refusal is that no plan
  was found. That a plan is found when there is one is only tested.
- Travel and carry times follow from the positions and speeds, rounded up to a millisecond.

The proofs stop at the search. It isn't proved to end, and its indexes and sums are checked as it
runs, so a bug there could still abort the process. They also believe what the caller reports, and
don't cover the C++ class.

**Only tested, against an exhaustive search** of every schedule, on random lines of 3 to 5 baths with
no `search_limit`:
- A rack is admitted, in its turn, as soon as any schedule allows that keeps NOTES.md's rules of
  admission. This is only compared with a margin of 0, and while the plan hasn't just been upset.
- No overstay could be avoided, except by causing another, and no rescue, except by harming another
  rack. The comparison keeps NOTES.md's rules too, such as never rescuing a rack from working water.
- Cutting one more rinse wouldn't end an overstay outside water more than `rescue_rinse` sooner, and
  no rinse is cut for less. Plans with such an overstay are only compared with a margin of 0, for
  this and for their rescues, and only with schedules that rescue no other unharmed rack.
- No harmed rack could be lifted sooner without putting off another rack's move. This is only
  compared with a margin of 0.
- A new plan keeps the whole margin if any schedule does, or else half, or a quarter. This is only
  compared for plans that have no overstay and give up no unharmed rack.
- An extra is given if any schedule fits it in at no cost, and none holds up a rescue. This is only
  compared with a margin of 0, and while the plan hasn't just been upset. Refusals are only compared
  when the plan completes every unharmed rack.
- An extra keeps as much margin as any schedule had without it, and is given if it can, unless the
  caller may be late. This is only compared when every rack inside can be completed.

The first two, the one on harmed racks and the first on extras are also compared on lines with lives
and changes.

With a `search_limit`, the search can miss a plan that would have admitted a rack sooner, fitted an
extra in, rescued fewer, kept more margin, or avoided or shortened an overstay after a fault. It can
miss a sooner rescue that needs other racks' moves reordered or sent to other baths, but not one that
fits between those moves as they stand.

**Only tested,** by examples, against a separate model of the plant on random lines, and by the C++
simulator:
- That every rack gets in and out, and that lateness within the margin, yours or the robot's, harms
  none, on the terms above. The plans are tried with each move late by the whole margin.
- That on those terms, changes cost no rack its recipe, however long they take.
- That on those terms, extras cost no rack its recipe, and their plans keep the whole margin.
- That after faults too, no rack ends up worse for an extra. Each is played out with it and without.
- That the robot never waits while a rescue fits between the other moves with the whole margin.
- That a new plan with no news gives up no rack except for a gain, and doesn't leave an overstay for
  the margin a second time.
- Which racks have to wait for a refill, and that the rack in turn is admitted at once to an empty
  line, whatever the `search_limit`.
- That a rack whose fill went to another goes as far as it can. Only examples test this.
- That keeping the margin never costs a recipe, and that neither it nor cutting a rinse adds an
  overstay, whatever the `search_limit`.
- That the search passes its checks, so that the evacuation is never needed.
- Which arrivals and lives are refused, and a departure's count of steps.

On the demo's 8 baths, a decision took up to about 1 ms. On 40 baths with 17 racks inside, it took
up to 10 ms, or about 130 ms after a fault, with or without changes. Passing over 100,000 waiting
racks that can't meet the asked times took about 370 ms. On the 40 baths, giving or refusing an extra
took up to 10 ms, or about 220 ms after a fault.

## Where things are

| Path | What it has |
|-|-|
| hoist.stet | The calls that C++ makes |
| line/ | The layout, the racks, the fills, and what has happened to them |
| planning/ | The search, admission, recovery, the cutting of rinses, sooner rescues, handovers, extras, the evacuation, and the checks of their plans |
| tests/ | The model of the plant, random shifts on it, and the exhaustive search |
| hosts/cpp/ | The C++ class, the simulator, the demo and their tests, which test/hosts.sh runs |
| NOTES.md | Open questions, and the rules that the spec leaves out |
