# hoist

A library for C++ that directs one robot carrying wafer racks through timed baths. It admits a rack
only when every rack inside can still be lifted on time. When a bath fails or a move runs late, it
replans, sends endangered racks to rinse water, and reports any overstay to the millisecond.

## Build it, and run the demo

    stet release hoist.stet --lib c -o out
    c++ -std=c++20 -O2 -isystem out hosts/cpp/demo.cpp out/libhoist.a -pthread -o out/demo
    out/demo

The demo simulates a shift with a failed bath and a jammed robot. These are some of its lines:

     9:00  piranha #1 FAILS
     9:13  rack 3: piranha #1 -> water #4, RESCUE
    20:08  rack 6: HF #5 -> water #4, OVERSTAYED by 11345 ms
    Completed: 6. Rinsed: 2. Unrinsed: 0. Overstays: 1.

## Call it

Your program keeps the clock. Report what happens, and call `next` after each report and at the end
of each wait. Times are in milliseconds, and positions in millimeters. Build this as you did the
demo, with `-I hosts/cpp`.

```cpp
#include <iostream>

#include "scheduler.hpp"

int main() {
  const std::uint32_t acid = 1;
  hoist::Scheduler scheduler(
      {.entry = 0,
       .exit = 1500,
       .baths = {{.chemistry = acid, .position = 500}, {.chemistry = hoist_water, .position = 1000}},
       .robot = {.empty_speed = 1000, .loaded_speed = 500, .lift_time = 4000, .lower_time = 3000},
       .rescue_rinse = 60'000},
      {.margin = 1000, .search_limit = hoist_usual_search_limit});

  // Rack 7 needs 45 to 50 s in acid, and then 1 to 10 minutes in water.
  hoist::Time now = 0;
  scheduler.arrive(now, 7, {{acid, 45'000, 50'000}, {hoist_water, 60'000, 600'000}});

  for (;;) {
    hoist_Instruction next = scheduler.next(now);
    if (next.kind == hoist_Instruction_idle) break;
    if (next.kind == hoist_Instruction_wait_until) now = next.wait_until;
    if (next.kind != hoist_Instruction_go) continue;

    // Drive the robot here, and then report the times at which things really happened.
    now = next.go.down_at;
    hoist_Report report = scheduler.move_done(now, next.go.lift_at);
    if (report.overstay.is_some) std::cout << "Over by " << report.overstay.value.length << " ms\n";
    if (report.departure.is_some) {
      bool is_good = report.departure.value.outcome == hoist_Outcome_completed;
      std::cout << (is_good ? "Completed" : "Not completed") << " at " << now << " ms\n";
    }
  }
}
```

Faults are reported by `bath_failed` and `bath_repaired`. `planned_moves`, `waiting_racks` and
`overstays` show how things stand. out/hoist.h describes every call and type. A call with bad input
throws, and changes nothing. If one of the library's own checks fails, that's a bug, and it aborts
the process.

## Being late

Asking late, after a wait or after a completed move, counts as lateness of the move that follows.
No rack comes to harm so long as no bath fails, each step's limits are at least twice the margin
apart, and for each move these add up to no more than the margin:
- how late you asked,
- how late its lift then was,
- and how much longer its carry took.

That holds however many moves in a row are late. The margin doesn't cover a move that's early.

However late you ask, the robot is never given a move that it can't reach in time, and any overstay
is reported with its exact length. Beyond the margin, a rack may overstay or have to be rescued.

## How sure you can be

**Checked on every call.** The planner's search isn't proved, so its answers are checked. It's proved
that no move is issued without passing, and that passing means the following.
- A rack is admitted only with a plan that takes it, and every rack inside, through each remaining
  step in order and within its limits, in working baths that no other rack is in, with time for the
  robot's empty travel.
- A bath holds one rack at a time. No move goes to a bath that's in use or out of order, or has a
  lift that the robot can't reach in time.

**Proved.**
- `move_done` reports an overstay exactly when the lift is past the step's limit, with its exact
  length. It times the rack's next soak from the reported set-down.
- `move_done` marks a rack that broke a limit, keeps that mark, and never calls such a rack completed.

**Only tested,** by examples, against a separate model of the plant on random lines, and by the C++
simulator:
- The distances that travel times come from, the queue at the entry, the marking of failed baths
  and the racks in them, and the list that `overstays` gives.
- That every rack gets in and out, and that lateness within the margin, yours or the robot's, harms
  none, on the terms above.
- Replanning and rescues. The search is bounded by `search_limit`, so it can miss a plan that would
  have admitted a rack sooner, rescued fewer, or avoided an overstay after a fault.

On the demo's 8 baths, a decision took up to about 1 ms. On 40 baths with 17 racks inside, it took up
to 10 ms, or 80 ms after a fault.

## Where things are

| Path | What it has |
|-|-|
| hoist.stet | The calls that C++ makes |
| line/ | The layout, the racks, and what has happened to them |
| planning/ | The search, admission, recovery, and the safety check |
| tests/ | The model of the plant, and random shifts on it |
| hosts/cpp/ | The C++ class, the simulator, the demo and their tests, which test/hosts.sh runs |
| NOTES.md | Open questions, and the rules that the spec leaves out |
