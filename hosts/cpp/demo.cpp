// Runs eight racks through the sample bench, with a failed bath, a jammed robot and two changes of
// chemistry, and prints what happens.
#include <cinttypes>
#include <cstdio>

#include "foundry.hpp"
#include "simulator.hpp"

namespace {

using foundry::minute;
using foundry::second;
using hoist::Event;

std::string bath_name(std::int64_t bath) {
  return std::string(foundry::chemistry_names[foundry::bench.baths[bath].chemistry]) + " #" +
         std::to_string(bath);
}

std::string place_name(hoist_Place place) {
  if (place.kind == hoist_Place_bath) return bath_name(place.bath);
  return place.kind == hoist_Place_entry ? "entry" : "exit";
}

void print_time(hoist::Time time) {
  std::printf("%2" PRId64 ":%02" PRId64 "  ", time / minute, time % minute / second);
}

void print_event(const Event& event) {
  print_time(event.time);
  if (event.kind == Event::arrival) {
    std::printf("rack %" PRId64 " arrives\n", event.subject);
  } else {
    const char* what = event.kind == Event::failure   ? "FAILS"
                       : event.kind == Event::repair  ? "is repaired"
                       : event.kind == Event::request ? "is to be changed"
                                                      : "is refilled";
    std::printf("%s %s\n", bath_name(event.subject).c_str(), what);
  }
}

void print_handover(hoist::Time time, std::int64_t bath, std::int64_t count) {
  print_time(time);
  std::printf("%s is HANDED OVER (racks: %" PRId64 ")\n", bath_name(bath).c_str(), count);
}

void print_move(const hoist_Move& move, const hoist_Report& report) {
  static const char* const outcomes[] = {"completed", "rinsed", "unrinsed"};
  print_time(move.down_at);
  std::printf("rack %" PRId64 ": %s -> %s", move.rack, place_name(move.from).c_str(),
              place_name(move.to).c_str());
  if (move.stage.kind == hoist_Stage_rescue) std::printf(", RESCUE");
  if (report.overstay.is_some) {
    std::printf(", OVERSTAYED by %" PRId64 " ms", report.overstay.value.length);
  }
  if (report.departure.is_some) {
    const hoist_Departure& departure = report.departure.value;
    std::printf(", %s (steps done: %" PRId64 ")", outcomes[departure.outcome],
                departure.steps_done);
  }
  std::puts("");
}

}  // namespace

int main() {
  std::vector<Event> events{{Event::failure, 9 * minute, 1}, {Event::repair, 20 * minute, 1}};
  for (int rack = 1; rack <= 8; ++rack) {
    hoist::Time time = (rack - 1) * 2 * minute;
    events.push_back({Event::arrival, time, rack, rack % 2 ? foundry::clean : foundry::etch});
  }

  // One fill of the SC-1 can take five racks, and the HF is changed on request.
  hoist::Layout bench = foundry::bench;
  bench.lives = {0, 0, 0, 5};
  events.push_back({Event::request, 10 * minute, 5});

  hoist::Simulator simulator(bench, foundry::policy, events);
  simulator.refill_time = 3 * minute;
  simulator.on_handover = print_handover;
  simulator.on_event = print_event;
  simulator.on_move = print_move;

  // The robot jams as it goes to lift rack 6 out of the HF.
  simulator.delay_of = [](const hoist_Move& move) {
    bool jams = move.rack == 6 && move.from.kind == hoist_Place_bath && move.from.bath == 5;
    return hoist::Delay{.lift = jams ? 12'345 : 0};
  };

  hoist::Totals totals = simulator.run();
  std::printf("Completed: %d. Rinsed: %d. Unrinsed: %d. Overstays: %d.\n", totals.completed,
              totals.rinsed, totals.unrinsed, totals.overstays);
}
