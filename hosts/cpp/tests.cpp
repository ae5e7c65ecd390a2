// Tests the built library from C++.
#include <cstdio>
#include <cstdlib>
#include <random>

#include "foundry.hpp"
#include "simulator.hpp"

#define CHECK(condition)                                                     \
  do {                                                                       \
    if (!(condition)) {                                                      \
      std::fprintf(stderr, "%s:%d: %s\n", __FILE__, __LINE__, #condition);   \
      std::exit(1);                                                          \
    }                                                                        \
  } while (false)

namespace {

// One bath of acid and one of water. A carry to the next place takes 3 s.
const hoist::Layout small_line{
    .entry = 0,
    .exit = 1500,
    .baths = {{.chemistry = 1, .position = 500}, {.chemistry = hoist_water, .position = 1000}},
    .robot = {.empty_speed = 1000, .loaded_speed = 500, .lift_time = 1000, .lower_time = 1000},
    .rescue_rinse = 10'000,
};
const hoist_Policy no_margin{.margin = 0, .search_limit = hoist_usual_search_limit};

template <class Call>
std::string refusal(Call call) {
  try {
    call();
  } catch (const std::invalid_argument& error) {
    return error.what();
  }
  return "";
}

void an_overstay_is_reported_exactly() {
  hoist::Scheduler scheduler(small_line, no_margin);
  scheduler.arrive(0, 7, {{1, 20'000, 25'000}, {hoist_water, 10'000, 60'000}});
  scheduler.arrive(0, 8, {{1, 20'000, 25'000}});
  CHECK(scheduler.next(0).go.down_at == 3000);
  CHECK(scheduler.waiting_racks() == std::vector<hoist::RackId>{8});
  CHECK(scheduler.planned_moves().size() == 2);
  CHECK(!scheduler.move_done(3000, 0).overstay.is_some);
  CHECK(scheduler.next(3000).wait_until == 23'000);

  CHECK(scheduler.overstays(28'000).empty());
  CHECK(scheduler.overstays(28'001).at(0).length == 1);
  CHECK(scheduler.next(30'000).go.stage.kind == hoist_Stage_rescue);
  auto overstay = scheduler.move_done(34'000, 30'123).overstay;
  CHECK(overstay.is_some && overstay.value.rack == 7 && overstay.value.length == 2123);
}

void a_refusal_is_an_exception() {
  CHECK(refusal([] { hoist::Scheduler({}, no_margin); }) ==
        "the line needs a bath of water, to rescue racks in");

  hoist::Scheduler scheduler(small_line, no_margin);
  CHECK(refusal([&] { scheduler.arrive(0, 1, {}); }) == "a recipe needs at least one step");
  CHECK(refusal([&] { scheduler.bath_failed(0, -1); }) == "the line has no bath with that number");
  CHECK(refusal([&] { (void)scheduler.move_done(0, 0); }) == "no move is under way");
  CHECK(refusal([&] { scheduler.next(INT64_MAX); }) == "the clock can't go back, or pass max_time");
  CHECK(refusal([&] { scheduler.overstays(-1); }) == "the clock can't go back, or pass max_time");
  CHECK(scheduler.next(0).kind == hoist_Instruction_idle);
}

// Returns racks that are all waiting at the start, with a mix of recipes.
std::vector<hoist::Event> backlog(int racks, const std::vector<hoist::Recipe>& recipes) {
  std::mt19937 random(1);
  std::vector<hoist::Event> events;
  for (int rack = 0; rack < racks; ++rack) {
    events.push_back({hoist::Event::arrival, 0, rack, recipes[random() % recipes.size()]});
  }
  return events;
}

// Failures at even intervals from time 0, each of which is repaired after 10 minutes. The first is
// of bath 0, and each of the others is `stride` baths further around the line.
struct Outages {
  int count;
  hoist::Time interval;
  int stride;
};

void add_outages(std::vector<hoist::Event>& events, const hoist::Layout& line, Outages outages) {
  for (int i = 0; i < outages.count; ++i) {
    hoist::Time time = i * outages.interval;
    std::int64_t bath = i * outages.stride % std::ssize(line.baths);
    events.push_back({hoist::Event::failure, time, bath});
    events.push_back({hoist::Event::repair, time + 10 * foundry::minute, bath});
  }
}

void a_long_backlog_is_completed_with_many_racks_inside() {
  auto events = backlog(100'000, {foundry::clean, foundry::etch});
  hoist::Totals totals = hoist::Simulator(foundry::bench, foundry::policy, events).run();
  CHECK(totals.completed == 100'000 && totals.overstays == 0);
  CHECK(totals.most_inside >= 6);

  // The one SC-1 bath is needed for 3 minutes a rack, on average.
  CHECK(totals.finished_at < hoist::Time{100'000} * 4 * foundry::minute);
}

// Ten chemistries have two baths each, and there's water after every bath.
hoist::Layout long_line() {
  hoist::Layout line = foundry::bench;
  line.baths.clear();
  for (std::uint32_t i = 0; i < 40; ++i) {
    line.baths.push_back({i % 2 ? 0 : 1 + i / 4, 400 * (i + 1)});
  }
  line.exit = 400 * 41;
  return line;
}

std::vector<hoist::Recipe> long_recipes(std::mt19937& random) {
  std::vector<hoist::Recipe> recipes(6);
  for (hoist::Recipe& recipe : recipes) {
    for (std::uint32_t chemistry = 1; chemistry <= 10; ++chemistry) {
      std::uint32_t soak = (2 + random() % 12) * foundry::minute;
      recipe.push_back({chemistry, soak, soak + soak / 10});
      recipe.push_back({hoist_water, foundry::minute, 10 * foundry::minute});
    }
  }
  return recipes;
}

void delays_within_the_margin_harm_no_rack_on_a_long_line() {
  std::mt19937 random(2);
  hoist::Simulator simulator(long_line(), foundry::policy, backlog(60, long_recipes(random)));
  simulator.delay_of = [&](const hoist_Move&) {
    hoist::Time margin = foundry::policy.margin, lift = random() % (margin + 1);
    return hoist::Delay{.lift = lift, .carry = margin - lift};
  };

  hoist::Totals totals = simulator.run();
  CHECK(totals.completed == 60 && totals.overstays == 0 && totals.most_inside >= 10);
}

void decisions_after_faults_are_quick_on_a_long_line() {
  std::mt19937 random(3);
  auto events = backlog(60, long_recipes(random));
  add_outages(events, long_line(), {.count = 40, .interval = 23 * foundry::minute, .stride = 7});

  hoist::Simulator simulator(long_line(), foundry::policy, events);
  int moves = 0;
  simulator.delay_of = [&](const hoist_Move&) {
    return hoist::Delay{.lift = 900, .carry = ++moves % 211 == 0 ? 5 * foundry::minute : 0};
  };

  hoist::Totals totals = simulator.run();
  CHECK(totals.completed + totals.rinsed == 60 && totals.overstays > 0 && totals.most_inside >= 10);
  CHECK(totals.slowest_decision < std::chrono::seconds(1));
}

// Runs the sample bench with racks that have these recipes, and all arrive at time 0.
hoist::Totals run_bench(const std::vector<hoist::Recipe>& recipes, hoist::Time ask_delay,
                        hoist::Delay delay, std::vector<hoist::Event> events = {}) {
  hoist::RackId rack = 0;
  for (const hoist::Recipe& recipe : recipes) {
    events.push_back({hoist::Event::arrival, 0, ++rack, recipe});
  }

  hoist::Simulator simulator(foundry::bench, foundry::policy, events);
  simulator.ask_delay = ask_delay;
  simulator.delay_of = [&](const hoist_Move&) { return delay; };
  return simulator.run();
}

bool completes_all(const std::vector<hoist::Recipe>& recipes, hoist::Time ask_delay,
                   hoist::Delay delay = {}) {
  hoist::Totals totals = run_bench(recipes, ask_delay, delay);
  return totals.completed == std::ssize(recipes) && totals.overstays == 0;
}

void asking_late_within_the_margin_harms_no_rack() {
  using foundry::clean, foundry::etch;
  CHECK(completes_all({etch, clean, etch, etch, etch, etch}, 900));
  CHECK(completes_all({clean, clean, clean, clean, etch, etch}, 900));
  CHECK(completes_all({clean, etch, etch, clean, etch, etch}, 1000));
  CHECK(completes_all({clean, etch, etch, clean, etch, etch}, 800, {.lift = 100, .carry = 100}));

  for (int mix = 0; mix < 256; ++mix) {
    std::vector<hoist::Recipe> recipes;
    for (int rack = 0; rack < 8; ++rack) recipes.push_back((mix >> rack) & 1 ? etch : clean);
    CHECK(completes_all(recipes, 900));
  }
}

void late_lifts_after_a_failure_harm_no_other_rack() {
  using foundry::clean, foundry::etch;
  hoist::Totals totals =
      run_bench({etch, etch}, 0, {.lift = 900}, {{hoist::Event::failure, 251'000, 3}});
  CHECK(totals.completed == 1 && totals.rinsed == 1 && totals.overstays == 0);

  totals = run_bench({clean, clean, clean, clean, etch, etch}, 0, {.lift = 900},
                     {{hoist::Event::failure, 1'060'000, 7}});
  CHECK(totals.completed == 6 && totals.overstays == 0);
}

void asking_far_too_late_brings_a_rescue() {
  // This is the README's example.
  hoist::Layout line = small_line;
  line.robot.lift_time = 4000;
  line.robot.lower_time = 3000;
  line.rescue_rinse = 60'000;
  hoist::Scheduler scheduler(line, {.margin = 1000, .search_limit = hoist_usual_search_limit});
  scheduler.arrive(0, 7, {{1, 45'000, 50'000}, {hoist_water, 60'000, 600'000}});
  CHECK(scheduler.next(0).go.down_at == 8000);
  CHECK(!scheduler.move_done(8000, 0).overstay.is_some);
  CHECK(scheduler.next(8000).wait_until == 54'000);

  hoist_Move rescue = scheduler.next(60'000).go;
  CHECK(rescue.stage.kind == hoist_Stage_rescue && rescue.to.bath == 1);
  CHECK(rescue.lift_at == 60'000 && rescue.down_at == 68'000);
  auto overstay = scheduler.move_done(68'000, 60'000).overstay;
  CHECK(overstay.is_some && overstay.value.length == 2000);

  hoist_Move out = scheduler.next(scheduler.next(68'000).wait_until).go;
  auto departure = scheduler.move_done(out.down_at, out.lift_at).departure;
  CHECK(departure.is_some && departure.value.outcome == hoist_Outcome_rinsed);
  CHECK(departure.value.steps_done == 0);
}

void failed_baths_cause_rescues_but_no_overstays() {
  auto events = backlog(2000, {foundry::clean, foundry::etch});
  add_outages(events, foundry::bench,
              {.count = 200, .interval = 31 * foundry::minute, .stride = 1});

  // A rack only leaves unrinsed if its bath fails once the robot has set off to unload it.
  hoist::Totals totals = hoist::Simulator(foundry::bench, foundry::policy, events).run();
  CHECK(totals.completed + totals.rinsed == 2000 - totals.caught_leaving && totals.overstays == 0);
  CHECK(0 < totals.rinsed && totals.rinsed < 200);
}

void jams_cause_overstays_but_every_rack_leaves_rinsed() {
  auto events = backlog(2000, {foundry::clean, foundry::etch});
  hoist::Simulator simulator(foundry::bench, foundry::policy, events);
  int moves = 0;
  simulator.delay_of = [&](const hoist_Move&) {
    return hoist::Delay{.carry = ++moves % 97 == 0 ? 2 * foundry::minute : 0};
  };

  hoist::Totals totals = simulator.run();
  CHECK(totals.completed + totals.rinsed == 2000 && totals.overstays > 0);
}

void a_change_can_be_asked_for_and_looked_up() {
  hoist::Layout line = small_line;
  line.lives = {0, 5};
  CHECK(refusal([&] { hoist::Scheduler(line, no_margin); }) == "a bath of water can't have a life");

  hoist::Scheduler scheduler(small_line, no_margin);
  CHECK(refusal([&] { scheduler.bath_refilled(0, 0); }) ==
        "only a bath that's handed over can be refilled");
  scheduler.request_change(0, 0, 5000);
  CHECK(scheduler.next(0).wait_until == 5000 && scheduler.bath_status(0).asked_time.value == 5000);
  scheduler.cancel_change(1000, 0);
  CHECK(scheduler.next(1000).kind == hoist_Instruction_idle);

  scheduler.request_change(2000, 0, 0);
  hoist_Instruction next = scheduler.next(2000);
  CHECK(next.kind == hoist_Instruction_hand_over && next.hand_over == 0);
  CHECK(scheduler.bath_status(0).is_handed_over);
  CHECK(refusal([&] { scheduler.cancel_change(2000, 0); }) == "that bath is already handed over");
  scheduler.bath_refilled(5000, 0);
  CHECK(!scheduler.bath_status(0).is_handed_over && !scheduler.bath_status(0).asked_time.is_some);
}

void changes_cost_no_rack_even_with_late_lifts() {
  hoist::Layout line = foundry::bench;
  line.lives = {15, 15, 0, 20};
  std::vector<hoist::Event> events;
  for (int rack = 1; rack <= 200; ++rack) {
    events.push_back({hoist::Event::arrival, 0, rack, rack % 2 ? foundry::clean : foundry::etch});
  }

  hoist::Simulator simulator(line, foundry::policy, events);
  simulator.refill_time = 15 * foundry::minute;
  simulator.delay_of = [](const hoist_Move&) { return hoist::Delay{.lift = 900}; };
  std::vector<std::int64_t> sc1_counts;
  simulator.on_handover = [&](hoist::Time, std::int64_t bath, std::int64_t count) {
    if (bath == 3) sc1_counts.push_back(count);
  };

  hoist::Totals totals = simulator.run();
  CHECK(totals.completed == 200 && totals.overstays == 0);
  CHECK(sc1_counts == std::vector<std::int64_t>(10, 20));
}

void decisions_with_changes_and_faults_are_quick_on_a_long_line() {
  hoist::Layout line = long_line();
  for (int bath = 0; bath < 40; ++bath) line.lives.push_back(bath % 2 ? 0 : 4 + bath % 7);

  std::mt19937 random(4);
  auto events = backlog(100, long_recipes(random));
  const Outages outages{.count = 60, .interval = 23 * foundry::minute, .stride = 7};
  add_outages(events, line, outages);
  for (int i = 0; i < outages.count; ++i) {
    events.push_back({hoist::Event::request, i * outages.interval, i * 11 % 40});
  }

  hoist::Simulator simulator(line, foundry::policy, events);
  simulator.refill_time = 15 * foundry::minute;
  int moves = 0;
  simulator.delay_of = [&](const hoist_Move&) {
    return hoist::Delay{.lift = 900, .carry = ++moves % 211 == 0 ? 5 * foundry::minute : 0};
  };

  hoist::Totals totals = simulator.run();
  CHECK(totals.completed + totals.rinsed == 100 && totals.most_inside >= 8);
  CHECK(totals.slowest_decision < std::chrono::seconds(1));
}

void a_long_backlog_that_has_to_wait_is_passed_over_quickly() {
  std::mt19937 random(5);
  hoist::Scheduler scheduler(long_line(), foundry::policy);
  for (const hoist::Event& event : backlog(20'000, long_recipes(random))) {
    scheduler.arrive(0, event.subject, event.recipe);
  }

  for (int bath = 0; bath < 40; ++bath) scheduler.request_change(0, bath, 50 * foundry::minute);
  scheduler.arrive(0, -1, {{hoist_water, foundry::minute, 10 * foundry::minute}});
  auto began = std::chrono::steady_clock::now();
  hoist_Instruction next = scheduler.next(0);
  CHECK(std::chrono::steady_clock::now() - began < std::chrono::seconds(1));
  CHECK(next.kind == hoist_Instruction_go && next.go.rack == -1);
}

void a_soak_can_be_extended() {
  hoist::Scheduler scheduler(small_line, no_margin);
  scheduler.arrive(0, 7, {{1, 20'000, 25'000}, {hoist_water, 10'000, 60'000}});
  CHECK(scheduler.next(0).go.down_at == 3000);
  CHECK(refusal([&] { scheduler.extend_soak(1000, 7, 5000); }) ==
        "a soak can't be extended while a move is under way");
  CHECK(!scheduler.move_done(3000, 0).overstay.is_some);
  CHECK(refusal([&] { scheduler.extend_soak(4000, 7, -1); }) == "an extra can't be negative");
  CHECK(refusal([&] { scheduler.extend_soak(4000, 7, INT64_MAX); }) ==
        "that extra would make a limit larger than a recipe can have");

  scheduler.extend_soak(4000, 7, 5000);
  CHECK(scheduler.next(4000).wait_until == 28'000);
  CHECK(scheduler.overstays(33'000).empty() && scheduler.overstays(33'001).at(0).length == 1);
}

void extras_cost_no_rack_and_are_quick_on_a_long_line() {
  std::mt19937 random(6);
  hoist::Simulator simulator(long_line(), foundry::policy, backlog(60, long_recipes(random)));
  simulator.delay_of = [](const hoist_Move&) { return hoist::Delay{.lift = 900}; };
  simulator.extra_after = [&](const hoist_Move&) {
    return random() % 4 ? 0 : hoist::Time{foundry::second} << random() % 11;
  };

  hoist::Totals totals = simulator.run();
  CHECK(totals.completed == 60 && totals.overstays == 0 && totals.most_inside >= 10);
  CHECK(totals.extras_given > totals.extras_refused && totals.extras_refused > 0);
  CHECK(totals.slowest_decision < std::chrono::seconds(1));
}

}  // namespace

int main() {
  an_overstay_is_reported_exactly();
  a_refusal_is_an_exception();
  a_long_backlog_is_completed_with_many_racks_inside();
  delays_within_the_margin_harm_no_rack_on_a_long_line();
  decisions_after_faults_are_quick_on_a_long_line();
  asking_late_within_the_margin_harms_no_rack();
  late_lifts_after_a_failure_harm_no_other_rack();
  asking_far_too_late_brings_a_rescue();
  failed_baths_cause_rescues_but_no_overstays();
  jams_cause_overstays_but_every_rack_leaves_rinsed();
  a_change_can_be_asked_for_and_looked_up();
  changes_cost_no_rack_even_with_late_lifts();
  decisions_with_changes_and_faults_are_quick_on_a_long_line();
  a_long_backlog_that_has_to_wait_is_passed_over_quickly();
  a_soak_can_be_extended();
  extras_cost_no_rack_and_are_quick_on_a_long_line();
  std::puts("The C++ tests passed.");
}
