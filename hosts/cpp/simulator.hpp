// Keeps the clock and the machinery of a line, and does what the scheduler says. It times each soak
// for itself, and throws std::logic_error if a move is impossible or a report disagrees with it.
#pragma once

#include <algorithm>
#include <chrono>
#include <cstdlib>
#include <deque>
#include <functional>
#include <map>
#include <optional>
#include <set>

#include "scheduler.hpp"

namespace hoist {

// Something that happens to the line from outside. A request is for a change from that time on.
struct Event {
  enum Kind { arrival, failure, repair, request, refill } kind;
  Time time;
  std::int64_t subject;  // a rack for an arrival, and otherwise a bath
  Recipe recipe = {};
};

// How much longer than planned a move takes, before its lift and after it.
struct Delay {
  Time lift = 0;
  Time carry = 0;
};

struct Totals {
  int completed = 0, rinsed = 0, unrinsed = 0, overstays = 0;
  int extras_given = 0, extras_refused = 0;
  std::size_t most_inside = 0;
  Time finished_at = 0;
  std::chrono::duration<double, std::milli> slowest_decision{};
  // The racks whose bath failed after their move to the exit was issued, and before its lift.
  int caught_leaving = 0;
};

class Simulator {
 public:
  // How long after the end of each wait it asks for the next move.
  Time ask_delay = 0;
  // How long after it's handed a bath it reports the refill.
  Time refill_time = 0;
  std::function<Delay(const hoist_Move&)> delay_of = [](const hoist_Move&) { return Delay{}; };
  // How much extra it asks for, if any, as soon as this move has set a rack down in a bath.
  std::function<Time(const hoist_Move&)> extra_after = [](const hoist_Move&) { return Time{0}; };
  std::function<void(const Event&)> on_event = [](const Event&) {};
  // This is given the move with the times at which it really happened.
  std::function<void(const hoist_Move&, const hoist_Report&)> on_move = [](auto&, auto&) {};
  // This is given the time, the bath, and how many racks its fill took.
  std::function<void(Time, std::int64_t, std::int64_t)> on_handover = [](auto, auto, auto) {};

  Simulator(const Layout& layout, hoist_Policy policy, std::vector<Event> events)
      : layout_(layout), scheduler_(layout, policy), events_(events.begin(), events.end()) {
    std::ranges::stable_sort(events_, {}, &Event::time);
  }

  // Runs until the robot is idle and no events are left.
  Totals run() {
    for (;;) {
      hoist_Instruction instruction = timed_next();
      std::optional<Time> next_event;
      if (!events_.empty()) next_event = events_.front().time;

      if (instruction.kind == hoist_Instruction_go) {
        make_move(instruction.go);
      } else if (instruction.kind == hoist_Instruction_wait_until) {
        Time ask_at = instruction.wait_until + ask_delay;
        advance_to(std::min(ask_at, next_event.value_or(ask_at)));
      } else if (instruction.kind == hoist_Instruction_hand_over) {
        take_over(instruction.hand_over);
      } else if (next_event) {
        advance_to(*next_event);
      } else {
        require(occupants_.empty(), "a rack was left in a bath");
        return totals_;
      }
    }
  }

 private:
  struct Occupant {
    RackId rack;
    Time since;
    std::optional<hoist_Step> step;  // none in a rescue's rinse
    std::optional<Time> failed_at;   // when its bath first failed during this stay
  };

  // What a soak did to its rack. `overstay` is negative if the lift was before the upper limit.
  struct Lift {
    Time overstay = 0;
    bool is_harmed = false;
  };

  struct Fill {
    std::int64_t count = 0;
    std::set<RackId> racks;  // those that it has counted, and that are still inside
  };

  static void require(bool condition, const char* otherwise) {
    if (!condition) throw std::logic_error(otherwise);
  }

  hoist_Instruction timed_next() {
    auto began = std::chrono::steady_clock::now();
    hoist_Instruction instruction = scheduler_.next(now_);
    note_decision(began);
    return instruction;
  }

  void note_decision(std::chrono::steady_clock::time_point began) {
    decltype(totals_.slowest_decision) took = std::chrono::steady_clock::now() - began;
    totals_.slowest_decision = std::max(totals_.slowest_decision, took);
  }

  void ask_for_extra(Occupant& occupant, Time extra) {
    auto began = std::chrono::steady_clock::now();
    try {
      scheduler_.extend_soak(now_, occupant.rack, extra);
      require(occupant.step.has_value(), "a rescue's rinse was given an extra");
      occupant.step->min_soak += extra;
      occupant.step->max_soak += extra;
      ++totals_.extras_given;
    } catch (const std::invalid_argument&) {
      ++totals_.extras_refused;
    }
    note_decision(began);
  }

  // Moves the clock on, and reports the events on the way.
  void advance_to(Time time) {
    for (; !events_.empty() && events_.front().time <= time; events_.pop_front()) {
      const Event& event = events_.front();
      on_event(event);
      if (event.kind == Event::arrival) {
        recipes_[event.subject] = event.recipe;
        scheduler_.arrive(event.time, event.subject, event.recipe);
      } else if (event.kind == Event::failure) {
        failed_.insert(event.subject);
        auto in_it = occupants_.find(event.subject);
        if (in_it != occupants_.end() && !in_it->second.failed_at) {
          in_it->second.failed_at = event.time;
        }
        scheduler_.bath_failed(event.time, event.subject);
      } else if (event.kind == Event::repair) {
        failed_.erase(event.subject);
        scheduler_.bath_repaired(event.time, event.subject);
      } else if (event.kind == Event::request) {
        if (handed_over_.contains(event.subject)) continue;
        scheduler_.request_change(event.time, event.subject, event.time);
      } else {
        handed_over_.erase(event.subject);
        fills_.erase(event.subject);
        scheduler_.bath_refilled(event.time, event.subject);
      }
    }
    now_ = time;
  }

  void take_over(std::int64_t bath) {
    require(!occupants_.contains(bath), "a bath was handed over with a rack in it");
    require(handed_over_.insert(bath).second, "a bath was handed over twice");
    std::int64_t count = scheduler_.bath_status(bath).count;
    require(count == fills_[bath].count, "a fill's count is wrong");
    on_handover(now_, bath, count);

    Event refill{Event::refill, now_ + refill_time, bath};
    events_.insert(std::ranges::upper_bound(events_, refill.time, {}, &Event::time), refill);
  }

  // Moves the robot along the rail, and returns how long that takes.
  Time drive_to(hoist_Place place, Time speed) {
    Time target = place.kind == hoist_Place_entry  ? layout_.entry
                  : place.kind == hoist_Place_exit ? layout_.exit
                                                   : layout_.baths.at(place.bath).position;
    Time distance = std::abs(target - robot_position_);
    robot_position_ = target;
    return (distance * 1000 + speed - 1) / speed;
  }

  void make_move(hoist_Move move) {
    const hoist_Robot& robot = layout_.robot;
    const Delay delay = delay_of(move);
    require(move.to.kind != hoist_Place_bath || !failed_.contains(move.to.bath),
            "a rack was sent to a failed bath");
    require(move.to.kind != hoist_Place_bath || !handed_over_.contains(move.to.bath),
            "a rack was sent to a bath that's handed over");
    require(now_ + drive_to(move.from, robot.empty_speed) <= move.lift_at,
            "the robot can't reach the lift in time");

    const bool had_failed = has_source_failed(move, now_);
    move.lift_at += delay.lift;
    advance_to(move.lift_at);
    if (move.to.kind == hoist_Place_exit && !had_failed && has_source_failed(move, now_ - 1)) {
      ++totals_.caught_leaving;
    }
    Lift lifted = lift(move);
    move.down_at = now_ + robot.lift_time + drive_to(move.to, robot.loaded_speed) +
                   robot.lower_time + delay.carry;
    advance_to(move.down_at);
    lower(move, lifted.is_harmed);

    hoist_Report report = scheduler_.move_done(now_, move.lift_at);
    Time overstay = lifted.overstay;
    require(report.overstay.is_some == (overstay > 0), "an overstay was missed or made up");
    require(overstay <= 0 || report.overstay.value.length == overstay, "an overstay is inexact");
    count(report);
    on_move(move, report);
    if (move.to.kind != hoist_Place_bath) return;
    if (Time extra = extra_after(move)) ask_for_extra(occupants_.at(move.to.bath), extra);
  }

  // Returns whether the bath that the move's rack is in had failed during its stay, by this time.
  bool has_source_failed(const hoist_Move& move, Time time) const {
    if (move.from.kind != hoist_Place_bath) return false;
    const std::optional<Time>& failed_at = occupants_.at(move.from.bath).failed_at;
    return failed_at && *failed_at <= time;
  }

  Lift lift(const hoist_Move& move) {
    if (move.from.kind != hoist_Place_bath) return {};
    Occupant occupant = occupants_.at(move.from.bath);
    occupants_.erase(move.from.bath);
    require(occupant.rack == move.rack, "the rack isn't in that bath");
    Time soak = now_ - occupant.since;
    if (!occupant.step) {
      require(soak >= layout_.rescue_rinse || occupant.failed_at, "a rescue's rinse was cut short");
      return {};
    }

    require(soak >= occupant.step->min_soak || move.stage.kind == hoist_Stage_rescue ||
                move.stage.kind == hoist_Stage_withdrawn,
            "a soak was cut short, and not for a rescue");
    Time overstay = soak - occupant.step->max_soak;
    return {overstay, overstay > 0 || occupant.failed_at.value_or(now_) < now_};
  }

  void lower(const hoist_Move& move, bool is_harmed) {
    if (move.to.kind != hoist_Place_bath) {
      for (auto& [bath, fill] : fills_) fill.racks.erase(move.rack);
      return;
    }

    Fill& fill = fills_[move.to.bath];
    fill.count += fill.racks.insert(move.rack).second;
    std::uint32_t life = move.to.bath < std::ssize(layout_.lives) ? layout_.lives[move.to.bath] : 0;
    require(life == 0 || fill.count <= life, "a fill took more racks than its life");

    Occupant occupant{move.rack, now_, std::nullopt, std::nullopt};
    if (failed_.contains(move.to.bath)) occupant.failed_at = now_;
    if (move.stage.kind == hoist_Stage_step) {
      occupant.step = recipes_.at(move.rack).at(move.stage.step);
    }
    std::uint32_t wanted = occupant.step ? occupant.step->chemistry : std::uint32_t{hoist_water};
    require(layout_.baths.at(move.to.bath).chemistry == wanted, "a rack is in the wrong chemistry");
    if (is_harmed && wanted == hoist_water) occupant.step.reset();
    require(occupants_.emplace(move.to.bath, occupant).second, "two racks are in one bath");
    totals_.most_inside = std::max(totals_.most_inside, occupants_.size());
  }

  void count(const hoist_Report& report) {
    totals_.overstays += report.overstay.is_some;
    if (!report.departure.is_some) return;
    hoist_Outcome outcome = report.departure.value.outcome;
    totals_.completed += outcome == hoist_Outcome_completed;
    totals_.rinsed += outcome == hoist_Outcome_rinsed;
    totals_.unrinsed += outcome == hoist_Outcome_unrinsed;
    totals_.finished_at = now_;
  }

  Layout layout_;
  Scheduler scheduler_;
  std::deque<Event> events_;  // those that are still to come
  Time now_ = 0;
  Time robot_position_ = layout_.entry;
  std::map<RackId, Recipe> recipes_;
  std::map<std::int64_t, Occupant> occupants_;  // by bath
  std::map<std::int64_t, Fill> fills_;          // by bath
  std::set<std::int64_t> failed_;
  std::set<std::int64_t> handed_over_;
  Totals totals_;
};

}  // namespace hoist
