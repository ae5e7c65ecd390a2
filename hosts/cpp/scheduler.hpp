// A C++ class around the library's C interface. It frees what it owns, and throws
// std::invalid_argument if the library refuses a call, which then has changed nothing.
// hoist.h describes each call. Use a Scheduler from one thread at a time.
#pragma once

#include <cstdint>
#include <stdexcept>
#include <string>
#include <vector>

// Otherwise the header's types are hidden, and GCC warns about each class that holds one.
#define STET_HIDES_NOTHING
#include "hoist.h"

namespace hoist {

using Time = std::int64_t;  // milliseconds
using RackId = std::int64_t;
using Recipe = std::vector<hoist_Step>;

struct Layout {
  std::uint32_t entry;
  std::uint32_t exit;
  std::vector<hoist_Bath> baths;
  hoist_Robot robot;
  std::uint32_t rescue_rinse;
  // How many racks one fill of each bath can take, by the bath's number. 0 means no limit, as for
  // any bath past the end.
  std::vector<std::uint32_t> lives = {};
};

class Scheduler {
 public:
  Scheduler(Layout layout, hoist_Policy policy) {
    hoist_Layout borrowed{
        .entry = layout.entry,
        .exit = layout.exit,
        .baths = {.data = layout.baths.data(), .size = layout.baths.size(), .capacity = 0},
        .robot = layout.robot,
        .rescue_rinse = layout.rescue_rinse,
    };
    auto made =
        hoist_Scheduler_with_lives(&borrowed, {layout.lives.data(), layout.lives.size()}, &policy);
    if (made.kind == hoist_SchedulerOrBadLayout_failed) {
      refuse(hoist_describe_bad_layout(made.failed));
    }
    handle_ = made.ok;
  }

  ~Scheduler() { hoist_drop_Scheduler(&handle_); }
  Scheduler(const Scheduler&) = delete;
  Scheduler& operator=(const Scheduler&) = delete;

  void arrive(Time now, RackId rack, const Recipe& recipe) {
    checked(hoist_Scheduler_arrive(&handle_, now, rack, {recipe.data(), recipe.size()}));
  }

  hoist_Instruction next(Time now) { return checked(hoist_Scheduler_next(&handle_, now)).ok; }

  [[nodiscard]] hoist_Report move_done(Time now, Time lifted_at) {
    return checked(hoist_Scheduler_move_done(&handle_, now, lifted_at)).ok;
  }

  void bath_failed(Time now, std::int64_t bath) {
    checked(hoist_Scheduler_bath_failed(&handle_, now, bath));
  }

  void bath_repaired(Time now, std::int64_t bath) {
    checked(hoist_Scheduler_bath_repaired(&handle_, now, bath));
  }

  void request_change(Time now, std::int64_t bath, Time from) {
    checked(hoist_Scheduler_request_change(&handle_, now, bath, from));
  }

  void cancel_change(Time now, std::int64_t bath) {
    checked(hoist_Scheduler_cancel_change(&handle_, now, bath));
  }

  void bath_refilled(Time now, std::int64_t bath) {
    checked(hoist_Scheduler_bath_refilled(&handle_, now, bath));
  }

  void extend_soak(Time now, RackId rack, Time extra) {
    checked(hoist_Scheduler_extend_soak(&handle_, now, rack, extra));
  }

  hoist_BathStatus bath_status(std::int64_t bath) const {
    return checked(hoist_Scheduler_bath_status(&handle_, bath)).ok;
  }

  std::vector<hoist_Move> planned_moves() const {
    return to_vector<hoist_Move>(hoist_Scheduler_planned_moves(&handle_), hoist_drop_MoveList);
  }

  std::vector<RackId> waiting_racks() const {
    return to_vector<RackId>(hoist_Scheduler_waiting_racks(&handle_), hoist_drop_IntList);
  }

  std::vector<hoist_Overstay> overstays(Time now) const {
    auto list = checked(hoist_Scheduler_overstays(&handle_, now)).ok;
    return to_vector<hoist_Overstay>(list, hoist_drop_OverstayList);
  }

 private:
  [[noreturn]] static void refuse(hoist_Str why) {
    throw std::invalid_argument(std::string(why.data, why.size));
  }

  // Every result numbers its two cases in the same way.
  template <class Result>
  static Result checked(Result result) {
    if (result.kind == hoist_NothingOrProblem_failed) refuse(hoist_describe_problem(result.failed));
    return result;
  }

  template <class Item, class List>
  static std::vector<Item> to_vector(List list, void (*drop)(List*)) {
    std::vector<Item> items(list.data, list.data + list.size);
    drop(&list);
    return items;
  }

  hoist_Scheduler handle_;
};

}  // namespace hoist
