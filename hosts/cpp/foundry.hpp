// A sample wet bench, and two recipes for it.
#pragma once

#include "scheduler.hpp"

namespace foundry {

enum Chemistry : std::uint32_t { water = hoist_water, piranha, sc1, hf };
inline const char* const chemistry_names[] = {"water", "piranha", "SC-1", "HF"};

constexpr std::uint32_t second = 1000, minute = 60 * second;

inline const hoist::Layout bench{
    .entry = 0,
    .exit = 4500,
    .baths = {{piranha, 500}, {piranha, 1000}, {water, 1500}, {sc1, 2000},
              {water, 2500},  {hf, 3000},      {water, 3500}, {water, 4000}},
    .robot = {.empty_speed = 1000, .loaded_speed = 500, .lift_time = 4000, .lower_time = 3000},
    .rescue_rinse = minute,
};

inline const hoist_Policy policy{.margin = second, .search_limit = hoist_usual_search_limit};

inline const hoist::Recipe clean{
    {piranha, 8 * minute, 10 * minute},
    {water, 2 * minute, 10 * minute},
    {sc1, 4 * minute, 5 * minute},
    {water, 2 * minute, 10 * minute},
};

inline const hoist::Recipe etch{
    {sc1, 2 * minute, 3 * minute},
    {water, minute, 10 * minute},
    {hf, 45 * second, 50 * second},
    {water, 2 * minute, 10 * minute},
};

}  // namespace foundry
