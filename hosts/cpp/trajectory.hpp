// Calls the library with std::vectors, which it grows as needed.
#pragma once

#include <optional>
#include <string>
#include <vector>

// Otherwise the library's types are hidden, and g++ warns about each class that holds one.
#ifndef STET_HIDES_NOTHING
#define STET_HIDES_NOTHING
#endif
#include "pathtiming.h"

namespace pathtiming {

// pathtiming_Request in pathtiming.h explains each field but the last two.
struct Path {
  std::vector<double> waypoints;
  std::vector<pathtiming_JointLimits> limits;
  std::vector<int64_t> stops = {};
  double period = 0.001;
  double start_speed = 0;
  // How many radians each joint may stray from the straight lines, which has to be at least 1e-6.
  // With none, the arm passes through every waypoint.
  std::optional<double> clearance = std::nullopt;
  // The seconds that the motion should take, to the nearest period. With none, it's the fastest.
  std::optional<double> duration = std::nullopt;
};

// Joint j of sample k is at index k * joints + j.
struct Trajectory {
  size_t samples = 0;
  std::vector<double> positions, velocities, accelerations;
  std::vector<pathtiming_Stretch> stretches;
  double max_deviation = 0;  // In radians, from the straight lines between the waypoints.
};

// Replaces `out` with the path's timing, or else returns the reason and leaves it as it was.
[[nodiscard]] inline std::optional<pathtiming_Refusal> time_path(const Path &path, Trajectory &out) {
  const pathtiming_Request request = {
      .waypoints = {path.waypoints.data(), path.waypoints.size()},
      .limits = {path.limits.data(), path.limits.size()},
      .stops = {path.stops.data(), path.stops.size()},
      .period = path.period,
      .start_speed = path.start_speed,
  };

  auto or_none = [](std::optional<double> number) {
    return pathtiming_F64OrNone{.is_some = number.has_value(), .value = number.value_or(0)};
  };

  Trajectory made;
  auto fill = [&] {
    const pathtiming_MutableF64Slice positions = {made.positions.data(), made.positions.size()},
        velocities = {made.velocities.data(), made.velocities.size()},
        accelerations = {made.accelerations.data(), made.accelerations.size()};
    const pathtiming_MutableStretchSlice stretches = {made.stretches.data(), made.stretches.size()};
    return pathtiming_time_path_with(&request, or_none(path.clearance), or_none(path.duration),
                                     positions, velocities, accelerations, stretches);
  };

  // Empty outputs are always refused, and a good request's refusal says how much room it needs.
  const pathtiming_Refusal refusal = fill().failed;
  if (refusal.kind != pathtiming_Refusal_no_room) return refusal;

  made.samples = refusal.no_room.samples;
  for (auto *numbers : {&made.positions, &made.velocities, &made.accelerations}) {
    numbers->resize(made.samples * path.limits.size());
  }
  made.stretches.resize(refusal.no_room.stretches);

  const pathtiming_SummaryOrRefusal result = fill();
  if (result.kind == pathtiming_SummaryOrRefusal_failed) return result.failed;
  made.max_deviation = result.ok.max_deviation;
  out = std::move(made);
  return std::nullopt;
}

inline std::string describe(const pathtiming_Refusal &refusal) {
  pathtiming_Text text = pathtiming_describe(&refusal);
  std::string copy(text.data, text.size);
  pathtiming_drop_Text(&text);
  return copy;
}

}  // namespace pathtiming
