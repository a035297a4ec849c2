// Times a pick-and-place move of a three-joint arm, and prints what restricts it.
#include <cinttypes>
#include <cstdio>

#include "trajectory.hpp"

int main() {
  pathtiming::Path path = {
      .waypoints = {
          0.0, 0.0, 0.0,   // home
          0.4, 0.5, -0.3,  // above the part
          0.5, 0.9, -0.4,  // grip it
          0.9, 0.4, 0.2,   // clear the fixture
          2.2, 0.5, 0.9,   // above the tray
          2.4, 0.8, 1.0,   // put it down
      },
      .limits = {{1.5, 6.0}, {1.2, 5.0}, {2.5, 8.0}},
      .stops = {2},
      .period = 0.001,
      .clearance = 0.05,  // The planner kept this far from everything, in each joint.
  };

  pathtiming::Trajectory trajectory;
  if (auto refusal = pathtiming::time_path(path, trajectory)) {
    std::fprintf(stderr, "refused: %s\n", pathtiming::describe(*refusal).c_str());
    return 1;
  }

  std::printf("%zu samples, within %.3f rad of the straight lines\n", trajectory.samples,
              trajectory.max_deviation);
  for (const pathtiming_Stretch &stretch : trajectory.stretches) {
    std::printf("%.3f to %.3f s, waypoints %" PRId64 " to %" PRId64 ": %s of joint %" PRId64 "\n",
                stretch.start_time, stretch.end_time, stretch.from_waypoint, stretch.to_waypoint,
                stretch.is_speed_limit ? "speed" : "acceleration", stretch.joint);
  }

  path.start_speed = 5;
  if (auto refusal = pathtiming::time_path(path, trajectory)) {
    std::printf("from 5 rad/s: %s\n", pathtiming::describe(*refusal).c_str());
  }
}
