// Tests the built library from C++, including on paths that are too large for its own tests.
#include <algorithm>
#include <chrono>
#include <cmath>
#include <cstdio>
#include <cstdlib>
#include <cstring>
#include <random>
#include <thread>

#include "time_together.hpp"  // test/hosts.sh takes this from README.md.
#include "trajectory.hpp"

using pathtiming::Path;
using pathtiming::Trajectory;

#define EXPECT(condition) \
  ((condition) ? (void)0 : (std::printf("FAILED at line %d: %s\n", __LINE__, #condition), std::exit(1)))

static const std::vector<pathtiming_JointLimits> seven_joints = {
    {2.2, 15}, {2.2, 7.5}, {2.2, 10}, {2.2, 12.5}, {2.6, 15}, {2.6, 20}, {2.6, 20}};

static Path random_path(unsigned seed, size_t waypoints, double reach) {
  std::mt19937 random(seed);
  Path path = {.waypoints = std::vector<double>(7), .limits = seven_joints};
  for (size_t at = 0; at < (waypoints - 1) * 7; at++) {
    path.waypoints.push_back(path.waypoints[at] + reach * (random() / 2147483648.0 - 1));
  }
  return path;
}

static Path smooth_path(size_t waypoints) {
  Path path = {.waypoints = {}, .limits = seven_joints};
  for (size_t number = 0; number < waypoints; number++) {
    for (int joint = 0; joint < 7; joint++) {
      path.waypoints.push_back(std::sin(3.0 * (joint + 1) * number / waypoints + joint));
    }
  }
  return path;
}

static Trajectory timed(const Path &path) {
  Trajectory trajectory;
  EXPECT(!pathtiming::time_path(path, trajectory));
  return trajectory;
}

// Checks what a controller would: the numbers that it's given, and the differences of the positions.
static void expect_safe(const Path &path, const Trajectory &out) {
  const size_t joints = path.limits.size(), size = out.positions.size();
  const std::vector<double> &positions = out.positions;
  EXPECT(std::memcmp(&positions[0], &path.waypoints[0], joints * sizeof(double)) == 0);
  EXPECT(std::memcmp(&positions[size - joints], &path.waypoints[path.waypoints.size() - joints],
                     joints * sizeof(double)) == 0);

  for (size_t at = 0; at < size; at++) {
    const auto [max_speed, max_acceleration] = path.limits[at % joints];
    EXPECT(std::abs(out.velocities[at]) <= max_speed);
    EXPECT(std::abs(out.accelerations[at]) <= max_acceleration);
    if (at < joints || at + joints >= size) continue;

    const double before = positions[at] - positions[at - joints];
    const double after = positions[at + joints] - positions[at];
    const double rounding = 1e-12;  // Of the positions, and of the times of a long motion.
    EXPECT(std::abs(after) <= max_speed * path.period + rounding);
    EXPECT(std::abs(after - before) <= max_acceleration * path.period * path.period + rounding);
  }
}

// Times a large path, prints how long that took, and checks the motion.
static Trajectory measured(const char *name, const Path &path) {
  const auto start = std::chrono::steady_clock::now();
  const Trajectory out = timed(path);
  const std::chrono::duration<double, std::milli> took = std::chrono::steady_clock::now() - start;
  std::printf("%s: %zu samples and %zu stretches in %.1f ms\n", name, out.samples,
              out.stretches.size(), took.count());
  expect_safe(path, out);
  return out;
}

// This is what an output holds before a call that should be refused.
static const Trajectory &earlier_motion() {
  static const Trajectory motion = timed({.waypoints = {0, 0, 1, 0, 1, 1}, .limits = {{1, 1}, {1, 1}}});
  return motion;
}

static void expect_unchanged(const Trajectory &out) {
  const Trajectory &before = earlier_motion();
  EXPECT(out.samples == before.samples && out.max_deviation == before.max_deviation);
  EXPECT(out.positions == before.positions && out.velocities == before.velocities);
  EXPECT(out.accelerations == before.accelerations && out.stretches.size() == before.stretches.size());
}

// Returns the reason that a path is refused, and expects the output to be left as it was.
static pathtiming_Refusal refused(const Path &path) {
  Trajectory out = earlier_motion();
  const auto refusal = pathtiming::time_path(path, out);
  EXPECT(refusal);
  expect_unchanged(out);
  return *refusal;
}

static void test_a_trapezoid() {
  const Path path = {.waypoints = {-0.0, 0, 4, -2}, .limits = {{1, 100}, {100, 0.5}}};
  const Trajectory out = timed(path);
  expect_safe(path, out);
  EXPECT(out.samples == 5002 && out.stretches.size() == 3 && out.max_deviation == 0);
  EXPECT(out.stretches[0].joint == 1 && !out.stretches[0].is_speed_limit);
  EXPECT(out.stretches[1].joint == 0 && out.stretches[1].is_speed_limit);
}

// This uses the C interface directly, as a caller with fixed buffers would.
static void test_a_refusal_changes_no_byte() {
  static struct {
    double positions[100], velocities[100], accelerations[100];
    pathtiming_Stretch stretches[4];
  } out, before;
  std::memset(&out, 0xAB, sizeof out);
  std::memset(&before, 0xAB, sizeof before);

  const double waypoints[] = {0, 0.125};
  const pathtiming_JointLimits limits[] = {{1, 1}};
  auto call = [&](double period, double start_speed) {
    const pathtiming_Request request = {{waypoints, 2}, {limits, 1}, {nullptr, 0}, period, start_speed};
    return pathtiming_time_path(&request, {out.positions, 100}, {out.velocities, 100},
                                {out.accelerations, 100}, {out.stretches, 4});
  };
  auto refusal_of = [&](double period, double start_speed) {
    const pathtiming_SummaryOrRefusal result = call(period, start_speed);
    EXPECT(result.kind == pathtiming_SummaryOrRefusal_failed);
    EXPECT(std::memcmp(&out, &before, sizeof out) == 0);
    return result.failed;
  };

  const pathtiming_Refusal too_fast = refusal_of(0.01, 0.6);
  EXPECT(too_fast.kind == pathtiming_Refusal_start_too_fast);
  EXPECT(std::abs(too_fast.start_too_fast - 0.5) < 1e-8);
  EXPECT(refusal_of(0.001, 0).kind == pathtiming_Refusal_no_room);
  EXPECT(refusal_of(0.01, NAN).kind == pathtiming_Refusal_bad_start_speed);
  EXPECT(pathtiming::describe(refusal_of(0, 0)) == "the period has to be positive and finite");

  EXPECT(call(0.01, too_fast.start_too_fast).kind == pathtiming_SummaryOrRefusal_ok);
  EXPECT(out.velocities[0] == too_fast.start_too_fast);
}

static void test_threads_get_the_same_answer() {
  const Path path = random_path(1, 20, 0.5);
  std::vector<Trajectory> results(4);
  std::vector<std::thread> threads;
  for (Trajectory &result : results) threads.emplace_back([&] { result = timed(path); });
  for (std::thread &thread : threads) thread.join();
  for (const Trajectory &result : results) EXPECT(result.positions == timed(path).positions);
}

static void test_paths_of_real_sizes() {
  measured("20 scattered waypoints", random_path(2, 20, 0.5));
  measured("1,000 waypoints on a smooth path", smooth_path(1000));
  measured("100,000 waypoints on a smooth path", smooth_path(100000));
  measured("2,000 scattered waypoints", random_path(3, 2000, 0.5));
}

// Joint 0 moves in long strides, and after each one joint 1 takes a tiny step up or back down.
static void test_many_tiny_steps() {
  const double tiny = 1e-7;
  Path path = {.waypoints = std::vector<double>(7), .limits = seven_joints};
  for (int stride = 1; stride <= 200; stride++) {
    for (int side : {(stride + 1) % 2, stride % 2}) {
      path.waypoints.insert(path.waypoints.end(), {0.2 * stride, tiny * side, 0, 0, 0, 0, 0});
    }
  }

  const Trajectory out = measured("200 tiny steps between long moves", path);
  const double allowance = tiny + 1e-9;
  EXPECT(out.max_deviation <= allowance);
  for (size_t at = 1; at < out.positions.size(); at += 7) {
    EXPECT(-allowance <= out.positions[at] && out.positions[at] <= tiny + allowance);
  }
}

// Seven joints wander in steps from 0.0003 to 0.03 rad, rounded to 0.001, with a stop now and then.
static void test_a_planners_path() {
  std::mt19937 random(4);
  auto share = [&] { return random() / 4294967296.0; };
  Path path = {.waypoints = {}, .limits = seven_joints};
  std::vector<double> angles(7), heading(7);
  for (int number = 0; number < 2000; number++) {
    const double length = 0.03 * std::pow(10, -2 * share());
    for (int joint = 0; joint < 7; joint++) {
      heading[joint] = 0.95 * heading[joint] + 0.4 * (share() - 0.5);
      angles[joint] += length * heading[joint];
      path.waypoints.push_back(std::round(angles[joint] * 1000) / 1000);
    }
    if (number % 100 == 99) path.stops.push_back(number);
  }

  path.start_speed = 1e9;
  const pathtiming_Refusal refusal = refused(path);
  EXPECT(refusal.kind == pathtiming_Refusal_start_too_fast);
  path.start_speed = refusal.start_too_fast;
  const Trajectory out = measured("2,000 uneven, rounded waypoints", path);

  double speed = 0;
  for (int joint = 0; joint < 7; joint++) speed = std::hypot(speed, out.velocities[joint]);
  EXPECT(speed > 0 && std::abs(speed - path.start_speed) < 1e-12);

  // The stops are made in order.
  size_t sample = 0;
  auto rests_at = [&](int64_t stop) {
    for (int joint = 0; joint < 7; joint++) {
      if (out.positions[sample * 7 + joint] != path.waypoints[stop * 7 + joint]) return false;
      if (out.velocities[sample * 7 + joint] != 0) return false;
    }
    return true;
  };
  for (int64_t stop : path.stops) {
    while (!rests_at(stop)) EXPECT(++sample < out.samples);
  }
}

// The weak joint's tiny step needs about as many steps as a leg may have. Too few give 1.396 s.
static void test_limits_that_are_very_far_apart() {
  const Path path = {.waypoints = {0, 0, 1, 1, 1, 1.0000001, 2, 2.0000001}, .limits = {{2, 1e9}, {2, 10}}};
  EXPECT(measured("Limits that are 1e8 times apart", path).samples <= 1321);
}

static void test_a_clearance_of_zero_is_refused() {
  Path path = {.waypoints = {0, 0, 1, 0, 1, 1}, .limits = {{2, 10}, {2, 10}}, .clearance = 0.1};
  const Trajectory out = timed(path);
  EXPECT(out.samples <= 1221 && out.max_deviation <= 0.1);

  path.clearance = 0;
  EXPECT(refused(path).kind == pathtiming_Refusal_bad_clearance);
}

static void test_a_clearance_smooths_a_dense_rounded_path() {
  Path path = {.waypoints = {}, .limits = {7, {2, 10}}, .clearance = 1e-4};
  for (int number = 0; number < 100000; number++) {
    for (int joint = 0; joint < 7; joint++) {
      path.waypoints.push_back(std::round(std::sin(16.0 * number / 99999 + joint) * 1e6) / 1e6);
    }
  }

  const auto start = std::chrono::steady_clock::now();
  const Trajectory out = measured("100,000 rounded waypoints, within 1e-4 rad", path);
  EXPECT(std::chrono::steady_clock::now() - start < std::chrono::seconds(5));
  EXPECT(out.samples <= 8401 && out.max_deviation <= 1e-4);

  // The waypoints are within 1e-6 rad of the sines, whose phase can be read from joint 0 and joint 1.
  for (size_t at = 0; at < out.positions.size(); at += 7) {
    const double *arm = &out.positions[at];
    const double phase = std::atan2(arm[0], (arm[1] - arm[0] * std::cos(1)) / std::sin(1));
    for (int joint = 0; joint < 7; joint++) {
      EXPECT(std::abs(arm[joint] - std::sin(phase + joint)) <= 1e-4);
    }
  }
}

static void test_many_corners_within(double clearance) {
  Path path = random_path(3, 2000, 0.5);
  path.clearance = clearance;
  EXPECT(measured("2,000 scattered waypoints, with a clearance", path).max_deviation <= clearance);
}

static void test_two_arms_arrive_together() {
  Path left = random_path(5, 20, 0.5), right = smooth_path(1000);
  left.stops = {7};
  right.clearance = 0.01;
  right.start_speed = 0.5;

  Trajectory left_out, right_out;
  EXPECT(!time_together(left, right, left_out, right_out));
  expect_safe(left, left_out);
  expect_safe(right, right_out);

  const size_t samples = std::max(timed(left).samples, timed(right).samples);
  for (const Trajectory &out : {left_out, right_out}) {
    EXPECT(out.samples == samples && out.stretches.back().end_time == (samples - 1) * left.period);
  }
}

static void test_two_arms_that_cant_arrive_together() {
  Path left = {.waypoints = {0, 2}, .limits = {{2, 10}}};
  Path right = {.waypoints = {0, 0.2}, .limits = {{2, 10}}};
  Trajectory left_out, right_out;
  EXPECT(!time_together(left, right, left_out, right_out));
  EXPECT(left_out.samples == 1202 && right_out.samples == 1202);

  // From this speed, the right arm has to brake all the way.
  right.start_speed = 2;
  left_out = right_out = earlier_motion();
  const auto refusal = time_together(left, right, left_out, right_out);
  EXPECT(refusal && refusal->kind == pathtiming_Refusal_duration_too_long);
  EXPECT(std::abs(refusal->duration_too_long - 0.201) < 1e-12);
  expect_unchanged(left_out);
  expect_unchanged(right_out);
}

static void test_a_duration_that_is_refused() {
  Path path = {.waypoints = {0, 2}, .limits = {{2, 10}}, .duration = 2.4};
  EXPECT(timed(path).samples == 2401);

  for (double bad : {0.0, -1.0, double(INFINITY), double(NAN)}) {
    path.duration = bad;
    EXPECT(refused(path).kind == pathtiming_Refusal_bad_duration);
  }

  path.duration = 1;
  const pathtiming_Refusal refusal = refused(path);
  EXPECT(refusal.kind == pathtiming_Refusal_duration_too_short);
  EXPECT(std::abs(refusal.duration_too_short - 1.201) < 1e-12);

  path.duration = refusal.duration_too_short;
  EXPECT(timed(path).samples == 1202);
}

static void test_the_wrong_unit_is_refused() {
  const Path path = {.waypoints = {0, 2}, .limits = {{2, 10}}};
  EXPECT(timed(path).samples == 1202);

  Path nanoseconds = path, picoseconds = path;
  nanoseconds.duration = 2.4e9;
  picoseconds.period = 1e-12;
  EXPECT(refused(nanoseconds).kind == pathtiming_Refusal_out_of_range);
  EXPECT(refused(picoseconds).kind == pathtiming_Refusal_out_of_range);
}

static void test_a_long_duration_from_a_moving_start() {
  Path path = smooth_path(100000);
  path.start_speed = 1;
  path.duration = 1200;
  const Trajectory out = measured("100,000 waypoints, slowed to 20 minutes", path);
  EXPECT(out.samples == 1200001 && out.velocities[out.velocities.size() - 14] != 0);
}

static void test_the_longest_motion() {
  Path path = smooth_path(1000);
  const size_t samples = 100'000'000 / 7;
  path.duration = (samples - 1) * path.period;
  EXPECT(measured("The longest motion of seven joints", path).samples == samples);

  path.duration = samples * path.period;
  EXPECT(refused(path).kind == pathtiming_Refusal_out_of_range);
}

int main() {
  test_a_trapezoid();
  test_a_refusal_changes_no_byte();
  test_threads_get_the_same_answer();
  test_paths_of_real_sizes();
  test_many_tiny_steps();
  test_a_planners_path();
  test_limits_that_are_very_far_apart();
  test_a_clearance_of_zero_is_refused();
  test_a_clearance_smooths_a_dense_rounded_path();
  test_many_corners_within(1e-6);
  test_many_corners_within(0.1);
  test_two_arms_arrive_together();
  test_two_arms_that_cant_arrive_together();
  test_a_duration_that_is_refused();
  test_the_wrong_unit_is_refused();
  test_a_long_duration_from_a_moving_start();
  test_the_longest_motion();
}
