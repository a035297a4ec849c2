# pathtiming

Finds the fastest timing of a robot arm's fixed joint path, for a planner written in C++. You pass
waypoints, each joint's speed and acceleration limits, and any stops. It fills arrays of positions,
velocities and accelerations at your controller's period, and names the joint that restricts each
stretch. It keeps no state, so any thread may call it.

## Building and running
This builds the library and the demo, which times a pick-and-place move:

    stet release pathtiming.stet --lib c -o dist/c
    c++ -std=c++20 -O2 -I dist/c hosts/cpp/demo.cpp dist/c/libpathtiming.a -pthread -o dist/demo
    dist/demo

Your own program is built the same way, with `-I hosts/cpp`:

```cpp
#include <cstdio>
#include "trajectory.hpp"

int main() {
  pathtiming::Path path = {
      .waypoints = {0, 0,  1, 0.5,  1.5, 2},  // three waypoints of two joints, in radians
      .limits = {{1.0, 4.0}, {2.0, 3.0}},     // each joint's speed and acceleration
      .stops = {1},                           // be at rest at waypoint 1
      .period = 0.001,
      .start_speed = 0,
  };

  pathtiming::Trajectory out;
  if (auto refusal = pathtiming::time_path(path, out)) {
    std::puts(pathtiming::describe(*refusal).c_str());
    return 1;
  }

  // Joint j of sample k is at out.positions[k * 2 + j].
  std::printf("%zu samples, within %g rad of the path\n", out.samples, out.max_deviation);
}
```

**The smooth curve leaves the straight lines between your waypoints, up to a limit.** On each leg, no
joint strays from them by more than that leg's *allowance*, which is its greatest offset plus 1e-9 rad.
- A *leg* runs from the start or a stop to the next stop or the end.
- The *offset* of a waypoint inside a leg is its Euclidean distance, in joint angles, from the segment
  between its two neighbors. A leg with no waypoint inside it has an offset of zero. Waypoints in a
  row that are within 1e-9 rad count as one.

`max_deviation` is a bound for the whole motion, and is no more than the largest allowance. Compare it
with the clearance that your planner left. If it's too large, add waypoints or stops. One wide corner
sets the allowance of its whole leg, so a tiny step elsewhere on that leg can swing the arm as far.
At angles of millions of radians, rounding alone can be more than the 1e-9.

To fill buffers of your own, call `pathtiming_time_path`, which dist/c/pathtiming.h documents. If
they're too small, it's refused with the sizes that it needs. They mustn't overlap. A call allocates
memory, including a draft as large as the samples, and aborts the process if there's none left. So
keep it out of the control loop.

## How it works
| File | Its job |
|-|-|
| pathtiming.stet | The exports, their claims, and a last check of the samples |
| request.stet | Checks the request |
| curve.stet | Fits a cubic spline to each leg, from one stop to the next, adding points of the straight lines until it's within the allowance |
| demand.stet, constraints.stet | Bound each joint over the whole of a short step, and not only at its ends |
| passes.stet | Works backward to the speeds from which the arm can brake, then accelerates within them |
| schedule.stet, sampling.stet | Put the legs on the controller's clock, and sample them |
| stretches.stet | Names the restricting joints |
| hosts/cpp/ | The C++ caller, its demo and its tests, which test/hosts.sh runs |

For seven joints at a period of 1 ms, the C++ caller takes about 10 ms for 20 scattered waypoints or
1,000 on a smooth path, and about a second for 2,000 scattered ones, which are ten minutes of motion.
A tiny step that the curve has to be tightened around adds about 10 ms.

## What's proved, and what's tested
**Proved** of `pathtiming_time_path`, for every input:
- A refusal of any kind leaves all four outputs as they were.
- The first and last samples are the path's ends, bit for bit, and the last has no velocity.
- The joint that a stretch names exists.
- The call ends, and doesn't panic. Running out of memory isn't covered, and that tightening a curve
  ends long before memory does is only tested.

**Checked on every call:** each sample's velocities and accelerations are within their limits, with no
tolerance. It's proved that nothing is written without passing that check. That good requests do pass
it is only tested. Each leg's curve is also checked against its allowance, and tightened until it
passes. It's proved that the fit returns no curve whose bound is over its allowance, as the library
works those two out. That it works them out rightly is only tested.

**Only tested:**
- The limits hold between the samples too, and the positions agree with the velocities.
- The arm passes each waypoint in order and rests at each stop.
- Each sample is within its leg's allowance and within `max_deviation`, which is no more than the
  largest allowance. A spline that's within its allowance from the start isn't tightened.
- The duration, and the fastest starting speed that's accepted, are within 1% of a plain solver's on
  the same curve. On straight moves they match the textbook's.
- The joint that a stretch names is the one at its limit, and the stretches cover the whole motion.
- The C++ caller.
