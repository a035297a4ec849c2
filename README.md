# pathtiming

Finds the fastest timing of a robot arm's fixed joint path, for a planner written in C++. You pass
waypoints, each joint's speed and acceleration limits, and any stops. It fills arrays of positions,
velocities and accelerations at your controller's period, and names the joint that restricts each
stretch. Give it the clearance that your planner left, and it cuts corners and smooths away noise
without leaving that. Give it a duration, and it slows the motion to take that long. It keeps no state,
so any thread may call it.

## Building and running
This builds the library and the demo, which times a pick-and-place move:

    stet release pathtiming.stet --lib c -o dist/c
    c++ -std=c++20 -O2 -I dist/c hosts/cpp/demo.cpp dist/c/libpathtiming.a -pthread -o dist/demo
    dist/demo

Your own program is built the same way, with `-I hosts/cpp`:

```cpp
#include <cstdio>
#include "trajectory.hpp"

int main() {
  pathtiming::Path path = {
      .waypoints = {0, 0,  1, 0.5,  1.5, 2,  2, 2},  // four waypoints of two joints, in radians
      .limits = {{1.0, 4.0}, {2.0, 3.0}},            // each joint's speed and acceleration
      .stops = {1},                                  // be at rest at waypoint 1
      .period = 0.001,
      .start_speed = 0,
      .clearance = 0.01,                             // radians in each joint, or leave it out
  };

  pathtiming::Trajectory out;
  if (auto refusal = pathtiming::time_path(path, out)) {
    std::puts(pathtiming::describe(*refusal).c_str());
    return 1;
  }

  // Joint j of sample k is at out.positions[k * 2 + j].
  std::printf("%zu samples, within %g rad of the path\n", out.samples, out.max_deviation);
}
```

## Making two arms arrive together
Time each arm at its fastest, and then give both the longer of the two times as their duration. With the
same period, they get the same number of samples.

```cpp time_together.hpp
#include <algorithm>
#include "trajectory.hpp"

std::optional<pathtiming_Refusal> time_together(pathtiming::Path left, pathtiming::Path right,
                                                pathtiming::Trajectory &left_out,
                                                pathtiming::Trajectory &right_out) {
  pathtiming::Trajectory left_motion, right_motion;
  if (auto refusal = pathtiming::time_path(left, left_motion)) return refusal;
  if (auto refusal = pathtiming::time_path(right, right_motion)) return refusal;

  left.duration = right.duration = std::max((left_motion.samples - 1) * left.period,
                                            (right_motion.samples - 1) * right.period);
  if (auto refusal = pathtiming::time_path(left, left_motion)) return refusal;
  if (auto refusal = pathtiming::time_path(right, right_motion)) return refusal;

  // Neither output is changed unless both arms can do it.
  left_out = std::move(left_motion);
  right_out = std::move(right_motion);
  return std::nullopt;
}
```

A duration is in seconds, and is taken to the nearest whole number of periods. The arm keeps to the same
curve, with or without a clearance, and the motion is played like a slow film: twice the time takes half
the speed and a quarter of the acceleration. The stretches name the joints that would restrict it at
full speed.
- A duration has to be positive and finite, so leave it out to give none: zero is refused.
- One that's too short is refused as `duration_too_short`, with the fastest time, which is accepted.
- A moving start keeps the speed that you ask for. The arm sheds speed within its limits until it's in
  step with the film, and the longer the duration, the harder it brakes.
- So a start that has to brake all the way to the end can't take any longer. That's refused as
  `duration_too_long`, with the longest time that's accepted. It only happens within 1% of the fastest
  start.
- One that would need too many samples is refused as `out_of_range`. The next section has the limit.

## The longest motion
A motion's samples times its joints can be at most 100,000,000, which is about four hours for seven
joints at 1 ms. One that would need more is refused as `out_of_range`, before any room is asked for.

A motion at the limit needs 4.8 GB of memory: 2.4 GB for the three arrays, and as much again for a draft
during the call. A clearance raises that to 5.8 GB for seven joints, and 7.2 GB for one. The C++ caller
also keeps what `out` held until the call has succeeded.

## How far the arm leaves your path
The smooth curve leaves the straight lines between your waypoints, up to a limit. Each *leg* has a
curve of its own, and runs from the start or a stop to the next stop or the end. `max_deviation` is a
bound for the whole motion. At angles of millions of radians, rounding alone can be more than the
1e-9 rad that's allowed for it below.

### With a clearance
Picture a point that goes along your straight lines, at any pace but never backward. No joint is ever
further than the clearance from some such point, plus 1e-9 rad, and `max_deviation` is no more than the
clearance. The ends and the stops are exact, and any other waypoint may be missed. A clearance has to be
finite and at least 1e-6, so leave it out to give none: zero is refused.

Waypoints in a row that are within 1e-9 rad count as one. A leg's curve is made of lines and parabolas,
within 99% of the clearance:
1. From rest, if the straight line between the leg's ends will do, that's the curve.
2. Otherwise, straight lines skip from waypoint to waypoint, each going as far as it can while it
   follows the path within half of that room. This leaves out the noise.
3. For a moving start, the first line heads for your next waypoint. It carries on past that while it
   follows the path, which gives the arm room to turn. It's the same for every speed above zero.
4. Each corner between two lines becomes a parabola, as wide as the rest of the room allows. It takes
   at most half of a line that has a corner at its other end too.

So:
- To smooth away noise, give at least four times its size, such as 0.002 for angles that are rounded
  to three places.
- A tight clearance makes the arm slow down for each corner, so it can be slower than none.
- A stretch names waypoints that those lines join. It does lie between them, but they can be far
  apart: on a straight leg, every stretch reaches from its first waypoint to its last.

### With no clearance
The arm passes through every waypoint. On each leg, no joint strays from the lines by more than that
leg's *allowance*, which is its greatest offset plus 1e-9 rad.
- The *offset* of a waypoint inside a leg is its Euclidean distance, in joint angles, from the segment
  between its two neighbors. A leg with no waypoint inside it has an offset of zero. Waypoints in a
  row that are within 1e-9 rad count as one.

`max_deviation` is no more than the largest allowance. One wide corner sets the allowance of its whole
leg, so a tiny step elsewhere on that leg can swing the arm as far.

## Your own buffers
Call `pathtiming_time_path_with`, as dist/c/pathtiming.h documents. If the buffers are too small, it's
refused with the sizes that it needs. They mustn't overlap. A call allocates memory, including a draft as
large as the samples, and aborts the process if there's none left. So keep it out of the control loop.
The older `pathtiming_time_path` and `pathtiming_time_path_within` still work, and take no duration.

## How it works
| File | Its job |
|-|-|
| pathtiming.stet, rules.stet | The exports, their claims, and the terms that those use |
| request.stet | Checks the request |
| curve.stet | With no clearance, fits a cubic spline to each leg, adding points of the straight lines until it's within the allowance |
| outline.stet, corners.stet | With a clearance, find a leg's lines, and round their corners |
| demand.stet, constraints.stet | Bound each joint over the whole of a short step, and not only at its ends |
| crossing.stet | Says what any motion at all asks of a joint over a step, which gives a timing that nothing can beat |
| passes.stet | Works backward to the speeds from which the arm can brake, then accelerates within them. Halves the steps that are to blame until that's within 0.5% of the timing that nothing can beat |
| schedule.stet, sampling.stet | Put the legs on the controller's clock, share a duration among them, and sample them |
| slowing.stet | Slows a leg to its share, by blending its fastest timing with its hardest braking |
| stretches.stet | Names the restricting joints |
| check.stet, tracking.stet | Make a last check of the samples, against the limits and against a clearance |
| hosts/cpp/ | The C++ caller, its demo and its tests, which test/hosts.sh runs |

For seven joints at a period of 1 ms, the C++ caller takes about 10 ms for 20 scattered waypoints or
1,000 on a smooth path, and about 1.5 s for 2,000 scattered ones, which are ten minutes of motion.
- A tiny step that the curve has to be tightened around adds about 10 ms.
- A moving start nearly doubles the cost of the first leg.
- A duration costs little more than its samples. Twenty minutes of motion take about a second.
- A tight corner needs more steps the further apart the acceleration limits are. At a thousand times, it
  adds about a millisecond. At millions of times, or with the largest double for one of them, a leg can
  take seconds. It isn't refined beyond a million steps, and may then miss the best time or the fastest
  start by more than 1%.
- Rounding puts a kink at each waypoint of a dense path, which slows both the arm and the call.
  100,000 waypoints that are rounded to 1e-6 rad take about a minute and 1 GB. With a
  clearance of 1e-4 they take 0.3 s, and with one of 1e-6, which is too tight to smooth them, 15 s.

## What's proved, and what's tested
The claims are on `time_path_with` in pathtiming.stet, which is the call that the C++ caller makes.
They cover every request, with or without a clearance or a duration. The C++ around that call is only
tested, as is that the two older exports pass their arguments on to it rightly.

Nothing proves that a good request is accepted, or that the library's fastest time and fastest start are
the best that the arm could do. Those are only tested. So a refusal as too short or too fast doesn't
prove that the arm couldn't do it.

Here a *repeat* of a waypoint is one that's within 1.01e-9 rad of it in every joint.

**Proved:**
- A refusal of any kind leaves all four outputs as they were, and a success leaves any spare room as it was.
- No motion is accepted, and no room is asked for, whose samples times joints are over 100,000,000. That
  such a motion is called out of range, and that one at the limit is accepted, is only tested.
- A clearance that isn't finite or is under 1e-6 is always refused, and so is a duration that isn't
  positive and finite. No other clearance or duration is called bad.
- When a duration is accepted, the last sample is at the whole number of periods that's nearest to it.
- In an otherwise good request, a duration is refused as too short just when it rounds to fewer periods
  than the motion takes with no duration. The refusal names the time that it takes with none.
- No duration is called too long for a start from rest.
- The first and last samples are the path's ends, bit for bit, and the last has no velocity.
- For each stop, there's a sample with no velocity that's exactly at that waypoint or at a repeat of
  it. If that's also a repeat of the last waypoint, the last sample may stand for it. That the stops
  are made in order, and on the right visit if the path comes by twice, is only tested.
- An otherwise good request is refused as too fast just when its start is more than a part in 1e8 over
  the fastest that the library works out from the path, the limits and any clearance, and the refusal
  names that speed. A start from rest is never too fast, and a stop at the first waypoint rules out any
  moving start.
- The stretches run from time 0 to the last sample. Each starts when the one before it ends, and ends
  after it starts. Each names a joint that exists, and two waypoints that exist, the earlier first. Those
  go in order, with no gap, from waypoint 0 to the last or a repeat of it. That a stretch's joint is the
  one that restricts it, and that the arm is then between its waypoints, is only tested.
- There's at least one stretch, unless the first waypoint is a repeat of the last. An answer with no
  stretches and no duration has just two samples.
- `max_deviation` is at least the bound of every part of every leg's curve. With no clearance, it's no
  more than the largest allowance, as the library works those out: a curve is checked against its
  allowance on every call, and tightened until it passes. That the bounds and the allowances are
  worked out rightly, and that the samples lie on the curve, is only tested.
- The call ends, and doesn't panic. Running out of memory isn't covered, and that tightening a curve
  ends long before memory does is only tested.

**Checked on every call.** It's proved that nothing is written unless all of these hold.
- Each sample's velocities and accelerations are within their limits, with no tolerance.
- The positions don't jump. From one sample to the next, a joint moves no further than its speed limit
  allows, and ends up no further from coasting, at either sample's velocity, than its acceleration
  limit allows. The tolerance is 1e-9 rad, plus 1e-12 of the path's largest angle and of how far the
  joint would have come since the start at each of those two velocities.
- The first sample's speed is the one that you asked for, to within 2 parts in 1e8, plus 1e-150. So a
  start is only accepted along with samples that keep the limits from it and end at rest.
- With a clearance, `max_deviation` is no more than it. Each sample is within `max_deviation` of a
  point on your straight lines, in every joint, and those points never go backward. Each waypoint in
  turn has a sample that's as near, give or take a period's travel at the joints' speed limits. The
  tolerance is 1e-9 rad, plus 1e-14 of the path's largest angle.

**Only tested:**
- The limits hold between the samples too, and the accelerations add up to the velocities.
- A moving start is directed at the next waypoint.
- With no clearance, the arm passes each waypoint in order, and each sample is within its leg's
  allowance and within `max_deviation`. A spline that's within its allowance from the start isn't
  tightened.
- With a clearance, the arm follows each leg within it between the samples too. A leg that's within
  half of it from a straight line takes as long as that straight move. No clearance is too tight for a
  path from rest.
- The fastest time, and the fastest starting speed that's accepted, are within 1% of the best that any
  motion along the same curve could do, so raising a limit never costs more than that. Each call
  compares them with a bound on every motion, and refines its steps until they're within 0.5% of it, or
  a leg has a million. That the bound is right, and that the refining gets there, is tested against a
  separate solver, with limits up to 3,000 times apart.
- On straight moves, the time and the fastest start match the textbook's. The wait at a stop is under a
  period.
- At full speed, the joint that a stretch names is the one at its limit: for 97% of the samples, it
  comes within 5% of that limit in the short step that the sample falls in. Going by the samples alone,
  it's within 5% of the limit at 93% of them, and within 10% at 97%.
- A duration from rest gives the same film, played slowly. From any start, the waits stay under a period,
  and the stretches name the same joints and waypoints, unless one is too short to show in its times.
- The time that a refusal names as the shortest or the longest is accepted. So is any longer duration
  than the shortest, from a start of up to 99% of the fastest.
- A waypoint that's given twice changes nothing but waypoint numbers, whichever copy is a stop.
- The sizes that a refusal asks for are enough.
- The C++ caller.

The tests draw small jobs with repeats and tiny steps, and jobs for six or seven joints with up to 300
uneven, rounded waypoints. The C++ tests run up to 100,000 waypoints through the built library, and a
motion at the limit, so they need 5 GB.
