# pathtiming

This library finds the fastest way for a robot arm to follow a path that you've already planned. You give
it the path's *waypoints*, which are the angles of all the joints at points along the way, and each
joint's limits on speed and acceleration. It fits a smooth curve to the path, and returns a *sample* for
each tick of your controller, with every joint's position, velocity and acceleration. It also tells you
which joint keeps each part of the motion from going faster.

It's written in Stet, for a planner in C++ to call. Planning and motor control stay with you. It keeps no
state, so any thread may call it.

## Timing a path
Save this program as example.cpp, in this folder.

```cpp example.cpp
#include <cstdio>
#include "trajectory.hpp"

int main() {
  pathtiming::Path path = {
      .waypoints = {0, 0,  1, 0.5,  1.5, 2,  2, 2},  // four waypoints of two joints, in radians
      .limits = {{1.0, 4.0}, {2.0, 3.0}},            // each joint's speed and acceleration
      .stops = {1},                                  // be at rest at waypoint 1
      .period = 0.001,                               // seconds between samples
      .clearance = 0.01,                             // radians that each joint may stray
  };

  pathtiming::Trajectory out;
  if (auto refusal = pathtiming::time_path(path, out)) {
    std::puts(pathtiming::describe(*refusal).c_str());
    return 1;
  }

  // Joint j of sample k is at index k * joints + j.
  std::printf("%zu samples, within %.4f rad of the path\n", out.samples, out.max_deviation);
  std::printf("At 0.5 s, joint 0 is at %.3f rad\n", out.positions[500 * 2 + 0]);
  for (const pathtiming_Stretch &stretch : out.stretches) {
    std::printf("%.3f to %.3f s: %s of joint %d\n", stretch.start_time, stretch.end_time,
                stretch.is_speed_limit ? "speed" : "acceleration", int(stretch.joint));
  }
}
```

Build the library, and then build and run the program:

    stet release pathtiming.stet --lib c -o dist/c
    c++ -std=c++20 -O2 -I dist/c -I hosts/cpp example.cpp dist/c/libpathtiming.a -pthread -o dist/example
    dist/example

It prints:

```text example.txt
3282 samples, within 0.0099 rad of the path
At 0.5 s, joint 0 is at 0.375 rad
0.000 to 0.250 s: acceleration of joint 0
0.250 to 1.000 s: speed of joint 0
1.000 to 1.251 s: acceleration of joint 0
1.251 to 1.915 s: acceleration of joint 1
1.915 to 2.001 s: speed of joint 1
2.001 to 2.668 s: acceleration of joint 1
2.668 to 2.785 s: acceleration of joint 0
2.785 to 3.031 s: speed of joint 0
3.031 to 3.281 s: acceleration of joint 0
```

hosts/cpp/demo.cpp times a pick-and-place move, and is built in the same way.

### What you give it
Waypoints and joints are numbered from 0. Only the waypoints and the limits are required.

| Field | What it means |
|-|-|
| `waypoints` | These are the angles in radians, one waypoint after another. They aren't wrapped, and have no limits. Waypoints in a row that are within 1e-9 rad are *repeats*, and count as one. |
| `limits` | These are each joint's greatest speed and acceleration, in either direction. They have to be positive and finite. |
| `stops` | These are the waypoints at which the arm has to be at rest. They divide the path into *legs*: a leg runs from the start or a stop to the next stop or the end. |
| `period` | This is the time from one sample to the next, and is 1 ms unless you say otherwise. |
| `start_speed` | This is for an arm that's already moving toward the next waypoint. It's the length of the vector of joint velocities, in rad/s. |
| `clearance` | This is how far each joint may stray from the straight lines between the waypoints. With one, the arm cuts corners and smooths away noise. With none, it passes through every waypoint. |
| `duration` | This is how many seconds the motion should take. With none, it's the fastest. |

### What you get back
- `positions`, `velocities` and `accelerations` hold the samples. The last is at rest at the path's end.
  A sample falls exactly on each stop too, since the arm waits there for the rest of a period.
- `stretches` divide up the motion. A *stretch* is a part of it over which one limit of one joint keeps
  the arm from going faster. It has its times, that joint and limit, and two waypoints that it lies between.
- `max_deviation` is an angle that no joint strays beyond, from your straight lines.

If the library can't do what you ask, it returns a *refusal* that says why, and leaves `out` as it was.
For example, it refuses a starting speed that the arm couldn't brake from, and names the fastest start
that it would accept.

## What can surprise you
- **With no clearance, the arm can swing well off your path.** One wide corner sets how far its whole leg
  may stray, so a tiny step elsewhere on that leg can swing the arm as far. Give a clearance, or check
  `max_deviation`.
- **A tap out and back that fits inside the clearance isn't made,** unless there's a stop at its far end.
- **Replanning in a bend may be refused at the arm's own speed.** The rest of the path gets a new curve,
  which may allow less. A wider clearance doesn't always help, and can even lower the fastest start.
- **With no clearance, a repeat that has been through a `float` halts the arm.** 0.7 comes back as
  0.699999988, which is too far away to count as a repeat, so the arm stops and backs up to it. A
  clearance of 1e-6 cures that.
- **A joint with the largest double for both limits can't move far alone.** The timing overflows, and is
  refused as `out_of_range`. With limits of 1e9, it can.
- **A moving start that's slowed to a duration may all but arrive, and then creep.** It may also brake and
  speed up again. One joint that goes 2 rad in 4.1 s, with limits of {2, 10} and a start of 0.5 rad/s, slows
  to 0.2 rad/s and then speeds up to 0.56.
- **Acceleration can jump from one sample to the next,** since there's no limit on jerk.

## How far the arm leaves your path
Each leg has a smooth curve of its own, which leaves the straight lines between your waypoints.

### With a clearance
Picture a point that goes along your straight lines, at any pace but never backward. No joint is ever
further than the clearance from some such point, plus 1e-9 rad, and `max_deviation` is no more than the
clearance. The ends and the stops are exact, and any other waypoint may be missed. A clearance has to be
finite and at least 1e-6. Zero is refused, so leave it out to give none.

A leg's curve is made of lines and parabolas, within 99% of the clearance:
1. From rest, if the straight line between the leg's ends will do, that's the curve.
2. Otherwise, straight lines skip from waypoint to waypoint, each going as far as it can while it
   follows the path within half of that room. This leaves out the noise.
3. For a moving start, the first line heads for your next waypoint. It carries on past that while it
   follows the path, which gives the arm room to turn. It's the same for every speed above zero.
4. Each corner between two lines becomes a parabola, as wide as the rest of the room allows. It takes
   at most half of a line that has a corner at its other end too.

To smooth away noise, give at least four times its size, such as 0.002 for angles that are rounded to
three places. A tight clearance makes the arm slow down for each corner, so it can be slower than none.

A stretch names waypoints that those lines join, which can be far apart. On a straight leg, every stretch
reaches from the leg's first waypoint to its last.

### With no clearance
The arm passes through every waypoint. The *offset* of a waypoint inside a leg is its Euclidean distance,
in joint angles, from the segment between its two neighbors. A leg's *allowance* is its greatest offset
plus 1e-9 rad, or just 1e-9 rad if it has no waypoint inside it. No joint strays from a leg's lines by more
than its allowance, and `max_deviation` is no more than the largest allowance.

## Taking a given time
A duration is taken to the nearest whole number of periods. The arm keeps to the same curve, and the
motion is played like a slow film: twice the time takes half the speed and a quarter of the acceleration.
The stretches name the joints that would restrict it at full speed.
- A duration has to be positive and finite. Zero is refused, so leave it out to give none.
- A duration that's too short is refused as `duration_too_short`, with the fastest time, which is accepted.
- A moving start keeps the speed that you ask for. The arm sheds speed within its limits until it's in
  step with the film, and the longer the duration, the harder it brakes.
- A start that has to brake all the way to the end can't take any longer. That's refused as
  `duration_too_long`, with the longest time that's accepted. It only happens within 1% of the fastest
  start.

To make two arms arrive together, time each at its fastest, and then give both the longer of the two times
as their duration. With the same period, they get the same number of samples.

```cpp time_together.hpp
#include <algorithm>
#include "trajectory.hpp"

std::optional<pathtiming_Refusal> time_together(pathtiming::Path left, pathtiming::Path right,
                                                pathtiming::Trajectory &left_out,
                                                pathtiming::Trajectory &right_out) {
  pathtiming::Trajectory left_motion, right_motion;
  if (auto refusal = pathtiming::time_path(left, left_motion)) return refusal;
  if (auto refusal = pathtiming::time_path(right, right_motion)) return refusal;

  left.duration = right.duration = std::max((left_motion.samples - 1) * left.period,
                                            (right_motion.samples - 1) * right.period);
  if (auto refusal = pathtiming::time_path(left, left_motion)) return refusal;
  if (auto refusal = pathtiming::time_path(right, right_motion)) return refusal;

  // Neither output is changed unless both arms can do it.
  left_out = std::move(left_motion);
  right_out = std::move(right_motion);
  return std::nullopt;
}
```

## Time and memory
A call allocates memory, and aborts the process if there's none left, so keep it out of the control loop.

For seven joints at a period of 1 ms, `pathtiming::time_path` takes about 10 ms for 20 scattered waypoints
or 1,000 on a smooth path, and about 1.5 s for 2,000 scattered ones, which are ten minutes of motion.
- With no clearance, a tiny step between two long moves adds about 10 ms.
- A moving start nearly doubles the cost of the first leg.
- A duration costs little more than its samples. Twenty minutes of motion take about a second.
- The library times a leg in short *steps*, and a tight corner needs more of them the further apart the
  acceleration limits are. At a thousand times, it adds about a millisecond. At millions of times, or with
  the largest double for one of them, a leg can take seconds. It isn't refined beyond a million steps, and
  may then miss the best time or the fastest start by more than 1%.
- Rounding puts a kink at each waypoint of a dense path, which slows both the arm and the call.
  100,000 waypoints that are rounded to 1e-6 rad take about a minute and 1 GB. With a
  clearance of 1e-4 they take 0.3 s, and with one of 1e-6, which is too tight to smooth them, 15 s.

A motion's samples times its joints can be at most 100,000,000, which is about four hours for seven
joints at 1 ms. A longer one is refused as `out_of_range`, before any room is asked for. A motion at the
limit needs 4.8 GB of memory: 2.4 GB for the three arrays, and as much again for a draft during the call. A
clearance raises that to 5.8 GB for seven joints, and 7.2 GB for one. `out` also keeps what it held until
the call has succeeded.

To use your own buffers, call `pathtiming_time_path_with`, as dist/c/pathtiming.h documents. They mustn't
overlap. If they're too small, the call is refused with the sizes that it needs. The older
`pathtiming_time_path` and `pathtiming_time_path_within` still work, and take no duration.

## What's proved, and what's only tested
What's proved holds for every request, with or without a clearance or a duration. The proofs are about
`time_path_with` in pathtiming.stet, which is the function that `pathtiming::time_path` calls.

Nothing proves that a good request is accepted, or that the library's fastest time and fastest start are
the best that the arm could do. So a refusal as too short or too fast doesn't prove that the arm couldn't
do it.

### Checked on every call
The library checks its samples before it hands them over, and it's proved that it writes nothing unless
all of these hold.
- Every sample's velocities and accelerations are within their limits.
- The positions don't jump. Each move from one sample to the next is one that the limits allow.
- The first sample has the speed that you asked for. So a start is only accepted along with samples that
  keep the limits from it and end at rest.
- With a clearance, `max_deviation` is no more than it, and the samples follow your whole path in order,
  within `max_deviation`.

### Proved
- A refusal leaves all of your outputs as they were, and a success leaves any spare room as it was.
- The first and last samples are the path's ends, bit for bit, and the last has no velocity.
- For each stop, there's a sample with no velocity that's exactly at that waypoint or at a repeat of it.
- The call ends, and doesn't panic. Running out of memory isn't covered.
- When a duration is accepted, the last sample is at the whole number of periods that's nearest to it.
- In an otherwise good request, a duration is refused as too short just when it rounds to fewer periods
  than the motion takes with none. The refusal names that time. From rest, no duration is called too long.
- In an otherwise good request, a start is refused as too fast just when it's over the fastest that the
  library works out from the path, the limits and any clearance. The refusal names that speed. A start
  from rest is never too fast, and a stop at the first waypoint rules out any moving start.
- The stretches run from time 0 to the last sample, with no gap, and each ends after it starts. Each names
  a joint that exists, and their waypoints go in order from the first to the last or a repeat of it.
- `max_deviation` is at least the bound that the library works out for each part of the curve. With no
  clearance, it's no more than the largest allowance that the library works out, since each curve is
  checked against that on every call, and tightened until it passes.
- A bad clearance or a bad duration is always refused, and no other is called bad.
- No motion is accepted, and no room is asked for, whose samples times joints are over 100,000,000.

### Only tested
- The fastest time and the fastest start are within 1% of the best that any motion along the same curve
  could do, so raising a limit never costs more than that. On straight moves, they match the textbook's.
- The limits hold between the samples too, and the accelerations add up to the velocities.
- The stops are made in order, and on the right visit if the path comes by twice. The wait at each is
  under a period.
- With no clearance, the arm passes each waypoint in order, and each sample is within its leg's allowance
  and within `max_deviation`. This rests on the samples lying on the curve, and on its bounds and allowances
  being worked out rightly.
- With a clearance, the arm follows each leg within it between the samples too. No clearance is too tight
  for a path from rest.
- A moving start is directed at the next waypoint.
- The joint that a stretch names is the one at its limit, and the arm is then between the stretch's
  waypoints.
- A duration from rest gives the same motion, played slowly. From any start, the waits stay under a period,
  and the stretches name the same joints and waypoints, unless one is too short to show in its times.
- The time that a refusal names as the shortest or the longest is accepted. So is any longer duration
  than the shortest, from a start of up to 99% of the fastest.
- A waypoint that's given twice changes nothing but waypoint numbers, whichever copy is a stop.
- From rest, a leg that's within half the clearance of a straight line takes as long as that straight move.
- A curve that's within its allowance at first isn't tightened, and any tightening ends long before memory
  does.
- A motion at the limit on samples is accepted, and a longer one is called out of range. The sizes that a
  refusal asks for are enough.
- The C++ in hosts/cpp/ and in this README works, and the two older calls pass on their arguments rightly.

### The fine tolerances
- **Limits.** A sample's velocities and accelerations are checked with no tolerance at all.
- **Jumps.** From one sample to the next, a joint moves no further than its speed limit allows, and ends up
  no further from coasting, at either sample's velocity, than its acceleration limit allows. The tolerance
  is 1e-9 rad, plus 1e-12 of the path's largest angle and of how far the joint would have come since the
  start at each of those two velocities.
- **The starting speed.** A start that's over the fastest by no more than a part in 1e8 is taken as equal
  to it, so one at exactly a joint's limit is accepted. The first sample's speed is right to within 2 parts
  in 1e8, plus 1e-150.
- **A clearance.** Each sample is within `max_deviation` of a point on your straight lines, in every joint,
  and those points never go backward. Each waypoint in turn has a sample that's as near, give or take a
  period's travel at the joints' speed limits. The tolerance is 1e-9 rad, plus 1e-14 of the path's largest
  angle. With or without a clearance, rounding alone can be over 1e-9 rad at angles of millions of radians.
- **Repeats.** The proofs count waypoints as repeats if they're within 1.01e-9 rad in every joint. If a
  stop's repeat is also a repeat of the last waypoint, the last sample may stand for that stop.
- **Stretches.** Each names two waypoints that exist, the earlier first, and none is left out between one
  stretch and the next. There's at least one stretch, unless the first waypoint is a repeat of the last. An
  answer with no stretches and no duration has just two samples.
- **The named joint.** At full speed, for 97% of the samples, it comes within 5% of its limit in the step
  that the sample falls in. Going by the samples alone, it's within 5% of the limit at 93% of them, and
  within 10% at 97%.
- **The 1%.** Each call compares its timing with one that no motion can beat, and halves its steps until
  it's within 0.5% of that, or a leg has a million. That the comparison is right, and that the halving gets
  there, is tested against a separate solver, with limits up to 3,000 times apart.

## Working on the library
NOTES.md has the rules that a change has to keep. These commands check the proofs and run the tests:

    stet prove --thorough
    stet test --thorough --scripts

The tests draw small paths with repeats and tiny steps, and paths for six or seven joints with up to 300
uneven, rounded waypoints. The C++ tests run up to 100,000 waypoints through the built library, and a
motion at the limit, so they need 5 GB.

A call goes through these files, roughly in order. A *span* is one piece of a leg's curve, which is divided
into steps, and a *pace* is the square of the arm's speed along the curve.

| File | What it does |
|-|-|
| pathtiming.stet, rules.stet | Hold the exports, their claims, and the terms that those use |
| request.stet | Judges every input |
| waypoints.stet | Divides the waypoints into legs, and leaves out their repeats |
| curve.stet, span.stet | Make a leg's curve, out of spans |
| spline.stet | With no clearance, fits a cubic spline, and tightens it until it's within the allowance |
| outline.stet, corners.stet | With a clearance, find a leg's lines, and round their corners |
| leg.stet | Times one leg, or refuses its starting speed |
| dividing.stet, step.stet | Divide a curve into its first steps |
| demand.stet, constraints.stet | Find the paces that keep each joint within its limits over the whole of a step |
| passes.stet | Works backward to the paces from which the arm can brake, and then accelerates within them |
| crossing.stet, refining.stet | Find the timing that no motion can beat, and halve steps until the real one is near it |
| schedule.stet, periods.stet | Put the legs on the controller's clock, within the limit on samples |
| sharing.stet, slowing.stet | Share a duration among the legs, and slow each one to its share |
| stretches.stet | Names the restricting joints |
| sampling.stet | Works out the samples |
| check.stet, tracking.stet | Make the last check of the samples, against the limits and against a clearance |

| Tests | What they cover |
|-|-|
| x.tests, beside x.stet | That module |
| tests/ | The whole call, with a file for each subject, such as start.tests for the starting speed |
| ideal.tests | The 1%, against the separate solver |
| helpers.tests, calls.tests, expectations.tests | What the others share: requests, ways to call the library, and checks of an answer |
| test/hosts.sh | The built library, by running hosts/cpp/ and the C++ in this README |
