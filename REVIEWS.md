# Reviews

## 2027-01-08, of 457f2c9

Everything was run through the C++ caller, on a release build.
- 26,000 drawn jobs with reversals, repeats, tiny steps, stops, huge limits, clearances and moving
  starts, with no duration and with four. None broke a limit, missed its duration, waited at the end,
  failed the last check, or was outside its stretch's waypoints.
- 21,000 straight moves, and as many of one joint going to and fro, were within 0.4% of the textbook's
  time. Drawn jobs that were slowed fourfold kept within two periods' travel of the same film.
- 500 dense, rounded or noisy paths of up to 20,000 waypoints all met a duration. The slowest call took
  17 s. Bad and borderline durations, and four threads at once, were right too.
- A search found no duration refused as too long from a start of 99.8% of the fastest or less.
- 50,000 drawn jobs were compared with a scratch copy that starts with 32 times as many steps. Two
  missed the 1%, and both had limits 1e8 apart. Searching for the worst input then found bugs 1 and 2.
  They're rare in general, but showed in about 1 in 100 jobs of their shape. Their right answers come
  from a separate solver, with 600,000 steps along the curve that README.md describes.

Below, limits are {speed, acceleration} for each joint, and the period is 1 ms.

### Bugs
**1. A starting speed that the arm can brake from is refused as too fast.**
- Input: (0, 0), (0.0005, 0.2), (2, 2), with limits {2, 0.5}, {1, 500}, a clearance of 0.05 and a
  starting speed of 0.8.
- Right answer: accepted, as is any start up to 1.0. README.md says that the fastest start is within 1%
  of the best. The library itself accepts 0.8, and names 1.0 as the fastest, on the same curve once joint
  0's speed limit is *lowered* to 1.
- What it did: refused it, with "the starting speed can be at most 0.655341642839275". That's 34% too low.
- With limits 100 times apart: (0, 0), (0.0001, 0.05), (2, 2), with {2, 1}, {1, 100} and a clearance of
  0.02, refuses a start of 0.42. It names 0.3997, and the fastest is 0.4331.

**2. A motion from rest takes 12% longer than it needs to, and a duration that can be met is refused.**
- Input: (0, 0), (0.02, 0.003), (1, 0.03), with limits {2, 300}, {5, 0.3} and a clearance of 0.0002.
- Right answer: within 1% of 0.756 s, by rule 5 of NOTES.md. The library itself takes 0.756 s on the same
  curve once joint 1's speed limit is *lowered* to 2.
- What it did: took 0.846 s. A duration of 0.8 is refused, with "the motion takes at least 0.846 s".
- With joint 0's acceleration limit at 30, it takes 0.846 s where 0.820 s would do. At 10, which is only
  33 times joint 1's, it takes 0.861 s where 0.849 s would do.
- With no clearance, I only saw it with extreme limits: (0, 0), (1, 1), (1, 1.0000001), (2, 2.0000001),
  with {2, 1e9}, {2, 10}, takes 1.396 s, and the scratch copy takes 1.338 s.

**3. README.md's `time_together` changes an output when it refuses.** This is small, and is in the example
rather than the library.
- Input: each arm has one joint, limited to {2, 10}. The left goes from 0 to 2. The right goes from 0 to
  0.2, with a starting speed of 2.
- Right answer: refused as too long, with both outputs as they were, by rule 3 of NOTES.md.
- What it did: refused it, after replacing `left_out` with 1,202 samples. So one arm holds the new motion,
  and the other its old one.

### For the owner to decide
These follow from what README.md or NOTES.md says, but could hurt a user.
- **With no clearance, the arm can swing far off a collision-free path.** On (0, 0), (0, 1e-6), (2, 0),
  (4, 0), (4, 2), with limits of {2, 10}, joint 1 swings 0.36 rad off the first long line, which is nowhere
  near the corner. Only `max_deviation` warns of it. Should a clearance be required?
- **A slowed moving start can all but arrive early.** From 0 to 0.2, with {2, 10}, a start of 1.99 and a
  duration of 10, the arm covers 99% of the way in 0.2 s, and then creeps at 0.0002 rad/s. Does that count
  as arriving together with another arm?
- **Nothing caps a duration to what memory can hold.** A duration of 2.4e9, which is 2.4 s given in
  nanoseconds, isn't refused: the C++ caller throws `std::bad_alloc`. Should there be a cap on samples?
- **A move out and back that fits inside the clearance isn't made.** 0, 0.009, 0, with a clearance of 0.01
  and a duration of 5, is accepted as 5 s of standing still. A small press or tap needs a stop at its far
  end. Should README.md warn of that?

## 2027-01-09, of 64b17b8

This looked where the review above didn't, on a release build of the same code.
- 187,000 drawn jobs on grids, full of ties, some with the largest double as a limit. None was refused
  with no duration, or failed the last check. Two had a stretch of no length, which is bug 2.
- 88,000 were judged by their samples alone, at 3 to 20,000 periods a motion. All kept within
  `max_deviation`, and made their waypoints and stops in order. Raw buffers that were full of garbage, or
  one item short, were handled rightly.
- 12,000 gave the same bits as the library from before durations, with its C++ caller or today's. So they
  did with the host flushing to zero, rounding upward, or trapping floating-point errors.
- A search of 470,000 jobs for a wrongly named joint found none whose named limit was under 80% used for
  more than 3% of the motion.
- With limits up to 50 times apart, a shape that's repeated 1,500 times in a leg kept its time to 0.2%.
  At 1,000 times apart, the cap of a million steps cost up to 2.6% of the time and 5% of the fastest start.
- Paths were reversed, mirrored, fed back from their own samples, and given repeats, which found bug 1.

Below, every joint is limited to {2, 10} unless it says otherwise, and the period is 1 ms.

### Bugs
**1. With a clearance, repeating a waypoint can slow the motion, or have a good request refused.**
- Right answer: the same as without the repeat. NOTES.md says that waypoints in a row that are within
  1e-9 rad count as one, and with no clearance they did. A planner makes such repeats where it joins two
  pieces of a path.
- From rest: (0, 0), (0.2, 0.02), (0.4, 0.05), (0.4, 0.04), (0.5, 0.05), (0.7, 0.03), with a clearance of
  0.02, takes 0.551 s, and accepts a duration of 0.6. With (0.4, 0.04) given twice it took 0.753 s, which
  is 37% longer, and refused 0.6 as too short.
- From a moving start: (0, 0), (0.01, 0), (0.11, -0.01), (1.11, -0.51), with a clearance of 0.05, accepts
  a start of 1.5, and names 2.0 as the fastest. With (0.01, 0) given twice it refused 1.5, with "the
  starting speed can be at most 1.0781954797319024".
- At the end: (0, 0), (0.1, 0.01), (0.13, 0.04), with a clearance of 0.05 and a start of 0.5, takes
  0.190 s. With the last waypoint given twice it took 0.261 s.
- On short drawn paths whose bends are about the size of the clearance, one repeat moved the time from
  rest by over 1% in 1 job in 450, and the fastest start in 1 in 80. It can move them either way.

**2. A stretch can end at the moment that it starts.** This is small, and was only seen with acceleration
limits of 1e12 or more.
- Input: (0, 0), (0.5, 0.6), (1.5, 1.8), (1.5, 1.8), with limits {1, DBL_MAX}, {2, DBL_MAX}, a clearance of
  0.01 and a start of 0.5.
- Right answer: one stretch, for joint 0's speed, as there is without the repeat. README.md says that a
  stretch ends after it starts, and NOTES.md that the largest double can stand for no limit.
- What it did: gave three. The second starts and ends at 1.5000176381418577 s, and names joint 1's speed.

### For the owner to decide
These follow from what README.md or NOTES.md says, but could hurt a user. The first two would change
answers that rule 10 pins, as would mending bug 1 or 2.
- **An arm in a bend may not be able to carry on along its own motion.** Time (0, 0), (1, 0), (1, 1). Then
  pass its samples from 620 on as the path, with that sample's speed of 1.581 as the start. It's refused,
  with 1.319 as the fastest, and a clearance of 0.001 only makes that 1.382. Of every tenth sample, 19 in
  123 are refused by more than 1%. Should replanning in mid-motion work?
- **A wider clearance can refuse a start that a tighter one accepts.** (0, 0), (0.02, 0), (0.22, 0.02),
  (0.32, 0.06) accepts a start of 2.0 with a clearance of 0.02, and at most 1.427 with 0.04. On short drawn
  paths, doubling the clearance cost over 9% of the fastest start in 1 job in 20. README.md only warns of a
  tight one. Should more room never be worse?
- **With no clearance, a repeat that has been through a `float` halts the arm.** 0, 0.7, 0.7, 2 takes
  1.201 s, and 1.401 s if the second 0.7 is `0.7f`. A straight move of six joints, with 100 points that
  are each given both ways, takes 9.9 s in place of 1.45 s. With 10,000, the call takes 51 s and 1.8 GB.
  A small clearance cures it. Should README.md warn of that?
- **A joint with no limits can't move far on its own.** (0, 0), (1, 0), (1, 1), with a stop at 1 and both of
  joint 1's limits at DBL_MAX, is refused as out of range. It's accepted if that joint moves by 0.01, or if
  its limits are 1e9. A gripper could be such a joint. Should README.md suggest 1e9 for no limit?
