# Reviews

## 2027-01-08, of 457f2c9

Everything was run through the C++ caller, on a release build.
- 26,000 drawn jobs with reversals, repeats, tiny steps, stops, huge limits, clearances and moving
  starts, with no duration and with four. None broke a limit, missed its duration, waited at the end,
  failed the last check, or was outside its stretch's waypoints.
- 21,000 straight moves, and as many of one joint going to and fro, were within 0.4% of the textbook's
  time. Drawn jobs that were slowed fourfold kept within two periods' travel of the same film.
- 500 dense, rounded or noisy paths of up to 20,000 waypoints all met a duration. The slowest call took
  17 s. Bad and borderline durations, and four threads at once, were right too.
- A search found no duration refused as too long from a start of 99.8% of the fastest or less.
- 50,000 drawn jobs were compared with a scratch copy that starts with 32 times as many steps. Two
  missed the 1%, and both had limits 1e8 apart. Searching for the worst input then found bugs 1 and 2.
  They're rare in general, but showed in about 1 in 100 jobs of their shape. Their right answers come
  from a separate solver, with 600,000 steps along the curve that README.md describes.

Below, limits are {speed, acceleration} for each joint, and the period is 1 ms.

### Bugs
**1. A starting speed that the arm can brake from is refused as too fast.**
- Input: (0, 0), (0.0005, 0.2), (2, 2), with limits {2, 0.5}, {1, 500}, a clearance of 0.05 and a
  starting speed of 0.8.
- Right answer: accepted, as is any start up to 1.0. README.md says that the fastest start is within 1%
  of the best. The library itself accepts 0.8, and names 1.0 as the fastest, on the same curve once joint
  0's speed limit is *lowered* to 1.
- What it did: refused it, with "the starting speed can be at most 0.655341642839275". That's 34% too low.
- With limits 100 times apart: (0, 0), (0.0001, 0.05), (2, 2), with {2, 1}, {1, 100} and a clearance of
  0.02, refuses a start of 0.42. It names 0.3997, and the fastest is 0.4331.

**2. A motion from rest takes 12% longer than it needs to, and a duration that can be met is refused.**
- Input: (0, 0), (0.02, 0.003), (1, 0.03), with limits {2, 300}, {5, 0.3} and a clearance of 0.0002.
- Right answer: within 1% of 0.756 s, by rule 5 of NOTES.md. The library itself takes 0.756 s on the same
  curve once joint 1's speed limit is *lowered* to 2.
- What it did: took 0.846 s. A duration of 0.8 is refused, with "the motion takes at least 0.846 s".
- With joint 0's acceleration limit at 30, it takes 0.846 s where 0.820 s would do. At 10, which is only
  33 times joint 1's, it takes 0.861 s where 0.849 s would do.
- With no clearance, I only saw it with extreme limits: (0, 0), (1, 1), (1, 1.0000001), (2, 2.0000001),
  with {2, 1e9}, {2, 10}, takes 1.396 s, and the scratch copy takes 1.338 s.

**3. README.md's `time_together` changes an output when it refuses.** This is small, and is in the example
rather than the library.
- Input: each arm has one joint, limited to {2, 10}. The left goes from 0 to 2. The right goes from 0 to
  0.2, with a starting speed of 2.
- Right answer: refused as too long, with both outputs as they were, by rule 3 of NOTES.md.
- What it did: refused it, after replacing `left_out` with 1,202 samples. So one arm holds the new motion,
  and the other its old one.

### For the owner to decide
These follow from what README.md or NOTES.md says, but could hurt a user.
- **With no clearance, the arm can swing far off a collision-free path.** On (0, 0), (0, 1e-6), (2, 0),
  (4, 0), (4, 2), with limits of {2, 10}, joint 1 swings 0.36 rad off the first long line, which is nowhere
  near the corner. Only `max_deviation` warns of it. Should a clearance be required?
- **A slowed moving start can all but arrive early.** From 0 to 0.2, with {2, 10}, a start of 1.99 and a
  duration of 10, the arm covers 99% of the way in 0.2 s, and then creeps at 0.0002 rad/s. Does that count
  as arriving together with another arm?
- **Nothing caps a duration to what memory can hold.** A duration of 2.4e9, which is 2.4 s given in
  nanoseconds, isn't refused: the C++ caller throws `std::bad_alloc`. Should there be a cap on samples?
- **A move out and back that fits inside the clearance isn't made.** 0, 0.009, 0, with a clearance of 0.01
  and a duration of 5, is accepted as 5 s of standing still. A small press or tap needs a stop at its far
  end. Should README.md warn of that?
