# Notes

## Open questions about the spec
- **What should a moving start do when a tiny step comes first?** No path is to be refused for the
  sake of rule 7, but the start is directed along that step, and the arm may have no room to turn.
  Rules 1, 3 and 7 are kept, so such a start is refused as too fast. For (0, 0), (0, 0.0001), (2, 0)
  at 10 rad/s², the fastest that's accepted is 0.044 rad/s. From rest, the path is timed.
  Replanning from the middle of a bend can be refused for the same reason, as the arm isn't heading
  straight for the next waypoint. The alternative is to pass each joint's starting velocity.
- **Should the last sample step to a last waypoint that's within 1e-9 rad of the last stop?** It does,
  whatever the limits, which keeps rule 2 and bends rule 1. A controller that works out accelerations
  from the positions can see up to 0.001 rad/s² over the limit at a period of 1 ms, and 10 rad/s² at
  10 µs. The alternative is to make that stop at the last waypoint, and not exactly at its own.
- **Should rounding in a dense path be smoothed away?** Rule 4 is kept, so the arm follows every kink.
  A smooth 8 s motion takes 51 s if it's given as 100,000 waypoints that are rounded to 1e-6 rad. The
  alternative is a tolerance within which a waypoint may be missed.
- **What should happen where only a joint with no limits moves?** There's no least time for that, so
  it may be refused as out of range. The alternative is to make the move in a single period.

## Rules that must always hold
1. No joint is ever told to move or accelerate faster than its limit, whether by its velocities
   and accelerations or by a jump in its positions.
2. The first and last samples are exactly the path's ends.
3. The arm starts at the speed that I ask for. One from which the limits can't be kept is refused, and
   a refusal of any kind leaves my outputs as they were.
4. The arm passes through my waypoints in order, and is at rest at each stop and at the end.
5. The arm isn't needlessly slow: it takes within 1% of the least time that the curve allows, plus
   less than a period at each stop and at the end.
6. The stretches cover the whole motion, and each names the joint that restricts it.
7. On each leg, no joint strays from my straight lines by more than the leg's greatest offset, plus
   1e-9 rad. The reported deviation is a true bound, and no more than the largest such allowance.
   README.md says what a leg and an offset are.

## Other rules that a user would notice
- The starting speed is one number, the length of the vector of joint velocities, directed from the
  first waypoint toward the next one.
- A sample falls exactly on each stop and on the end. The arm waits there for the rest of a period,
  and that wait belongs to the stretch that brought it there. It doesn't dwell any longer.
- The path may have a corner at a stop. It leaves and reaches a stop or an end along the straight line
  to the neighboring waypoint, and between two neighboring stops it is that line.
- Waypoints in a row that are within 1e-9 rad of each other count as one. Stops that are that close to
  the waypoint where the arm is resting are all made there, and the next stretch is numbered from it.
- A path that goes nowhere gives two samples and no stretches.
- A stop at the first waypoint, or a path that goes nowhere, makes any moving start impossible.
- A refused starting speed comes with the fastest that would be accepted. One that's over that by less
  than a part in 1e8 is taken as equal to it, so a start at exactly a joint's limit is accepted.
- Acceleration can jump from one sample to the next, since the spec has no limit on jerk.
- Limits have to be positive and finite. The largest double can stand for no limit. If it does so for
  both limits of every joint that moves on some part of the path, the timing may overflow, and is then
  refused as out of range.
- A leg's steps aren't halved again once it has a million, so one that needs more is timed safely, but
  may miss rule 5's 1%, or have a fastest start that's more than 1% too low.
- Angles aren't wrapped, and joints have no limits on position.
- When two joints restrict a stretch equally, either one is named.
