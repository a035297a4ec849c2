# Notes

## Open questions about the spec
- **How far may the curve leave the planner's path?** A smooth curve through the waypoints bulges
  away from the straight lines between them, and those may be all that the planner found free of
  collisions. The spec gives no clearance, so the library enforces none, and reports a bound as
  `max_deviation`. It's largest where a long gap between waypoints meets a sharp turn.
- **What is the starting speed a speed of?** It's taken as one number, the length of the vector of
  joint velocities, directed from the first waypoint toward the next one.
- **Does the arm end at rest?** It's taken to, always.

## Rules that must always hold
1. No joint is ever told to move or accelerate faster than its limit.
2. The first and last samples are exactly the path's ends.
3. A starting speed from which the limits can't be kept is refused, and a refusal of any kind leaves
   my outputs as they were.
4. The arm passes through my waypoints in order, and is at rest at each stop and at the end.
5. The arm isn't needlessly slow: it takes within 1% of the least time that the curve allows, plus
   less than a period at each stop and at the end.
6. Each stretch names the joint that restricts it.

## Other rules that a user would notice
- A sample falls exactly on each stop and on the end. The arm waits there for the rest of a period,
  and that wait belongs to the stretch that brought it there. It doesn't dwell any longer.
- The path may have a corner at a stop. It leaves and reaches a stop or an end along the straight line
  to the neighboring waypoint, and between two neighboring stops it is that line.
- Waypoints in a row that are within 1e-9 rad of each other count as one.
- A path that goes nowhere gives two samples and no stretches.
- A stop at the first waypoint, or a path that goes nowhere, makes any moving start impossible.
- A refused starting speed comes with the fastest that would be accepted. One that's over that by less
  than a part in 1e8 is taken as equal to it, so a start at exactly a joint's limit is accepted.
- Acceleration can jump from one sample to the next, since the spec has no limit on jerk.
- Limits have to be positive and finite. The largest double can stand for no limit.
- Angles aren't wrapped, and joints have no limits on position.
- When two joints restrict a stretch equally, either one is named.
