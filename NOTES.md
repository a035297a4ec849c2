# Notes

## Open questions about the spec
- **How far may the curve leave the planner's path?** A smooth curve through the waypoints bulges
  away from the straight lines between them, and those may be all that the planner found free of
  collisions. The spec gives no clearance, so the library enforces none. Closer waypoints shrink the
  bulge, and between two neighboring stops there is none.
- **What is the starting speed a speed of?** It's taken as one number, the length of the vector of
  joint velocities, directed from the first waypoint toward the next one.
- **Does the arm end at rest?** It's taken to, always.

## Rules that must always hold
1. No joint is ever told to move or accelerate faster than its limit.
2. The first and last samples are exactly the path's ends.
3. A starting speed from which the limits can't be kept is refused, and a refusal of any kind leaves
   my outputs as they were.
4. The arm passes through my waypoints in order, and is at rest at each stop and at the end.
5. The arm isn't needlessly slow: some joint is always at one of its limits.
6. Each stretch names the joint that restricts it.
