# Notes

## Open questions about the spec
None.

## Rules that must always hold
1. No joint is ever told to move or accelerate faster than its limit, whether by its velocities
   and accelerations or by a jump in its positions. The one exception is the last sample, which
   steps to a last waypoint that's within 1e-9 rad of the last stop, whatever the limits.
2. The first and last samples are exactly the path's ends.
3. The arm starts at the speed that I ask for. One from which the limits can't be kept is refused, and
   a refusal of any kind leaves my outputs as they were.
4. The arm is at rest exactly at each stop and at the end. With no clearance, it passes through all
   my waypoints in order.
5. With no duration, the arm isn't needlessly slow: it takes within 1% of the least time that the curve
   allows, plus less than a period at each stop and at the end. The fastest start is within 1% of the
   best too, so raising a limit never costs me more than that. The one exception is a leg that needs
   over a million steps.
6. The stretches cover the whole motion. Each ends after it starts, and names the joint that restricts it
   at full speed.
7. With no clearance, no joint strays from a leg's straight lines by more than the leg's greatest
   offset, plus 1e-9 rad. The reported deviation is a true bound, and no more than the largest such
   allowance. README.md says what a leg and an offset are.
8. When I give a clearance, the arm follows my path in order, and no joint ever strays from it by more
   than that, plus 1e-9 rad. The reported deviation is a true bound, and no more than the clearance.
   Rules 1 to 6 hold just as they do without one.
9. When a duration is accepted, the last sample falls within half a period of it, apart from rounding.
   The arm keeps to the curve that it has with no duration, and waits less than a period at the end.
10. A moving start keeps its speed, and sheds it within the limits to meet a duration.
11. Giving a waypoint twice in a row changes no sample, no reported deviation and no refusal, apart from
    waypoint numbers, whichever copy is a stop.
12. A motion whose samples times joints would be over 100,000,000 is refused as out of range, before
    any room is asked for.

## Other rules that a user would notice
- The starting speed is one number, the length of the vector of joint velocities, directed from the
  first waypoint toward the next one, even if a clearance lets the arm miss that. A start that leaves
  no room to turn is refused as too fast.
- With a clearance, the first leg has one curve from rest, and one for every starting speed above zero.
- A clearance has to be finite and at least 1e-6 rad. Zero is refused, and never means "none given".
  No path from rest is refused because a good clearance is too tight for it.
- If the straight line between a leg's ends stays inside half the clearance, then from rest the leg
  takes at most 1% longer than that straight move, plus the usual wait.
- A leg from rest that comes back to where it began, and stays within 99% of the clearance of there,
  is one period of standing still. No joint restricts that, so any may be named. A duration only makes
  it longer if no leg moves.
- A duration has to be positive and finite. Zero is refused, and never means "none given". It's taken
  to the nearest whole number of periods, and upward at a tie, before it's judged too short or too long.
- A duration that's too short is refused with the time that the motion takes with none. That time is
  accepted, and gives the same answer as none. A start that's too fast is refused as that instead.
- The legs that move share a duration's extra periods in proportion to their own. Each leg from rest is
  slowed evenly, like a film, so that it fills its periods.
- A moving start that has to brake all the way to its first stop can't be slowed, so the later legs take
  the extra time. If none of them moves, the duration is refused as too long, with the longest that
  would be accepted.
- If the fastest motion has too many samples for rule 12, it's refused as out of range with any good
  duration. A duration that has too many is out of range even if it's also too long for its start.
- A sample falls exactly on each stop and on the end. The arm waits there for the rest of a period,
  and that wait belongs to the stretch that brought it there. It doesn't dwell any longer.
- The path may have a corner at a stop. Between two neighboring stops it's the straight line. With no
  clearance, it leaves and reaches a stop or an end along the line to the neighboring waypoint. With
  one, it may leave from rest in any direction, and arrive from any.
- Waypoints in a row that are within 1e-9 rad of each other count as one. With a clearance, the distance
  between them is added to the reported deviation, so that it's still a true bound. Stops that are that
  close to the waypoint where the arm is resting are all made there, and the next stretch is numbered
  from it.
- A path that goes nowhere has no stretches. It stands still for its duration, or with none for one
  period, which is two samples.
- A stop at the first waypoint, or a path that goes nowhere, makes any moving start impossible.
- A refused starting speed comes with the fastest that would be accepted. One that's over that by less
  than a part in 1e8 is taken as equal to it, so a start at exactly a joint's limit is accepted.
- Acceleration can jump from one sample to the next, since the spec has no limit on jerk.
- Limits have to be positive and finite. The largest double can stand for no limit. If it does so for
  both limits of every joint that moves on some part of the path, the timing may overflow, and is then
  refused as out of range.
- A leg's steps aren't halved again once it has a million, so one that needs more is timed safely, but
  may miss rule 5's 1%, or have a fastest start that's more than 1% too low.
- Angles aren't wrapped, and joints have no limits on position.
- A stretch that would be too short to show in its times is left out, and its waypoints go to the one
  before it. That takes enormous limits or periods, and can depend on the duration.
- When two joints restrict a stretch equally, either one is named.
