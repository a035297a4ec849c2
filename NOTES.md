# Notes

README.md explains the words that are used here, such as leg, stretch and offset.

## Open questions about the spec
None.

## Rules that must always hold
1. No joint is ever told to move or accelerate faster than its limit, whether by its velocities
   and accelerations or by a jump in its positions. The one exception is the last sample, which
   steps to a last waypoint that's within 1e-9 rad of the last stop, whatever the limits.
2. The first and last samples are exactly the path's ends.
3. The arm starts at the speed that I ask for, and sheds it within the limits to meet a duration. A
   start from which the limits can't be kept is refused.
4. A refusal of any kind leaves my outputs as they were.
5. The arm is at rest exactly at each stop and at the end.
6. With no clearance, the arm passes through all my waypoints in order. No joint strays from a leg's
   straight lines by more than the leg's greatest offset, plus 1e-9 rad. The reported deviation is a
   true bound, and no more than the largest such allowance.
7. When I give a clearance, the arm follows my path in order, and no joint ever strays from it by more
   than that, plus 1e-9 rad. The reported deviation is a true bound, and no more than the clearance.
8. With no duration, the arm isn't needlessly slow: it takes within 1% of the least time that the curve
   allows, plus less than a period at each stop and at the end. The fastest start is within 1% of the
   best too, so raising a limit never costs me more than that. The one exception is a leg that needs
   over a million steps. It isn't refined any further, so it's timed safely, but may miss either 1%.
9. When a duration is accepted, the last sample falls within half a period of it, apart from rounding.
   The arm keeps to the curve that it has with no duration, and waits less than a period at the end.
10. The stretches cover the whole motion. Each ends after it starts, and names the joint that restricts
    it at full speed.
11. Giving a waypoint twice in a row changes no sample, no reported deviation and no refusal, apart from
    waypoint numbers, whichever copy is a stop.
12. A motion whose samples times joints would be over 100,000,000 is refused as out of range, before
    any room is asked for. If the fastest motion is that long, it's refused so with any good duration.
    A duration that's that long is refused so even if it's also too long for its start.

## Other rules that a user would notice
- A moving start heads for the next waypoint, even if a clearance lets the arm miss that. It's too fast
  if it leaves no room to turn, and always if the path goes nowhere. It's then refused as that, even if
  the duration is too short or too long as well.
- A moving start that has to brake all the way to its first stop can't be slowed, so the later legs take
  a duration's extra time. The duration is only refused as too long if none of them moves.
- A duration that's halfway between two whole numbers of periods is rounded up, and it's rounded before
  it's judged too short or too long. The time that the motion takes with no duration gives the same
  answer as none.
- The legs that move share a duration's extra periods in proportion to their own, and each is slowed so
  that it fills its periods.
- A leg from rest that comes back to where it began, and stays within 99% of the clearance of there,
  is one period of standing still. No joint restricts that, so any may be named. A duration only makes
  it longer if no leg moves.
- A path that goes nowhere has no stretches. It stands still for its duration, or with none for one
  period, which is two samples.
- The wait at a stop or at the end belongs to the stretch that brought the arm there.
- The path may have a corner at a stop. Between two neighboring stops it's the straight line. With no
  clearance, it leaves and reaches a stop or an end along the line to the neighboring waypoint. With
  one, it may leave from rest in any direction, and arrive from any.
- With a clearance, the distance between waypoints that count as one is added to the reported deviation,
  so that it's still a true bound.
- Stops that are within 1e-9 rad of the waypoint where the arm is resting are all made there, and the
  next stretch is numbered from it.
- A stretch that would be too short to show in its times is left out, and its waypoints go to the one
  before it. That takes enormous limits or periods, and can depend on the duration.
- When two joints restrict a stretch equally, either one is named.
- The largest double can stand for no limit. The timing may only overflow for that if it stands for both
  limits of every joint that moves on some part of the path.
