# Notes

## Open questions
- **Which ephemeris server?** SPEC.md names none. The planner speaks a small JSON protocol of its
  own, so a public service such as JPL Horizons needs an adapter, or a change to src/ephemeris.stet.
- **May two targets' windows overlap?** They may. The plan gives every window of every target, and
  doesn't share one telescope's time among them.
- **Is the request budget the same as the server's limit?** They're taken as two things. The limit
  is so many requests in any window, and the planner waits for it. The budget is a total for one
  run, and the planner stops at it.

## Rules that must always hold
1. In every minute that I'm told to observe, the target is within my airmass limit, above my
   horizon and far enough from the moon.
2. A target that crosses zero hours of right ascension is followed the short way, and never sent
   around the sky.
3. I'm never sent to a position that wasn't checked. Each span that wasn't refined is reported, and
   none of it is scheduled.
4. A run never makes more requests than my budget, retries included.
5. The server never receives more requests than its limit allows in any window, even if I run the
   planner again at once, or twice at the same time.
