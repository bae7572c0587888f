# Notes

## Open questions
- **Should "No window found for:" mark unchecked positions too, without `--order`?** The ticket only
  asks that of the order's reasons, so that list is as it was. A target in it may have unrefined
  spans, but they're listed below it, and the exit code is then 1.

## Rules that must always hold
1. In every minute that I'm told to observe, the target is within my airmass limit, above my
   horizon and far enough from the moon.
2. A target that crosses zero hours of right ascension is followed the short way, and never sent
   around the sky.
3. I'm never sent to a position that wasn't checked. Each span that wasn't refined is reported, and
   none of it is scheduled.
4. A run never makes more requests than my budget, retries included.
5. The server never receives more requests than its limit allows in any window, even if I run the
   planner again at once, twice at the same time, or from another folder.
6. The planner never begins a wait of over an hour, margin aside, for the server's limit or at the
   server's asking. I get the plan so far instead.
7. The server gets no request while a wait that it asked for in the last 24 hours is still running,
   however often I run the planner, from any folder, and however far its Date is from my clock.
8. With `--order`, I'm never asked to be in two places at once. Blocks are at least `slew_minutes`
   apart, and each is exactly as long as I asked.
9. Every minute of a block keeps to my limits, on positions that were checked.
10. A target is only left out of the order if it doesn't fit, on checked minutes, among the blocks
    of those listed before it. Those may slide or change windows, but they keep their sequence.
11. If I start at a row's position and follow its rates until the next row's time, I'm at that row's
    position, apart from rounding.
12. `--rates` only adds its two columns. The rest of the plan, the requests and the exit code are
    the same without it.
13. I'm never sent to a target that the server has put in two places, more than my tolerance apart,
    for one time in this run.
14. With `--order`, "no room" and "no window" stand alone only if the target's whole night was
    checked.

## Other rules
- The planner speaks only its own protocol, so a public service such as JPL Horizons needs an
  adapter.
- The budget and the server's limit are two things. The limit is so many requests in any window,
  over all runs. The budget is a total for one run.
- Without `--order`, different targets' windows may overlap. The plan gives every window of every
  target, and doesn't share one telescope's time among them.
- The airmass that the order adds up is each minute's worst, as the plan prints it, but to nine
  places. One of over a million counts as a million.
- The order needs no time to slew before its first block, or after its last.
- DATE goes by longitude, and the setup has no time zone.
- The night is the longest unbroken darkness from noon to noon, by the site's mean solar time. If
  there's none, the planner says so, makes no request and exits with 0.
- Dates are limited to 1900 through 2099, where the moon's position has been checked.
- A minute is only scheduled if all of it keeps to the limits, with margins for the tolerance and
  for errors in the sky model (0.1 degrees for the moon). So a window may be a minute or two short at
  each end, and more where a target only just keeps to a limit.
- The moon's separation applies even when the moon is new or has set. 0 turns that limit off.
- The midpoint check is made on a span and on both of its halves. A span that fails at one minute
  long is reported as unrefined. It can't be fetched again, so with `--order` it keeps that reason,
  and the exit code is 1, even if no block wanted it.
- Every target gets its coarse request, in the setup's order, before any span is fetched again. Then
  the spans with the most minutes that look observable go first. With `--order`, only a span that a
  block is on is fetched again: the first-listed target's, and of those the earliest. So on a short
  budget, adding a last target can cost the first its block.
- A target's replies are compared at every time that any two of them share, even one past dawn. A
  reply that isn't the positions that were asked for isn't compared.
- The order judges an unchecked span by its latest positions, with a checked span's margins. It
  spends no spare budget to confirm a reason that rests on them.
- Once the fetching has stopped, the order gives up one span at a time, and is worked out afresh
  after each. Each span that a block tries is reported with the reason for the stop, and the rest as
  "the order doesn't need it".
- Rates are worked out from the positions before they're rounded for printing, which are whole
  milliarcseconds. Each is rounded to the nearest, with a half going away from zero. Every rate has
  a sign, and one that rounds to zero has a plus.
- If a target moves over 12 hours of right ascension between two rows, its rate still goes the short
  way, against its own motion, with no warning. A change of exactly 12 hours counts as west.
- A request that gets a 408, a 429, a 5xx or no answer within 20 s is tried three times in all. Any
  other failure isn't retried. Either way its span is reported as unrefined, with the reason for its
  last try, and the run goes on unless all fetching stops.
- A try that can't connect counts in the budget and the window. Only a request that's held back is
  free. So a server that's down can use up a small daily limit.
- A reply that breaks off counts as no answer. One with no length or chunks ends when its connection
  is closed, so if that's cut short, it's taken for a wrong reply and isn't retried. But over HTTPS,
  it counts as no answer and is retried, whole or not, unless the server ends it with close_notify.
- The wait after a 429 without Retry-After is one window of the run that was told, with the margin.
  After a 5xx, the run that was told begins its Retry-After once the 30 s below have passed.
- A wait is saved as soon as its reply has been read. Later runs don't know of it if the run is
  killed before then, or if the history can't be saved, which standard error reports.
- Retry-After isn't seen on a redirect whose body breaks off, or among headers that are malformed or
  too large, since the HTTP client gives no headers for those.
- If the clock is set back to before a request or a wait, that counts from the next run's start.
- A redirect isn't followed, and counts as a rejected request.
- All fetching stops, and the plan so far is printed, if a third try gets a 429 or can't connect, if
  two requests in a row end as "the server failed to answer", if the next request would have to wait
  over an hour, or if the history of requests can't be saved.
- The safety margin is a tenth of the window, up to 1 s. The hour is for each request, so a run may
  wait several times.
- Under a limit of over 4,096 requests, each may also count for up to a 4,096th of the window too
  long. The hour allows 1 s for that. So in a long window, a run may wait although there's room,
  stop although there would be room within the hour, or name a time to try again that's too late.
- A spent budget is the reason given even if the next request would have had a long wait, unless a
  Retry-After of over an hour came in that same run.
- Standard error also says when the next request can be sent after a third try gets a 429.
- A request with a 5xx or no answer may still be on its way, so 30 s pass before it's counted and
  the run goes on. One that arrives later than that could break the server's limit.
- A server is known by its host and port as they're spelled, apart from case, within one state
  folder. So `localhost` and `127.0.0.1`, or two state folders, have separate counts and waits, and
  together can break its limit.
- Runs that use the same server take turns, and a turn ends before the plan is printed. Requests by
  others aren't known, and a clock that's set forward makes earlier runs' requests and waits look
  older than they are.
- A run waits for another's turn however long that takes, even if it's over an hour. So one that's
  suspended in its turn, as by Ctrl-Z, holds up every other.
- The newest 10,000 requests are remembered, and any others that are in the last run's window. So
  only a limit of over 10,000, after a run with a shorter window, may not count them all.
- A damaged or unreadable history stops the run before any request.
- A setup with an unknown field, no targets or a repeated target is refused, and the message names
  the field. The lengths of blocks and `slew_minutes` are checked even without `--order`.
