# Reviews

## 2027-01-07, of commit 969d2c1

One small bug, which holds a request back for too long. I found no wrong position, rate or
scheduled minute, and no panic.

### What I tried
- About 2,200 plans for random sites, dates, limits and budgets, with and without `--order` and
  `--rates`. The targets were flybys from 8,000 km outward, some past a pole or zero hours. Every
  scheduled minute kept to the limits by sun, moon and horizon formulas written apart from the
  planner's. Every row was within the tolerance, and its rates led to the next row. `--rates` changed
  nothing else. Exact halves round away from zero, both ways.
- Odd names (`C/2023 A3`, `a&count=1`, `%41`, other scripts), addresses with a path or a query, the
  first and last dates, the ends of the setup's ranges, repeated fields, and a setup that's cut
  short, doubled, linked or piped.
- Six runs at once, kills, and a history that's cut short, linked, deleted in mid-run, decades old or
  from the future. Retry-After in each form, a reply that trickles, and bad replies among good ones.
- 1,000 targets, whose order took 5 to 6 s, and a 24-hour night in one-minute spans.

### Bug: under a limit of over 4,096 requests in a long window, a request waits although there's room
The setups are at latitude 31.96 and longitude -111.6, for 2027-01-07. They have `max_requests` 5000
and `window_seconds` 2592000, which is 30 days.

NOTES.md says that the margin is up to 1 s, "and 1 s more at most under a limit of over 4,096
requests". README.md says that a request is sent as soon as there's room, and that the fetching
stops if the wait would be over an hour. In the first two cases I wrote the history by hand, as
`{"arrivals": [...]}` with 5,000 times that are a second apart, and the setup has one target.

| Input | The right answer | What it did |
|-|-|-|
| The oldest request is 30 days and 5 s old | There's room, so send at once | "waiting 628s before the next request" |
| The oldest leaves the window in 55 minutes | Wait 55 minutes, and then print the plan | No request, "the server's limit is used up", exit code 1, and a time to try again that's 66 minutes off |
| An empty history, a run with one target at 17:15:00, and 200 s later a run with 5,000 targets and a `budget` of 9999 | "the next request can be sent at 2027-02-06 17:16 UTC" | It said 17:19 |

With 4,096 in place of 5,000, the first two are right. With a window of one day, the first waits
17 s. The server's limit is never broken by this.

### For the owner to decide
README.md or NOTES.md allows each of these but the third. I saw each one, and it could hurt.

1. **`--order` can say "no window" of a target that has one, and exit with 0.** Take that site and
   date, an airmass limit of 2, a moon limit of 30 and `step_minutes` 720. A target is at declination
   -10 and RA 200 + atan((m - 270) / 5) degrees, where m is the minutes since 02:05. Without
   `--order`, it has the window 04:50-06:06. With it, the plan says "no window of 20 min" and "the
   order doesn't need it", after 1 request of a budget of 100,000. I saw this at steps of 120 and
   over, and never at the default of 60. Should spare budget be spent before a target is given up,
   or should the reason say that it's a guess?
2. **A server that answers 502 to everything costs over 90 s for each target.** Two targets took
   185 s and 6 requests, for an empty plan. At that rate 100 would take two and a half hours, if the
   budget lasts. Should the fetching stop, as it does when the server can't be reached?
3. **A Retry-After that's a date goes by my clock alone.** With the server's clock 5 minutes behind,
   a 429 whose Retry-After was 5 s after its own Date header was retried within 0.01 s. So rule 7
   depends on the clocks agreeing. Should the wait be counted from the reply's Date?
4. **A rate can run against the target's motion.** This is NOTES.md's open question. A target at
   declination +80, going east by half a degree a minute and seen from latitude 60, gets -96.000 for
   its first row with `--every 400`, where it moves at +120.000. Nothing in the plan warns of it.
5. **A server that's down uses up its limit.** With 3 requests a day, one run that couldn't connect
   locked out the next for 24 hours, though the server had received nothing.
6. **Two spellings of one server break its limit.** With 1 request in 600 s, a run by its name and
   one by its address sent two within 0.01 s.
7. **A suspended run holds up every other.** While one was stopped in a wait, as by Ctrl-Z, a second
   only said that it was waiting for the lock, until I ended it after 15 s.
