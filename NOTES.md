# Notes

## Rules that must always hold
1. In every minute of a window or a block, the target is on a checked position, within my airmass
   limit, above my horizon and far enough from the moon. Each span that wasn't refined is reported.
2. I'm never sent to a target that the server has put in two places, more than my tolerance apart,
   for one time in this run.
3. A target that crosses zero hours of right ascension is followed the short way, and never sent
   around the sky.
4. A run never makes more requests than my budget, retries included.
5. The server never receives more requests than its limit allows in any window, or any request while
   a wait that it asked for in the last 24 hours is still running. That holds if I run the planner
   again at once, twice at the same time or from another folder, and however far the server's Date
   is from my clock.
6. The planner never begins a wait of over an hour, margin aside, for the server's limit or at the
   server's asking. I get the plan so far instead.
7. With `--order`, blocks are at least `slew_minutes` apart, and each is exactly as long as I asked.
8. A target is only left out of the order if it doesn't fit, on checked minutes, among the blocks of
   those listed before it. Those may slide or change windows, but they keep their sequence. "No
   room" and "no window" stand alone only if the target's whole night was checked.
9. If I start at a row's position and follow its rates until the next row's time, I'm at that row's
   position, apart from rounding.
10. `--rates` only adds its two columns. The rest of the plan, the requests and the exit code are
    the same without it.

## Other rules

### The setup and the night
- A setup with an unknown field, no targets or a repeated target is refused, and the message names
  the field. The lengths of blocks and `slew_minutes` are checked even without `--order`.
- The night is the longest unbroken darkness from noon to noon, by the site's mean solar time. If
  there's none, the planner says so, makes no request and exits with 0.
- Dates are limited to 1900 through 2099, where the moon's position has been checked.

### The plan
- A minute is only scheduled if all of it keeps to the limits, with margins for the tolerance and
  for errors in the sky model (0.1 degrees for the moon). So a window may be a minute or two short
  at each end, and more where a target only just keeps to a limit.
- The moon's separation applies even when the moon is new or has set. 0 turns that limit off.
- A target under "No window found for:" gets no mark, even if it has unrefined spans.
- The order adds up each minute's worst airmass, to nine places, and one of over a million counts as
  a million. It needs no time to slew before its first block, or after its last.
- The order judges an unchecked span by its latest positions, with a checked span's margins. It
  spends no spare budget to confirm a reason that rests on them.
- Rates are worked out from the unrounded positions, which are whole milliarcseconds. Each is
  rounded to the nearest, with a half going away from zero. Every rate has a sign, and one that
  rounds to zero has a plus. A change of exactly 12 hours counts as west.

### What's fetched
- Every target gets its coarse request, in the setup's order, before any span is fetched again. So
  on a short budget, adding a last target can cost the first its block. Then the spans with the most
  minutes that look observable go first. With `--order`, it's the first-listed target's, and of
  those the earliest.
- The midpoint check is made on a span and on both of its halves. A span that fails at one minute
  long is reported as unrefined. With `--order` it keeps that reason, and the exit code is 1, even
  if no block wanted it.
- A target's replies are compared at every time that any two of them share, even one past dawn. A
  reply that isn't the positions that were asked for isn't compared.

### Requests that fail
- A request that gets a 408, a 429, a 5xx or no answer within 20 s is tried three times in all. Any
  other failure isn't retried, and a redirect counts as a rejected request. Its span is then
  reported as unrefined, with the reason for its last try.
- A reply that breaks off counts as no answer. But one with no length or chunks ends when its
  connection is closed, so if that's cut short, it's taken for a wrong reply. Over HTTPS such a
  reply counts as no answer, whole or not, unless the server ends it with close_notify.
- A try that can't connect counts in the budget and the window, so a server that's down can use up a
  small daily limit.
- All fetching also stops, and the plan so far is printed, if a third try can't connect, if the
  history can't be saved, or if a third try gets a 429. After that 429, standard error says when the
  next request can be sent.
- A spent budget is the reason given even if the next request would have had a long wait, unless a
  Retry-After of over an hour came in that same run.
- Once the fetching has stopped, the order gives up one span at a time. Each span that a block tries
  is reported with the reason for the stop, and the rest as "the order doesn't need it".

### Waits
- The server's window has a safety margin of a tenth of its length, up to 1 s. So does the wait
  after a 429 without Retry-After, which is one window of the run that was told.
- The hour is for each request, so a run may wait several times. Under a limit of over 4,096
  requests, the hour allows 1 s for a late request. So in a long window, a run may stop although
  there would be room within the hour, or name a time to try again that's too late.
- A request with a 5xx or no answer may still be on its way, so 30 s pass before it's counted and
  the run goes on, or begins its Retry-After. One that arrives later could break the server's limit.
- Retry-After isn't seen on a redirect whose body breaks off, or among headers that are malformed or
  too large, since the HTTP client gives no headers for those.

### The history
- A server is known by its host and port as they're spelled, apart from case, within one state
  folder. So `localhost` and `127.0.0.1`, or two state folders, have separate counts and waits, and
  together can break its limit. Other people's requests aren't known.
- Runs that use the same server take turns, and a turn ends before the plan is printed. A run waits
  for its turn however long that takes, so one that's suspended, as by Ctrl-Z, holds up every other.
- The newest 10,000 requests are remembered, and any others that are in the last run's window. So
  only a limit of over 10,000, after a run with a shorter window, may not count them all.
- A wait is saved as soon as its reply has been read. Later runs don't know of it if the run is
  killed before then, or if the history can't be saved, which standard error reports.
- If the clock is set back to before a request or a wait, that counts from the next run's start. A
  clock that's set forward makes them look older than they are.
- A damaged or unreadable history stops the run before any request.
