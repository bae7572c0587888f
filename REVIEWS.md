# Reviews

## 2027-01-07, of commit 969d2c1

One small bug, which holds a request back for too long. I found no wrong position, rate or
scheduled minute, and no panic.

### What I tried
- About 2,200 plans for random sites, dates, limits and budgets, with and without `--order` and
  `--rates`. The targets were flybys from 8,000 km outward, some past a pole or zero hours. Every
  scheduled minute kept to the limits by sun, moon and horizon formulas written apart from the
  planner's. Every row was within the tolerance, and its rates led to the next row. `--rates` changed
  nothing else. Exact halves round away from zero, both ways.
- Odd names (`C/2023 A3`, `a&count=1`, `%41`, other scripts), addresses with a path or a query, the
  first and last dates, the ends of the setup's ranges, repeated fields, and a setup that's cut
  short, doubled, linked or piped.
- Six runs at once, kills, and a history that's cut short, linked, deleted in mid-run, decades old or
  from the future. Retry-After in each form, a reply that trickles, and bad replies among good ones.
- 1,000 targets, whose order took 5 to 6 s, and a 24-hour night in one-minute spans.

### Bug: under a limit of over 4,096 requests in a long window, a request waits although there's room
The setups are at latitude 31.96 and longitude -111.6, for 2027-01-07. They have `max_requests` 5000
and `window_seconds` 2592000, which is 30 days.

NOTES.md says that the margin is up to 1 s, "and 1 s more at most under a limit of over 4,096
requests". README.md says that a request is sent as soon as there's room, and that the fetching
stops if the wait would be over an hour. In the first two cases I wrote the history by hand, as
`{"arrivals": [...]}` with 5,000 times that are a second apart, and the setup has one target.

| Input | The right answer | What it did |
|-|-|-|
| The oldest request is 30 days and 5 s old | There's room, so send at once | "waiting 628s before the next request" |
| The oldest leaves the window in 55 minutes | Wait 55 minutes, and then print the plan | No request, "the server's limit is used up", exit code 1, and a time to try again that's 66 minutes off |
| An empty history, a run with one target at 17:15:00, and 200 s later a run with 5,000 targets and a `budget` of 9999 | "the next request can be sent at 2027-02-06 17:16 UTC" | It said 17:19 |

With 4,096 in place of 5,000, the first two are right. With a window of one day, the first waits
17 s. The server's limit is never broken by this.

### For the owner to decide
README.md or NOTES.md allows each of these but the third. I saw each one, and it could hurt.

1. **`--order` can say "no window" of a target that has one, and exit with 0.** Take that site and
   date, an airmass limit of 2, a moon limit of 30 and `step_minutes` 720. A target is at declination
   -10 and RA 200 + atan((m - 270) / 5) degrees, where m is the minutes since 02:05. Without
   `--order`, it has the window 04:50-06:06. With it, the plan says "no window of 20 min" and "the
   order doesn't need it", after 1 request of a budget of 100,000. I saw this at steps of 120 and
   over, and never at the default of 60. Should spare budget be spent before a target is given up,
   or should the reason say that it's a guess?
2. **A server that answers 502 to everything costs over 90 s for each target.** Two targets took
   185 s and 6 requests, for an empty plan. At that rate 100 would take two and a half hours, if the
   budget lasts. Should the fetching stop, as it does when the server can't be reached?
3. **A Retry-After that's a date goes by my clock alone.** With the server's clock 5 minutes behind,
   a 429 whose Retry-After was 5 s after its own Date header was retried within 0.01 s. So rule 7
   depends on the clocks agreeing. Should the wait be counted from the reply's Date?
4. **A rate can run against the target's motion.** This is NOTES.md's open question. A target at
   declination +80, going east by half a degree a minute and seen from latitude 60, gets -96.000 for
   its first row with `--every 400`, where it moves at +120.000. Nothing in the plan warns of it.
5. **A server that's down uses up its limit.** With 3 requests a day, one run that couldn't connect
   locked out the next for 24 hours, though the server had received nothing.
6. **Two spellings of one server break its limit.** With 1 request in 600 s, a run by its name and
   one by its address sent two within 0.01 s.
7. **A suspended run holds up every other.** While one was stopped in a wait, as by Ctrl-Z, a second
   only said that it was waiting for the lock, until I ended it after 15 s.

## 2027-01-07, second review, of commit 30ffe50

One very small bug, where a broken reply is retried against NOTES.md. I found no wrong block and no
panic. The code is the same as at the first review, so its bug and its seven questions still stand.

### What I tried
- 600 orders of up to 14 fixed targets on whole nights, with obstacles, against a separate model
  that has its own airmass. The sequence, the total airmass and each reason agreed.
- 5,000 setups with 17,500 flybys, each with and without `--order`. Every block was inside one of
  its target's windows, and `--order` never made more requests. Four reasons were wrong (10 and 11).
- The order's speed with a large budget. 300 flybys took about 3 s, and 1,000 in one-minute blocks
  took 14 to 28 s.
- HTTPS, IPv6, an untrusted certificate, a connection or a handshake that hangs, and a reset.
- Replies that are chunked, compressed, 50 MB, nested a million deep, in another time zone, or have
  no length. Retry-After on a redirect, on a 404 and on a reply that's too large.
- Signals during a wait, a full or closed output, odd state folders, malformed addresses and
  entries, and a setup with a byte order mark or in UTF-16.

Below, the setups are at latitude 31.96 and longitude -111.6, for 2027-01-07. They have an airmass
limit of 2, a moon limit of 30 and the default step and tolerance. The budget is ample unless it's
given. Positions are in degrees, and m is the minutes since 02:05.

### Bug: over HTTPS, a reply that gave no length and breaks off is retried
- **Input:** One target, and an HTTPS server that answers 200 with no Content-Length and no chunks.
  It sends the first 100 bytes of the body, and closes the connection without TLS's close_notify.
- **The right answer:** 1 request, and "the server's reply wasn't the positions that were asked
  for". NOTES.md says of a reply that breaks off, "If it gave no length, it's taken for a wrong
  reply, and isn't retried." That's what happens over plain HTTP.
- **What it did:** 3 requests, and "the server failed to answer".

It costs two requests, and both come out of the budget. The owner may prefer the retry, and then
it's the line in NOTES.md that's wrong.

### For the owner to decide
These are numbered on from the first review's. I saw each one, and it could hurt.

8. **If the server's orbit changes during a run, the plan mixes the two without a word.** A target
   is at declination +30 and RA 60 + 0.01m, plus 0.00001(m - 60)² once m is over 60. After its first
   reply, the server moves it 5 arcminutes north. The plan has one window, 02:05-09:25, and exits
   with 0. Its rows up to 03:04 are at +30:00:00, and the row for 03:05 is at +30:05:00. With
   `--rates --every 1`, the row for 03:04 has +300.00 arcsec/min, though the target never moves
   north. The two replies gave positions for 03:05 that were 30 tolerances apart. A new asteroid's
   orbit is revised often, and a run may wait for hours. Should such a disagreement be reported?
9. **Over HTTPS, a whole reply is thrown away if it has no length and no close_notify.** Python's
   `ssl` sockets close that way by default. The target costs 3 requests and gets no window, though
   the same reply works over plain HTTP. Standard error tells the user to "set
   Request.allow_close_delimited", which a user can't do. HTTP allows the refusal, but README.md
   doesn't mention it. Should the reply be used, if it has every position that was asked for?
10. **The first question's "no window" happens at the default step too.** A target is at declination
    -5 and RA 225 + atan((m - 460) / 60). Without `--order`, it has the 23-minute window
    07:52-08:15. With it, the plan says "no window of 20 min" after 1 request, and exits with 0. It's
    rare, and in each case that I saw the window was at most 5 minutes longer than the block.
11. **"No room" can be said of a target that wouldn't fit by itself.** S stands still at (105, +32),
    with a block of 540 minutes. A is listed second, at declination -20 and RA
    20 - atan((m - 140) / 20). The order says "no room" of A, and exits with 0. But with S removed, A
    is left out as "positions are missing", and without `--order` it has no window. NOTES.md lets the
    order go by unchecked positions, but README.md says that "no room" means that it would fit by
    itself. So I might drop a target for nothing. Should the reason say that it's a guess?
12. **Adding a last target can cost the first its block.** Every target is at declination +30 and RA
    60 + 0.0001m², and the budget is 5. With four targets, `--order` gives the first a block. With
    five, the coarse requests take the whole budget, and there's no block at all. README.md allows
    that. Should a short budget go to the first-listed targets' blocks?
13. **A relative XDG_STATE_HOME gives each working folder its own history.** That includes a
    `~/.local/state` that no shell has expanded, which makes a folder named `~`. With 1 request in
    600 s, runs from two folders sent two within 0.01 s. The XDG convention is to ignore a relative
    path. Should the planner ignore it, or refuse it?
