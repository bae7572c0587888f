# Asteroid Night Planner

Plans a night of observing fast near-Earth asteroids. It fetches each target's positions at coarse
steps from an ephemeris server, and fetches a span again wherever a midpoint is too far off the
interpolation. It then prints the windows in which each target is low enough in airmass and far
enough from the moon, with positions to point at. With `--order`, it gives each target one block of
one telescope's time instead, since different targets' windows may overlap. `--rates`
adds the rates to set on a mount.

## Running it
This builds it, and plans a night against a stand-in server with made-up asteroids:

    stet build
    python3 demo/server.py 8765 &
    EPHEMERIS_URL=http://127.0.0.1:8765 tmp/main demo/setup.json 2027-01-07 --every 120

The date is that of the evening at your site, going by its longitude. So where the calendar is a day
ahead of that, as in Samoa and Tonga, give the day before. `--every` is the minutes between rows,
and is 30 by default. The demo's budget is too small on purpose, so its plan includes:

    04:05-09:05  Demo Fast  (300 min)
      UTC    RA          Dec        Arcsec/min  Airmass   Moon
      04:05  08:33:13.2  +34:57:19       150.0     1.92  162.5
      06:05  08:57:31.8  +34:38:18       150.0     1.30  159.0
      08:05  09:21:34.1  +34:01:23       150.0     1.06  155.5
      09:04  09:33:14.4  +33:36:51       150.0     1.02  153.8

    No window found for:
      Demo South

    Unrefined spans, left out of the schedule:
      02:05-04:05  Demo Fast  the request budget ran out
      09:05-13:01  Demo Fast  the request budget ran out

Positions are J2000, at the start of the minute. Airmass and Moon (in degrees) are the worst in that
minute. It exits with 0 for a complete plan, 1 for a plan with unrefined spans, and 2 for no plan.

## If the server revises an orbit
If two replies of one run put a target more than your tolerance apart on the sky, for the same time,
the planner gives that target up. Its whole night is one unrefined span, with the reason "the server
changed its positions". It gets no window, block or further request, and the exit code is 1. The
other targets go on. Run the planner again to plan with the new orbit.

A revision is only noticed if a span is fetched again after it.

## An order of work
`--order` gives each target one unbroken block, and spends requests only on those blocks:

    EPHEMERIS_URL=http://127.0.0.1:8765 tmp/main demo/setup.json 2027-01-07 --order

    Dark from 2027-01-08 02:05 to 2027-01-08 13:01 UTC

    02:05-02:25  Demo Slow  (20 min)
      UTC    RA          Dec        Arcsec/min  Airmass  Moon
      02:05  23:59:47.3  +30:00:00         3.0     1.09  85.9
      02:24  23:59:51.7  +30:00:00         3.0     1.12  85.7

    09:52-10:12  Demo Fast  (20 min)
      UTC    RA          Dec        Arcsec/min  Airmass   Moon
      09:52  09:42:38.9  +33:13:53       150.0     1.00  152.4
      10:11  09:46:21.0  +33:04:04       150.0     1.00  151.9

    Left out of the order:
      Demo South  no window of 20 min

    Unrefined spans, left out of the schedule:
      02:05-09:05  Demo Fast  the order doesn't need it
      11:05-13:01  Demo Fast  the order doesn't need it

    Requests: 5 of 8

Targets are taken as they're listed. Each gets a block if one fits in a window of its own, anywhere
among the blocks that are already there. Those may slide or move to another of their windows, but
they keep their sequence. Of all the ways that it fits, the planner takes the one with the lowest
airmass summed over every minute of every block. A tie puts the new block later, and then takes the
earliest starts.

Every target gets its coarse request. After that, a span is only fetched again if a block is on it,
and the order is worked out afresh until every block is on checked positions. So when the budget
runs out, a block moves to checked minutes if it can.

A target that's left out has the first of these reasons that applies:
- "no room": it would fit by itself.
- "positions are missing": one of its spans couldn't be refined.
- "no window of 20 min", with its own length.

If the target has any unrefined span, "no room" or "no window" is only a guess, and is followed by
"(on unchecked positions)". A run without `--order` shows the real windows.

The exit code is 1 if a span has any reason but "the order doesn't need it". Otherwise it's 0, even
if targets are left out.

The order has two limits:
- A different sequence might sometimes fit more.
- A window that the coarse positions don't show may be missed.

100 targets usually take a second or two. It takes longer if the fetching stops while many short
blocks are still on unchecked spans, since the order is worked out again for each span that they
try. With 100 fast targets and no requests left, a polar night takes 5 to 10 s. If even
two-minute spans fail the check, and every block is one minute, it takes minutes.

## Rates for a mount
`--rates` adds two columns to every table, with or without `--order`, and changes nothing else:

    EPHEMERIS_URL=http://127.0.0.1:8765 tmp/main demo/setup.json 2027-01-07 --order --rates --every 10

    09:52-10:12  Demo Fast  (20 min)
      UTC    RA          Dec        Arcsec/min  RA s/min  Dec arcsec/min  Airmass   Moon
      09:52  09:42:38.9  +33:13:53       150.0   +11.696          -30.70     1.00  152.4
      10:02  09:44:35.9  +33:08:46       150.0   +11.674          -31.35     1.00  152.2
      10:11  09:46:21.0  +33:04:04       150.0   +11.665          -31.63     1.00  151.9

- "RA s/min" is the change in right ascension, in seconds of time for each minute. East is positive.
  It's the change in the coordinate itself, so it isn't scaled for declination.
- "Dec arcsec/min" is the change in declination, in arcseconds for each minute. North is positive.

A row's rates take you from its position to the next row's in the same table, by the short way
around. A table's last row has the rates from the start of its own minute to the end of it.

A steady rate drifts off a curved path between rows, and a smaller `--every` lessens that.

## The setup file
demo/setup.json is an example. Angles are in degrees, and a field with no default is required.

| Field | Meaning | Default |
|-|-|-|
| `site.latitude`, `site.longitude` | North and east are positive | |
| `site.elevation` | Meters | 0 |
| `limits.max_airmass` | As the secant of the zenith angle | |
| `limits.min_moon_separation` | From the moon's center | |
| `limits.max_sun_altitude` | How low the sun is when it counts as dark | -18 |
| `limits.horizon` | Obstacles, each hiding the sky below `altitude`, from `from_azimuth` clockwise to `to_azimuth`. North is 0 and east is 90, and 0 to 360 is all the way around. One with equal azimuths, or from 360 to 0, is refused | none |
| `targets` | Names that the server knows, in order of priority. An entry may also give the length of its block, from 1 to 1440, as in `{"name": "2027 AB", "minutes": 45}` | |
| `server.max_requests`, `server.window_seconds` | The server's limit: so many requests in any window | |
| `server.budget` | The most requests for one run, retries included | |
| `step_minutes` | The length of a coarse span | 60 |
| `tolerance_arcsec` | How far off the interpolation a midpoint may be | 10 |
| `block_minutes` | With `--order`, the length of a plain name's block, from 1 to 1440 | 20 |
| `slew_minutes` | With `--order`, the least time between blocks, from 0 to 1440 | 2 |

The times of recent requests, and any wait that the server asked for, are kept in
~/.local/state/asteroid-planner (or under XDG_STATE_HOME or LOCALAPPDATA), so that both hold from
one run to the next. XDG_STATE_HOME comes first, then LOCALAPPDATA and then HOME, and one that isn't
an absolute path is ignored. If that leaves none, the planner makes no request, and exits with 2.

## Waiting
The planner waits up to an hour for the server's limit, or when the server asks it to. If the next
request would have to wait longer, it stops fetching, prints the plan so far and exits with 1. The
rest is reported as "the server is refusing more requests" if the server's own wait has over an hour
left, and otherwise as "the server's limit is used up". The request that wasn't sent costs nothing,
and standard error says when to try again, rounded up to the minute:

    the next request can be sent at 2027-01-08 20:01 UTC

The server asks for a wait by Retry-After on any reply, or by a 429 without it, which means one
window. That binds later runs too, even if the run that was told is killed while it waits. A wait is
forgotten 24 hours after it was asked for, so that a wrong one can't lock you out for good.

A Retry-After that's a date asks for the time from the reply's Date to it, or for no wait if it's no
later. So the server's clock needn't agree with yours. If the reply has no readable Date, the
planner goes by your clock.

## The server
The planner sends this to EPHEMERIS_URL, for `count` positions that are `step` seconds apart:

    GET /positions?target=NAME&latitude=31.96&longitude=-111.6&elevation=2096&start=2027-01-08T02:05:00Z&step=900&count=45

The reply has J2000 positions as seen from the site, in degrees and in order:

    {"positions": [{"time": "2027-01-08T02:05:00Z", "ra": 359.947, "dec": 30.0}, ...]}

404 means that the target is unknown, and 429 that the planner should wait. The planner speaks only
this protocol, so a public service such as JPL Horizons needs an adapter.

If two requests in a row, each after its three tries, end as "the server failed to answer", the
planner stops fetching and prints the plan so far. What's left gets that same reason. A request that
ends in any other way starts the count again. So two neighboring targets that the server fails on
stop the run too, even if it would answer for the rest.

## Limits
- Under a limit of over 4,096 requests in a long window, a request may be minutes late. That's by up
  to a 4,096th of the window, which is 11 minutes of 30 days. The server's limit still holds.
- Over HTTPS, a reply needs a length or chunks, or it may count as no answer.
- Rates go the short way, even against the target's motion. That happens if it moves over 12 hours
  of right ascension between two rows, and a smaller `--every` mends it.

## What's proved, and what's only tested
A position is "checked" if its span's midpoints are within your tolerance of the interpolation. The
proofs take the planner's own measure of that as given, and its own astronomy too. They also stop
short of the printed text. Those three are only tested, as is what it chooses to fetch.

Proved, and where each proof stops:
- **The limits.** In every minute of a window, the target is on a checked position, and keeps to
  your setup's airmass, moon and horizon limits. Without `--order`, every such minute of the night
  is in a window.
- **Unrefined spans.** A target's unrefined spans are exactly the minutes that have no checked
  position. A run that prints a plan exits with 0 exactly when there are none, apart from those
  marked "the order doesn't need it". That each span is given the right reason is only tested.
- **The order.** Any two blocks are at least `slew_minutes` apart, and each is exactly as long as
  your setup asks. Every minute of a block is on a checked position and keeps to your limits. Each
  target either has one block or is listed as left out. That the order has the lowest airmass, its
  ties, and the reasons that it gives are only tested.
- **Leaving a target out.** That only happens if it can't fit, on checked minutes, among the blocks
  of those listed before it, however they slide in their sequence. But `--order` may check little of
  the night, so this doesn't show that the target can't be observed. To see its windows, run without
  `--order`.
- **The printed plan.** Each window or block in it comes from that schedule, and each row is for one
  of its minutes. That it leaves out no window, block, target or unrefined span is only tested.
- **The rates.** A row's rates lead from its position to the next row's, by the short way, at that
  row's time. The last row's lead to the position at the end of its minute. That's for positions
  before they're rounded, and each rate may be off by half of its last digit. Which way a half
  rounds is only tested.
- **Zero hours.** A difference in right ascension is always from -12 to 12 hours and leads to the
  right place. An interpolated position is on the short way between the two samples around it, and
  is the sample itself at a sample's time. That it moves at an even speed is only tested.
- **Replies.** A reply is only used if it has a position for each time that was asked for, in order.
  That the right target and times are asked for, and that the positions end up with that target, are
  only tested.
- **Revised orbits.** Once any two of the replies that are kept for a target are over your tolerance
  apart for one time, none of its minutes has a checked position, so it has no window or block. That
  every reply is kept, the measure of how far apart they are, the reason that's given, and that its
  requests stop are only tested.
- **The budget.** A run never makes more requests than your setup's budget, retries included, and
  uses the network for nothing else. It asks for no redirects or reused connections, which could add
  requests unseen.
- **The server's limit, within a run.** A request is only sent once fewer than `max_requests` were
  counted in the last `window_seconds`. Each is counted from after its reply came or was given up
  on, by a clock that's taken never to go backward. None is sent if saving the history has just
  failed. Counting other runs' requests, and those that arrive late, is only tested.
- **The longest wait.** No single wait for the server's limit, or at its asking, is longer than an
  hour and 2 s of margin. That a request's waits don't add up to more, and that a shorter one is
  waited out, are only tested. A wait for another run's turn has no limit.

Checked at run time:
- The ranges of the setup's values, the date and the server's positions, and that each obstacle has
  some width.
- That there's room in the window for each request that's counted. The planner stops if not.

Only tested:
- The astronomy: airmass, obstacles, darkness, the sun and the moon. It's compared with textbook
  examples, three eclipses and a second theory of the moon, all written down from memory.
- The margins that cover a whole minute, each by itself.
- That a span which passes is within the tolerance between its samples too. That's tried on
  generated flybys, and can't hold for a wobble that's faster than the samples.
- Whole printed plans. For generated sites, dates and setups, each minute is compared with where the
  target really is, by the planner's own astronomy. One script checks altitudes by other formulas.
- That `--rates` only adds its two columns. Generated setups are run with and without it, and the
  rest of the plan, the requests and the exit code are compared.
- The order that's chosen, the spans that are fetched for it and each reason that's given. They're
  compared with a slow model that tries every timetable, on generated nights of up to 20 minutes.
  That the fetching ends, and never panics, is only tested too.
- That "no room" and "no window" stand alone just when the whole night was checked. On generated
  setups, they're then compared with the windows of a run without `--order`.
- That every window at the server stays within its limit, with late and lost requests, kills, disk
  failures, reruns with other limits and several runs at once. That includes what the history on
  disk holds, and that it's the same history from any folder.
- That a request is sent as soon as there's room, under a limit of up to 4,096 requests.
- The rules for retries and Retry-After, and the stop after two requests with no answer.
- That the server's waits bind later runs, over generated series of replies, clocks, kills and
  reruns.
- The reason that a run gives when it stops, and the time that it says to try again.
- That a plan which is waiting to be read holds up no other run.
- Reading the setup and reporting its mistakes, and choosing what to fetch.
