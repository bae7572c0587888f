# Asteroid Night Planner

A near-Earth asteroid moves too fast for one position to last the night. This planner tells an
amateur astronomer when each asteroid can be observed, and where to point the telescope as it moves.

It fetches positions from an ephemeris server at coarse steps, and interpolates between them. A span
of time is *checked* if the positions at its midpoints are within your tolerance of the
interpolation. Any other span is fetched again at finer steps, and is reported as *unrefined* if it
never passes. The plan lists each target's *windows*, which are the stretches of checked minutes in
which it's high enough, clear of your horizon and far enough from the moon.

## Planning a night
These commands build the planner, and plan a night for three made-up asteroids. The second starts a
stand-in server on port 8765, runs the planner once that's listening, and then stops the server.

    stet build
    python3 demo/server.py 8765 tmp/main demo/setup.json 2027-01-07 --every 120

It prints this plan:

    Dark from 2027-01-08 02:05 to 2027-01-08 13:01 UTC

    02:05-04:14  Demo Slow  (129 min)
      UTC    RA          Dec        Arcsec/min  Airmass  Moon
      02:05  23:59:47.3  +30:00:00         3.0     1.09  85.9
      04:05  00:00:15.0  +30:00:00         3.0     1.50  84.9
      04:13  00:00:16.9  +30:00:00         3.0     1.55  84.8

    04:05-09:05  Demo Fast  (300 min)
      UTC    RA          Dec        Arcsec/min  Airmass   Moon
      04:05  08:33:13.2  +34:57:19       150.0     1.92  162.5
      06:05  08:57:31.8  +34:38:18       150.0     1.30  159.0
      08:05  09:21:34.1  +34:01:23       150.0     1.06  155.5
      09:04  09:33:14.4  +33:36:51       150.0     1.02  153.8

    No window found for:
      Demo South

    Unrefined spans, left out of the schedule:
      02:05-04:05  Demo Fast  the request budget ran out
      09:05-13:01  Demo Fast  the request budget ran out

    Requests: 8 of 8

Positions are J2000, at the start of the minute. Airmass and Moon (in degrees) are the worst in that
minute. `--every` is the minutes between rows, and is 30 by default. Different targets' windows may
overlap.

The planner exits with 0 for a complete plan, 1 for a plan with unrefined spans, and 2 for no plan.
The demo exits with 1, because its budget of requests is too small on purpose.

To plan a real night, write a setup file, and put the address of [your server](#the-server) in
EPHEMERIS_URL:

    EPHEMERIS_URL=https://ephemeris.example tmp/main setup.json 2027-01-07

The date is that of the evening at your site, going by its longitude. So where the calendar is a day
ahead of that, as in Samoa and Tonga, give the day before.

## The setup file
demo/setup.json is an example. Angles are in degrees, and a field with no default is required.

| Field | Meaning | Default |
|-|-|-|
| `site.latitude`, `site.longitude` | North and east are positive | |
| `site.elevation` | Meters | 0 |
| `limits.max_airmass` | As the secant of the zenith angle | |
| `limits.min_moon_separation` | From the moon's center | |
| `limits.max_sun_altitude` | How low the sun is when it counts as dark | -18 |
| `limits.horizon` | Obstacles, each hiding the sky below `altitude`, from `from_azimuth` clockwise to `to_azimuth`. North is 0 and east is 90, and 0 to 360 is all the way around. One with equal azimuths, or from 360 to 0, is refused | none |
| `targets` | Names that the server knows, in order of priority. An entry may also give the length of its block, from 1 to 1440, as in `{"name": "2027 AB", "minutes": 45}` | |
| `server.max_requests`, `server.window_seconds` | The server's limit: so many requests in any window, over all your runs | |
| `server.budget` | The most requests for one run, retries included | |
| `step_minutes` | The length of a coarse span | 60 |
| `tolerance_arcsec` | How far off the interpolation a midpoint may be | 10 |
| `block_minutes` | With `--order`, the length of a plain name's block, from 1 to 1440 | 20 |
| `slew_minutes` | With `--order`, the least time between blocks, from 0 to 1440 | 2 |

## An order of work
`--order` shares one telescope's night among the targets. It gives each one an unbroken *block*, and
spends requests only on those blocks:

    python3 demo/server.py 8765 tmp/main demo/setup.json 2027-01-07 --order

It prints this plan:

    Dark from 2027-01-08 02:05 to 2027-01-08 13:01 UTC

    02:05-02:25  Demo Slow  (20 min)
      UTC    RA          Dec        Arcsec/min  Airmass  Moon
      02:05  23:59:47.3  +30:00:00         3.0     1.09  85.9
      02:24  23:59:51.7  +30:00:00         3.0     1.12  85.7

    09:52-10:12  Demo Fast  (20 min)
      UTC    RA          Dec        Arcsec/min  Airmass   Moon
      09:52  09:42:38.9  +33:13:53       150.0     1.00  152.4
      10:11  09:46:21.0  +33:04:04       150.0     1.00  151.9

    Left out of the order:
      Demo South  no window of 20 min

    Unrefined spans, left out of the schedule:
      02:05-09:05  Demo Fast  the order doesn't need it
      11:05-13:01  Demo Fast  the order doesn't need it

    Requests: 5 of 8

Targets are taken as they're listed. Each gets a block if one fits in a window of its own, anywhere
among the blocks that are already there. Those may slide or move to another of their windows, but
they keep their sequence. Of all the ways that it fits, the planner takes the one with the lowest
airmass summed over every minute of every block. A tie puts the new block later, and then takes the
earliest starts.

Every target gets its coarse request. After that, a span is only fetched again if a block is on it,
and the order is worked out afresh until every block is on checked positions. So when the budget
runs out, a block moves to checked minutes if it can.

A target that's left out has the first of these reasons that applies:
- "no room": it would fit by itself.
- "positions are missing": one of its spans couldn't be refined.
- "no window of 20 min", with its own length.

If the target has any unrefined span, "no room" or "no window" is only a guess, and is followed by
"(on unchecked positions)". A run without `--order` shows the real windows.

The exit code is 1 if a span has any reason but "the order doesn't need it". Otherwise it's 0, even
if targets are left out.

## Rates for a mount
`--rates` adds two columns to every table, with or without `--order`, and changes nothing else:

    python3 demo/server.py 8765 tmp/main demo/setup.json 2027-01-07 --order --rates --every 10

Its plan includes this block:

    09:52-10:12  Demo Fast  (20 min)
      UTC    RA          Dec        Arcsec/min  RA s/min  Dec arcsec/min  Airmass   Moon
      09:52  09:42:38.9  +33:13:53       150.0   +11.696          -30.70     1.00  152.4
      10:02  09:44:35.9  +33:08:46       150.0   +11.674          -31.35     1.00  152.2
      10:11  09:46:21.0  +33:04:04       150.0   +11.665          -31.63     1.00  151.9

- "RA s/min" is the change in right ascension, in seconds of time for each minute. East is positive.
  It's the change in the coordinate itself, so it isn't scaled for declination.
- "Dec arcsec/min" is the change in declination, in arcseconds for each minute. North is positive.

A row's rates take you from its position to the next row's in the same table, by the short way
around. A table's last row has the rates from the start of its own minute to the end of it.

## The server
The planner sends this to EPHEMERIS_URL, for `count` positions that are `step` seconds apart:

    GET /positions?target=NAME&latitude=31.96&longitude=-111.6&elevation=2096&start=2027-01-08T02:05:00Z&step=900&count=45

The reply has J2000 positions as seen from the site, in degrees and in order:

    {"positions": [{"time": "2027-01-08T02:05:00Z", "ra": 359.947, "dec": 30.0}, ...]}

404 means that the target is unknown, and 429 that the planner should wait. The planner speaks only
this protocol, so a public service such as JPL Horizons needs an adapter.

### Waiting
The planner waits up to an hour for the server's limit, or when the server asks it to. If the next
request would have to wait longer, it stops fetching, prints the plan so far and exits with 1. The
rest is reported as "the server is refusing more requests" if the server's own wait has over an hour
left, and otherwise as "the server's limit is used up". The request that wasn't sent costs nothing,
and standard error says when to try again, rounded up to the minute:

    the next request can be sent at 2027-01-08 20:01 UTC

The server asks for a wait by Retry-After on any reply, or by a 429 without it, which means one
window. That binds later runs too, even if the run that was told is killed while it waits. A wait is
forgotten 24 hours after it was asked for, so that a wrong one can't lock you out for good.

A Retry-After that's a date asks for the time from the reply's Date to it, or for no wait if it's no
later. So the server's clock needn't agree with yours. If the reply has no readable Date, the
planner goes by your clock.

The times of recent requests, and any wait that the server asked for, are kept in
~/.local/state/asteroid-planner (or under XDG_STATE_HOME or LOCALAPPDATA), so that both hold from
one run to the next. XDG_STATE_HOME comes first, then LOCALAPPDATA and then HOME, and one that isn't
an absolute path is ignored. If that leaves none, the planner makes no request, and exits with 2.

### If the server fails to answer
If two requests in a row, each after its three tries, end as "the server failed to answer", the
planner stops fetching and prints the plan so far. What's left gets that same reason. A request that
ends in any other way starts the count again. So two neighboring targets that the server fails on
stop the run too, even if it would answer for the rest.

### If the server revises an orbit
If two replies of one run put a target more than your tolerance apart on the sky, for the same time,
the planner gives that target up. Its whole night is one unrefined span, with the reason "the server
changed its positions". It gets no window, block or further request, and the exit code is 1. The
other targets go on. Run the planner again to plan with the new orbit.

## What it can't do
- The order keeps its blocks in sequence, though another sequence might fit more. It may also miss a
  window that the coarse positions don't show.
- An order for 100 targets usually takes a second or two, but it's slower if the fetching stops
  while many short blocks are on unchecked spans. With 100 fast targets and no requests left, a
  polar night takes 5 to 10 s. If even two-minute spans fail the check, and every block is one
  minute, it takes minutes.
- A steady rate drifts off a curved path between rows. If a target moves over 12 hours of right
  ascension between two rows, its rate goes the short way, against its motion and with no warning. A
  smaller `--every` helps with both.
- The midpoint check can't see a wobble that's faster than its samples.
- A revised orbit is only noticed if a span is fetched again after the revision.
- Under a limit of over 4,096 requests, a request may be late by up to a 4,096th of the window,
  which is 11 minutes of 30 days. The server's limit still holds.
- Over HTTPS, a reply needs a length or chunks, or it may count as no answer.

## What's proved, and what's only tested
The proofs take the planner's own astronomy and its measures of distance as given, and they stop
short of the printed text.

These are proved:
- Every minute of a window or a block is checked, and keeps to your airmass, moon and horizon
  limits. Without `--order`, every such minute is in a window.
- A target's unrefined spans are exactly its unchecked minutes. A plan exits with 0 exactly when
  there are none, apart from those that an order doesn't need.
- Blocks are as long as you asked, and at least `slew_minutes` apart. A target is only left out if
  it can't fit, on checked minutes, into the sequence of those listed before it.
- Interpolation goes the short way through zero hours, and each row's rates lead to the next row's
  position, apart from rounding.
- A reply is only used if it has a position for each time that the planner wanted. Once two of the
  replies that are kept for a target disagree by over your tolerance, none of its minutes is
  checked.
- A run never makes more requests than your budget.
- A request is only sent when those that the run has counted leave room under the server's limit, so
  long as the system's timer never goes backward.
- No single wait for the server's limit, or at its asking, lasts over an hour and 2 s.

These are only tested:
- The astronomy is compared with textbook examples, three eclipses and a second theory of the moon,
  all written down from memory.
- Printed plans for generated setups are compared with where the targets really are. That covers
  the interpolation's accuracy, the margins, and whether anything is left unprinted.
- The order's lowest airmass, its ties, its requests and its reasons are compared with a slow model
  that tries every timetable on short nights.
- The server's limit and its waits are tested across reruns, runs at the same time, kills, late
  requests and disk failures.
- Other tests cover reading the setup, what's asked for, retries, that the fetching ends and when,
  each span's reason, that every reply is kept, and that `--rates` changes nothing else.

The ranges of the setup's values, the date and the server's positions are checked on every run.
