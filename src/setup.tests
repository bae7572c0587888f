import ./helpers { Thousandths }

const smallest = `
  {
    "site": {"latitude": 31.96, "longitude": -111.6},
    "limits": {"max_airmass": 2, "min_moon_separation": 30},
    "targets": ["433 Eros"],
    "server": {"max_requests": 5, "window_seconds": 60, "budget": 20}
  }
  `

test "what's left out has README.md's defaults" {
  setup = Setup.parse(smallest)
  expect setup.step_minutes == 60 and setup.tolerance_arcsec == 10.0 and setup.site.elevation == 0.0
  expect setup.limits.max_sun_altitude == -18.0 and setup.limits.horizon.is_empty()
  expect setup.server.rate_limit() == RateLimit { max_requests: 5, window: 1m }
  expect setup.block_minutes == 20 and setup.slew_minutes == 2
}

test "a plain name gets block_minutes, and an object its own length" {
  entries = `"A", {"name": "2027 AB", "minutes": 45}], "block_minutes": 7`
  setup = Setup.parse(smallest.replace(`"433 Eros"]`, entries))
  expect setup.targets.map(entry => entry.name()) == ["A", "2027 AB"]
  expect setup.block_lengths() == [7, 45]
}

test "a mistake is refused, with where it is" {
  (good, bad, place) = each(
    ("31.96", "91", "site.latitude"),
    ("-111.6", "248.4", "site.longitude"),
    (`airmass": 2`, `airmass": 0.9`, "limits.max_airmass"),
    (`airmass": 2`, `airmass": "NaN"`, "limits.max_airmass"),
    ("30}", `30, "horizons": []}`, "horizons"),
    (`"433 Eros"`, "", "targets"),
    (`"433 Eros"`, `"a", "a"`, "targets"),
    ("433 Eros", " ", "targets[0]"),
    ("433 Eros", `a\nb`, "targets[0]"),
    (": 5", ": 0", "server.max_requests"),
    (": 60", ": 0", "server.window_seconds"),
    (": 20", ": -1", "server.budget"),
    ("20}", `20}, "step_minutes": 0`, "step_minutes"),
    ("20}", `20}, "tolerance_arcsec": 0`, "tolerance_arcsec"),
    (`"433 Eros"`, "433", "targets[0]"),
    (`"433 Eros"`, `{"name": "a"}`, "targets[0].minutes"),
    (`"433 Eros"`, `{"minutes": 5}`, "targets[0].name"),
    (`"433 Eros"`, `{"name": " ", "minutes": 5}`, "targets[0].name"),
    (`"433 Eros"`, `{"name": "a", "minutes": 0}`, "targets[0].minutes"),
    (`"433 Eros"`, `{"name": "a", "minutes": 1441}`, "targets[0].minutes"),
    (`"433 Eros"`, `{"name": "a", "minutes": 1.5}`, "targets[0].minutes"),
    (`"433 Eros"`, `{"name": "a", "minutes": 5, "rank": 1}`, "targets[0].rank"),
    (`"433 Eros"`, `{"name": "a", "minutes": 5}, "a"`, "no repeats"),
    (`"433 Eros"`, `{"name": "a", "minutes": 5}, {"name": "a", "minutes": 6}`, "no repeats"),
    ("20}", `20}, "block_minutes": 0`, "block_minutes"),
    ("20}", `20}, "block_minutes": 1441`, "block_minutes"),
    ("20}", `20}, "slew_minutes": -1`, "slew_minutes"),
    ("20}", `20}, "slew_minutes": 1441`, "slew_minutes"),
  )

  // The command reports a failure as a LogLine, which may say less than the failure's own text.
  message: LogLine = "{Setup.parse(smallest.replace(good, bad)).targets.size}" catch e { "{e}" }
  expect message.unquoted().contains(place)
}

// With so few, two azimuths often name one direction, in the same way or in two ways.
const azimuths = [-0.0, 0.0, 1e-300, 0.5, 90.0, 90.000001, 359.999999, 360.0]

test "an obstacle is accepted exactly when its two edges differ, or it goes all the way around" (
  drawn: Thousandths,
) {
  edges = azimuths[..] + [F64(drawn) * 0.36]
  for from in edges {
    for to in edges {
      wall = "\{\"from_azimuth\": {from}, \"to_azimuth\": {to}, \"altitude\": 60\}"
      source = smallest.replace("30}", "30, \"horizon\": [{wall}]\}")
      if from % 360.0 != to % 360.0 or to - from == 360.0 {
        expect Setup.parse(source).limits.horizon.size == 1
      } else {
        expect Setup.parse(source) fails Mistake { .. }
      }
    }
  }
}
