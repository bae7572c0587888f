{
  "site": {"latitude": 31.96, "longitude": -111.6, "elevation": 2096},
  "limits": {
    "max_airmass": 2.0,
    "min_moon_separation": 30,
    "horizon": [{"from_azimuth": 270, "to_azimuth": 300, "altitude": 40}]
  },
  "targets": ["Demo Slow", "Demo Fast", "Demo South"],
  "server": {"max_requests": 5, "window_seconds": 2, "budget": 8}
}
