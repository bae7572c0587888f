import ./helpers { date, moment }

const sunset_altitude = -0.833

test "London's longest night runs from the almanac's sunset to its sunrise" {
  london = Site { latitude: 51.507, longitude: -0.128 }
  night = Night.find(london, date("2026-12-21"), sunset_altitude) else panic("the sun sets")
  expect (night.start - moment("2026-12-21T15:53:00Z")).abs() <= 1m
  expect (night.end() - moment("2026-12-22T08:04:00Z")).abs() <= 1m
}

test "the date is that of the evening at the site, on either side of the date line" {
  (longitude, midnight) = each((179.0, "2027-01-07T12:00:00Z"), (-179.0, "2027-01-08T12:00:00Z"))
  night = Night.find(Site { latitude: 0.0, longitude }, date("2027-01-07"), -18.0)
    else panic("it gets dark at the equator")
  expect night.start < moment(midnight) < night.end()
}

test "a pole is dark all day in winter, and never in summer" {
  pole = Site { latitude: -90.0, longitude: 0.0 }
  expect Night.find(pole, date("2027-06-21"), -18.0)?.minutes.size == minutes_per_day
  expect Night.find(pole, date("2027-12-21"), -18.0) is none
}

test "of two stretches of darkness in one day, the night is the longer" {
  // The sun is highest at 12:14 in February and at 11:44 in November, so it can be dark on both
  // sides of that within a day that begins at 12:00.
  site = Site { latitude: 80.0, longitude: 0.0 }
  (evening, edge) =
    each(("2027-02-11", "2027-02-11T12:05:00Z"), ("2027-11-03", "2027-11-04T11:55:00Z"))
  limit = altitude(sun_moon.sun(site, moment(edge)))
  night = Night.find(site, date(evening), limit) else panic("it gets dark")
  expect 20 * 60 < night.minutes.size < minutes_per_day
}

test "the sun is down for all of the night" (site: Site, day: u8) {
  evening = date("2027-01-01").plus_days(Int(day)) else panic("that's in 2027")
  night = Night.find(site, evening, -12.0) else return
  for minute in 0..=night.minutes.size {
    expect altitude(sun_moon.sun(site, night.time_of(minute))) <= -12.0
  }
}
