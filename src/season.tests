import ./samples { season_of }

test "each day adds its degree-days to the total" {
  season = season_of([(10, 15), (11, 0), (12, 4)], start: 10)
  expect season.days.map(day => day.total) == [15, 15, 19]
  expect season.missing_days() == 0
}

test "days before the start are left out" {
  expect season_of([(9, 20), (10, 15)], start: 10).days.map(day => day.total) == [15]
  expect season_of([(9, 20)], start: 10).days.is_empty()
}

test "a day with no report adds nothing, and is counted as missing" {
  season = season_of([(12, 15), (16, 4)], start: 10)
  expect season.days.map(day => day.total) == [15, 19]
  expect season.missing_days() == 5
}

test "an estimated day counts in the running total, and isn't missing" {
  season = season_of([(10, 15), (13, 4), (18, 1)], start: 10, estimate: true)
  expect season.days.map(day => (day.number, day.total))
    == [(10, 15), (11, 24.5), (12, 34), (13, 38), (18, 39)]
  expect season.missing_days() == 4
}

test "a report from before the start can begin a short gap, but adds nothing itself" {
  season = season_of([(8, 20), (11, 10)], start: 10, estimate: true)
  expect season.days.map(day => (day.number, day.total)) == [(10, 15), (11, 25)]
  expect season_of([(6, 20), (8, 20)], start: 10, estimate: true).days.is_empty()
}
