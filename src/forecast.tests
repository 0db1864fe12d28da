import ./samples { Gain, season_of }

fn outlook_after(days: [(DayNumber, Gain)], threshold: Threshold, margin: Margin = 0) -> Outlook? {
  standing(season_of(days)).map(now => now.outlook(threshold, margin))
}

test "a site with no reports has no forecast" { expect outlook_after([], 100) is none }

test "a threshold that's been met exactly is reached" {
  expect outlook_after([(0, 10), (1, 10)], 20) == :reached(1)
  expect outlook_after([(0, 10), (1, 10)], 20.01) == :projected(2)
}

test "an old crossing is dated on the last reported day" {
  expect outlook_after([(0, 30), (1, 10), (9, 0)], 20) == :reached(9)
}

test "a projection rounds up to a whole day" {
  expect outlook_after([(0, 5), (1, 15)], 50) == :projected(4)
  expect outlook_after([(0, 5), (1, 15)], 51) == :projected(5)
}

test "the pace covers only the reported days of the last week" {
  expect standing(season_of([(3, 38), (4, 6), (10, 2)]))?.pace == Pace { gained: 8, days: 2 }
}

test "a cold week projects nothing" {
  expect outlook_after([(0, 30), (7, 0), (8, 0)], 31) == :not_in_sight
}

test "a projection stops at the calendar's end" {
  last_day = 2_932_896
  expect outlook_after([(last_day - 1, 1)], 2) == :projected(last_day)
  expect outlook_after([(last_day - 1, 1)], 1_000_000) == :not_in_sight
}

test "a stage that it takes the estimates to get to is only probably reached" {
  now = standing(season_of([(0, 10), (2, 20)], estimate: true)) else panic("it has reports")
  expect now == Standing { day: 2, total: 45, estimated: 15, pace: Pace { gained: 30, days: 2 } }
  expect now.outlook(30) == :reached(2)
  expect now.outlook(30.01) == :probably_reached(2)
  expect now.outlook(45) == :probably_reached(2)
  expect now.outlook(45.01) == :projected(3)
  expect now.outlook(60.01) == :projected(4)
}

test "a margin comes off a projected date, as far as the last reported day" {
  days: List<(DayNumber, Gain)> = [(0, 10), (1, 10)]
  expect outlook_after(days, 50, margin: 0) == :projected(4)
  expect outlook_after(days, 50, margin: 2) == :projected(2)
  expect outlook_after(days, 50, margin: 3) == :projected(1)
  expect outlook_after(days, 50, margin: each(4, 30)) == :projected(1)
}

test "a margin leaves alone a stage that's reached, probably reached or has no date" {
  now = standing(season_of([(0, 10), (2, 20)], estimate: true)) else panic("it has reports")
  expect now.outlook(30, margin: 30) == :reached(2)
  expect now.outlook(45, margin: 30) == :probably_reached(2)
  expect outlook_after([(0, 30), (7, 0)], 31, margin: 30) == :not_in_sight
}

test "a margin stays on the calendar, and brings back no date from beyond it" {
  last_day = 2_932_896
  expect outlook_after([(last_day - 1, 1)], 2, margin: 1) == :projected(last_day - 1)
  expect outlook_after([(last_day - 1, 1)], 3, margin: 1) == :not_in_sight

  first_day = -719_528
  now = Standing { day: first_day, total: 1, estimated: 0, pace: Pace { gained: 1, days: 1 } }
  expect now.outlook(2, margin: 30) == :projected(first_day)
}
