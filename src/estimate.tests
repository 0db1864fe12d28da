import ./heat { Temperature }

const range = GrowthRange { base: 50, cutoff: 88 }

// The day gains half of what `high` is above 50.
fn report(day: DayNumber, high: Temperature, site: Str = "Hill") -> Report {
  Report { site, day, moths: 0, low: 50, high, sender: "ann", sent_at: Moment.epoch() }
}

fn own(day: DayNumber, gained: DegreeDays) -> Estimate {
  Estimate { day, gained, basis: :this_site }
}

test "a short gap gets the mean of the reports on each side, rounded down" {
  expect fill_gap(range, report(0, 70), report(2, 80), start: 0) == [own(1, 12.5)]
  expect fill_gap(range, report(0, 70), report(3, 70.3), start: 0) == [own(1, 10.07), own(2, 10.07)]
}

test "a gap is short if it has at most three days, and a report on each side" {
  expect fill_gap(range, report(0, 70), report(1, 70), start: 0).is_empty()
  expect fill_gap(range, report(0, 70), report(4, 70), start: 0).map(one => one.day) == [1, 2, 3]
  expect fill_gap(range, report(0, 70), report(5, 70), start: 0).is_empty()
  expect fill_gap(range, none, report(1, 70), start: 0).is_empty()
}

test "a gap that begins before the start is counted from the earlier report" {
  expect fill_gap(range, report(-3, 70), report(1, 80), start: 0) == [own(0, 12.5)]
  expect fill_gap(range, report(-4, 70), report(1, 80), start: 0).is_empty()
  expect fill_gap(range, report(-3, 70), report(0, 80), start: 0).is_empty()
}
