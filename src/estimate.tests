import ./heat { Temperature }
import ./samples { named }

const range = GrowthRange { base: 50, cutoff: 88 }
const alone = County([], range)

// The day gains half of what `high` is above 50.
fn report(day: DayNumber, high: Temperature, site: Str = "Hill") -> Report {
  Report { site: named(site), day, moths: 0, low: 50, high, sender: "ann", sent_at: Moment.epoch() }
}

fn own(day: DayNumber, gained: DegreeDays) -> Estimate {
  Estimate { day, gained, basis: :this_site }
}

test "a short gap gets the mean of the reports on each side, rounded down" {
  expect alone.fill_gap(report(0, 70), report(2, 80), start: 0) == [own(1, 12.5)]
  expect alone.fill_gap(report(0, 70), report(3, 70.3), start: 0) == [own(1, 10.07), own(2, 10.07)]
}

test "a gap is short if it has at most three days, and a report on each side" {
  expect alone.fill_gap(report(0, 70), report(1, 70), start: 0).is_empty()
  expect alone.fill_gap(report(0, 70), report(4, 70), start: 0).map(one => one.day) == [1, 2, 3]
  expect alone.fill_gap(report(0, 70), report(5, 70), start: 0).is_empty()
  expect alone.fill_gap(none, report(1, 70), start: 0).is_empty()
}

test "a gap that begins before the start is counted from the earlier report" {
  expect alone.fill_gap(report(-3, 70), report(1, 80), start: 0) == [own(0, 12.5)]
  expect alone.fill_gap(report(-4, 70), report(1, 80), start: 0).is_empty()
  expect alone.fill_gap(report(-3, 70), report(0, 80), start: 0).is_empty()
}

fn county_of(all_reports: [Report]) -> County { County(reports.by_site(all_reports), range) }

fn others(day: DayNumber, gained: DegreeDays, count: Size) -> Estimate {
  Estimate { day, gained, basis: :other_sites(count) }
}

test "any other day gets the mean of the sites that reported it, rounded down" {
  county = county_of([
    report(4, 60, "Ash"),
    report(1, 70, "Ash"),
    report(1, 70, "Creek"),
    report(1, 70.1, "Marsh"),
    report(2, 80, "Marsh"),
  ])

  expected = [others(1, 10.01, 3), others(2, 15, 1), others(4, 5, 1)]
  expect county.fill_gap(report(0, 50), report(5, 50), start: 0) == expected
  expect county.fill_gap(none, report(5, 50), start: 0) == expected
}

test "other sites fill only the gap, and only from the start" {
  county = county_of(List.filled_by(9, day => report(day, 70, "Ash")))
  expect county.fill_gap(report(1, 50), report(6, 50), start: 0).map(one => one.day) == [2, 3, 4, 5]
  expect county.fill_gap(report(1, 50), report(6, 50), start: 4).map(one => one.day) == [4, 5]
  expect county.fill_gap(none, report(2, 50), start: -719_528).map(one => one.day) == [0, 1]
}

test "a short gap comes before other sites" {
  county = county_of([report(1, 88, "Ash")])
  expect county.fill_gap(report(0, 60), report(2, 60), start: 0) == [own(1, 5)]
}

test "a report that was corrected isn't drawn on" {
  correction = Report { ..report(0, 60, "ash"), sent_at: Moment.epoch() + 1h }
  county = county_of([correction, report(0, 88, "Ash")])
  expect county.fill_gap(none, report(1, 50), start: 0) == [others(0, 5, 1)]
}
