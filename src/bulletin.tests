import ./heat { Temperature }
import ./samples { named }

const pest = Pest {
  start: 0,
  scale: :fahrenheit,
  range: GrowthRange { base: 50, cutoff: 88 },
  stages: [Stage { name: "hatch", threshold: 100 }, Stage { name: "flight", threshold: 20.5 }],
}

fn report(site: Str, day: DayNumber, moths: u32, high: Temperature) -> Report {
  Report {
    site: named(site),
    day,
    moths,
    low: 40,
    high,
    sender: "ann@example.org",
    sent_at: Moment.epoch(),
  }
}

test "each site has its accumulation, its counts and its stages in order" {
  all_reports = [
    report("Hill", day: 0, moths: 9, high: 70),
    report("Hill", day: 1, moths: 9, high: 75),
    report("Hill", day: 3, moths: 2, high: 60),
    report("Creek", day: 0, moths: 0, high: 45),
    report("Marsh", day: -1, moths: 5, high: 80),
  ]

  expect write(all_reports, pest) == """
    Degree-days from 1970-01-01, base 50.0°F, cutoff 88.0°F

    Creek
      Degree-days    0.00 through 1970-01-01, lately 0.00 a day
      Days           1 reported, 0 missing
      Moths          none caught
      flight (20.5)  no date, too cold lately to project
      hatch (100)    no date, too cold lately to project

    Hill
      Degree-days    27.50 through 1970-01-04, lately 9.17 a day
      Days           3 reported, 1 missing, so the degree-days may be low
      Moths          20 in all, 2 on the last day, peak of 9 on 1970-01-01
      flight (20.5)  reached by 1970-01-04
      hatch (100)    projected for 1970-01-12

    Marsh
      No reports since the start date

    """
}

test "an empty mailbox is said to be empty" { expect write([], pest).ends_with("\nNo reports\n") }

test "a site's name can't control the terminal" {
  expect write([report("\u{1b}[2JHill", 0, 1, 70)], pest).contains("\n\u{fffd}[2JHill\n")
}
