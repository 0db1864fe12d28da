// Adds up one site's degree-days from the start date.
import time { DayNumber }
import ./estimate { Basis, County, Estimate, Reading, is_possible, lies_among, reading }
import ./heat { DegreeDays, GrowthRange }
import ./reports { Report, is_one_a_day }

pub type Source = reported(Report) | estimated(Basis)

// `total` is the accumulation at the end of the day.
pub data Day { number: DayNumber, source: Source, gained: DegreeDays, total: DegreeDays }

pub fn Day.is_reported(self) -> Bool { @source is :reported(_) }

pub fn Day.report(self) -> read Report? {
  if @source is :reported(report) { report } else { none }
}

// The days that were reported or estimated. Any other day adds nothing.
pub type Season { pub readonly start: DayNumber, pub readonly days: List<Day> }
  claim every day in @days { day.number >= @start and 0 <= day.gained <= day.total }
  claim every day in @days {
    if day.source is :reported(report) { day.number == report.day }
  }

  // The days are in order, and the accumulation never goes down.
  claim every i in 0..@days.size {
    every j in 0..i {
      @days[j].number < @days[i].number and @days[j].total <= @days[i].total
    }
  }

  // The season's accumulation is all that its days gained, and nothing else.
  claim if @days.last() is some(last) { last.total.units == @days.sum(day => day.gained.units) }

  // Nothing is estimated after the last reported day.
  claim if @days.last() is some(last) { last.is_reported() }

pub spec fn reported_readings(days: [Day]) -> [Reading] {
  days.filter(day => day.is_reported()).map(day => Reading { day: day.number, gained: day.gained })
}

spec fn readings_since(reports: [Report], start: DayNumber, range: GrowthRange) -> [Reading] {
  reports.filter(report => report.day >= start).map(report => reading(report, range))
}

// An estimate lies between the site's reports on each side of it, or is the county's mean that day.
spec fn is_well_founded(day: Day, reports: [Report], range: GrowthRange, county: County?) -> Bool {
  match day.source {
    :reported(report) => day.gained == range.degree_days(report.low, report.high)
    :estimated(:this_site) => any at in 1..reports.size {
      reports[at - 1].day < day.number < reports[at].day
        and lies_among(day.gained, [reading(reports[at - 1], range), reading(reports[at], range)])
    }
    :estimated(basis) => county is some(others)
      and others.means.has(Estimate { day: day.number, gained: day.gained, basis })
  }
}

// Nothing is estimated unless there's a `county`.
pub fn Season.new(
  reports: [Report],
  start: DayNumber,
  range: GrowthRange,
  county: County? = none,
) -> Season {
  proved require is_one_a_day(reports)
  proved require if county is some(others) { others.range == range }

  claim result.start == start
  claim result.days.filter(day => day.is_reported()).map(day => day.source)
    == reports.filter(report => report.day >= start).map(report => Source.reported(report))
  claim reported_readings(result.days) == readings_since(reports, start, range)
  claim if county is none { result.days.all(day => day.is_reported()) }
  claim every day in result.days {
    is_possible(day.gained, range) and is_well_founded(day, reports, range, county)
  }

  claim every i, day in result.days {
    day.total == day.gained + if i == 0 { 0 } else { result.days[i - 1].total }
  }

  var days = List<Day>(), total: DegreeDays = 0
  for at, report in reports {
    invariant every day in days { at > 0 and start <= day.number <= reports[at - 1].day }
    invariant every i in 0..days.size {
      every j in 0..i { days[j].number < days[i].number }
    }

    invariant reported_readings(days) == readings_since(reports[..at], start, range)

    if report.day < start { continue }
    spec readings = reported_readings(days)
    if county is some(others) {
      estimates = others.fill_gap(reports.get(at - 1), report, start)
      for done, one in estimates {
        invariant reported_readings(days) == readings
        invariant every i in 0..days.size {
          every j in 0..i { days[j].number < days[i].number }
        }

        invariant every day in days {
          day.number < if done < estimates.size { estimates[done].day } else { report.day }
        }

        total += one.gained
        days.push(Day { number: one.day, source: :estimated(one.basis), gained: one.gained, total })
      }
    }

    gained = range.degree_days(report.low, report.high)
    total += gained
    days.push(Day { number: report.day, source: :reported(report), gained, total })
  }

  Season { start, days }
}

// How many days have no report and no estimate, from the start to the last reported day.
pub fn Season.missing_days(self) -> Int {
  last = @days.last() else return 0
  last.number - @start + 1 - @days.size
}
