// Adds up one site's degree-days from the start date.
import time { DayNumber }
import ./estimate { Basis, County }
import ./heat { DegreeDays, GrowthRange }
import ./reports { Report, is_one_a_day }

pub type Source = reported(Report) | estimated(Basis)

// `total` is the accumulation at the end of the day.
pub data Day { number: DayNumber, source: Source, gained: DegreeDays, total: DegreeDays }

pub fn Day.is_reported(self) -> Bool { @source is :reported(_) }

pub fn Day.report(self) -> read Report? {
  if @source is :reported(report) { report } else { none }
}

// The days that were reported or estimated. Any other day adds nothing.
pub type Season { pub readonly start: DayNumber, pub readonly days: List<Day> }
  claim every day in @days { day.number >= @start and 0 <= day.gained <= day.total }
  claim every day in @days {
    if day.source is :reported(report) { day.number == report.day }
  }

  // The days are in order, and the accumulation never goes down.
  claim every i in 0..@days.size {
    every j in 0..i {
      @days[j].number < @days[i].number and @days[j].total <= @days[i].total
    }
  }

  // The season's accumulation is all that its days gained, and nothing else.
  claim if @days.last() is some(last) { last.total.units == @days.sum(day => day.gained.units) }

  // Nothing is estimated after the last reported day.
  claim if @days.last() is some(last) { last.is_reported() }

// Nothing is estimated unless there's a `county`.
pub fn Season.new(
  reports: [Report],
  start: DayNumber,
  range: GrowthRange,
  county: County? = none,
) -> Season {
  proved require is_one_a_day(reports)

  claim result.start == start
  claim result.days.filter(day => day.is_reported()).map(day => day.source)
    == reports.filter(report => report.day >= start).map(report => Source.reported(report))
  claim if county is none { result.days.all(day => day.is_reported()) }
  claim every day in result.days {
    if day.source is :reported(report) { day.gained == range.degree_days(report.low, report.high) }
  }

  claim every i, day in result.days {
    day.total == day.gained + if i == 0 { 0 } else { result.days[i - 1].total }
  }

  var days = List<Day>(), total: DegreeDays = 0
  for at, report in reports {
    if report.day < start { continue }
    if county is some(others) {
      for one in others.fill_gap(reports.get(at - 1), report, start) {
        total += one.gained
        days.push(Day { number: one.day, source: :estimated(one.basis), gained: one.gained, total })
      }
    }

    gained = range.degree_days(report.low, report.high)
    total += gained
    days.push(Day { number: report.day, source: :reported(report), gained, total })
  }

  Season { start, days }
}

// How many days have no report and no estimate, from the start to the last reported day.
pub fn Season.missing_days(self) -> Int {
  last = @days.last() else return 0
  last.number - @start + 1 - @days.size
}
