// Adds up one site's degree-days from the start date.
import time { DayNumber }
import ./heat { DegreeDays, GrowthRange }
import ./reports { Report, is_one_a_day }

// `total` is the accumulation at the end of the day.
pub data Day { report: Report, gained: DegreeDays, total: DegreeDays }

// The days that were reported. A day with no report adds nothing.
pub type Season { pub readonly start: DayNumber, pub readonly days: List<Day> }
  claim every day in @days { day.report.day >= @start and 0 <= day.gained <= day.total }

  // The days are in order, and the accumulation never goes down.
  claim every i in 0..@days.size {
    every j in 0..i {
      @days[j].report.day < @days[i].report.day and @days[j].total <= @days[i].total
    }
  }

  // The season's accumulation is all that its days gained, and nothing else.
  claim if @days.last() is some(last) { last.total.units == @days.sum(day => day.gained.units) }

pub fn Season.new(reports: [Report], start: DayNumber, range: GrowthRange) -> Season {
  proved require is_one_a_day(reports)

  claim result.start == start
  claim result.days.map(day => day.report) == reports.filter(report => report.day >= start)
  claim every day in result.days {
    day.gained == range.degree_days(day.report.low, day.report.high)
  }

  claim every i, day in result.days {
    day.total == day.gained + if i == 0 { 0 } else { result.days[i - 1].total }
  }

  var days = List<Day>(), total: DegreeDays = 0
  for report in reports {
    if report.day < start { continue }
    gained = range.degree_days(report.low, report.high)
    total += gained
    days.push(Day { report, gained, total })
  }

  Season { start, days }
}

// How many days have no report, from the start to the last reported day.
pub fn Season.missing_days(self) -> Int {
  last = @days.last() else return 0
  last.report.day - @start + 1 - @days.size
}
