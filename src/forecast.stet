// Predicts when a site's accumulation reaches a life stage's threshold.
import time { DayNumber }
import ./heat { DegreeDays }
import ./season { Day, Season }

const pace_window_days = 7

// The limit is far above any insect's needs, and keeps a projection from overflowing.
pub type Threshold = DegreeDays where 0 < it <= 1_000_000

// The degree-days that were gained over a number of reported days.
pub data Pace { gained: DegreeDays, days: Size }

// Where a site stands at the end of its last reported day.
pub data Standing { day: DayNumber, total: DegreeDays, pace: Pace }

// The pace covers the reports of the week that ends on the last reported day. A day with no report
// is left out, since it says nothing about the weather.
pub fn standing(season: Season) -> Standing? {
  claim (result is none) == season.days.is_empty()
  claim if result is some(now) {
    season.days.last() is some(last) and now.day == last.report.day and now.total == last.total
  }

  claim if result is some(now) { now.pace.days >= 1 }

  last = try season.days.last()
  recent = season.days.filter(day => day.report.day > last.report.day - pace_window_days)
  pace = Pace { gained: recent.sum(day => day.gained), days: recent.size }
  Standing { day: last.report.day, total: last.total, pace }
}

// `reached` holds the last reported day, however long ago the threshold was crossed.
pub type Outlook = reached(DayNumber) | projected(DayNumber) | not_in_sight

// Whether the accumulation would be at the threshold by the end of `day`, if the pace kept up.
spec fn gets_there_by(now: Standing, threshold: Threshold, day: Int) -> Bool {
  (day - now.day) * now.pace.gained.units >= (threshold.units - now.total.units) * now.pace.days
}

pub fn Standing.outlook(self, threshold: Threshold) -> Outlook {
  require @pace.days >= 1

  claim (result is :reached(_)) == (@total >= threshold)
  claim if result is :reached(day) { day == @day }

  // A projected day is the first on which the pace gets there.
  claim if result is :projected(day) {
    day > @day
      and gets_there_by(self, threshold, day)
      and not gets_there_by(self, threshold, day - 1)
  }

  // A date is only held back if there's none on the calendar.
  claim if result is :not_in_sight {
    every day: DayNumber { day < @day or not gets_there_by(self, threshold, day) }
  }

  if @total >= threshold { return :reached(@day) }
  if @pace.gained <= 0 { return :not_in_sight }
  days_left = ((threshold - @total).units * @pace.days).ceil_div(@pace.gained.units)
  day = DayNumber.of(@day + days_left) else return :not_in_sight
  :projected(day)
}

// No predicted date is earlier than a day that was reported.
pub proof fn never_predicts_the_past(season: Season, threshold: Threshold) {
  claim if standing(season) is some(now)
      and now.outlook(threshold) is :reached(date) | :projected(date) {
    every day in season.days { day.report.day <= date }
  }
}

// A stage that needs more heat is never predicted ahead of one that needs less.
pub proof fn stages_stay_in_order(now: Standing, early: Threshold, late: Threshold) {
  require now.pace.days >= 1, now.total >= 0, early <= late

  claim if now.outlook(late) is :reached(late_date) | :projected(late_date) {
    now.outlook(early) is :reached(early_date) | :projected(early_date) and early_date <= late_date
  }
}
