// Predicts when a site's accumulation reaches a life stage's threshold. `standing` says where a
// site is now, and `Standing.outlook` what that means for a stage. The rules that follow from the
// two are in forecast/rules.stet, and the helpers of their proofs in forecast/lemmas.stet.
part forecast/rules, forecast/lemmas

import time { DayNumber }
import ./estimate { County, Reading }
import ./heat { DegreeDays, GrowthRange }
import ./reports { Report, is_one_a_day }
import ./season { Day, Season, reported_readings }

const pace_window_days = 7

// The limit is far above any insect's needs, and keeps a projection from overflowing.
pub type Threshold = DegreeDays where 0 < it <= 1_000_000

// How many days early a projected date is given, for safety.
pub type Margin = Int where 0 <= it <= 30

pub type PaceDays = Int where 1 <= it <= pace_window_days

// The degree-days that were gained over a number of reported days.
pub data Pace { gained: DegreeDays, days: PaceDays }

// Where a site stands at the end of its last reported day. `estimated` is the part of `total` that
// wasn't reported.
pub data Standing { day: DayNumber, total: DegreeDays, estimated: DegreeDays, pace: Pace }
  where 0 <= estimated <= total

// The reported days of the week that ends on `last`. The 7 is README.md's, and is written out so
// that the claims notice a change to `pace_window_days`.
spec fn last_week(season: Season, last: DayNumber) -> [Day] {
  season.days.filter(day => day.is_reported() and last - day.number < 7)
}

// The pace covers the reports of the week that ends on the last reported day. A day with no report
// is left out, even if it was estimated, since it says nothing more about the weather.
pub fn standing(season: Season) -> Standing? {
  claim never panics
  claim (result is none) == season.days.is_empty()
  claim if result is some(now) {
    season.days.last() is some(last) and now.day == last.number and now.total == last.total
  }

  claim if result is some(now) {
    now.total.units - now.estimated.units
      == season.days.filter(day => day.is_reported()).sum(day => day.gained.units)
  }

  claim if result is some(now) {
    week = last_week(season, now.day)
    now.pace.days == week.size and now.pace.gained.units == week.sum(day => day.gained.units)
  }

  last = try season.days.last()
  recent =
    season.days.filter(day => day.is_reported() and day.number > last.number - pace_window_days)
  proof pigeonhole_in_range(recent, day => last.number - day.number, 0, pace_window_days)
  pace = Pace { gained: recent.sum(day => day.gained), days: recent.size }
  proof estimates_are_part_of_the_total(season)
  estimated = season.days.filter(day => not day.is_reported()).sum(day => day.gained)
  Standing { day: last.number, total: last.total, estimated, pace }
}

// The first two hold the last reported day, however long ago the threshold was crossed. A stage is
// only `probably_reached` if it takes the estimates to get there.
pub type Outlook =
  | reached(DayNumber)
  | probably_reached(DayNumber)
  | projected(DayNumber)
  | not_in_sight

// Whether the accumulation would be at the threshold by the end of `day`, if the pace kept up.
spec fn gets_there_by(now: Standing, threshold: Threshold, day: Int) -> Bool {
  (day - now.day) * now.pace.gained.units >= (threshold.units - now.total.units) * now.pace.days
}

// The margin stops at the last reported day, since no date may be earlier than that.
pub fn Standing.outlook(self, threshold: Threshold, margin: Margin = 0) -> Outlook {
  claim never panics
  claim (result is :reached(_)) == (@total - @estimated >= threshold)
  claim (result is :probably_reached(_)) == (@total - @estimated < threshold <= @total)
  claim if result is :reached(day) | :probably_reached(day) { day == @day }

  // A projected day is the first, from the last reported day on, that's within the margin of the
  // pace getting there. With no margin, it's the day on which the pace does.
  claim if result is :projected(day) {
    day >= @day
      and day + margin > @day
      and gets_there_by(self, threshold, day + margin)
      and (day == @day or not gets_there_by(self, threshold, day + margin - 1))
  }

  // A date is only held back if there's none on the calendar.
  claim if result is :not_in_sight {
    every day: DayNumber { day < @day or not gets_there_by(self, threshold, day) }
  }

  if @total - @estimated >= threshold { return :reached(@day) }
  if @total >= threshold { return :probably_reached(@day) }
  if @pace.gained <= 0 { return :not_in_sight }
  days_left = ((threshold - @total).units * @pace.days).ceil_div(@pace.gained.units)
  day = DayNumber.of(@day + days_left) else return :not_in_sight
  :projected(max(day - margin, @day))
}
