// Predicts when a site's accumulation reaches a life stage's threshold.
import time { DayNumber }
import ./estimate { County, Reading }
import ./heat { DegreeDays, GrowthRange }
import ./reports { Report, is_one_a_day }
import ./season { Day, Season, reported_readings }

const pace_window_days = 7

// The limit is far above any insect's needs, and keeps a projection from overflowing.
pub type Threshold = DegreeDays where 0 < it <= 1_000_000

// How many days early a projected date is given, for safety.
pub type Margin = Int where 0 <= it <= 30

pub type PaceDays = Int where 1 <= it <= pace_window_days

// The degree-days that were gained over a number of reported days.
pub data Pace { gained: DegreeDays, days: PaceDays }

// Where a site stands at the end of its last reported day. `estimated` is the part of `total` that
// wasn't reported.
pub data Standing { day: DayNumber, total: DegreeDays, estimated: DegreeDays, pace: Pace }
  where 0 <= estimated <= total

// The reported days of the week that ends on `last`. The 7 is README.md's, and is written out so
// that the claims notice a change to `pace_window_days`.
spec fn last_week(season: Season, last: DayNumber) -> [Day] {
  season.days.filter(day => day.is_reported() and last - day.number < 7)
}

proof fn sum_by_source(days: [Day]) {
  claim days.sum(day => day.gained.units)
    == days.filter(day => day.is_reported()).sum(day => day.gained.units)
      + days.filter(day => not day.is_reported()).sum(day => day.gained.units)
}

// The pace covers the reports of the week that ends on the last reported day. A day with no report
// is left out, even if it was estimated, since it says nothing more about the weather.
pub fn standing(season: Season) -> Standing? {
  claim never panics
  claim (result is none) == season.days.is_empty()
  claim if result is some(now) {
    season.days.last() is some(last) and now.day == last.number and now.total == last.total
  }

  claim if result is some(now) {
    now.total.units - now.estimated.units
      == season.days.filter(day => day.is_reported()).sum(day => day.gained.units)
  }

  claim if result is some(now) {
    week = last_week(season, now.day)
    now.pace.days == week.size and now.pace.gained.units == week.sum(day => day.gained.units)
  }

  last = try season.days.last()
  recent =
    season.days.filter(day => day.is_reported() and day.number > last.number - pace_window_days)
  proof pigeonhole_in_range(recent, day => last.number - day.number, 0, pace_window_days)
  pace = Pace { gained: recent.sum(day => day.gained), days: recent.size }
  proof sum_by_source(season.days)
  unreported = season.days.filter(day => not day.is_reported())
  prove every day in unreported { day.gained >= 0 }
  prove season.days.filter(day => day.is_reported()).sum(day => day.gained.units) >= 0
  prove unreported.sum(day => day.gained.units) <= last.total.units
  estimated = unreported.sum(day => day.gained)
  Standing { day: last.number, total: last.total, estimated, pace }
}

// The first two hold the last reported day, however long ago the threshold was crossed. A stage is
// only `probably_reached` if it takes the estimates to get there.
pub type Outlook =
  | reached(DayNumber)
  | probably_reached(DayNumber)
  | projected(DayNumber)
  | not_in_sight

// Whether the accumulation would be at the threshold by the end of `day`, if the pace kept up.
spec fn gets_there_by(now: Standing, threshold: Threshold, day: Int) -> Bool {
  (day - now.day) * now.pace.gained.units >= (threshold.units - now.total.units) * now.pace.days
}

// The margin stops at the last reported day, since no date may be earlier than that.
pub fn Standing.outlook(self, threshold: Threshold, margin: Margin = 0) -> Outlook {
  claim never panics
  claim (result is :reached(_)) == (@total - @estimated >= threshold)
  claim (result is :probably_reached(_)) == (@total - @estimated < threshold <= @total)
  claim if result is :reached(day) | :probably_reached(day) { day == @day }

  // A projected day is the first, from the last reported day on, that's within the margin of the
  // pace getting there. With no margin, it's the day on which the pace does.
  claim if result is :projected(day) {
    day >= @day
      and day + margin > @day
      and gets_there_by(self, threshold, day + margin)
      and (day == @day or not gets_there_by(self, threshold, day + margin - 1))
  }

  // A date is only held back if there's none on the calendar.
  claim if result is :not_in_sight {
    every day: DayNumber { day < @day or not gets_there_by(self, threshold, day) }
  }

  if @total - @estimated >= threshold { return :reached(@day) }
  if @total >= threshold { return :probably_reached(@day) }
  if @pace.gained <= 0 { return :not_in_sight }
  days_left = ((threshold - @total).units * @pace.days).ceil_div(@pace.gained.units)
  day = DayNumber.of(@day + days_left) else return :not_in_sight
  :projected(max(day - margin, @day))
}

// A stage is called reached exactly when the reported days have added up to it, whatever was
// estimated.
pub proof fn reached_only_by_reported_heat(season: Season, threshold: Threshold, margin: Margin) {
  claim if standing(season) is some(now) {
    (now.outlook(threshold, margin) is :reached(_))
      == (season.days.filter(day => day.is_reported()).sum(day => day.gained.units)
        >= threshold.units)
  }
}

// A projection never counts on better weather than the site has just had. If no day of its last
// week gained more than `best`, then gaining `best` every day gets there by the projected date.
// So a week that gained nothing projects nothing. This is before any margin is taken off.
pub proof fn never_counts_on_more_heat(season: Season, threshold: Threshold, best: DegreeDays) {
  claim if standing(season) is some(now)
      and now.outlook(threshold) is :projected(date)
      and last_week(season, now.day).all(day => day.gained <= best) {
    now.total.units + (date - now.day) * best.units >= threshold.units
  }

  if standing(season) is some(now) and now.outlook(threshold) is :projected(date) {
    week = last_week(season, now.day)
    if week.all(day => day.gained <= best) {
      sum_bounds(week, day => day.gained.units, 0, best.units)
      prove (date - now.day) * now.pace.gained.units
        <= (date - now.day) * best.units * now.pace.days
    }
  }
}

spec fn date_of(outlook: Outlook) -> DayNumber? {
  match outlook {
    :reached(day) | :probably_reached(day) | :projected(day) => day
    :not_in_sight => none
  }
}

// No predicted date is earlier than a day that was reported, whatever the margin.
pub proof fn never_predicts_the_past(season: Season, threshold: Threshold, margin: Margin) {
  claim if standing(season) is some(now) and date_of(now.outlook(threshold, margin)) is some(date) {
    every day in season.days { day.number <= date }
  }
}

// A stage that needs more heat is never predicted ahead of one that needs less.
pub proof fn stages_stay_in_order(
  now: Standing,
  early: Threshold,
  late: Threshold,
  margin: Margin,
) {
  require early <= late

  claim if date_of(now.outlook(late, margin)) is some(late_date) {
    date_of(now.outlook(early, margin)) is some(early_date) and early_date <= late_date
  }
}

proof fn week_of_readings(days: [Day], last: DayNumber) {
  spec week = days.filter(day => day.is_reported() and last - day.number < 7)
  spec readings = reported_readings(days).filter(one => last - one.day < 7)
  claim week.size == readings.size
  claim week.sum(day => day.gained.units) == readings.sum(one => one.gained.units)

  if days.last() is some(day) {
    earlier = days[..days.size - 1]
    week_of_readings(earlier, last)
    prove days == earlier + [day]
    prove reported_readings(days) == reported_readings(earlier) + reported_readings([day])
  }
}

// But for its estimates, where a site stands depends only on the days that it reported.
proof fn stands_on_readings(season: Season) {
  spec readings = reported_readings(season.days)
  claim (standing(season) is none) == readings.is_empty()
  claim if standing(season) is some(now) {
    week = readings.filter(one => now.day - one.day < 7)
    readings.last() is some(last)
      and now.day == last.day
      and now.total.units - now.estimated.units == readings.sum(one => one.gained.units)
      and now.pace.days == week.size
      and now.pace.gained.units == week.sum(one => one.gained.units)
  }

  if season.days.last() is some(last) {
    week_of_readings(season.days, last.number)
    earlier = season.days[..season.days.size - 1]
    prove season.days == earlier + [last]
    prove readings
      == reported_readings(earlier) + [Reading { day: last.number, gained: last.gained }]
  }
}

// If `before` has a date, then so has `after`, and it's no later.
spec fn is_no_later(after: Outlook, before: Outlook) -> Bool {
  if date_of(before) is some(date) { date_of(after) is some(sooner) and sooner <= date }
}

// A margin never puts off a date, gives a stage one or takes one away. It only touches a stage
// that's projected, which then stays projected.
pub proof fn margin_never_delays(now: Standing, threshold: Threshold, margin: Margin) {
  spec plain = now.outlook(threshold)
  spec early = now.outlook(threshold, margin)
  claim is_no_later(early, plain)
  claim if plain is :projected(_) { early is :projected(_) } else { early == plain }
}

// The whole margin comes off, unless that would go back past the last reported day.
pub proof fn margin_comes_off_in_full(now: Standing, threshold: Threshold, margin: Margin) {
  claim if now.outlook(threshold) is :projected(date) {
    now.outlook(threshold, margin) is :projected(shown)
      and shown == if date - margin >= now.day { date - margin } else { now.day }
  }
}

// The site has the same last day and pace, and only the estimates are added to its accumulation.
// A stage that had a date still has one, which is no later.
spec fn only_adds_heat(
  plain: Season,
  filled: Season,
  threshold: Threshold,
  margin: Margin,
) -> Bool {
  before = standing(plain) else return standing(filled) is none
  standing(filled) is some(after)
    and after.day == before.day
    and after.pace == before.pace
    and after.total >= before.total
    and after.total.units - after.estimated.units == before.total.units
    and is_no_later(after.outlook(threshold, margin), before.outlook(threshold, margin))
}

proof fn same_readings(plain: Season, filled: Season, threshold: Threshold, margin: Margin) {
  require reported_readings(plain.days) == reported_readings(filled.days)
  require plain.days.all(day => day.is_reported())

  claim only_adds_heat(plain, filled, threshold, margin)

  stands_on_readings(plain)
  stands_on_readings(filled)
}

// Estimating never lowers a site's accumulation, and never puts off a date or takes one away.
pub proof fn estimating_never_delays(
  reports: [Report],
  start: DayNumber,
  county: County,
  threshold: Threshold,
  margin: Margin,
) {
  require is_one_a_day(reports)

  spec plain = Season(reports, start, county.range)
  spec filled = Season(reports, start, county.range, county)
  claim only_adds_heat(plain, filled, threshold, margin) by {
    same_readings(plain, filled, threshold, margin)
  }
}
