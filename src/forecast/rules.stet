// The rules of the forecast that README.md calls proved, beyond the claims of `standing` and
// `Standing.outlook` themselves. Each `pub proof fn` is a rule, and each `spec fn` is a term in
// one.
part of forecast

// ---- Dates

spec fn date_of(outlook: Outlook) -> DayNumber? {
  match outlook {
    :reached(day) | :probably_reached(day) | :projected(day) => day
    :not_in_sight => none
  }
}

// If `before` has a date, then so has `after`, and it's no later.
spec fn is_no_later(after: Outlook, before: Outlook) -> Bool {
  if date_of(before) is some(date) { date_of(after) is some(sooner) and sooner <= date }
}

// A stage is called reached exactly when the reported days have added up to it, whatever was
// estimated.
pub proof fn reached_only_by_reported_heat(season: Season, threshold: Threshold, margin: Margin) {
  claim if standing(season) is some(now) {
    (now.outlook(threshold, margin) is :reached(_))
      == (season.days.filter(day => day.is_reported()).sum(day => day.gained.units)
        >= threshold.units)
  }
}

// A projection never counts on better weather than the site has just had. If no day of its last
// week gained more than `best`, then gaining `best` every day gets there by the projected date.
// So a week that gained nothing projects nothing. This is before any margin is taken off.
pub proof fn never_counts_on_more_heat(season: Season, threshold: Threshold, best: DegreeDays) {
  claim if standing(season) is some(now)
      and now.outlook(threshold) is :projected(date)
      and last_week(season, now.day).all(day => day.gained <= best) {
    now.total.units + (date - now.day) * best.units >= threshold.units
  }

  if standing(season) is some(now) and now.outlook(threshold) is :projected(date) {
    week = last_week(season, now.day)
    if week.all(day => day.gained <= best) {
      sum_bounds(week, day => day.gained.units, 0, best.units)
      prove (date - now.day) * now.pace.gained.units
        <= (date - now.day) * best.units * now.pace.days
    }
  }
}

// No predicted date is earlier than a day that was reported, whatever the margin.
pub proof fn never_predicts_the_past(season: Season, threshold: Threshold, margin: Margin) {
  claim if standing(season) is some(now) and date_of(now.outlook(threshold, margin)) is some(date) {
    every day in season.days { day.number <= date }
  }
}

// A stage that needs more heat is never predicted ahead of one that needs less.
pub proof fn stages_stay_in_order(
  now: Standing,
  early: Threshold,
  late: Threshold,
  margin: Margin,
) {
  require early <= late

  claim if date_of(now.outlook(late, margin)) is some(late_date) {
    date_of(now.outlook(early, margin)) is some(early_date) and early_date <= late_date
  }
}

// ---- The margin

// A margin never puts off a date, gives a stage one or takes one away. It only touches a stage
// that's projected, which then stays projected.
pub proof fn margin_never_delays(now: Standing, threshold: Threshold, margin: Margin) {
  spec plain = now.outlook(threshold)
  spec early = now.outlook(threshold, margin)
  claim is_no_later(early, plain)
  claim if plain is :projected(_) { early is :projected(_) } else { early == plain }
}

// The whole margin comes off, unless that would go back past the last reported day.
pub proof fn margin_comes_off_in_full(now: Standing, threshold: Threshold, margin: Margin) {
  claim if now.outlook(threshold) is :projected(date) {
    now.outlook(threshold, margin) is :projected(shown)
      and shown == if date - margin >= now.day { date - margin } else { now.day }
  }
}

// ---- Estimates

// The site has the same last day and pace, and only the estimates are added to its accumulation.
// A stage that had a date still has one, which is no later.
spec fn only_adds_heat(
  plain: Season,
  filled: Season,
  threshold: Threshold,
  margin: Margin,
) -> Bool {
  before = standing(plain) else return standing(filled) is none
  standing(filled) is some(after)
    and after.day == before.day
    and after.pace == before.pace
    and after.total >= before.total
    and after.total.units - after.estimated.units == before.total.units
    and is_no_later(after.outlook(threshold, margin), before.outlook(threshold, margin))
}

// Estimating never lowers a site's accumulation, and never puts off a date or takes one away.
pub proof fn estimating_never_delays(
  reports: [Report],
  start: DayNumber,
  county: County,
  threshold: Threshold,
  margin: Margin,
) {
  require is_one_a_day(reports)

  spec plain = Season(reports, start, county.range)
  spec filled = Season(reports, start, county.range, county)
  claim only_adds_heat(plain, filled, threshold, margin) by {
    same_readings(plain, filled, threshold, margin)
  }
}
