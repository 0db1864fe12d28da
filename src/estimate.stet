// Estimates the degree-days of the days that a site didn't report.
import time { DayNumber }
import ./heat { DegreeDays, GrowthRange, hundredths }
import ./reports { Report, Site }

const longest_short_gap = 3

pub type Basis = this_site | other_sites(count: Size)

pub data Estimate { day: DayNumber, gained: DegreeDays, basis: Basis }

// What one report says about the weather.
pub data Reading { day: DayNumber, gained: DegreeDays }

pub fn reading(report: Report, range: GrowthRange) -> Reading {
  claim result.day == report.day, result.gained == range.degree_days(report.low, report.high)

  Reading { day: report.day, gained: range.degree_days(report.low, report.high) }
}

// It's no less than the least of the readings, and no more than the most.
pub spec fn lies_among(gained: DegreeDays, readings: [Reading]) -> Bool {
  readings.any(one => one.gained <= gained) and readings.any(one => one.gained >= gained)
}

spec fn is_mean_rounded_down(gained: DegreeDays, readings: [Reading]) -> Bool {
  0 <= readings.sum(one => one.gained.units) - gained.units * readings.size < readings.size
}

fn mean(readings: [Reading]) -> DegreeDays {
  require not readings.is_empty()

  claim is_mean_rounded_down(result, readings), lies_among(result, readings)

  readings.sum(one => one.gained).div(readings.size, :floor)
}

pub spec fn is_possible(gained: DegreeDays, range: GrowthRange) -> Bool {
  0 <= gained.units <= hundredths(range.cutoff) - hundredths(range.base)
}

// The estimates are in order of their days, and each is an amount that a real day could gain.
pub spec fn are_plausible(estimates: [Estimate], range: GrowthRange) -> Bool {
  every i, one in estimates {
    is_possible(one.gained, range) and every j in 0..i { estimates[j].day < one.day }
  }
}

// `means` has the mean of all sites' reports for each day that has any. It's only used for a day
// that a site didn't report, so all of those reports are from other sites.
pub type County { pub readonly range: GrowthRange, pub readonly means: List<Estimate> }
  claim are_plausible(@means, @range)
  claim every one in @means { one.basis is :other_sites(_) }

fn readings_of(sites: [Site], range: GrowthRange) -> List<Reading> {
  claim result == sites.flat_map(site => site.reports).map(report => reading(report, range))
  claim every one in result { is_possible(one.gained, range) }

  sites.flat_map(site => site.reports.map(report => reading(report, range)))
}

pub fn County.new(sites: [Site], range: GrowthRange) -> County {
  claim result.range == range
  claim every one in readings_of(sites, range) { result.means.any(found => found.day == one.day) }
  claim every found in result.means {
    that_day = readings_of(sites, range).filter(one => one.day == found.day)
    found.basis is :other_sites(count)
      and count == that_day.size
      and is_mean_rounded_down(found.gained, that_day)
      and lies_among(found.gained, that_day)
  }

  readings = readings_of(sites, range)
  groups = readings.group_by(one => one.day)
  days = groups.keys().sorted()
  prove every i in 0..days.size {
    every j in 0..i { days[j] < days[i] }
  }

  prove every day in days {
    groups.has(day) and groups[day] == readings.filter(one => one.day == day)
  }

  prove every day in days {
    every one in groups[day] { is_possible(one.gained, range) }
  }

  prove every one in readings { days.has(one.day) }
  means = days.map(day => {
    Estimate { day, gained: mean(groups[day]), basis: :other_sites(groups[day].size) }
  })

  County { range, means }
}

// Estimates the days from `start` on that lie between two of a site's reports, which have no other
// between them. `earlier` is none if `later` is the site's first.
pub fn County.fill_gap(self, earlier: Report?, later: Report, start: DayNumber) -> List<Estimate> {
  claim are_plausible(result, @range)
  claim every one in result { is_in_gap(one.day, earlier, later, start) }

  // The 3 is README.md's, and is written out so that the claim notices a change to the constant.
  claim if earlier is some(before) and later.day - before.day - 1 <= 3 {
    sides = [reading(before, @range), reading(later, @range)]
    result.size == max(later.day - max(before.day + 1, start), 0) and every one in result {
      one.basis is :this_site
        and is_mean_rounded_down(one.gained, sides)
        and lies_among(one.gained, sides)
    }
  } else {
    (every one in result { @means.has(one) }) and every one in @means {
      if is_in_gap(one.day, earlier, later, start) { result.has(one) }
    }
  }

  first = if earlier is some(before) { max(before.day + 1, start) } else { start }
  if first >= later.day { return [] }
  if earlier is some(before) and later.day - before.day - 1 <= longest_short_gap {
    gained = mean([reading(before, @range), reading(later, @range)])
    return List.filled_by(later.day - first, at => {
      Estimate { day: first + at, gained, basis: :this_site }
    })
  }

  from = @means.partition_point(one => one.day < first)
  to = @means.partition_point(one => one.day < later.day)
  copy @means[from..to]
}

pub spec fn is_in_gap(day: Int, earlier: Report?, later: Report, start: DayNumber) -> Bool {
  start <= day < later.day and if earlier is some(before) { before.day < day }
}
