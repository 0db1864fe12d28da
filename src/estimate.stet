// Estimates the degree-days of the days that a site didn't report.
import time { DayNumber }
import ./heat { DegreeDays, GrowthRange }
import ./reports { Report, Site }

const longest_short_gap = 3

pub type Basis = this_site | other_sites(count: Size)

pub data Estimate { day: DayNumber, gained: DegreeDays, basis: Basis }

fn mean(gains: [DegreeDays]) -> DegreeDays {
  require not gains.is_empty()

  gains.sum().div(gains.size, :down)
}

// What one report says about the weather.
data Reading { day: DayNumber, gained: DegreeDays }

fn reading(report: Report, range: GrowthRange) -> Reading {
  Reading { day: report.day, gained: range.degree_days(report.low, report.high) }
}

// `means` has the mean of all sites' reports for each day that has any, in order. It's only used
// for a day that a site didn't report, so all of those reports are from other sites.
pub type County { pub readonly range: GrowthRange, means: List<Estimate> }

pub fn County.new(sites: [Site], range: GrowthRange) -> County {
  readings = sites.flat_map(site => site.reports.map(report => reading(report, range)))
  groups = readings.group_by(one => one.day)
  means = groups.keys().sorted().map(day => {
    gains = groups[day].map(one => one.gained)
    Estimate { day, gained: mean(gains), basis: :other_sites(gains.size) }
  })

  County { range, means }
}

// Estimates the days from `start` on that lie between two of a site's reports, which have no other
// between them. `earlier` is none if `later` is the site's first.
pub fn County.fill_gap(self, earlier: Report?, later: Report, start: DayNumber) -> List<Estimate> {
  first = if earlier is some(before) { max(before.day + 1, start) } else { start }
  if first >= later.day { return [] }
  if earlier is some(before) and later.day - before.day - 1 <= longest_short_gap {
    gained = mean([reading(before, @range).gained, reading(later, @range).gained])
    return List.filled_by(later.day - first, at => {
      Estimate { day: first + at, gained, basis: :this_site }
    })
  }

  from = @means.partition_point(one => one.day < first)
  to = @means.partition_point(one => one.day < later.day)
  copy @means[from..to]
}
