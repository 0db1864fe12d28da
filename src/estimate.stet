// Estimates the degree-days of the days that a site didn't report.
import time { DayNumber }
import ./heat { DegreeDays, GrowthRange }
import ./reports { Report }

const longest_short_gap = 3

pub type Basis = this_site | other_sites(count: Size)

pub data Estimate { day: DayNumber, gained: DegreeDays, basis: Basis }

fn mean(gains: [DegreeDays]) -> DegreeDays {
  require not gains.is_empty()

  gains.sum().div(gains.size, :down)
}

// Estimates the days from `start` on that lie between two of a site's reports, which have no other
// between them. `earlier` is none if `later` is the site's first.
pub fn fill_gap(
  range: GrowthRange,
  earlier: Report?,
  later: Report,
  start: DayNumber,
) -> List<Estimate> {
  before = earlier else return []
  first = max(before.day + 1, start)
  if first >= later.day or later.day - before.day - 1 > longest_short_gap { return [] }
  gained =
    mean([range.degree_days(before.low, before.high), range.degree_days(later.low, later.high)])
  List.filled_by(later.day - first, at => Estimate { day: first + at, gained, basis: :this_site })
}
