// Decides which reports count: for each site and day, only the latest.
import time { DayNumber }
import unicode
import ./heat { Temperature }

pub data Report {
  site: Text,
  day: DayNumber,
  moths: u32,
  low: Temperature,
  high: Temperature,
  sender: Text,
  sent_at: Moment,
}

pub data Site { name: Text, reports: List<Report> }

// The reports are in order of their days, and no day has two.
pub spec fn is_one_a_day(reports: [Report]) -> Bool {
  every i in 0..reports.size {
    every j in 0..i { reports[j].day < reports[i].day }
  }
}

spec fn is_or_corrects(later: Report, earlier: Report) -> Bool {
  later.day == earlier.day and later.sent_at >= earlier.sent_at
}

// Takes one site's reports. Of two that were sent at the same moment, the later in the list wins.
fn latest_of_each_day(reports: [Report]) -> List<Report> {
  claim is_one_a_day(result)

  // Nothing is made up, and a report is only dropped for one that's at least as recent.
  claim every kept in result { reports.has(kept) }
  claim every report in reports {
    any kept in result { is_or_corrects(kept, report) }
  }

  var latest = List<Report>()
  for report in reports.sorted_by(report => (report.day, report.sent_at)) {
    if latest.last()?.day == report.day { _ = latest.pop() }
    latest.push(report)
  }

  latest
}

// Returns the sites in order of their names, each spelled as in its last report.
pub fn by_site(reports: [Report]) -> List<Site> {
  claim every site in result { is_one_a_day(site.reports) }

  groups = reports.group_by(report => unicode.name_key(report.site))
  groups.keys().sorted().map(key => {
    latest = latest_of_each_day(groups[key])
    last = latest.last() else panic("a site has at least one report")
    Site { name: last.site, reports: latest }
  })
}
