// Decides which reports count: for each site and day, only the latest.
import time { DayNumber }
import unicode
import ./heat { Temperature }
import ./names { SiteName }

pub data Report {
  site: SiteName,
  day: DayNumber,
  moths: u32,
  low: Temperature,
  high: Temperature,
  sender: Text,
  sent_at: Moment,
}

pub data Site { name: SiteName, reports: List<Report> }

// The reports are in order of their days, and no day has two.
pub spec fn is_one_a_day(reports: [Report]) -> Bool {
  every i in 0..reports.size {
    every j in 0..i { reports[j].day < reports[i].day }
  }
}

spec fn is_or_corrects(later: Report, earlier: Report) -> Bool {
  later.day == earlier.day and later.sent_at >= earlier.sent_at
}

// Nothing that comes later in the list is for the same day and at least as recent.
spec fn has_last_word(reports: [Report], at: Int) -> Bool {
  0 <= at < reports.size
    and every j in at + 1..reports.size { not is_or_corrects(reports[j], reports[at]) }
}

// Takes one site's reports. Of two that were sent at the same moment, the later in the list wins.
fn latest_of_each_day(reports: [Report]) -> List<Report> {
  claim is_one_a_day(result)

  // Nothing is made up, and a report is only dropped for one that's at least as recent.
  claim every kept in result { reports.has(kept) }
  claim every report in reports {
    any kept in result { is_or_corrects(kept, report) }
  }

  // A tie goes to the later in the list.
  claim every kept in result {
    any i in 0..reports.size { reports[i] == kept and has_last_word(reports, i) }
  }

  in_order = reports.sorted_by(report => (report.day, report.sent_at))
  var latest = List<Report>()
  for at, report in in_order {
    // The prover can do without these, but only after a long search.
    invariant is_one_a_day(latest),
      if at == 0 { latest.is_empty() } else { latest.last() == in_order[at - 1] }

    if latest.last()?.day == report.day { _ = latest.pop() }
    latest.push(report)
  }

  prove every kept in latest {
    any i in 0..in_order.size { in_order[i] == kept and has_last_word(in_order, i) }
  }

  prove every k in 0..in_order.size {
    if has_last_word(in_order, k) {
      any i in 0..reports.size { reports[i] == in_order[k] and has_last_word(reports, i) }
    }
  }

  latest
}

fn site_key(report: Report) -> Text { report.site.key() }

// The site has kept this report, or one that corrects it.
spec fn accounts_for(site: Site, report: Report) -> Bool {
  any kept in site.reports {
    site_key(kept) == site_key(report) and is_or_corrects(kept, report)
  }
}

// The site has reports, and they're all its own and among those that were sent.
spec fn holds_only_its_own(site: Site, sent: [Report]) -> Bool {
  site.reports.size > 0
    and every kept in site.reports { sent.has(kept) and site_key(kept) == site.name.key() }
}

// A site's name is spelled as in the report for its last day.
fn site_of(reports: [Report], key: Str) -> Site {
  require not reports.is_empty(), reports.all(report => site_key(report) == key)

  claim result.name.key() == key
  claim is_one_a_day(result.reports), holds_only_its_own(result, reports)
  claim every report in reports { accounts_for(result, report) }

  latest = latest_of_each_day(reports)
  last = latest.last() else panic("a site has at least one report")
  Site { name: last.site, reports: latest }
}

// None of the sites is listed twice.
spec fn are_distinct(sites: [Site]) -> Bool {
  every i in 0..sites.size {
    every j in 0..i { sites[j].name.key() != sites[i].name.key() }
  }
}

spec fn is_in_order(sites: [Site]) -> Bool {
  every i in 0..sites.size {
    every j in 0..i {
      unicode.name_key(sites[j].name.spelling) < unicode.name_key(sites[i].name.spelling)
    }
  }
}

// This isn't the order of their keys, in which "Hill - North" would come after "Hill Farm".
fn in_order_of_names(take sites: List<Site>) -> List<Site> {
  proved require are_distinct(sites)

  claim are_distinct(result), is_in_order(result)
  claim every site in result { (old sites).has(site) }
  claim every site in old sites { result.has(site) }

  sites.sorted_by(site => unicode.name_key(site.name.spelling))
}

pub fn by_site(reports: [Report]) -> List<Site> {
  claim every site in result { is_one_a_day(site.reports) }
  claim every site in result { holds_only_its_own(site, reports) }
  claim every report in reports {
    any site in result { accounts_for(site, report) }
  }

  claim are_distinct(result), is_in_order(result)

  groups = reports.group_by(site_key)
  keys = groups.keys().sorted()
  prove every report in reports {
    groups.has(site_key(report)) and groups[site_key(report)].has(report)
  }

  in_order_of_names(keys.map(key => site_of(groups[key], key)))
}

// A report that has been corrected never counts, under any site.
pub proof fn a_corrected_report_never_counts(reports: [Report], first: Report, second: Report) {
  require reports.has(second), first.site.key() == second.site.key()
  require first.day == second.day, first.sent_at < second.sent_at

  claim every site in by_site(reports) { not site.reports.has(first) }
}
