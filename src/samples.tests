// Sample data and helpers that several modules' tests use.
import time { DayNumber }
import ./estimate { County }
import ./heat { Degrees, GrowthRange }
import ./mailbox { Contents, Problem }
import ./names { SiteName }
import ./reports { Report, by_site }
import ./season { Season }

pub fn named(text: Str) -> SiteName { SiteName.parse(text) else panic("that's a name") }

pub type Gain = Int where 0 <= it <= 38

// Makes a season from each reported day's number and the degree-days that it gains.
pub fn season_of(
  days: [(DayNumber, Gain)],
  start: DayNumber = 0,
  estimate: Bool = false,
) -> Season {
  sites = by_site(days.map(((day, gain)) => {
    steady = Degrees(50 + gain)
    sent_at = Moment.epoch()
    Report { site: named("Hill"), day, moths: 0, low: steady, high: steady, sender: "ann", sent_at }
  }))

  range = GrowthRange { base: 50, cutoff: 88 }
  county = if estimate { County(sites, range) } else { none }
  Season(sites.flat_map(site => site.reports), start, range, county)
}

// The five lines of a report.
pub fn report(date: Str, moths: Int, low: Degrees, high: Degrees, site: Str = "Hill") -> Text {
  "Site: {site}\nDate: {date}\nMoths: {moths}\nMin: {low.text().without_trailing_zeros()}\n"
    + "Max: {high.text().without_trailing_zeros()}"
}

pub const body = report("2026-05-03", 4, 48, 71, site: "Hill Farm")

pub const separator = "From - Mon May  4 02:30:00 2026\n"

// One message of a mailbox, from Ann. Each of the other headers has to end with a line break.
pub fn email(text: Str, sent: Str = "Sun, 3 May 2026 19:30:00 -0700", headers: Str = "") -> Text {
  "{separator}From: Ann Lee <ann@example.org>\nSubject: Traps\nDate: {sent}\n{headers}\n{text}\n\n"
}

pub fn moment(text: Str) -> Moment { time.parse(text) else panic("that's a timestamp") }

pub fn read_all(file: [u8]) -> Contents {
  var unread: List<u8>? = copy file
  mailbox.read(:fahrenheit, moment("2026-06-01T00:00:00Z"), () => unread.take())
}

pub fn problems(file: Str) -> List<Problem> {
  read_all(file).skipped.map(skipped => skipped.problem)
}
