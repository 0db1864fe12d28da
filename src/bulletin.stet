// The text that the extension agent reads.
import time { DayNumber }
import unicode
import ./estimate { Basis, County }
import ./forecast { Margin, Outlook, Standing, Threshold }
import ./heat { GrowthRange }
import ./reports { Report, Site }
import ./scale { Scale }
import ./season { Day, Season }

pub data Stage { name: Text, threshold: Threshold }

// What's known about the pest. `start` is the first day that counts.
pub data Pest { start: DayNumber, scale: Scale, range: GrowthRange, stages: List<Stage> }

// What the agent asked to see, under the names that the command's options have.
pub data Options { daily: Bool = false, estimate: Bool = false, margin: Margin = 0 }

fn date(day: DayNumber) -> time.Date { time.Date.from_day_number(day) }

fn describe_heat(now: Standing, options: Options) -> Text {
  lately = now.pace.gained.div(now.pace.days, :half_even)
  part = if options.estimate { " ({now.estimated} estimated)" } else { "" }
  "{now.total} through {date(now.day)}{part}, lately {lately} a day"
}

fn describe_coverage(season: Season, options: Options) -> Text {
  reported = season.days.count(day => day.is_reported())
  estimated = if options.estimate { "{season.days.size - reported} estimated, " } else { "" }
  missing = season.missing_days()
  warning = if missing > 0 { ", so the degree-days may be low" } else { "" }
  "{reported} reported, {estimated}{missing} missing{warning}"
}

fn describe_moths(season: Season) -> Text {
  counted = season.days.filter_map(day => day.report())
  total = counted.sum(report => Int(report.moths))
  if total == 0 { return "none caught" }
  last = counted.last() else panic("some day has moths")
  peak = counted.max_by(report => report.moths) else panic("some day has moths")
  "{total} in all, {last.moths} on the last day, " + "peak of {peak.moths} on {date(peak.day)}"
}

fn describe_outlook(outlook: Outlook) -> Text {
  match outlook {
    :reached(day) => "reached by {date(day)}"
    :probably_reached(day) => "probably reached by {date(day)}"
    :projected(day) => "projected for {date(day)}"
    :not_in_sight => "no date, too cold lately to project"
  }
}

fn summary(season: Season, stages: [Stage], options: Options) -> List<List<Text>> {
  now = forecast.standing(season) else return [["No reports since the start date"]]
  var rows: List<List<Text>> = [
    ["Degree-days", describe_heat(now, options)],
    ["Days", describe_coverage(season, options)],
    ["Moths", describe_moths(season)],
  ]

  for stage in stages.sorted_by(stage => stage.threshold) {
    label = "{stage.name} ({stage.threshold.text().without_trailing_zeros()})"
    rows.push([label, describe_outlook(now.outlook(stage.threshold, options.margin))])
  }

  rows
}

fn describe_basis(basis: Basis) -> Text {
  match basis {
    :this_site => "estimated from this site"
    :other_sites(1) => "estimated from 1 other site"
    :other_sites(count) => "estimated from {count} other sites"
  }
}

fn day_row(day: Day) -> List<Text> {
  (moths, low, high, from): (Text, Text, Text, Text) = match day.source {
    :reported(report) => ("{report.moths}", "{report.low}", "{report.high}", report.sender)
    :estimated(basis) => ("-", "-", "-", describe_basis(basis))
  }

  ["{date(day.number)}", moths, low, high, "{day.gained}", "{day.total}", from]
}

fn daily_table(season: Season) -> Text {
  var rows: List<List<Text>> = [["Date", "Moths", "Min", "Max", "Gained", "Total", "From"]]
  rows += season.days.map(day_row)
  unicode.format_table(rows, [:left, :right, :right, :right, :right, :right, :left])
}

fn indented(text: Str) -> Text { text.lines().map(line => "  {line}\n").join("") }

// Everything from an email goes through `format_table`, which replaces control characters.
fn section(site: Site, pest: Pest, options: Options, county: County?) -> Text {
  proved require reports.is_one_a_day(site.reports)
  proved require if county is some(others) { others.range == pest.range }

  season = Season(site.reports, pest.start, pest.range, county)
  var text = unicode.format_table([[site.name.spelling]], [])
  rows = summary(season, pest.stages, options)
  text += indented(unicode.format_table(rows, []))
  if options.daily and not season.days.is_empty() { text += "\n{indented(daily_table(season))}" }
  text
}

pub fn write(all_reports: [Report], pest: Pest, options: Options = Options {}) -> Text {
  base = "{pest.range.base}°{pest.scale.letter}"
  cutoff = "{pest.range.cutoff}°{pest.scale.letter}"
  early = if options.margin > 0 { ", margin {options.margin.with_noun("day", "days")}" } else { "" }
  var text = "Degree-days from {date(pest.start)}, base {base}, cutoff {cutoff}{early}\n"
  if all_reports.is_empty() { text += "\nNo reports\n" }
  sites = reports.by_site(all_reports)
  county = if options.estimate { County(sites, pest.range) } else { none }
  for site in sites { text += "\n{section(site, pest, options, county)}" }

  text
}
