// The text that the extension agent reads.
import time { DayNumber }
import unicode
import ./forecast { Outlook, Standing, Threshold }
import ./heat { GrowthRange }
import ./reports { Report, Site }
import ./scale { Scale }
import ./season { Day, Season }

pub data Stage { name: Text, threshold: Threshold }

// What's known about the pest. `start` is the first day that counts.
pub data Model { start: DayNumber, scale: Scale, range: GrowthRange, stages: List<Stage> }

fn date(day: DayNumber) -> time.Date { time.Date.from_day_number(day) }

fn describe_heat(now: Standing) -> Text {
  daily = now.pace.gained.div(now.pace.days, :half_even)
  "{now.total} through {date(now.day)}, lately {daily} a day"
}

fn describe_coverage(season: Season) -> Text {
  missing = season.missing_days()
  warning = if missing > 0 { ", so the degree-days may be low" } else { "" }
  "{season.days.size} reported, {missing} missing{warning}"
}

fn describe_moths(season: Season) -> Text {
  total = season.days.sum(day => Int(day.report.moths))
  if total == 0 { return "none caught" }
  last = season.days.last() else panic("some day has moths")
  peak = season.days.max_by(day => day.report.moths) else panic("some day has moths")
  "{total} in all, {last.report.moths} on the last day, "
    + "peak of {peak.report.moths} on {date(peak.report.day)}"
}

fn describe_outlook(outlook: Outlook) -> Text {
  match outlook {
    :reached(day) => "reached by {date(day)}"
    :projected(day) => "projected for {date(day)}"
    :not_in_sight => "no date, too cold lately to project"
  }
}

fn summary(season: Season, stages: [Stage]) -> List<List<Text>> {
  now = forecast.standing(season) else return [["No reports since the start date"]]
  var rows: List<List<Text>> = [
    ["Degree-days", describe_heat(now)],
    ["Days", describe_coverage(season)],
    ["Moths", describe_moths(season)],
  ]

  for stage in stages.sorted_by(stage => stage.threshold) {
    label = "{stage.name} ({stage.threshold.text().without_trailing_zeros()})"
    rows.push([label, describe_outlook(now.outlook(stage.threshold))])
  }

  rows
}

fn day_row(day: Day) -> List<Text> {
  report = day.report
  [
    "{date(report.day)}",
    "{report.moths}",
    "{report.low}",
    "{report.high}",
    "{day.gained}",
    "{day.total}",
    report.sender,
  ]
}

fn daily_table(season: Season) -> Text {
  var rows: List<List<Text>> = [["Date", "Moths", "Min", "Max", "Gained", "Total", "From"]]
  rows += season.days.map(day_row)
  unicode.format_table(rows, [:left, :right, :right, :right, :right, :right, :left])
}

fn indented(text: Str) -> Text { text.lines().map(line => "  {line}\n").join("") }

// Everything from an email goes through `format_table`, which replaces control characters.
fn section(site: Site, model: Model, lists_days: Bool) -> Text {
  proved require reports.is_one_a_day(site.reports)

  season = Season(site.reports, model.start, model.range)
  var text = unicode.format_table([[site.name]], [])
  text += indented(unicode.format_table(summary(season, model.stages), []))
  if lists_days and not season.days.is_empty() { text += "\n{indented(daily_table(season))}" }
  text
}

pub fn write(all_reports: [Report], model: Model, lists_days: Bool = false) -> Text {
  base = "{model.range.base}°{model.scale.letter}"
  cutoff = "{model.range.cutoff}°{model.scale.letter}"
  var text = "Degree-days from {date(model.start)}, base {base}, cutoff {cutoff}\n"
  if all_reports.is_empty() { text += "\nNo reports\n" }
  for site in reports.by_site(all_reports) { text += "\n{section(site, model, lists_days)}" }
  text
}
