// The command: reads a mailbox of trap reports, and prints each site's forecast.
import cli
import io
import system
import time
import ./bulletin { Pest, Stage }
import ./forecast { Margin, Threshold }
import ./heat { GrowthRange, Temperature }
import ./mailbox
import ./scale { Scale }

// Forecasts a pest's emergence at each site, from an mbox file of volunteers' trap reports.
data Options {
  mailbox: cli.FileOrDash,          // the exported emails, or - for standard input
  start: time.Date,                 // the first day that counts, as YYYY-MM-DD
  base: Temperature,                // the temperature below which the pest doesn't develop
  cutoff: Temperature,              // the temperature above which it develops no faster
  stages: List<(Text, Threshold)>,  // a life stage and its degree-days; give one for each stage
  scale: Scale = :fahrenheit,       // the scale of the options, the output and the reports
  daily: Bool,                      // also list each day's count, temperatures and degree-days
  estimate: Bool,                   // estimate the degree-days of days that have no report
  margin: Margin = 0,               // show each projected date this many days earlier
}
  where base < cutoff, "--cutoff has to be above --base",
    scale.is_possible(base) and scale.is_possible(cutoff),
    "--base and --cutoff have to be possible temperatures on the --scale",
    stages.size > 0, "give at least one --stage"

Options is cli.Cli {
  mailbox as "MAILBOX",
  start as "--start DATE",
  base as "--base DEGREES",
  cutoff as "--cutoff DEGREES",
  scale as "--scale",
  stages as "--stage NAME=THRESHOLD",
  margin as "--margin DAYS"
}

fn Options.pest(self) -> Pest {
  Pest {
    start: @start.day_number(),
    scale: @scale,
    range: GrowthRange { base: @base, cutoff: @cutoff },
    stages: @stages.map(((name, threshold)) => Stage { name, threshold }),
  }
}

fn Options.for_bulletin(self) -> bulletin.Options {
  bulletin.Options { daily: @daily, estimate: @estimate, margin: @margin }
}

fn read_mailbox(path: Path?, scale: Scale) -> mailbox.Contents {
  var file = io.reader_or_stdin(path)
  mailbox.read(scale, Clock.now(), () => file.next())
}

fn warn(skipped: mailbox.Skipped) {
  claim Log.line called

  sender = skipped.sender else "nobody"
  subject = skipped.subject else ""
  why = system.unquoted_line(skipped.problem.message())
  Log.line("trapcast: skipped email {skipped.number} (from {sender}, subject {subject}): {why}")
}

fn note_discarded(count: Size) {
  claim Log.line called

  Log.line("trapcast: emails left out as deleted or drafts: {count}")
}

fn main() -> u8 {
  // No forecast is printed until each skipped email has had its warning, and any that were
  // discarded have been counted.
  claim before io.write_stdout(_) {
    any read_mailbox(_, _) returned contents {
      (every skipped in contents.skipped { warn(skipped) called })
        and (contents.discarded == 0 or note_discarded(contents.discarded) called)
    }
  }

  // An exit code of 0 means that no email was skipped.
  claim if result == 0 {
    any read_mailbox(_, _) returned contents { contents.skipped.is_empty() }
  }

  options = cli.read<Options>("trapcast") catch e { return cli.report(e) }
  contents = read_mailbox(options.mailbox.path(), options.scale) catch e {
    return io.report(2, "trapcast: {system.unquoted_line("{e}")}")
  }

  for at, skipped in contents.skipped {
    invariant every earlier in contents.skipped[..at] { warn(earlier) called }

    warn(skipped)
  }

  if contents.discarded > 0 { note_discarded(contents.discarded) }

  text = bulletin.write(contents.reports, options.pest(), options.for_bulletin())
  io.write_stdout(text) catch e {
    return io.report(3, "trapcast: the output is incomplete: {e}")
  }

  if contents.skipped.is_empty() { 0 } else { 1 }
}
