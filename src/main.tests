// These tests run the real main on a simulated machine.
import extra/mbox
import server/scenarios { CommandResult, run_command, start_command }
import ./letters { Letter }
import ./model { Pest }
import ./samples { email }

const pest = "--start 2020-05-01 --base 50 --cutoff 88 --stage flight=20 --stage hatch=100"

fn with_mailbox(file: Str, scene: fn()) {
  scenarios.run(main, autostart: false, files: [("in.mbox", file)], scene)
}

// The five lines of a report for Hill.
fn hill(date: Str, moths: Int, low: Int, high: Int) -> Text {
  "Site: Hill\nDate: {date}\nMoths: {moths}\nMin: {low}\nMax: {high}"
}

const corrected = email(hill("2020-05-01", 1, 50, 70), "1 May 2020 18:00 -0700")
  + email(hill("2020-05-02", 60, 54, 96), "2 May 2020 18:00 -0700")
  + email(hill("2020-05-02", 6, 54, 76), "3 May 2020 07:00 -0700")

const corrected_forecast = """
  Degree-days from 2020-05-01, base 50.0°F, cutoff 88.0°F

  Hill
    Degree-days  25.00 through 2020-05-02, lately 12.50 a day
    Days         2 reported, 0 missing
    Moths        7 in all, 6 on the last day, peak of 6 on 2020-05-02
    flight (20)  reached by 2020-05-02
    hatch (100)  projected for 2020-05-08

  """

test "a file or standard input gives a forecast from the corrected reports" with scenarios {
  with_mailbox(corrected, () => {
    expect run_command("in.mbox {pest}") == CommandResult { stdout: corrected_forecast }
    expect run_command("- {pest}", input: corrected) == CommandResult { stdout: corrected_forecast }
  })
}

const readme: [u8] = embed "../README.md"
const example: [u8] = embed "../example/reports.mbox"

test "the example in README.md runs as shown, with no warning" with scenarios {
  text = readme.utf8_lossy()
  (_, some(rest)) = text.cut_text("tmp/main example/reports.mbox") else panic("it has an example")
  [options, shown, ..] = rest.split_text("```\n").list() else panic("it shows the output")
  with_mailbox(example.utf8_lossy(), () => {
    expect run_command("in.mbox {options.replace("\\\n", "").trim()}")
      == CommandResult { stdout: shown }
  })
}

test "--daily lists the reports that were kept" with scenarios {
  days = """

      Date        Moths   Min   Max  Gained  Total  From
      2020-05-01      1  50.0  70.0   10.00  10.00  ann@example.org
      2020-05-02      6  54.0  76.0   15.00  25.00  ann@example.org

    """
  with_mailbox(corrected, () => {
    expect run_command("in.mbox {pest} --daily")
      == CommandResult { stdout: corrected_forecast + days }
  })
}

test "--scale celsius reads plain numbers as Celsius, and converts Fahrenheit" with scenarios {
  file =
    email("Site: Hill\nDate: 2020-05-01\nMoths: 1\nMin: 12\nMax: 68F", "1 May 2020 18:00 -0700")
  with_mailbox(file, () => {
    in_celsius = "in.mbox --scale celsius --start 2020-05-01 --base 10 --stage flight=20"
    lines = run_command("{in_celsius} --cutoff 31").stdout
    expect lines.starts_with("Degree-days from 2020-05-01, base 10.0°C, cutoff 31.0°C\n")
    expect lines.contains("  6.00 through 2020-05-01")
    expect run_command("{in_celsius} --cutoff 88").exit_code == 2
  })
}

test "the latest report is found by its instant, across time zones" with scenarios {
  earlier =
    email("Site: Hill\nDate: 2020-05-02\nMoths: 0\nMin: 0\nMax: 0", "3 May 2020 09:00 -0400")
  with_mailbox(corrected + earlier, () => {
    expect run_command("in.mbox {pest}") == CommandResult { stdout: corrected_forecast }
  })
}

test "an unreadable correction is named, and the earlier report stands" with scenarios {
  typo =
    email("Site: Hill\nDate: 2020-05-02\nMoths: 6\nMin: 54\nMax: 760", "3 May 2020 09:00 -0700")
  with_mailbox(corrected + typo, () => {
    expect run_command("in.mbox {pest}") == CommandResult {
      exit_code: 1,
      stdout: corrected_forecast,
      stderr: "trapcast: skipped email 4 (from \"ann@example.org\", subject Traps): "
        + "Max isn't a possible temperature\n",
    }
  })
}

fn expect_as_modeled(sent: [Letter], drawn_pest: Pest, lists_days: Bool) {
  daily = if lists_days { " --daily" } else { "" }
  with_mailbox(letters.mailbox_of(sent), () => {
    ran = run_command("in.mbox {drawn_pest.arguments()}{daily}")
    expect ran.stdout.lines().map(line => line.words().list().join(" "))
      == drawn_pest.bulletin(sent, lists_days)
    expect ran.stderr == model.warnings(sent)
    expect ran.exit_code == if sent.any(letter => letter.fate is :flawed(_)) { 1 } else { 0 }
  })
}

test "any mailbox prints what the model does" (
  sent: List<Letter>,
  drawn_pest: Pest,
  lists_days: Bool,
) with scenarios {
  expect_as_modeled(sent, drawn_pest, lists_days)
}

test "a busy season prints what the model does" (seed: u64, drawn_pest: Pest) with scenarios {
  expect_as_modeled(letters.busy_season(seed), drawn_pest, lists_days: true)
}

test "a mailbox that can't be read gives no forecast" with scenarios {
  with_mailbox("Site: Hill\n", () => {
    expect run_command("x {pest}")
      == CommandResult { exit_code: 2, stderr: "trapcast: \"x\": no such file or folder\n" }
    expect run_command("in.mbox {pest}")
      == CommandResult { exit_code: 2, stderr: "trapcast: {mbox.FormatError {}}\n" }
  })
}

table WrongOptions | arguments: Str                                         | complaint: Str {
  no_start         | "--base 50 --cutoff 88 --stage a=1"                    | "--start"
  bad_start        | "--start 2020-02-30 --base 50 --cutoff 88 --stage a=1" | "--start"
  no_range         | "--start 2020-05-01 --base 50 --cutoff 50 --stage a=1" | "above --base"
  too_hot          | "--start 2020-05-01 --base 50 --cutoff 880 --stage a=1" | "--cutoff"
  no_stage         | "--start 2020-05-01 --base 50 --cutoff 88"             | "at least one --stage"
  no_heat          | "--start 2020-05-01 --base 50 --cutoff 88 --stage a=0" | "--stage"
}

test "a wrong option is refused by name" with scenarios {
  wrong = each(WrongOptions.all)
  with_mailbox(corrected, () => {
    ran = run_command("in.mbox {wrong.arguments}")
    expect ran.exit_code == 2 and ran.stdout == ""
    expect ran.stderr.lines()[0].contains(wrong.complaint)
  })
}

test "lost output has its own exit code" with scenarios {
  with_mailbox(corrected, () => {
    process = start_command("in.mbox {pest}")
    process.close_output()
    expect process.wait_for_exit(1m) == 3
  })
}
