// These tests run the real main on a simulated machine.
import extra/mbox
import server/scenarios { CommandResult, run_command, start_command }
import ./letters { Letter }
import ./model { Pest }
import ./samples { email }

const pest = "--start 2020-05-01 --base 50 --cutoff 88 --stage flight=20 --stage hatch=100"

fn with_mailbox(file: Str, scene: fn()) {
  scenarios.run(main, autostart: false, files: [("in.mbox", file)], scene)
}

// The five lines of a report for Hill.
fn hill(date: Str, moths: Int, low: Int, high: Int) -> Text {
  "Site: Hill\nDate: {date}\nMoths: {moths}\nMin: {low}\nMax: {high}"
}

const corrected = email(hill("2020-05-01", 1, 50, 70), "1 May 2020 18:00 -0700")
  + email(hill("2020-05-02", 60, 54, 96), "2 May 2020 18:00 -0700")
  + email(hill("2020-05-02", 6, 54, 76), "3 May 2020 07:00 -0700")

const corrected_forecast = """
  Degree-days from 2020-05-01, base 50.0°F, cutoff 88.0°F

  Hill
    Degree-days  25.00 through 2020-05-02, lately 12.50 a day
    Days         2 reported, 0 missing
    Moths        7 in all, 6 on the last day, peak of 6 on 2020-05-02
    flight (20)  reached by 2020-05-02
    hatch (100)  projected for 2020-05-08

  """

test "a file or standard input gives a forecast from the corrected reports" with scenarios {
  with_mailbox(corrected, () => {
    expect run_command("in.mbox {pest}") == CommandResult { stdout: corrected_forecast }
    expect run_command("- {pest}", input: corrected) == CommandResult { stdout: corrected_forecast }
  })
}

const readme: [u8] = embed "../README.md"
const example: [u8] = embed "../example/reports.mbox"

test "the example in README.md runs as shown, with no warning" with scenarios {
  text = readme.utf8_lossy()
  (_, some(rest)) = text.cut_text("tmp/main example/reports.mbox") else panic("it has an example")
  [options, shown, ..] = rest.split_text("```\n").list() else panic("it shows the output")
  with_mailbox(example.utf8_lossy(), () => {
    expect run_command("in.mbox {options.replace("\\\n", "").trim()}")
      == CommandResult { stdout: shown }
  })
}

test "--daily lists the reports that were kept" with scenarios {
  days = """

      Date        Moths   Min   Max  Gained  Total  From
      2020-05-01      1  50.0  70.0   10.00  10.00  ann@example.org
      2020-05-02      6  54.0  76.0   15.00  25.00  ann@example.org

    """
  with_mailbox(corrected, () => {
    expect run_command("in.mbox {pest} --daily")
      == CommandResult { stdout: corrected_forecast + days }
  })
}

test "--scale celsius reads plain numbers as Celsius, and converts Fahrenheit" with scenarios {
  file =
    email("Site: Hill\nDate: 2020-05-01\nMoths: 1\nMin: 12\nMax: 68F", "1 May 2020 18:00 -0700")
  with_mailbox(file, () => {
    in_celsius = "in.mbox --scale celsius --start 2020-05-01 --base 10 --stage flight=20"
    lines = run_command("{in_celsius} --cutoff 31").stdout
    expect lines.starts_with("Degree-days from 2020-05-01, base 10.0°C, cutoff 31.0°C\n")
    expect lines.contains("  6.00 through 2020-05-01")
    expect run_command("{in_celsius} --cutoff 88").exit_code == 2
  })
}

test "the latest report is found by its instant, across time zones" with scenarios {
  earlier =
    email("Site: Hill\nDate: 2020-05-02\nMoths: 0\nMin: 0\nMax: 0", "3 May 2020 09:00 -0400")
  with_mailbox(corrected + earlier, () => {
    expect run_command("in.mbox {pest}") == CommandResult { stdout: corrected_forecast }
  })
}

test "an unreadable correction is named, and the earlier report stands" with scenarios {
  typo =
    email("Site: Hill\nDate: 2020-05-02\nMoths: 6\nMin: 54\nMax: 760", "3 May 2020 09:00 -0700")
  with_mailbox(corrected + typo, () => {
    expect run_command("in.mbox {pest}") == CommandResult {
      exit_code: 1,
      stdout: corrected_forecast,
      stderr: "trapcast: skipped email 4 (from \"ann@example.org\", subject Traps): "
        + "Max isn't a possible temperature\n",
    }
  })
}

const flight = "in.mbox --start 2026-05-01 --base 50 --cutoff 88 --stage flight=100"
const may_1 = email(hill("2026-05-01", 3, 55, 75), "Fri, 01 May 2026 18:00:00 -0500")
const may_2 = email(hill("2026-05-02", 9, 60, 80), "Sat, 02 May 2026 17:00:00 -0500")
const undated = "Site: Hill\nMoths: 3\nMin: 55\nMax: 75"

const from_may_1_alone = """
  Degree-days from 2026-05-01, base 50.0°F, cutoff 88.0°F

  Hill
    Degree-days   15.00 through 2026-05-01, lately 15.00 a day
    Days          1 reported, 0 missing
    Moths         3 in all, 3 on the last day, peak of 3 on 2026-05-01
    flight (100)  projected for 2026-05-07

  """

const from_may_2_alone = """
  Degree-days from 2026-05-01, base 50.0°F, cutoff 88.0°F

  Hill
    Degree-days   20.00 through 2026-05-02, lately 20.00 a day
    Days          1 reported, 1 missing, so the degree-days may be low
    Moths         9 in all, 9 on the last day, peak of 9 on 2026-05-02
    flight (100)  projected for 2026-05-06

  """

fn warning(number: Int, reason: Str) -> Text {
  "trapcast: skipped email {number} (from \"ann@example.org\", subject Traps): {reason}\n"
}

fn expect_one_skipped(file: Str, number: Int, reason: Str, stdout: Str) {
  with_mailbox(file, () => {
    expect run_command(flight)
      == CommandResult { exit_code: 1, stdout, stderr: warning(number, reason) }
  })
}

test "an undated evening report that's stamped in UTC isn't filed a day late" with scenarios {
  file = email(undated, "Sat, 02 May 2026 00:30:00 +0000") + may_2
  expect_one_skipped(file, 1, "it has no Date line", from_may_2_alone)
}

test "a report headed Day doesn't replace that of the day it was sent" with scenarios {
  file = may_2 + email("Day: 2026-05-01\n{undated}", "Sat, 02 May 2026 19:00:00 -0500")
  expect_one_skipped(file, 2, "it has no Date line", from_may_2_alone)
}

test "a report needs a Date line even if it's sent on its own day" with scenarios {
  file = may_1 + may_2.replace("Date: 2026-05-02\n", "")
  expect_one_skipped(file, 2, "it has no Date line", from_may_1_alone)
}

test "the Date line gives the day, and the Date header says which is the latest" with scenarios {
  file = email(hill("2026-05-01", 30, 55, 75), "Sat, 02 May 2026 00:30:00 +0000")
    + may_2
    + email(hill("May 1, 2026", 4, 55, 75), "Sat, 02 May 2026 19:00:00 -0500")
      .replace("Traps", "Re: Traps")
  stdout = """
    Degree-days from 2026-05-01, base 50.0°F, cutoff 88.0°F

    Hill
      Degree-days   35.00 through 2026-05-02, lately 17.50 a day
      Days          2 reported, 0 missing
      Moths         13 in all, 9 on the last day, peak of 9 on 2026-05-02
      flight (100)  projected for 2026-05-06

    """
  with_mailbox(file, () => { expect run_command(flight) == CommandResult { stdout } })
}

test "a second report below a -- line isn't lost without a word" with scenarios {
  creek = "Site: Creek\nDate: 2026-05-02\nCount: 8\nMin: 58\nMax: 78"
  file = may_1 + email("{hill("2026-05-02", 9, 60, 80)}\n--\n{creek}")
  expect_one_skipped(file, 2, "it has a Moths line in its signature", from_may_1_alone)
}

test "a signature may have other labels, and a quote or an older email below it" with scenarios {
  signature = "-- \nAnn\nSite: hill.example.org\n\n> Moths: 40\n"
  older = "-----Original Message-----\nFrom: Ann\n\n{hill("2026-05-01", 30, 55, 75)}"
  with_mailbox(email("{hill("2026-05-01", 3, 55, 75)}\n{signature}\n{older}"), () => {
    expect run_command(flight) == CommandResult { stdout: from_may_1_alone }
  })
}

test "deleted emails and drafts are counted, but not the folder's own record" with scenarios {
  file = email("Not a real message.", headers: "X-IMAP: 1 2\n")
    + may_1
    + email(hill("2026-05-01", 30, 55, 75), headers: "X-Gmail-Labels: Drafts\n")
    + email(hill("2026-05-02", 9, 60, 80), headers: "X-Status: D\n")
  with_mailbox(file, () => {
    expect run_command(flight) == CommandResult {
      stdout: from_may_1_alone,
      stderr: "trapcast: emails left out as deleted or drafts: 2\n",
    }
  })
}

test "their count comes after the warnings, and a deleted email gets no warning" with scenarios {
  file = email(undated, headers: "X-Gmail-Labels: Trash,Opened\n")
    + may_2
    + email("Date 2026-05-01\n{undated}")
  with_mailbox(file, () => {
    expect run_command(flight) == CommandResult {
      exit_code: 1,
      stdout: from_may_2_alone,
      stderr: warning(3, "it has no Date line")
        + "trapcast: emails left out as deleted or drafts: 1\n",
    }
  })
}

fn expect_as_modeled(sent: [Letter], drawn_pest: Pest, lists_days: Bool) {
  daily = if lists_days { " --daily" } else { "" }
  with_mailbox(letters.mailbox_of(sent), () => {
    ran = run_command("in.mbox {drawn_pest.arguments()}{daily}")
    expect ran.stdout.lines().map(line => line.words().list().join(" "))
      == drawn_pest.bulletin(sent, lists_days)
    expect ran.stderr == model.stderr(sent)
    expect ran.exit_code == if sent.any(letter => letter.fate is :flawed(_)) { 1 } else { 0 }
  })
}

test "any mailbox prints what the model does" (
  sent: List<Letter>,
  drawn_pest: Pest,
  lists_days: Bool,
) with scenarios {
  expect_as_modeled(sent, drawn_pest, lists_days)
}

test "a busy season prints what the model does" (seed: u64, drawn_pest: Pest) with scenarios {
  expect_as_modeled(letters.busy_season(seed), drawn_pest, lists_days: true)
}

test "a mailbox that can't be read gives no forecast" with scenarios {
  with_mailbox("Site: Hill\n", () => {
    expect run_command("x {pest}")
      == CommandResult { exit_code: 2, stderr: "trapcast: \"x\": no such file or folder\n" }
    expect run_command("in.mbox {pest}")
      == CommandResult { exit_code: 2, stderr: "trapcast: {mbox.FormatError {}}\n" }
  })
}

table WrongOptions | arguments: Str                                         | complaint: Str {
  no_start         | "--base 50 --cutoff 88 --stage a=1"                    | "--start"
  bad_start        | "--start 2020-02-30 --base 50 --cutoff 88 --stage a=1" | "--start"
  no_range         | "--start 2020-05-01 --base 50 --cutoff 50 --stage a=1" | "above --base"
  too_hot          | "--start 2020-05-01 --base 50 --cutoff 880 --stage a=1" | "--cutoff"
  no_stage         | "--start 2020-05-01 --base 50 --cutoff 88"             | "at least one --stage"
  no_heat          | "--start 2020-05-01 --base 50 --cutoff 88 --stage a=0" | "--stage"
}

test "a wrong option is refused by name" with scenarios {
  wrong = each(WrongOptions.all)
  with_mailbox(corrected, () => {
    ran = run_command("in.mbox {wrong.arguments}")
    expect ran.exit_code == 2 and ran.stdout == ""
    expect ran.stderr.lines()[0].contains(wrong.complaint)
  })
}

test "lost output has its own exit code" with scenarios {
  with_mailbox(corrected, () => {
    process = start_command("in.mbox {pest}")
    process.close_output()
    expect process.wait_for_exit(1m) == 3
  })
}
