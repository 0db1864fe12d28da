// These tests run the real main on a simulated machine. The helpers come first, and then the tests
// by subject, roughly in the order that a report goes through the program.
import codec
import extra/mbox
import server/scenarios { CommandResult, run_command, start_command }
import ./heat { Degrees }
import ./letters { Letter }
import ./model { Setup }
import ./samples { email, report, separator }

// The arguments that forecast these stages from in.mbox.
fn arguments_for(
  stages: [Str],
  base: Int = 50,
  cutoff: Int = 88,
  start: Str = "2026-05-01",
) -> Text {
  "in.mbox --start {start} --base {base} --cutoff {cutoff}"
    + stages.map(stage => " --stage {stage}").join("")
}

fn with_mailbox(file: Str, scene: fn()) {
  scenarios.run(main, autostart: false, files: [("in.mbox", file)], scene)
}

fn expect_result(file: Str, arguments: Str, expected: CommandResult) {
  with_mailbox(file, () => { expect run_command(arguments) == expected })
}

fn expect_forecast(file: Str, arguments: Str, stdout: Str) {
  expect_result(file, arguments, CommandResult { stdout })
}

fn warning(number: Int, reason: Str) -> Text {
  "trapcast: skipped email {number} (from \"ann@example.org\", subject Traps): {reason}\n"
}

fn left_out(count: Int) -> Text { "trapcast: emails left out as deleted or drafts: {count}\n" }

const flight = arguments_for(["flight=100"])

fn expect_one_skipped(file: Str, number: Int, reason: Str, stdout: Str) {
  stderr = warning(number, reason)
  expect_result(file, flight, CommandResult { exit_code: 1, stdout, stderr })
}

// The email that a site's volunteer sends at `hour` on the report's own day, which is in 2026.
fn sent_in(site: Str, day: Str, moths: Int, low: Degrees, high: Degrees, hour: Int = 18) -> Text {
  sender = match site.lower_ascii() {
    "ash" => "cy"
    "creek" | "creek orchard" => "bo"
    else => "ann"
  }

  email(report("{day}, 2026", moths, low, high, site), "{day} 2026 {hour}:00 -0500")
    .replace("ann@", "{sender}@")
}

const hill_1 = report("2026-05-01", 3, 55, 75)
const hill_2 = report("2026-05-02", 9, 60, 80)
const may_1 = email(hill_1, "Fri, 01 May 2026 18:00:00 -0500")
const may_2 = email(hill_2, "Sat, 02 May 2026 17:00:00 -0500")

// This is the report that `may_1` corrects.
const miscounted = report("2026-05-01", 70, 55, 85)
const seventy = email(miscounted, "Fri, 01 May 2026 17:00:00 -0500")

const undated = "Site: Hill\nMoths: 3\nMin: 55\nMax: 75"

const from_may_1_alone = """
  Degree-days from 2026-05-01, base 50.0°F, cutoff 88.0°F

  Hill
    Degree-days   15.00 through 2026-05-01, lately 15.00 a day
    Days          1 reported, 0 missing
    Moths         3 in all, 3 on the last day, peak of 3 on 2026-05-01
    flight (100)  projected for 2026-05-07

  """

const from_may_2_alone = """
  Degree-days from 2026-05-01, base 50.0°F, cutoff 88.0°F

  Hill
    Degree-days   20.00 through 2026-05-02, lately 20.00 a day
    Days          1 reported, 1 missing, so the degree-days may be low
    Moths         9 in all, 9 on the last day, peak of 9 on 2026-05-02
    flight (100)  projected for 2026-05-06

  """

const two_stages = arguments_for(["flight=20", "hatch=100"])

const corrected = email(report("2026-05-01", 1, 50, 70), "1 May 2026 18:00 -0700")
  + email(report("2026-05-02", 60, 54, 96), "2 May 2026 18:00 -0700")
  + email(report("2026-05-02", 6, 54, 76), "3 May 2026 07:00 -0700")

const corrected_forecast = """
  Degree-days from 2026-05-01, base 50.0°F, cutoff 88.0°F

  Hill
    Degree-days  25.00 through 2026-05-02, lately 12.50 a day
    Days         2 reported, 0 missing
    Moths        7 in all, 6 on the last day, peak of 6 on 2026-05-02
    flight (20)  reached by 2026-05-02
    hatch (100)  projected for 2026-05-08

  """

// ---- Input, options and output

test "a file or standard input gives a forecast from the corrected reports" with scenarios {
  with_mailbox(corrected, () => {
    expect run_command(two_stages) == CommandResult { stdout: corrected_forecast }
    expect run_command(two_stages.replace("in.mbox", "-"), input: corrected)
      == CommandResult { stdout: corrected_forecast }
  })
}

test "an empty mailbox has no reports, and that isn't an error" with scenarios {
  stdout = "Degree-days from 2026-05-01, base 50.0°F, cutoff 88.0°F\n\nNo reports\n"
  expect_forecast("", flight, stdout)
}

test "a mailbox that can't be read gives no forecast" with scenarios {
  with_mailbox("Site: Hill\n", () => {
    expect run_command(two_stages.replace("in.mbox", "x"))
      == CommandResult { exit_code: 2, stderr: "trapcast: \"x\": no such file or folder\n" }
    expect run_command(two_stages)
      == CommandResult { exit_code: 2, stderr: "trapcast: {mbox.FormatError {}}\n" }
  })
}

table WrongOptions | arguments: Str                                         | complaint: Str {
  no_start         | "--base 50 --cutoff 88 --stage a=1"                    | "--start"
  bad_start        | "--start 2026-02-30 --base 50 --cutoff 88 --stage a=1" | "--start"
  no_range         | "--start 2026-05-01 --base 50 --cutoff 50 --stage a=1" | "above --base"
  too_hot          | "--start 2026-05-01 --base 50 --cutoff 880 --stage a=1" | "--cutoff"
  no_stage         | "--start 2026-05-01 --base 50 --cutoff 88"             | "at least one --stage"
  no_heat          | "--start 2026-05-01 --base 50 --cutoff 88 --stage a=0" | "--stage"
}

test "a wrong option is refused by name" with scenarios {
  wrong = each(WrongOptions.all)
  with_mailbox(corrected, () => {
    ran = run_command("in.mbox {wrong.arguments}")
    expect ran.exit_code == 2 and ran.stdout == ""
    expect ran.stderr.lines()[0].contains(wrong.complaint)
  })
}

test "--daily lists the reports that were kept" with scenarios {
  days = """

      Date        Moths   Min   Max  Gained  Total  From
      2026-05-01      1  50.0  70.0   10.00  10.00  ann@example.org
      2026-05-02      6  54.0  76.0   15.00  25.00  ann@example.org

    """
  expect_forecast(corrected, "{two_stages} --daily", corrected_forecast + days)
}

test "lost output has its own exit code" with scenarios {
  with_mailbox(corrected, () => {
    process = start_command(two_stages)
    process.close_output()
    expect process.wait_for_exit(1m) == 3
  })
}

test "Latin-1 and Base64 reports are for one site, whatever their labels" with scenarios {
  multipart = "--b\nContent-Type: text/plain; charset=iso-8859-1\n"
    + "Content-Transfer-Encoding: quoted-printable\n\n"
    + "Site: Pe=F1a Or=\nchard\nDate: May 1, 2026\nCount: 4\nLow: 55\nHigh: 75\n"
    + "--b\nContent-Type: text/html\n\n<p>Moths: 99</p>\n--b--"
  text = "MAXIMUM: 80\nminimum: 60\nMoth  count: 9\nDate: 2026-05-02\nSite: Peña Orchard\n"
  in_base64 = "Content-Type: text/plain; charset=utf-8\nContent-Transfer-Encoding: base64\n"
  file = email(multipart, headers: "Content-Type: multipart/alternative; boundary=b\n")
    + email(codec.base64(text), headers: in_base64)
  stdout = """
    Degree-days from 2026-05-01, base 50.0°F, cutoff 88.0°F

    Peña Orchard
      Degree-days   35.00 through 2026-05-02, lately 17.50 a day
      Days          2 reported, 0 missing
      Moths         13 in all, 9 on the last day, peak of 9 on 2026-05-02
      flight (100)  projected for 2026-05-06

      Date        Moths   Min   Max  Gained  Total  From
      2026-05-01      4  55.0  75.0   15.00  15.00  ann@example.org
      2026-05-02      9  60.0  80.0   20.00  35.00  ann@example.org

    """
  expect_forecast(file, "{flight} --daily", stdout)
}

// ---- The examples in README.md

const readme: [u8] = embed "../README.md"
const example: [u8] = embed "../example/reports.mbox"

// The arguments of an example in README.md, counting from 1, and the output that's shown for it.
fn readme_example(number: Int) -> (Text, Text) {
  text = readme.utf8_lossy()
  rest = text.split_text("tmp/main example/reports.mbox").get(number) else panic("it's there")
  [options, shown, ..] = rest.split_text("```\n").list() else panic("it shows the output")
  ("in.mbox {options.replace("\\\n", "").trim()}", shown)
}

test "the example in README.md runs as shown, with no warning" with scenarios {
  (arguments, shown) = readme_example(1)
  expect_forecast(example.utf8_lossy(), arguments, shown)
}

test "README.md shows the first site as --estimate prints it" with scenarios {
  (arguments, shown) = readme_example(2)
  with_mailbox(example.utf8_lossy(), () => {
    expect run_command(arguments).stdout.contains("°F\n\n{shown}\nHill Farm\n")
  })
}

test "README.md shows what --margin prints" with scenarios {
  (arguments, shown) = readme_example(3)
  expect_forecast(example.utf8_lossy(), arguments, shown)
}

// ---- Bad separators

const runs_on = "another email begins inside it, after a From line that isn't a proper separator"
const folded_from = "From: \"Ann Lee (Master Gardener Volunteer)\"\n <ann@example.org>"

test "a correction after a bad separator isn't lost, whatever its From header" with scenarios {
  seam = each(
    "\n\nFrom root\n{folded_from}",
    "\n\nFrom root\nFrom: ann",
    "\nAnnFrom - \nFrom: ann@example.org",
    "\nAnnFrom ann@example.org Sat May  2 18:00:00 2026\n{folded_from}",
  )
  correction = "Date: Sat, 02 May 2026 18:00:00 +0000\n\n{report("2026-05-01", 7, 55, 75)}\n\n"
  whole = may_2.replace("From: Ann Lee <ann@example.org>", folded_from)
  file = "{seventy.trim_end()}{seam}\n{correction}{whole}"
  expect_one_skipped(file, 1, runs_on, from_may_2_alone)
}

test "a correction after a bad separator isn't lost for a label that says From" with scenarios {
  correction = may_1.replace(separator, "From root\nX-Gmail-Labels: Opened,From volunteers\n")
  expect_one_skipped(seventy + correction + may_2, 1, runs_on, from_may_2_alone)
}

test "an email that's hidden in a folder's record or a deleted one gets a warning" with scenarios {
  hidden = may_2.replace(separator, "From root\n")
  pasted = ">From - \nFrom: bo@example.org\nMessage-ID: <1@example.org>\n\n{hill_2}"
  file = email("This is not a real message.", headers: "X-IMAP: 1 2\n")
    + hidden
    + may_1
    + email(hill_2, headers: "X-Status: D\n")
    + hidden
    + email("{hill_2}\n\n{pasted}")
  stderr = warning(1, runs_on) + warning(3, runs_on) + warning(4, runs_on)
  expect_result(file, flight, CommandResult { exit_code: 1, stdout: from_may_1_alone, stderr })
}

// ---- "From" in an email's own header

// The same email as Gmail exports it, with its labels at the top of its header.
fn from_gmail(message: Str, labels: Str = "Archived,Opened,From volunteers") -> Text {
  top = "From 1830000000000000001@xxx Sat May 02 23:00:00 +0000 2026\nX-Gmail-Labels: {labels}\n"
  message.replace(separator, top).replace_first("\n\n", "\nMessage-ID: <1@example.org>\n\n")
}

const from_both_days = """
  Degree-days from 2026-05-01, base 50.0°F, cutoff 88.0°F

  Hill
    Degree-days   35.00 through 2026-05-02, lately 17.50 a day
    Days          2 reported, 0 missing
    Moths         12 in all, 9 on the last day, peak of 9 on 2026-05-02
    flight (100)  projected for 2026-05-06

    Date        Moths   Min   Max  Gained  Total  From
    2026-05-01      3  55.0  75.0   15.00  15.00  ann@example.org
    2026-05-02      9  60.0  80.0   20.00  35.00  ann@example.org

  """

test "emails that are labeled From volunteers give their forecast" with scenarios {
  expect_forecast(from_gmail(may_1) + from_gmail(may_2), "{flight} --daily", from_both_days)
}

test "emails whose sender or spam report says From give their forecast" with scenarios {
  file = from_gmail(may_1, "Archived,Opened").replace("Ann Lee", "\"Lee,From Hill\"")
    + from_gmail(may_2, "Archived,Opened\nX-Spam-Report: From and EnvelopeFrom 2nd level")
  expect_forecast(file, "{flight} --daily", from_both_days)
}

test "a correction counts, though only it has a label that says From" with scenarios {
  file =
    from_gmail(seventy, "Archived,Opened") + from_gmail(may_1, "Inbox,Traps/From volunteers,Opened")
  expect_forecast(file.replace("\n", "\r\n"), flight, from_may_1_alone)
}

test "a deleted email with a label that says From is only counted" with scenarios {
  expect_result(
    from_gmail(may_1) + from_gmail(may_2, "Trash,From volunteers"),
    flight,
    CommandResult { stdout: from_may_1_alone, stderr: left_out(1) },
  )
}

test "a join or a bad separator gets a warning among labels that say From" with scenarios {
  first = from_gmail(seventy)
  second = from_gmail(may_1, each("Archived,Opened", "Archived,Opened,From volunteers"))
  (_, some(unseparated)) = second.cut('\n') else panic("it has lines")
  joined = each(
    "{first.cut_text("ened,").0}From - \n{unseparated}",
    "{first.cut_text("ample.org>\n\n").0}From root\n{unseparated}",
    "{first}From root\n{unseparated.replace("Ann Lee ", "\"Ann Lee\"\n ")}",
  )
  expect_one_skipped(joined + from_gmail(may_2), 1, runs_on, from_may_2_alone)
}

// ---- Deleted emails and drafts

test "deleted emails and drafts are counted, but not the folder's own record" with scenarios {
  file = email("Not a real message.", headers: "X-IMAP: 1 2\n")
    + may_1
    + email(report("2026-05-01", 30, 55, 75), headers: "X-Gmail-Labels: Drafts\n")
    + email(hill_2, headers: "X-Status: D\n")
  expect_result(file, flight, CommandResult { stdout: from_may_1_alone, stderr: left_out(2) })
}

test "a deleted email gets no warning, and is counted after the warnings" with scenarios {
  file = email(undated, headers: "X-Gmail-Labels: Trash,Opened\n")
    + may_2
    + email("Date 2026-05-01\n{undated}")
  expect_result(file, flight, CommandResult {
    exit_code: 1,
    stdout: from_may_2_alone,
    stderr: warning(3, "it has no Date line") + left_out(1),
  })
}

// ---- Signatures and older emails

test "a second report below a -- line isn't lost without a word" with scenarios {
  creek = "Site: Creek\nDate: 2026-05-02\nCount: 8\nMin: 58\nMax: 78"
  file = may_1 + email("{hill_2}\n--\n{creek}")
  expect_one_skipped(file, 2, "it has a Moths line in its signature", from_may_1_alone)
}

test "a signature may have other labels, and a quote or an older email below it" with scenarios {
  signature = "-- \nAnn\nSite: hill.example.org\n\n> Moths: 40\n"
  older = "-----Original Message-----\nFrom: Ann\n\n{report("2026-05-01", 30, 55, 75)}"
  expect_forecast(email("{hill_1}\n{signature}\n{older}"), flight, from_may_1_alone)
}

test "a reply that holds a copy of the old report doesn't undo its correction" with scenarios {
  opening = each(
    "-------- Original message --------From: Ann <ann@example.org> Date: 5/1/26 6:00 PM",
    "On Fri, May 1, 2026 at 6:00 PM, Ann <ann@example.org> wrote: Hi,",
    "===== Original Message =====",
    "----- Forwarded message from Ann <ann@example.org> -----",
    "From : Ann <ann@example.org>",
    ">From : Ann <ann@example.org>",
    "-----Original\u{a0}Message-----",
  )
  thanks = email("Thanks!\n\n{opening}\n{miscounted}")
  expect_one_skipped(seventy + may_1 + thanks, 3, "it has no Site line", from_may_1_alone)
}

test "a correction counts above a copy of an older email, or below talk of one" with scenarios {
  older = "-------- Original message --------From: Ann\n{miscounted}"
  text =
    each("{hill_1}\n\n{older}", "My original message was wrong. Last night I wrote: 70.\n{hill_1}")
  expect_forecast(seventy + email(text), flight, from_may_1_alone)
}

test "a correction that begins with From counts, with an older email below it" with scenarios {
  older = "________________________________\nFrom: Agent <agent@example.org>"
  correction = email(">From the north field:\n{hill_1}\n{older}")
  expect_forecast(seventy + correction, flight, from_may_1_alone)
}

test "a report counts below a quote, or if its site's name ends like an opening" with scenarios {
  reply = email("On Friday, Agent wrote:\n> Site: Creek\n> Moths: 70\n\n{hill_1}")
  file = reply.replace("Traps", "Counts From - Hill")
    + email(report("2026-05-01", 5, 60, 80, site: "Where Ann wrote -"))
  second_site = """

    Where Ann wrote -
      Degree-days   20.00 through 2026-05-01, lately 20.00 a day
      Days          1 reported, 0 missing
      Moths         5 in all, 5 on the last day, peak of 5 on 2026-05-01
      flight (100)  projected for 2026-05-05

    """
  expect_forecast(file, flight, from_may_1_alone + second_site)
}

// ---- The Date line

test "an undated evening report that's stamped in UTC isn't filed a day late" with scenarios {
  file = email(undated, "Sat, 02 May 2026 00:30:00 +0000") + may_2
  expect_one_skipped(file, 1, "it has no Date line", from_may_2_alone)
}

test "a report headed Day doesn't replace that of the day it was sent" with scenarios {
  file = may_2 + email("Day: 2026-05-01\n{undated}", "Sat, 02 May 2026 19:00:00 -0500")
  expect_one_skipped(file, 2, "it has no Date line", from_may_2_alone)
}

test "a report needs a Date line even if it's sent on its own day" with scenarios {
  file = may_1 + may_2.replace("Date: 2026-05-02\n", "")
  expect_one_skipped(file, 2, "it has no Date line", from_may_1_alone)
}

test "the Date line gives the day, and the Date header says which is the latest" with scenarios {
  file = email(report("2026-05-01", 30, 55, 75), "Sat, 02 May 2026 00:30:00 +0000")
    + may_2
    + email(report("May 1, 2026", 4, 55, 75), "Sat, 02 May 2026 19:00:00 -0500")
      .replace("Traps", "Re: Traps")
  stdout = """
    Degree-days from 2026-05-01, base 50.0°F, cutoff 88.0°F

    Hill
      Degree-days   35.00 through 2026-05-02, lately 17.50 a day
      Days          2 reported, 0 missing
      Moths         13 in all, 9 on the last day, peak of 9 on 2026-05-02
      flight (100)  projected for 2026-05-06

    """
  expect_forecast(file, flight, stdout)
}

// ---- Temperature scales

test "--scale celsius reads plain numbers as Celsius, and converts Fahrenheit" with scenarios {
  readings = each("Min: 12\nMax: 20", "Min: 12\nMax: 20C", "Min: 12C\nMax: 68F")
  file = email("Site: Hill\nDate: 2026-05-01\nMoths: 1\n{readings}", "1 May 2026 18:00 -0700")
  with_mailbox(file, () => {
    in_celsius = "{arguments_for(["flight=20"], base: 10, cutoff: 31)} --scale celsius"
    lines = run_command(in_celsius).stdout
    expect lines.starts_with("Degree-days from 2026-05-01, base 10.0°C, cutoff 31.0°C\n")
    expect lines.contains("  6.00 through 2026-05-01")
    expect run_command(in_celsius.replace("--cutoff 31", "--cutoff 88")).exit_code == 2
  })
}

test "a minimum isn't read as Fahrenheit beside a maximum in Celsius" with scenarios {
  file = may_1 + email("Site: Hill\nDate: 2026-05-02\nMoths: 2\nMin: 14\nMax: 25°C")
  reason = "Max names a scale that isn't the forecast's, and Min names none"
  expect_one_skipped(file, 2, reason, from_may_1_alone)
}

test "a Celsius forecast takes Fahrenheit only if both temperatures name it" with scenarios {
  file = email("Site: Hill\nDate: 2026-05-01\nMoths: 1\nMin: 14\nMax: 25°C")
    + email("Site: Hill\nDate: 2026-05-02\nMoths: 2\nMin: 14\nMax: 77°F")
    + email("Site: Hill\nDate: 2026-05-03\nMoths: 3\nMin: 59°F\nMax: 77°F")
  stdout = """
    Degree-days from 2026-05-01, base 10.0°C, cutoff 31.0°C

    Hill
      Degree-days   19.50 through 2026-05-03, lately 9.75 a day
      Days          2 reported, 1 missing, so the degree-days may be low
      Moths         4 in all, 3 on the last day, peak of 3 on 2026-05-03
      flight (100)  projected for 2026-05-12

    """
  stderr = warning(2, "Max names a scale that isn't the forecast's, and Min names none")
  arguments = "{arguments_for(["flight=100"], base: 10, cutoff: 31)} --scale celsius"
  expect_result(file, arguments, CommandResult { exit_code: 1, stdout, stderr })
}

// ---- Sites' names

test "a correction replaces its report, whatever the style of its punctuation" with scenarios {
  (first, second, shown) = each(
    ("Hill - North", "Hill — North", "Hill -- North"),
    ("Hill--North", "Hill-North", "Hill-North"),
    ("Bo´s „Hof“", "Boʼs “Hof”", "Bo's \"Hof\""),
    ("Bo's \"Hof\"", "Bo`s „Hof“", "Bo's \"Hof\""),
  )
  file = seventy.replace("Hill", first) + may_1.replace("Hill", second)
  expect_forecast(file, flight, from_may_1_alone.replace("Hill", shown))
}

test "a dash isn't a space or nothing, and sites are listed by their names" with scenarios {
  names = ["Block 1 2", "Block 1-2", "Block 12", "Hill - North", "Hill Farm", "Hill-East"]
  file = names.reversed().map(name => may_1.replace("Hill", name)).join("")
  (heading, some(section)) = from_may_1_alone.cut('\n') else panic("it has lines")
  sections = names.map(name => section.replace("Hill", name))
  expect_forecast(file, flight, "{heading}\n{sections.join("")}")
}

// ---- Corrections

test "the latest report is found by its instant, across time zones" with scenarios {
  earlier = email(report("2026-05-02", 0, 0, 0), "3 May 2026 09:00 -0400")
  expect_forecast(corrected + earlier, two_stages, corrected_forecast)
}

test "an unreadable correction is named, and the earlier report stands" with scenarios {
  typo = email(report("2026-05-02", 6, 54, 760), "3 May 2026 09:00 -0700")
  expect_result(corrected + typo, two_stages, CommandResult {
    exit_code: 1,
    stdout: corrected_forecast,
    stderr: warning(4, "Max isn't a possible temperature"),
  })
}

test "each kind of bad correction gets its warning, and none replaces the report" with scenarios {
  file = may_1
    + email(report("2026-05-01", 11, 55, 75), headers: "Content-Type: text/html\n")
    + email(report("2026-05-01", 12, 75, 55))
    + email(report("5/1/2026", 13, 55, 75))
    + email(report("2026-05-05", 14, 55, 75))
    + email(report("2026-05-01", 15, 55, 141))
    + email("Site: Hill\nDate: 2026-05-01\nMin: 55\nMax: 75\nMoths: 12").trim_end()
  stderr = warning(2, "it has no plain text")
    + warning(3, "Min is above Max")
    + warning(4, "Date isn't a date such as 2026-05-03")
    + warning(5, "its Date line is after the day it was sent")
    + warning(6, "Max isn't a possible temperature")
    + warning(7, "the mailbox ends in the middle of it")
  expect_result(file, flight, CommandResult { exit_code: 1, stdout: from_may_1_alone, stderr })
}

test "a correction sent at the same instant wins, even with a day past the cutoff" with scenarios {
  file = email(report("2026-05-01", 70, 55, 75), "Fri, 01 May 2026 18:00:00 -0500")
    + email(report("2026-05-01", 7, 90, 101), "Fri, 01 May 2026 16:00:00 -0700")
      .replace("ann@", "bo@")
    + email(report("2026-05-02", 0, -3, 49.9))
    + email(report("2026-05-03", 2, 40, 95))
  stdout = """
    Degree-days from 2026-05-01, base 50.0°F, cutoff 88.0°F

    Hill
      Degree-days   57.00 through 2026-05-03, lately 19.00 a day
      Days          3 reported, 0 missing
      Moths         9 in all, 2 on the last day, peak of 7 on 2026-05-01
      flight (100)  projected for 2026-05-06

      Date        Moths   Min    Max  Gained  Total  From
      2026-05-01      7  90.0  101.0   38.00  38.00  bo@example.org
      2026-05-02      0  -3.0   49.9    0.00  38.00  ann@example.org
      2026-05-03      2  40.0   95.0   19.00  57.00  ann@example.org

    """
  expect_forecast(file, "{flight} --daily", stdout)
}

// ---- Estimates

const weekend_off = sent_in("Hill", "May 1", 2, 55, 75) + sent_in("Hill", "May 4", 6, 60, 80.1)

const four_stages = arguments_for(["flight=35.05", "eggs=70.09", "hatch=70.1", "pupae=200"])

test "--estimate fills a short gap, and says which stages depend on that" with scenarios {
  stdout = """
    Degree-days from 2026-05-01, base 50.0°F, cutoff 88.0°F

    Hill
      Degree-days     70.09 through 2026-05-04 (35.04 estimated), lately 17.52 a day
      Days            2 reported, 2 estimated, 0 missing
      Moths           8 in all, 6 on the last day, peak of 6 on 2026-05-04
      flight (35.05)  reached by 2026-05-04
      eggs (70.09)    probably reached by 2026-05-04
      hatch (70.1)    projected for 2026-05-05
      pupae (200)     projected for 2026-05-12

      Date        Moths   Min   Max  Gained  Total  From
      2026-05-01      2  55.0  75.0   15.00  15.00  ann@example.org
      2026-05-02      -     -     -   17.52  32.52  estimated from this site
      2026-05-03      -     -     -   17.52  50.04  estimated from this site
      2026-05-04      6  60.0  80.1   20.05  70.09  ann@example.org

    """
  expect_forecast(weekend_off, "{four_stages} --daily --estimate", stdout)
}

test "without --estimate, a short gap adds nothing" with scenarios {
  stdout = """
    Degree-days from 2026-05-01, base 50.0°F, cutoff 88.0°F

    Hill
      Degree-days     35.05 through 2026-05-04, lately 17.52 a day
      Days            2 reported, 2 missing, so the degree-days may be low
      Moths           8 in all, 6 on the last day, peak of 6 on 2026-05-04
      flight (35.05)  reached by 2026-05-04
      eggs (70.09)    projected for 2026-05-06
      hatch (70.1)    projected for 2026-05-06
      pupae (200)     projected for 2026-05-14

      Date        Moths   Min   Max  Gained  Total  From
      2026-05-01      2  55.0  75.0   15.00  15.00  ann@example.org
      2026-05-04      6  60.0  80.1   20.05  35.05  ann@example.org

    """
  expect_forecast(weekend_off, "{four_stages} --daily", stdout)
}

test "a farm that joins late is estimated from the others' kept reports" with scenarios {
  file = sent_in("Ash", "May 1", 0, 50, 70)
    + sent_in("Creek", "May 1", 1, 54, 72.1)
    + sent_in("Creek", "May 2", 0, 56, 76, hour: 20)
    + sent_in("creek", "May 2", 0, 70, 88)
    + sent_in("Creek", "May 3", 4, 58, 78)
    + sent_in("Hill", "May 3", 5, 60, 80)
  stdout = """
    Degree-days from 2026-05-01, base 50.0°F, cutoff 88.0°F

    Ash
      Degree-days   10.00 through 2026-05-01 (0.00 estimated), lately 10.00 a day
      Days          1 reported, 0 estimated, 0 missing
      Moths         none caught
      flight (100)  projected for 2026-05-10

      Date        Moths   Min   Max  Gained  Total  From
      2026-05-01      0  50.0  70.0   10.00  10.00  cy@example.org

    Creek
      Degree-days   47.05 through 2026-05-03 (0.00 estimated), lately 15.68 a day
      Days          3 reported, 0 estimated, 0 missing
      Moths         5 in all, 4 on the last day, peak of 4 on 2026-05-03
      flight (100)  projected for 2026-05-07

      Date        Moths   Min   Max  Gained  Total  From
      2026-05-01      1  54.0  72.1   13.05  13.05  bo@example.org
      2026-05-02      0  56.0  76.0   16.00  29.05  bo@example.org
      2026-05-03      4  58.0  78.0   18.00  47.05  bo@example.org

    Hill
      Degree-days   47.52 through 2026-05-03 (27.52 estimated), lately 20.00 a day
      Days          1 reported, 2 estimated, 0 missing
      Moths         5 in all, 5 on the last day, peak of 5 on 2026-05-03
      flight (100)  projected for 2026-05-06

      Date        Moths   Min   Max  Gained  Total  From
      2026-05-01      -     -     -   11.52  11.52  estimated from 2 other sites
      2026-05-02      -     -     -   16.00  27.52  estimated from 1 other site
      2026-05-03      5  60.0  80.0   20.00  47.52  ann@example.org

    """
  expect_forecast(file, "{flight} --daily --estimate", stdout)
}

test "a gap of four days takes other sites' reports, but never their estimates" with scenarios {
  file = sent_in("Hill", "May 1", 1, 50, 70)
    + sent_in("Hill", "May 5", 2, 60, 80)
    + sent_in("Hill", "May 10", 3, 64, 84)
    + sent_in("Creek", "May 3", 0, 70, 88)
    + sent_in("Creek", "May 6", 0, 52, 72)
    + sent_in("Creek", "May 8", 1, 56, 76)
    + sent_in("Creek", "May 9", 2, 58, 78)
  stdout = """
    Degree-days from 2026-05-01, base 50.0°F, cutoff 88.0°F

    Creek
      Degree-days   140.00 through 2026-05-09 (65.00 estimated), lately 18.75 a day
      Days          4 reported, 4 estimated, 1 missing, so the degree-days may be low
      Moths         3 in all, 2 on the last day, peak of 2 on 2026-05-09
      flight (200)  projected for 2026-05-13

      Date        Moths   Min   Max  Gained   Total  From
      2026-05-01      -     -     -   10.00   10.00  estimated from 1 other site
      2026-05-03      0  70.0  88.0   29.00   39.00  bo@example.org
      2026-05-04      -     -     -   20.50   59.50  estimated from this site
      2026-05-05      -     -     -   20.50   80.00  estimated from this site
      2026-05-06      0  52.0  72.0   12.00   92.00  bo@example.org
      2026-05-07      -     -     -   14.00  106.00  estimated from this site
      2026-05-08      1  56.0  76.0   16.00  122.00  bo@example.org
      2026-05-09      2  58.0  78.0   18.00  140.00  bo@example.org

    Hill
      Degree-days   145.00 through 2026-05-10 (91.00 estimated), lately 22.00 a day
      Days          3 reported, 6 estimated, 1 missing, so the degree-days may be low
      Moths         6 in all, 3 on the last day, peak of 3 on 2026-05-10
      flight (200)  projected for 2026-05-13

      Date        Moths   Min   Max  Gained   Total  From
      2026-05-01      1  50.0  70.0   10.00   10.00  ann@example.org
      2026-05-02      -     -     -   15.00   25.00  estimated from this site
      2026-05-03      -     -     -   15.00   40.00  estimated from this site
      2026-05-04      -     -     -   15.00   55.00  estimated from this site
      2026-05-05      2  60.0  80.0   20.00   75.00  ann@example.org
      2026-05-06      -     -     -   12.00   87.00  estimated from 1 other site
      2026-05-08      -     -     -   16.00  103.00  estimated from 1 other site
      2026-05-09      -     -     -   18.00  121.00  estimated from 1 other site
      2026-05-10      3  64.0  84.0   24.00  145.00  ann@example.org

    """
  expect_forecast(file, "{arguments_for(["flight=200"])} --daily --estimate", stdout)
}

test "a gap is counted from a report that's before the start date" with scenarios {
  file = sent_in("Ash", "Apr 29", 9, 50, 70)
    + sent_in("Creek", "Apr 28", 9, 50, 70)
    + sent_in("Creek", "May 3", 1, 54, 74)
    + sent_in("Hill", "Apr 29", 9, 52, 72)
    + sent_in("Hill", "May 3", 2, 60, 80)
  stdout = """
    Degree-days from 2026-05-01, base 50.0°F, cutoff 88.0°F

    Ash
      No reports since the start date

    Creek
      Degree-days   14.00 through 2026-05-03 (0.00 estimated), lately 14.00 a day
      Days          1 reported, 0 estimated, 2 missing, so the degree-days may be low
      Moths         1 in all, 1 on the last day, peak of 1 on 2026-05-03
      flight (100)  projected for 2026-05-10

      Date        Moths   Min   Max  Gained  Total  From
      2026-05-03      1  54.0  74.0   14.00  14.00  bo@example.org

    Hill
      Degree-days   52.00 through 2026-05-03 (32.00 estimated), lately 20.00 a day
      Days          1 reported, 2 estimated, 0 missing
      Moths         2 in all, 2 on the last day, peak of 2 on 2026-05-03
      flight (100)  projected for 2026-05-06

      Date        Moths   Min   Max  Gained  Total  From
      2026-05-01      -     -     -   16.00  16.00  estimated from this site
      2026-05-02      -     -     -   16.00  32.00  estimated from this site
      2026-05-03      2  60.0  80.0   20.00  52.00  ann@example.org

    """
  expect_forecast(file, "{flight} --daily --estimate", stdout)
}

test "a deleted or skipped email is mentioned, but no estimate draws on it" with scenarios {
  file = sent_in("Creek", "May 1", 0, 52, 72)
    + sent_in("Creek", "May 2", 0, 70, 88).replace("Traps\n", "Traps\nX-Status: D\n")
    + email("Site: Ash\nMoths: 0\nMin: 70\nMax: 88", "Fri, 01 May 2026 18:00:00 -0500")
    + sent_in("Hill", "May 3", 2, 60, 80)
  stdout = """
    Degree-days from 2026-05-01, base 50.0°F, cutoff 88.0°F

    Creek
      Degree-days   12.00 through 2026-05-01 (0.00 estimated), lately 12.00 a day
      Days          1 reported, 0 estimated, 0 missing
      Moths         none caught
      flight (100)  projected for 2026-05-09

      Date        Moths   Min   Max  Gained  Total  From
      2026-05-01      0  52.0  72.0   12.00  12.00  bo@example.org

    Hill
      Degree-days   32.00 through 2026-05-03 (12.00 estimated), lately 20.00 a day
      Days          1 reported, 1 estimated, 1 missing, so the degree-days may be low
      Moths         2 in all, 2 on the last day, peak of 2 on 2026-05-03
      flight (100)  projected for 2026-05-07

      Date        Moths   Min   Max  Gained  Total  From
      2026-05-01      -     -     -   12.00  12.00  estimated from 1 other site
      2026-05-03      2  60.0  80.0   20.00  32.00  ann@example.org

    """
  stderr = warning(3, "it has no Date line") + left_out(1)
  expect_result(file, "{flight} --daily --estimate", CommandResult { exit_code: 1, stdout, stderr })
}

test "estimates work in Celsius, and add nothing to the pace" with scenarios {
  file = sent_in("Ash", "May 1", 3, 32, 40)
    + sent_in("Ash", "May 2", 4, 8, 15)
    + sent_in("Creek", "May 1", 0, 12, 20.3)
    + sent_in("Hill", "May 3", 0, 2, 9)
  stdout = """
    Degree-days from 2026-05-01, base 10.0°C, cutoff 30.0°C

    Ash
      Degree-days  22.50 through 2026-05-02 (0.00 estimated), lately 11.25 a day
      Days         2 reported, 0 estimated, 0 missing
      Moths        7 in all, 4 on the last day, peak of 4 on 2026-05-02
      flight (15)  reached by 2026-05-02
      hatch (16)   reached by 2026-05-02

    Creek
      Degree-days  6.15 through 2026-05-01 (0.00 estimated), lately 6.15 a day
      Days         1 reported, 0 estimated, 0 missing
      Moths        none caught
      flight (15)  projected for 2026-05-03
      hatch (16)   projected for 2026-05-03

    Hill
      Degree-days  15.57 through 2026-05-03 (15.57 estimated), lately 0.00 a day
      Days         1 reported, 2 estimated, 0 missing
      Moths        none caught
      flight (15)  probably reached by 2026-05-03
      hatch (16)   no date, too cold lately to project

    """
  arguments = arguments_for(["flight=15", "hatch=16"], base: 10, cutoff: 30)
  expect_forecast(file, "{arguments} --scale celsius --estimate", stdout)
}

// ---- The margin

const two_farms = sent_in("Hill Farm", "May 1", 2, 52, 78)
  + sent_in("Hill Farm", "May 2", 7, 58, 91)
  + sent_in("Hill Farm", "May 3", 5, 55, 80)
  + sent_in("Creek Orchard", "May 1", 0, 44, 66)
  + sent_in("Creek Orchard", "May 3", 1, 47, 72)

const hatch = arguments_for(["hatch=250"])

test "--margin shows projected dates earlier, and is named on the first line" with scenarios {
  stdout = """
    Degree-days from 2026-05-01, base 50.0°F, cutoff 88.0°F, margin 3 days

    Creek Orchard
      Degree-days  19.00 through 2026-05-03, lately 9.50 a day
      Days         2 reported, 1 missing, so the degree-days may be low
      Moths        1 in all, 1 on the last day, peak of 1 on 2026-05-03
      flight (15)  reached by 2026-05-03
      hatch (250)  projected for 2026-05-25

    Hill Farm
      Degree-days  55.50 through 2026-05-03, lately 18.50 a day
      Days         3 reported, 0 missing
      Moths        14 in all, 5 on the last day, peak of 7 on 2026-05-02
      flight (15)  reached by 2026-05-03
      hatch (250)  projected for 2026-05-11

    """
  expect_forecast(two_farms, "{hatch} --stage flight=15 --margin 3", stdout)
}

test "a margin of 0 is the same as none" with scenarios {
  stdout = """
    Degree-days from 2026-05-01, base 50.0°F, cutoff 88.0°F

    Creek Orchard
      Degree-days  19.00 through 2026-05-03, lately 9.50 a day
      Days         2 reported, 1 missing, so the degree-days may be low
      Moths        1 in all, 1 on the last day, peak of 1 on 2026-05-03
      flight (15)  reached by 2026-05-03
      hatch (250)  projected for 2026-05-28

    Hill Farm
      Degree-days  55.50 through 2026-05-03, lately 18.50 a day
      Days         3 reported, 0 missing
      Moths        14 in all, 5 on the last day, peak of 7 on 2026-05-02
      flight (15)  reached by 2026-05-03
      hatch (250)  projected for 2026-05-14

    """
  margin = each("", " --margin 0")
  expect_forecast(two_farms, "{hatch} --stage flight=15{margin}", stdout)
}

test "a margin of 1 day leaves the estimates and the daily table alone" with scenarios {
  stdout = """
    Degree-days from 2026-05-01, base 50.0°F, cutoff 88.0°F, margin 1 day

    Creek Orchard
      Degree-days  28.50 through 2026-05-03 (9.50 estimated), lately 9.50 a day
      Days         2 reported, 1 estimated, 0 missing
      Moths        1 in all, 1 on the last day, peak of 1 on 2026-05-03
      flight (25)  probably reached by 2026-05-03
      hatch (250)  projected for 2026-05-26

      Date        Moths   Min   Max  Gained  Total  From
      2026-05-01      0  44.0  66.0    8.00   8.00  bo@example.org
      2026-05-02      -     -     -    9.50  17.50  estimated from this site
      2026-05-03      1  47.0  72.0   11.00  28.50  bo@example.org

    Hill Farm
      Degree-days  55.50 through 2026-05-03 (0.00 estimated), lately 18.50 a day
      Days         3 reported, 0 estimated, 0 missing
      Moths        14 in all, 5 on the last day, peak of 7 on 2026-05-02
      flight (25)  reached by 2026-05-03
      hatch (250)  projected for 2026-05-13

      Date        Moths   Min   Max  Gained  Total  From
      2026-05-01      2  52.0  78.0   15.00  15.00  ann@example.org
      2026-05-02      7  58.0  91.0   23.00  38.00  ann@example.org
      2026-05-03      5  55.0  80.0   17.50  55.50  ann@example.org

    """
  expect_forecast(two_farms, "{hatch} --stage flight=25 --daily --estimate --margin 1", stdout)
}

test "the longest margin works in Celsius, and across a leap day" with scenarios {
  file = sent_in("Hill Farm", "Feb 9", 0, 8, 16) + sent_in("Hill Farm", "Feb 10", 1, 12, 18)
  stdout = """
    Degree-days from 2024-02-09, base 10.0°C, cutoff 30.0°C, margin 30 days

    Hill Farm
      Degree-days   8.00 through 2024-02-10, lately 4.00 a day
      Days          2 reported, 0 missing
      Moths         1 in all, 1 on the last day, peak of 1 on 2024-02-10
      flight (196)  projected for 2024-02-27
      hatch (200)   projected for 2024-02-28

    """
  arguments = arguments_for(["flight=196", "hatch=200"], base: 10, cutoff: 30, start: "2024-02-09")
  expect_forecast(file.replace("2026", "2024"), "{arguments} --scale celsius --margin 30", stdout)
}

test "a margin is named even when nothing is projected, and changes no warning" with scenarios {
  file = sent_in("Hill Farm", "May 1", 1, 60, 80)
    + sent_in("Hill Farm", "May 9", 0, 35, 48)
    + email("Site: Hill Farm\nMoths: 4\nMin: 60\nMax: 80", "Sun, 10 May 2026 18:00:00 +0000")
    + sent_in("Creek Orchard", "Apr 30", 0, 50, 70)
  stdout = """
    Degree-days from 2026-05-01, base 50.0°F, cutoff 88.0°F, margin 5 days

    Creek Orchard
      No reports since the start date

    Hill Farm
      Degree-days  20.00 through 2026-05-09, lately 0.00 a day
      Days         2 reported, 7 missing, so the degree-days may be low
      Moths        1 in all, 0 on the last day, peak of 1 on 2026-05-01
      flight (20)  reached by 2026-05-09
      hatch (250)  no date, too cold lately to project

    """
  expect_result(file, "{hatch} --stage flight=20 --margin 5", CommandResult {
    exit_code: 1,
    stdout,
    stderr: warning(3, "it has no Date line"),
  })
}

// With no margin, Creek Orchard's flight is projected for May 8, and Hill Farm's for May 4.
test "a margin never shows a date before the site's own last reported day" with scenarios {
  file = two_farms + sent_in("Creek Orchard", "May 4", 0, 50, 72)
  stdout = """
    Degree-days from 2026-05-01, base 50.0°F, cutoff 88.0°F, margin 5 days

    Creek Orchard
      Degree-days  30.00 through 2026-05-04, lately 10.00 a day
      Days         3 reported, 1 missing, so the degree-days may be low
      Moths        1 in all, 0 on the last day, peak of 1 on 2026-05-03
      flight (70)  projected for 2026-05-04
      hatch (250)  projected for 2026-05-21

    Hill Farm
      Degree-days  55.50 through 2026-05-03, lately 18.50 a day
      Days         3 reported, 0 missing
      Moths        14 in all, 5 on the last day, peak of 7 on 2026-05-02
      flight (70)  projected for 2026-05-03
      hatch (250)  projected for 2026-05-09

    """
  expect_forecast(file, "{hatch} --stage flight=70 --margin 5", stdout)
}

test "a margin has to be a whole number from 0 to 30" with scenarios {
  days = each("31", "2.5", "-1", "three", "3d", "99999999999999999999", "")
  with_mailbox(two_farms, () => {
    ran = run_command("{hatch} --margin {days}")
    expect ran.exit_code == 2 and ran.stdout == ""
    expect ran.stderr.lines()[0].contains("--margin")
  })
}

test "--help shows --margin" with scenarios {
  with_mailbox("", () => {
    expect run_command("--help").stdout.contains("\n  --margin DAYS ")
  })
}

// ---- The whole command, against src/model.tests

// Runs the command with and without --estimate, and with and without the drawn margin.
fn expect_as_modeled(sent: [Letter], drawn: Setup, daily: Bool) {
  with_mailbox(letters.mailbox_of(sent), () => {
    for estimate in [false, true] {
      flags = (if daily { " --daily" } else { "" }) + if estimate { " --estimate" } else { "" }
      for setup in [Setup { ..drawn, margin: 0 }, drawn] {
        ran = run_command("in.mbox {setup.arguments()}{flags}")
        expect ran.stdout.lines().map(line => line.words().list().join(" "))
          == setup.bulletin(sent, daily, estimate)
        expect ran.stderr == model.stderr(sent)
        expect ran.exit_code == if sent.any(letter => letter.fate is :flawed(_)) { 1 } else { 0 }
      }
    }
  })
}

test "any mailbox prints what the model does" (sent: List<Letter>, drawn: Setup, daily: Bool)
    with scenarios {
  expect_as_modeled(sent, drawn, daily)
}

test "a busy season prints what the model does" (seed: u64, drawn: Setup) with scenarios {
  expect_as_modeled(letters.busy_season(seed), drawn, daily: true)
}

// The first quarter of a busy season's emails leave gaps of all lengths.
test "a patchy season prints what the model does" (seed: u64, drawn: Setup) with scenarios {
  busy = letters.busy_season(seed)
  expect_as_modeled(busy[..busy.size / 4], drawn, daily: true)
}
