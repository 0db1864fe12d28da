import ./heat { Degrees }
import ./samples { named }

const undated = "Site: Hill Farm\nMoths: 4\nMin: 48\nMax: 71.5\n"
const filled = "Date: 2026-05-03\n{undated}"
const may_3 = time.Date.of(2026, 5, 3) else panic("that's a date")
const hill_farm = Form { site: named("Hill Farm"), date: may_3, moths: 4, low: 48, high: 71.5 }

// ---- The fields

test "the fields are found among other lines, in any order or case" {
  expect parse(filled) == hill_farm
  expect parse(
    "Hi!\r\nHIGH : 71.5\r\nNote: windy\r\n low:48\r\ndate:2026-05-03\r\nCount: 4\r\nsite: Hill Farm"
  ) == hill_farm
}

test "what a volunteer writes is read back" (
  date: time.Date,
  moths: u32,
  one: Temperature,
  other: Temperature,
) {
  low = min(one, other)
  high = max(one, other)
  expect parse("Site: Creek\nDate: {date}\nMoths: {moths}\nMin: {low}\nMax: {high}")
    == Form { site: named("Creek"), date, moths, low, high }
}

test "a field has to be there exactly once" {
  field = each(Field.all)
  others = filled.lines().filter(line => not line.starts_with(field.label))
  expect parse(others.join("\n")) fails Mistake.missing(field)
  expect parse("{filled}{field.label}: 50") fails Mistake.repeated(field)
}

test "a count is a whole number" {
  count = each("-1", "2.5", "a few", "", "4294967296", "99999999999999999999999")
  expect parse(filled.replace("Moths: 4", "Moths: {count}")) fails Mistake.unreadable(:moths)
}

// ---- The site's name

test "a site needs a name" {
  expect parse(filled.replace("Hill Farm", "")) fails Mistake.unreadable(:site)
}

test "odd spaces don't change a site's name" {
  expect parse(filled.replace("Hill Farm", "\u{a0}Hill \u{a0}\tFarm ")) == hill_farm
}

test "Unicode spaces and characters that can't be seen don't change a site's name" {
  name = each(
    "Hill\u{202f}Farm",
    "Hill\u{3000}Farm",
    "Hill \u{200b} Farm",
    "Hill Farm\u{200e}",
    "\u{feff}Hi\u{ad}ll Farm",
  )
  expect parse(filled.replace("Hill Farm", name)) == hill_farm
  expect parse(filled.replace("Hill Farm", "\u{200e}")) fails Mistake.unreadable(:site)
}

test "the curly apostrophe that a phone types doesn't change a site's name" {
  expect parse(filled.replace("Hill", "Miller’s")) == parse(filled.replace("Hill", "Miller's"))
}

// What a volunteer types, and what a phone or a mail program may make of it.
table Key     | typed: Str | sent: Str {
  letter      | "é"        | "é"
  apostrophe  | "'"        | "’"
  open_single | "'"        | "‘"
  open_double | "\""       | "“"
  end_double  | "\""       | "”"
  hyphen      | "-"        | "\u{2010}"
  no_break    | "-"        | "\u{2011}"
  dash        | "-"        | "–"
  long_dash   | "--"       | "—"
  dots        | "..."      | "…"
  space       | " "        | "\u{a0}"
}

test "a site's name is what was typed, whatever the program made of it" (keys: List<Key>) {
  typed = "A{keys.map(key => key.typed).join("")}z"
  sent = "A{keys.map(key => key.sent).join("")}z"
  expect parse(filled.replace("Hill Farm", sent)).site.spelling == typed.words().list().join(" ")
}

test "a name isn't taken for an opening, whatever dash it ends with" {
  expect parse(filled.replace("Hill Farm", each("Bo wrote -", "Bo wrote –"))).site.spelling
    == "Bo wrote -"
}

// ---- The date

test "a date is in ISO form, or has its month's name" {
  date = each("2026-05-03", "May 3, 2026", "3 May 2026")
  expect parse("Date: {date}\n{undated}").date == time.Date.of(2026, 5, 3)
}

test "a date that's ambiguous, partial or impossible is refused" {
  date = each("5/3/2026", "5-3-26", "May 3", "2026-02-30", "yesterday", "")
  expect parse("Date: {date}\n{undated}") fails Mistake.unreadable(:date)
}

test "a Date line that's in bold, or has lost its colon, isn't passed over" {
  line = each("*Date:* 2026-05-01", "Date 2026-05-01")
  expect parse("{line}\n{undated}") fails Mistake.missing(:date)
}

test "a Date line with an invisible mark before it is read" {
  expect parse("\u{200e}Date: 2026-05-01\n{undated}").date == time.Date.of(2026, 5, 1)
}

table Lead  | written: Str {
  nothing   | ""
  bold      | "*"
  bullet    | "• "
  mark      | "\u{200e}"
  signature | "-- \n"
}

table Joint | written: Str {
  colon     | ": "
  space     | " "
  bold      | ":* "
  dash      | " - "
  semicolon | "; "
  wide      | "："
  mark      | "\u{200b}: "
  word      | " checked: "
  new_line  | "\n"
}

test "however its Date line is set out, a report is for that day or is refused" (
  date: time.Date,
  lead: Lead,
  joint: Joint,
  is_upper: Bool,
) {
  label = if is_upper { "DATE" } else { "Date" }
  form = parse("{undated}{lead.written}{label}{joint.written}{date}") catch _ {
    expect lead is not :nothing | :mark or joint is not :colon | :mark
    return
  }

  expect form == Form { ..hill_farm, date }
}

test "other talk of dates doesn't stop a report" {
  line = each("Date palms are in bloom", "12 Date St", "Dates look good: 9", "> Date: 2026-05-01")
  expect parse("{filled}{line}") == hill_farm
  expect parse("{undated}{line}") fails Mistake.missing(:date)
  expect parse("{filled}Date of spray: May 9") == hill_farm
}

// ---- Temperatures

test "an impossible temperature is refused" {
  reading = each("715", "140.1", "-131", "warm", "71,5", "", "1e999")
  expect parse(filled.replace("71.5", reading)) fails Mistake.unreadable(:high)
}

test "the minimum may equal the maximum, but not exceed it" {
  expect parse(filled.replace("71.5", "48")).high == 48
  expect parse(filled.replace("71.5", "47.9")) fails Mistake.low_above_high
}

// A temperature that's a whole number on both scales: 0 is 0°C or 32°F, and 1 is 5°C or 41°F.
type Warmth = Int where -8 <= it <= 8

fn degrees_on(scale: Scale, warmth: Warmth) -> Int {
  if scale is :celsius { 5 * warmth } else { 32 + 9 * warmth }
}

type Suffix = letter | lower | degree_sign

fn written_on(scale: Scale, warmth: Warmth, suffix: Suffix?) -> Text {
  number = degrees_on(scale, warmth)
  match suffix {
    none => "{number}"
    some(:letter) => "{number}{scale.letter}"
    some(:lower) => "{number} {scale.letter.lower_ascii()}"
    some(:degree_sign) => "{number}°{scale.letter}"
  }
}

test "a volunteer who names a scale is read as they meant, or is told that it's unclear" (
  forecast: Scale,
  meant: Scale,
  warmths: (Warmth, Warmth),
  suffix: Suffix,
  other_suffix: Suffix?,
  other_scale: Scale,
  is_low_named: Bool,
) {
  low = min(warmths.0, warmths.1)
  high = max(warmths.0, warmths.1)

  // A bare number is on the scale that the volunteer gave for the other.
  other = if other_suffix is none { meant } else { other_scale }
  lines = if is_low_named {
    "Min: {written_on(meant, low, suffix)}\nMax: {written_on(other, high, other_suffix)}"
  } else {
    "Min: {written_on(other, low, other_suffix)}\nMax: {written_on(meant, high, suffix)}"
  }

  is_clear = other_suffix is not none or meant == forecast
  form = parse("Site: Hill\nDate: 2026-05-03\nMoths: 4\n{lines}", forecast) catch mistake {
    expect not is_clear and mistake.message().contains("scale")
    return
  }

  expect form.low == Degrees(degrees_on(forecast, low))
  expect form.high == Degrees(degrees_on(forecast, high))
  expect is_clear
}

test "an unclear scale is the reason even if a number is impossible, but a word names none" {
  expect parse(filled.replace("48", "48F"), :celsius) fails Mistake.unclear_scale(:low, :high)
  expect parse(filled.replace("71.5", "71.5C")) fails Mistake.unclear_scale(:high, :low)
  expect parse(filled.replace("71.5", "terrific")) fails Mistake.unreadable(:high)
}

test "a temperature is rounded to a tenth of a degree" {
  expect parse(filled.replace("71.5", "71.46")) == hill_farm
}

// ---- Quotes and older emails

test "quotes, signatures and copies of older emails aren't read" {
  rest = each(
    "On Monday, Ann wrote:\n> Site: Creek\n> Moths: 9\n",
    "  On Monday, Ann wrote:  \n \n Site: Creek\nMoths: 9\n",
    "-- \nSite: www.example.org\n",
    "-----Original Message-----\nFrom: Ann\nDate: 3 May 2026\n\nSite: Creek\nMoths: 9\n",
  )
  expect parse(filled + rest) == hill_farm
  expect parse("Thanks!\n{rest}") fails Mistake.missing(:site)
}

test "a forwarded email's Date header isn't the report's Date line" {
  forwarded = "-------- Forwarded Message --------\nDate: Fri, 1 May 2026 18:00 -0700\nFrom: Bo\n"
  expect parse(filled + forwarded) == hill_farm
  expect parse(undated + forwarded) fails Mistake.missing(:date)
}

test "an old report under a bold From header isn't sent again" {
  expect parse(
    "Thanks!\n\n*From:* Ann\n*Sent:* Friday\n\nDate: 2026-05-01\n{undated}"
  ) fails Mistake.missing(:site)
}

type Reading = form(Form) | mistake(Mistake)

fn reading(body: Str) -> Reading {
  :form(parse(body) catch mistake { return :mistake(mistake) })
}

// The parts of an opening. Each ~ stands for some spacing.
table Rule | written: Str {
  dashes   | "--------"
  equals   | "====="
  spaced   | "-~-~-"
  stars    | "***"
  bracket  | "["
  long     | "——"
  drawn    | "──"
}

table Tail | written: Str                       | is_older_text: Bool {
  nothing  | ""                                 | false
  rule     | "~-----"                           | false
  quoted   | "~>~Hi,"                           | false
  header   | "~--------From~: Ann Date: 5/1/26" | true
}

table Spacing | written: Str {
  one         | " "
  several     | "  \t"
  no_break    | "\u{a0}"
  narrow      | "\u{202f}"
  marked      | " \u{200e}"
  closed_up   | ""
}

// How mail programs introduce an older email. RULE and TAIL stand for rows of those tables.
table Wording | pattern: Str                              | has_older_text: Bool {
  from        | "From~:~Ann"                              | true
  from_first  | "________________________________\nFrom: Ann\nSent: Friday" | true
  bold        | "*From:* Ann\n*Sent:* Friday"             | true
  bold_label  | "*From*: Ann"                             | true
  original    | "RULE~Original~MessageTAIL"               | false
  forwarded   | "RULE~Forwarded~message~from~AnnTAIL"     | false
  no_from     | "RULEOriginal MessageTAIL\nSent: Friday"  | true
  date_first  | "RULE Forwarded MessageTAIL\nSubject: Traps\nDate: 1 May 2026\nFrom: Ann" | true
  wrote       | "On ~Friday at 6:00,~Ann~wrote~:TAIL"     | false
  wrote_mark  | "On Friday, Ann wrote:\u{200e}"           | false
  wrote_hi    | "On ~Friday,~Ann~wrote~:~Hi,"             | true
  odd_wrote   | "Ann wrote\u{a0}:"                        | false
  wrote_rule  | "---- On Fri, 01 May 2026 Ann wrote ----" | false
  begin       | "Begin forwarded message:\n\nDate: 1 May 2026\nFrom: Ann" | true
  odd_begin   | "Begin\u{a0}forwarded  message:"          | false
}

type Casing = as_written | lower | upper

data Style { rule: Rule, tail: Tail, spacing: Spacing, casing: Casing }

fn Wording.written(self, style: Style) -> Text {
  text = "~{@pattern}~"
    .replace("RULE", style.rule.written)
    .replace("TAIL", style.tail.written)
    .replace("~", style.spacing.written)
  match style.casing {
    :as_written => text
    :lower => text.lower_ascii()
    :upper => text.upper_ascii()
  }
}

// Whether some of the older email comes with the opening, with no quote mark.
fn Wording.begins_the_copy(self, style: Style) -> Bool {
  @has_older_text or (@pattern.contains("TAIL") and style.tail.is_older_text)
}

const old_report = "Site: Hill Farm\nDate: 2026-05-03\nMoths: 70\nMin: 50\nMax: 60\n"

fn quoted(text: Str) -> Text { text.lines().map(line => "> {line}\n").join("") }

test "however its opening is set out, a copy of an old report never changes what's read" (
  has_line: [Bool; 6],
  style: Style,
  has_empty_lines: Bool,
  holds_a_quote: Bool,
  other_date: time.Date?,
) {
  var own = ""
  for at, line in "Thanks!\n{filled}".lines() {
    if has_line[at] { own += "{line}\n" }
  }

  gap = if has_empty_lines { "\n" } else { "" }
  older = match other_date {
    none => old_report
    some(date) => old_report.replace("Hill Farm", "Creek").replace("2026-05-03", "{date}")
  }

  for wording in Wording.all {
    quote = if holds_a_quote and wording.begins_the_copy(style) { quoted("How many?") } else { "" }
    expect reading("{own}{gap}{wording.written(style)}\n{gap}{quote}{older}") == reading(own)
  }
}

test "however its opening is set out, a quote doesn't hide the report below it" (style: Style) {
  for wording in Wording.all {
    opening = wording.written(style)
    expect parse("{quoted(opening)}{quoted(old_report)}\n{filled}") == hill_farm
    if not wording.begins_the_copy(style) {
      expect parse("{opening}\n{quoted(old_report)}\n{filled}") == hill_farm
    }
  }
}

test "a line that only looks like an opening doesn't hide a report" {
  line = each(
    "Original message was wrong",
    "- my original message was wrong",
    "Only Bo wrote: 70",
    "On Friday I wrote 70",
    "From the north field: all quiet",
  )
  expect parse("{line}\n{filled}") == hill_farm
}

test "a report may be written below a quote" {
  opening = each("On Monday, Ann wrote:", "-----Original Message-----")
  expect parse("{opening}\n\n> From: Ann\n> Site: Creek\n\n{filled}") == hill_farm
  expect parse("Here's a fix for what I wrote\n{filled}") == hill_farm
}

// ---- Signatures

// What a volunteer may write below a -- line.
table Closing | written: Str             | is_count: Bool {
  name_only   | "Ann Lee"                | false
  blank       | ""                       | false
  rule        | "--"                     | false
  site        | "Site: hill.example.org" | false
  date        | "Date: 2026-05-01"       | false
  low         | "Min: 58"                | false
  high        | "High: 78"               | false
  motto       | "Moths matter"           | false
  look_alike  | "County: Yolo"           | false
  quoted      | "> Moths: 40"            | false
  moths       | "Moths: 8"               | true
  same        | "Moths: 4"               | true
  count       | "count:8"                | true
  moth_count  | "  MOTH  COUNT : 8"      | true
  in_words    | "Moths: a few"           | true
  no_value    | "Moths:"                 | true
  marked      | "\u{200e}Moths: 8"       | true
}

test "a signature never changes a report, and never hides a count" (
  closing: List<Closing>,
  has_space: Bool,
  opening: (Wording, Style)?,
) {
  var body = "{filled}--{if has_space { " " } else { "" }}\n"
  for line in closing { body += "{line.written}\n" }
  if opening is some((wording, style)) { body += "{wording.written(style)}\n\nMoths: 70\n" }
  match reading(body) {
    :form(form) => expect form == hill_farm and not closing.any(line => line.is_count)
    :mistake(mistake) => {
      expect closing.any(line => line.is_count)
      expect mistake.message() == "it has a Moths line in its signature"
    }
  }
}

test "odd spaces in its label don't hide a count" {
  label = each("MOTH  COUNT ", "Moth\u{a0}count")
  expect parse(filled.replace("Moths", label)) == hill_farm
  expect parse("{filled}--\n{label}: 8") fails Mistake.moths_in_signature
}
