// Mailboxes for tests to draw. A Letter says what a volunteer meant, and what became of the email.
import codec
import random
import time { DayNumber }
import ./heat { Degrees }

// In order of their names. The spellings of one place differ only in case, spacing and the style
// of their punctuation.
pub table Place | spellings: List<Text> {
  creek         | ["creek", "Creek", "CREEK"]
  hill          | ["Hill", "hill", "HILL"]
  hill_farm     | ["Hill Farm", "hill  farm", "HILL\u{a0}FARM"]
  ridge         | ["Ridge-Bo's", "ridge — bo´s", "RIDGE - BO'S"]
}

// All three of these are one instant, and the hours and zones are few so that such ties are common:
// 09:00 -0700, 12:00 -0400 and 19:00 +0300.
const hours = [9, 12, 19]
const zones = [-7, -4, 3]

pub type OneOfThree = Int where 0 <= it < 3

// This is long enough for a day to drop out of the last week.
pub const day_count = 12

// Counts from 2026-04-28.
pub type DayOffset = Int where 0 <= it < day_count

// Tenths of a degree, from 40 to 100.
pub type Tenths = Int where 400 <= it <= 1000

pub type Wrapping = plain | base64 | multipart | above_a_quote | above_a_copy

pub table Flaw | reason: Str {
  chatter      | "it has no Site line"
  thanks       | "it has no Site line"
  two_counts   | "it has more than one Moths line"
  two_reports  | "it has a Moths line in its signature"
  typo         | "Max isn't a possible temperature"
  one_scale    | "Max names a scale that isn't the forecast's, and Min names none"
  upside_down  | "Min is above Max"
  postdated    | "its Date line is after the day it was sent"
  undated      | "it has no Date line"
  anonymous    | "its From header has no address"
  timeless     | "its Date header is missing or unreadable"
  wrong_clock  | "its Date header is in the future"
  garbled      | "it can't be decoded: a part's Base64, quoted-printable or uuencode is damaged"
  only_html    | "it has no plain text"
}

pub table Mark | header: Str {
  deleted      | "X-Status: D\n"
  draft        | "X-Status: T\n"
  expunged     | "X-Mozilla-Status: 0009\n"
  trashed      | "X-Gmail-Labels: Opened,Trash\n"
}

// There are two cases for a good email, so that about half of those drawn are good. One that's
// `late` may be sent days after the day in its Date line.
pub type Fate = same_day | late(days_late: OneOfThree) | flawed(Flaw) | marked(Mark)

pub data Letter {
  place: Place,
  spelling: OneOfThree,
  offset: DayOffset,
  hour: OneOfThree,
  zone: OneOfThree,
  moths: u8,
  readings: (Tenths, Tenths),
  wrapping: Wrapping,
  is_reply: Bool,
  fate: Fate,
}

pub fn day_at(offset: Int) -> DayNumber { 20_571 + offset }
pub fn date_at(offset: Int) -> time.Date { time.Date.from_day_number(day_at(offset)) }

// The address differs for each email of a mailbox, so a test can tell which one a report is from.
pub fn sender(number: Int) -> Text { "v{number}@example.org" }

pub fn Letter.is_good(self) -> Bool { @fate is :same_day | :late(_) }
pub fn Letter.low(self) -> Degrees { Degrees.units(min(@readings.0, @readings.1)) }
pub fn Letter.high(self) -> Degrees { Degrees.units(max(@readings.0, @readings.1)) }

// The site's name as it should be shown.
pub fn Letter.site(self) -> Text {
  @place.spellings[@spelling]
    .replace("  ", " ")
    .replace("\u{a0}", " ")
    .replace("—", "--")
    .replace("´", "'")
}

fn Letter.sent_offset(self) -> Int {
  @offset + if @fate is :late(days) { days } else { 0 }
}

pub fn Letter.sent_at(self) -> Moment {
  Moment.epoch() + 24h * day_at(@sent_offset()) + 1h * (hours[@hour] - zones[@zone])
}

fn Letter.has(self, flaw: Flaw) -> Bool { @fate == :flawed(flaw) }

fn Letter.date_header(self) -> Text {
  if @has(:timeless) { return "soon" }
  date = date_at(@sent_offset())
  month = if date.month == 4 { "Apr" } else { "May" }
  year = if @has(:wrong_clock) { 2062 } else { 2026 }
  sign = if zones[@zone] < 0 { "-" } else { "+" }
  "{date.day} {month} {year} {hours[@hour].zero_pad(2)}:00 {sign}0{zones[@zone].abs()}00"
}

fn Letter.text(self) -> Text {
  if @has(:chatter) { return "See you on Friday\n" }
  low = if @has(:upside_down) { @high() + 0.1 } else { @low() }
  high = if @has(:typo) { @high() * 10 } else { @high() }
  unit = if @has(:one_scale) { "°C" } else { "" }
  var text = "Site: {@place.spellings[@spelling]}\nMin: {low}\nMax: {high}{unit}\nMoths: {@moths}\n"
  date = date_at(if @has(:postdated) { @offset + 1 } else { @offset })
  if not @has(:undated) { text += "Date: {date}\n" }
  if @has(:two_counts) { text += "Count: 3\n" }
  if @has(:two_reports) { text += "--\n{text.replace("Site: ", "Site: Upper ")}" }
  if @has(:thanks) { text = "Thanks!\n\nOn Friday, Bo wrote: Hi,\n{text}" }
  text
}

// The headers that describe the body, and then the body.
fn Letter.content(self) -> Text {
  text = @text()
  if @has(:only_html) { return "Content-Type: text/html\n\n{text}" }
  if @has(:garbled) {
    return "Content-Transfer-Encoding: base64\n\n!!{codec.base64(text)}\n"
  }

  match @wrapping {
    :plain => "\n{text}"
    :base64 => "Content-Transfer-Encoding: base64\n\n{codec.base64(text)}\n"
    :multipart => "Content-Type: multipart/alternative; boundary=b\n\n--b\n\n{text}"
      + "--b\nContent-Type: text/html\n\n<p>\nSite: Marsh\n</p>\n--b--\n"
    :above_a_quote => "\n>From the north field:\n{text}\nBo wrote:\n> Site: Marsh\n> Moths: 9\n"
    :above_a_copy =>
      "\n>From the north field:\n{text}________\nFrom: Bo <bo@example.org>\nMoths: 9\n"
  }
}

fn Letter.email(self, number: Int) -> Text {
  var text = "From - Mon May  4 02:30:00 2026\nSubject: Traps\nDate: {@date_header()}\n"
  if not @has(:anonymous) { text += "From: {sender(number)}\n" }
  if @is_reply { text += "In-Reply-To: <1@example.org>\n" }
  if @fate is :marked(mark) { text += mark.header }
  "{text}{@content()}\n"
}

pub fn mailbox_of(letters: [Letter]) -> Text {
  var file = ""
  for at, letter in letters { file += letter.email(number: at + 1) }
  file
}

// A drawn list is mostly too short to fill a week. This has about two emails for each site and day.
pub fn busy_season(seed: u64) -> List<Letter> {
  var rng = random.new(seed)
  List.filled_by(2 * Place.all.size * day_count, _ => Letter {
    place: Place.all[rng.below(Place.all.size)],
    spelling: rng.below(3),
    offset: rng.below(day_count),
    hour: rng.below(3),
    zone: rng.below(3),
    moths: u8(rng.below(10)),
    readings: (400 + rng.below(601), 400 + rng.below(601)),
    wrapping: Wrapping.all[rng.below(Wrapping.all.size)],
    is_reply: rng.below(2) == 0,
    fate: match rng.below(10) {
      0 => :flawed(Flaw.all[rng.below(Flaw.all.size)])
      1 => :marked(Mark.all[rng.below(Mark.all.size)])
      2..=5 => :same_day
      else => :late(rng.below(3))
    },
  })
}
