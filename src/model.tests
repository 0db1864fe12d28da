// A slow, plain version of the whole tool, written from SPEC.md, README.md and NOTES.md. It mustn't
// call the real code, or one slip would change both. Degree-days are whole hundredths here.
import ./letters { DayOffset, Letter, Place, date_at }

type Base = Int where 40 <= it <= 70
type Width = Int where 1 <= it <= 40
type StartOffset = DayOffset where it < 6
type Need = Int where 1 <= it <= 200
type DaysEarly = Int where 0 <= it <= 30

// The command's options. The cutoff is `width` above the base.
pub data Setup {
  start: StartOffset,
  base: Base,
  width: Width,
  needs: (Need, Need),
  margin: DaysEarly,
}

pub fn Setup.arguments(self) -> Text {
  margin = if @margin == 0 { "" } else { " --margin {@margin}" }
  "--start {date_at(@start)} --base {@base} --cutoff {@base + @width} "
    + "--stage flight={@needs.0} --stage hatch={@needs.1}{margin}"
}

// A report that counts, and the number of its email.
data Kept { number: Int, letter: Letter }

fn latest(sent: [Letter], place: Place, offset: Int) -> Kept? {
  var found: Kept? = none
  for at, letter in sent {
    if not letter.is_good() or letter.place != place or letter.offset != offset { continue }
    if found is some(other) and other.letter.sent_at() > letter.sent_at() { continue }
    found = Kept { number: at + 1, letter }
  }

  found
}

fn Setup.gain(self, letter: Letter) -> Int {
  base = @base * 100
  cutoff = (@base + @width) * 100
  low = min(max(letter.low().units * 10, base), cutoff)
  high = min(max(letter.high().units * 10, base), cutoff)
  (low + high) / 2 - base
}

// An estimated day, and its From column.
data Guess { offset: Int, gain: Int, from: Text }

// Settles one day, by the first rule that applies.
fn Setup.guess(self, sent: [Letter], place: Place, offset: Int) -> Guess? {
  if latest(sent, place, offset) is not none { return none }
  var first = offset, last = offset
  while first > 0 and latest(sent, place, first - 1) is none { first -= 1 }
  while last < letters.day_count and latest(sent, place, last + 1) is none { last += 1 }
  if last - first + 1 <= 3
      and latest(sent, place, first - 1) is some(before)
      and latest(sent, place, last + 1) is some(after) {
    gain = (@gain(before.letter) + @gain(after.letter)) / 2
    return Guess { offset, gain, from: "estimated from this site" }
  }

  others =
    Place.all.filter(other => other != place).filter_map(other => latest(sent, other, offset))
  if others.is_empty() { return none }
  gain = others.sum(other => @gain(other.letter)) / others.size
  Guess {
    offset,
    gain,
    from: "estimated from {others.size.with_noun("other site", "other sites")}",
  }
}

fn shown(hundredths: Int) -> Text { "{hundredths / 100}.{(hundredths % 100).zero_pad(2)}" }

// A tie goes to the even number.
fn mean(gains: [Int]) -> Int {
  down = gains.sum() / gains.size
  twice_left = 2 * (gains.sum() % gains.size)
  if twice_left > gains.size or (twice_left == gains.size and down % 2 == 1) {
    down + 1
  } else {
    down
  }
}

// Steps through the days to come, each of which adds the mean of `week`, and then back through the
// margin.
fn Setup.prediction(self, need: Int, reported: Int, total: Int, last: Int, week: [Int]) -> Text {
  if reported >= need { return "reached by {date_at(last)}" }
  if total >= need { return "probably reached by {date_at(last)}" }
  if week.all(gain => gain == 0) { return "no date, too cold lately to project" }
  var ahead = 1
  while total * week.size + ahead * week.sum() < need * week.size { ahead += 1 }
  for _ in 0..@margin {
    if ahead > 0 { ahead -= 1 }
  }

  "projected for {date_at(last + ahead)}"
}

fn moth_line(days: [Letter]) -> Text {
  var peak = days[0]
  for day in days {
    if day.moths > peak.moths { peak = day }
  }

  if peak.moths == 0 { return "Moths none caught" }
  "Moths {days.sum(day => Int(day.moths))} in all, {days[days.size - 1].moths} on the last day, "
    + "peak of {peak.moths} on {date_at(peak.offset)}"
}

fn Setup.summary(self, days: [Letter], guesses: [Guess], estimate: Bool) -> List<Text> {
  last = days[days.size - 1].offset
  reported = days.sum(day => @gain(day))
  total = reported + guesses.sum(guess => guess.gain)
  week = days.filter(day => day.offset >= last - 6).map(day => @gain(day))
  var missing = 0
  for offset in @start..=last {
    if guesses.any(guess => guess.offset == offset) { continue }
    if not days.any(day => day.offset == offset) { missing += 1 }
  }

  flight = "flight ({@needs.0}) {@prediction(@needs.0 * 100, reported, total, last, week)}"
  hatch = "hatch ({@needs.1}) {@prediction(@needs.1 * 100, reported, total, last, week)}"
  warning = if missing > 0 { ", so the degree-days may be low" } else { "" }
  part = if estimate { " ({shown(total - reported)} estimated)" } else { "" }
  guessed = if estimate { " {guesses.size} estimated," } else { "" }
  [
    "Degree-days {shown(total)} through {date_at(last)}{part}, lately {shown(mean(week))} a day",
    "Days {days.size} reported,{guessed} {missing} missing{warning}",
    moth_line(days),
    if @needs.0 <= @needs.1 { flight } else { hatch },
    if @needs.0 <= @needs.1 { hatch } else { flight },
  ]
}

fn Setup.daily_table(self, counted: [Kept], guesses: [Guess]) -> List<Text> {
  var lines: List<Text> = ["", "Date Moths Min Max Gained Total From"]
  for offset in 0..letters.day_count {
    total = counted.filter(one => one.letter.offset <= offset).sum(one => @gain(one.letter))
      + guesses.filter(one => one.offset <= offset).sum(one => one.gain)
    if guesses.first_where(one => one.offset == offset) is some(guess) {
      lines.push("{date_at(offset)} - - - {shown(guess.gain)} {shown(total)} {guess.from}")
    }

    kept = counted.first_where(one => one.letter.offset == offset) else continue
    day = kept.letter
    lines.push(
      "{date_at(day.offset)} {day.moths} {day.low()} {day.high()} {shown(@gain(day))} "
        + "{shown(total)} {letters.sender(kept.number)}"
    )
  }

  lines
}

// The lines of standard output, with one space between words.
pub fn Setup.bulletin(self, sent: [Letter], daily: Bool, estimate: Bool) -> List<Text> {
  margin = match @margin {
    0 => ""
    1 => ", margin 1 day"
    else => ", margin {@margin} days"
  }

  var lines: List<Text> = [
    "Degree-days from {date_at(@start)}, base {@base}.0°F, cutoff {@base + @width}.0°F{margin}",
  ]

  if not sent.any(letter => letter.is_good()) { return lines + ["", "No reports"] }
  for place in Place.all {
    var kept = List<Kept>()
    for offset in 0..letters.day_count {
      if latest(sent, place, offset) is some(one) { kept.push(one) }
    }

    last = kept.last() else continue
    lines += ["", last.letter.site()]
    counted = kept.filter(one => one.letter.offset >= @start)
    if counted.is_empty() {
      lines.push("No reports since the start date")
      continue
    }

    var guesses = List<Guess>()
    for offset in @start..=last.letter.offset {
      if estimate and @guess(sent, place, offset) is some(guess) { guesses.push(guess) }
    }

    lines += @summary(counted.map(one => one.letter), guesses, estimate)
    if daily { lines += @daily_table(counted, guesses) }
  }

  lines
}

// All of standard error.
pub fn stderr(sent: [Letter]) -> Text {
  var text = ""
  for at, letter in sent {
    :flawed(flaw) = letter.fate else continue
    sender = if flaw is :anonymous { "nobody" } else { "\"{letters.sender(at + 1)}\"" }
    text += "trapcast: skipped email {at + 1} (from {sender}, subject Traps): {flaw.reason}\n"
  }

  marked = sent.count(letter => letter.fate is :marked(_))
  if marked > 0 {
    text += "trapcast: emails left out as deleted or drafts: {marked}\n"
  }

  text
}
