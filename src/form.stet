// Reads a report from a volunteer's text: one `Label: value` line for each field, among any others.
import time
import unicode
import zone
import ./fields { Field, field_labeled }
import ./heat { Temperature }
import ./names { SiteName }
import ./replies
import ./scale { Scale }

pub data Form { site: SiteName, date: time.Date, moths: u32, low: Temperature, high: Temperature }

pub type Mistake =
  | missing(Field)
  | repeated(Field)
  | unreadable(Field)
  | moths_in_signature
  | unclear_scale(named: Field, bare: Field)
  | low_above_high

pub fn Mistake.message(self) -> Text {
  match self {
    :missing(field) => "it has no {field.label} line"
    :repeated(field) => "it has more than one {field.label} line"
    :unreadable(field) => "{field.label} isn't {field.expected}"
    :moths_in_signature => "it has a Moths line in its signature"
    :unclear_scale(named, bare) => {
      "{named.label} names a scale that isn't the forecast's, and {bare.label} names none"
    }
    :low_above_high => "Min is above Max"
  }
}

spec fn is_moths_line(line: Str) -> Bool {
  line.cut(':') is (label, some(_)) and field_labeled(label) == :moths
}

fn find_values(lines: [Text]) -> Map<Field, Text> {
  // No count is passed over, wherever it is.
  claim if succeeds {
    lines.count(is_moths_line) == if result.has(:moths) { 1 } else { 0 }
  }

  var values = Map<Field, Text>(), is_in_signature = false
  for at, line in lines {
    invariant lines[..at].count(is_moths_line) == if values.has(:moths) { 1 } else { 0 }

    if line == "--" { is_in_signature = true }
    (label, some(value)) = line.cut(':') else continue
    field = field_labeled(label) else continue
    if is_in_signature {
      // A signature may name a web site, but a count there is a second report.
      if field is :moths { fail Mistake.moths_in_signature }
      continue
    }

    if values.has(field) { fail Mistake.repeated(field) }
    values[field] = unicode.trim(value)
  }

  values
}

fn parse_date(text: Str) -> time.Date? {
  time.Date.parse(text) else zone.parse_email_date(text).map(written => written.local_time().date)
}

fn parse_count(text: Str) -> u32? { u32.of(try text.parse_digits(10)) }

fn required<T>(values: Map<Field, Text>, field: Field, parse_value: fn(Str) -> T?) -> T {
  text = values.get(field) else fail Mistake.missing(field)
  parse_value(text) else fail Mistake.unreadable(field)
}

// Beside a temperature on the other scale, a bare number could be on either.
fn check_scales(low: Str, high: Str, scale: Scale) {
  match (Scale.named_in(low), Scale.named_in(high)) {
    (some(named), none) if named != scale => fail Mistake.unclear_scale(:low, :high)
    (none, some(named)) if named != scale => fail Mistake.unclear_scale(:high, :low)
    else => {}
  }
}

pub fn parse(body: Str, scale: Scale = :fahrenheit) -> Form {
  values = find_values(replies.own_lines(body))
  site = required(values, :site, SiteName.parse)
  date = required(values, :date, parse_date)
  moths = required(values, :moths, parse_count)

  // This comes first, since a bare number may only seem impossible on the wrong scale.
  if values.get(:low) is some(min_text) and values.get(:high) is some(max_text) {
    check_scales(min_text, max_text, scale)
  }

  low = required(values, :low, text => scale.parse(text))
  high = required(values, :high, text => scale.parse(text))
  if low > high { fail Mistake.low_above_high }
  Form { site, date, moths, low, high }
}
