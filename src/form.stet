// The text that a volunteer writes: one `Label: value` line for each field, among any other lines.
import time
import unicode
import zone
import ./heat { Temperature }
import ./scale { Scale }

pub data Form { site: Text, date: time.Date, moths: u32, low: Temperature, high: Temperature }

pub table Field | label: Str | expected: Str {
  site          | "Site"     | "a name"
  date          | "Date"     | "a date such as 2026-05-03"
  moths         | "Moths"    | "a whole number from 0 up"
  low           | "Min"      | "a possible temperature"
  high          | "Max"      | "a possible temperature"
}

pub type Mistake =
  | missing(Field)
  | repeated(Field)
  | unreadable(Field)
  | moths_in_signature
  | unclear_scale(named: Field, bare: Field)
  | low_above_high

pub fn Mistake.message(self) -> Text {
  match self {
    :missing(field) => "it has no {field.label} line"
    :repeated(field) => "it has more than one {field.label} line"
    :unreadable(field) => "{field.label} isn't {field.expected}"
    :moths_in_signature => "it has a Moths line in its signature"
    :unclear_scale(named, bare) => {
      "{named.label} names a scale that isn't the forecast's, and {bare.label} names none"
    }
    :low_above_high => "Min is above Max"
  }
}

fn field_labeled(label: Str) -> Field? {
  match unicode.name_key(unicode.words(label).join(" ")) {
    "site" => :site
    "date" => :date
    "moths" | "moth count" | "count" => :moths
    "min" | "minimum" | "low" => :low
    "max" | "maximum" | "high" => :high
    else => none
  }
}

pub fn field_in(line: Str) -> Field? {
  (label, some(_)) = line.cut(':') else return none
  field_labeled(label)
}

fn is_ornament(c: Char) -> Bool { c is '-' | '*' | ':' or c.is_space() }

fn without_case_or_spaces(text: Str) -> Text { unicode.words(text).join("").lower_ascii() }

// The rest of a line that begins as "===== Original Message" does, without its case or spaces.
fn after_banner(line: Str) -> Text? {
  if line.get(0) is some(first) and first.is_letter() { return none }  // This is only for speed.
  (rule, title) =
    unicode.split_prefix_where(line, c => c.is_space() or unicode.is_punctuation_or_symbol(c))
  if rule.is_empty() { return none }
  letters = without_case_or_spaces(title)
  letters.strip_prefix("originalmessage") else letters.strip_prefix("forwardedmessage")
}

// The same for "On Monday, Ann wrote:".
fn after_attribution(line: Str) -> Text? {
  (first_word, rest) = unicode.split_prefix_where(line, unicode.is_letter)
  if not first_word.equals_no_case_ascii("on") { return none }
  letters = without_case_or_spaces(rest)
  letters.cut_text("wrote:").1
}

fn is_bare_banner(words: Str) -> Bool {
  without_case_or_spaces(words)[..] is "originalmessage" | "forwardedmessage"
    | "beginforwardedmessage"
}

// Whether an older email comes next, which may or may not be quoted.
fn introduces_older_email(line: Str) -> Bool {
  words = unicode.trim_where(line, is_ornament).lower_ascii()
  (words.ends_with("wrote") and not line.ends_with("wrote"))
    or (words.ends_with("message") and is_bare_banner(words))
    or after_banner(line) is not none
    or after_attribution(line) is not none
}

// Bold text comes through as *From:*.
fn is_from_header(line: Str) -> Bool {
  (label, some(_)) = line.cut(':') else return false
  unicode.trim(label.replace("*", "")).equals_no_case_ascii("from")
}

// Whether this line begins an unquoted copy of an older email. Reading that copy would send an old
// report again, as if it were the latest. Some programs begin it on the line that introduces it.
fn begins_copy(line: Str, previous: Str) -> Bool {
  if line.starts_with(">") { return false }
  is_from_header(line)
    or (introduces_older_email(previous) and field_in(previous) != :site)
    or (after_banner(line) is some(rest) and rest.contains("from:"))
    or (after_attribution(line) is some(text) and is_unquoted_text(text))
}

fn is_unquoted_text(text: Str) -> Bool {
  not text.starts_with(">") and text.chars.any(unicode.is_letter)
}

// The lines that the volunteer wrote, without the invisible marks that mail programs put in.
fn own_lines(body: Str) -> List<Text> {
  visible = unicode.split_where(body, unicode.is_default_ignorable).join("")
  lines = visible.lines().map(line => unicode.trim(line)).filter(line => not line.is_empty())
  var own = List<Text>()
  for at, line in lines {
    if begins_copy(line, previous: if at > 0 { lines[at - 1] } else { "" }) { break }
    if not line.starts_with(">") { own.push(line) }
  }

  own
}

spec fn is_moths_line(line: Str) -> Bool {
  line.cut(':') is (label, some(_)) and field_labeled(label) == :moths
}

fn find_values(lines: [Text]) -> Map<Field, Text> {
  // No count is passed over, wherever it is.
  claim if succeeds {
    lines.count(is_moths_line) == if result.has(:moths) { 1 } else { 0 }
  }

  var values = Map<Field, Text>(), is_in_signature = false
  for at, line in lines {
    invariant lines[..at].count(is_moths_line) == if values.has(:moths) { 1 } else { 0 }

    if line == "--" { is_in_signature = true }
    (label, some(value)) = line.cut(':') else continue
    field = field_labeled(label) else continue
    if is_in_signature {
      // A signature may name a web site, but a count there is a second report.
      if field is :moths { fail Mistake.moths_in_signature }
      continue
    }

    if values.has(field) { fail Mistake.repeated(field) }
    values[field] = unicode.trim(value)
  }

  values
}

// Unicode counts the minus sign, U+2212, as a symbol.
fn is_dash(c: Char) -> Bool { unicode.category(c) is :dash_punctuation or c == '\u{2212}' }

// Phones and mail programs change punctuation as it's typed.
fn as_typed(c: Char) -> Text {
  match c {
    '‘' | '’' | '‚' | 'ʼ' | '´' | '`' => "'"
    '“' | '”' | '„' => "\""
    '—' => "--"
    '…' => "..."
    _ if is_dash(c) => "-"
    else => "{c}"
  }
}

// Mail programs put in no-break spaces, which mustn't make a new site. Nor must a letter that was
// lost in decoding, which leaves U+FFFD.
fn parse_site(text: Str) -> Text? {
  name = unicode.words(text).join(" ").char_list().map(as_typed).join("")
  if name.is_empty() or name.contains("\u{fffd}") { none } else { name }
}

fn parse_date(text: Str) -> time.Date? {
  time.Date.parse(text) else zone.parse_email_date(text).map(written => written.local_time().date)
}

fn parse_count(text: Str) -> u32? { u32.of(try text.parse_digits(10)) }

fn required<T>(values: Map<Field, Text>, field: Field, parse_value: fn(Str) -> T?) -> T {
  text = values.get(field) else fail Mistake.missing(field)
  parse_value(text) else fail Mistake.unreadable(field)
}

// Beside a temperature on the other scale, a bare number could be on either.
fn check_scales(low: Str, high: Str, scale: Scale) {
  match (Scale.named_in(low), Scale.named_in(high)) {
    (some(named), none) if named != scale => fail Mistake.unclear_scale(:low, :high)
    (none, some(named)) if named != scale => fail Mistake.unclear_scale(:high, :low)
    else => {}
  }
}

pub fn parse(body: Str, scale: Scale = :fahrenheit) -> Form {
  values = find_values(own_lines(body))
  site = required(values, :site, parse_site)
  date = required(values, :date, parse_date)
  moths = required(values, :moths, parse_count)

  // This comes first, since a bare number may only seem impossible on the wrong scale.
  if values.get(:low) is some(min_text) and values.get(:high) is some(max_text) {
    check_scales(min_text, max_text, scale)
  }

  low = required(values, :low, text => scale.parse(text))
  high = required(values, :high, text => scale.parse(text))
  if low > high { fail Mistake.low_above_high }
  Form { site, date, moths, low, high }
}
