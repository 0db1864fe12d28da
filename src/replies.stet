// Picks out the lines that a volunteer wrote from the quotes and older emails around them. Reading
// an older email would send its report again, as if it were the latest.
import unicode
import ./fields

// ---- Openings

// A line that introduces an older email. The cases are in the order of README.md's list. Two hold
// the rest of their line, without its case or spaces.
type Opening =
  | from_header              // From: Ann
  | banner(rest: Text)       // ===== Original Message =====
  | attribution(rest: Text)  // On Monday, Ann wrote: Hi,
  | ends_in_wrote            // Ann wrote:
  | bare_banner              // Begin forwarded message:

fn opening_in(line: Str) -> Opening? {
  from_header(line)
    else banner(line)
    else attribution(line)
    else ends_in_wrote(line)
    else bare_banner(line)
}

fn without_case_or_spaces(text: Str) -> Text { unicode.words(text).join("").lower_ascii() }

fn without_ornaments(line: Str) -> Str {
  unicode.trim_where(line, c => c is '-' | '*' | ':' or c.is_space())
}

// It begins with "From:", which in bold comes through as *From:*.
fn from_header(line: Str) -> Opening? {
  (label, some(_)) = line.cut(':') else return none
  if unicode.trim(label.replace("*", "")).equals_no_case_ascii("from") {
    :from_header
  } else {
    none
  }
}

// It begins with punctuation, and then "Original message" or "Forwarded message".
fn banner(line: Str) -> Opening? {
  if line.get(0) is some(first) and first.is_letter() { return none }  // This is only for speed.
  (rule, title) =
    unicode.split_prefix_where(line, c => c.is_space() or unicode.is_punctuation_or_symbol(c))
  if rule.is_empty() { return none }
  letters = without_case_or_spaces(title)
  :banner(
    try (letters.strip_prefix("originalmessage") else letters.strip_prefix("forwardedmessage"))
  )
}

// It begins with the word "On", and contains "wrote:".
fn attribution(line: Str) -> Opening? {
  (first_word, rest) = unicode.split_prefix_where(line, unicode.is_letter)
  if not first_word.equals_no_case_ascii("on") { return none }
  letters = without_case_or_spaces(rest)
  :attribution(try letters.cut_text("wrote:").1)
}

// It ends with "wrote:" or "wrote ----". With nothing after it, "wrote" may just end a sentence.
fn ends_in_wrote(line: Str) -> Opening? {
  if not without_ornaments(line).ends_with_no_case_ascii("wrote") or line.ends_with("wrote") {
    return none
  }

  // A site may be named "Where Ann wrote -". Its report mustn't be lost with a hyphen there, when
  // it's read with any other style of dash.
  if fields.field_in(line) == :site { none } else { :ends_in_wrote }
}

// It's just "Original message", "Forwarded message" or "Begin forwarded message".
fn bare_banner(line: Str) -> Opening? {
  words = without_ornaments(line)
  if not words.ends_with_no_case_ascii("message") { return none }
  match without_case_or_spaces(words) {
    "originalmessage" | "forwardedmessage" | "beginforwardedmessage" => :bare_banner
    else => none
  }
}

// ---- The volunteer's own lines

fn is_quoted(line: Str) -> Bool { line.starts_with(">") }

// Some programs begin the older email on the line that introduces it.
fn Opening.holds_older_text(self) -> Bool {
  match self {
    :from_header => true
    :banner(rest) => rest.contains("from:")
    :attribution(rest) => not is_quoted(rest) and rest.chars.any(unicode.is_letter)
    :ends_in_wrote | :bare_banner => false
  }
}

// The lines that aren't quoted, up to any unquoted copy of an older email, since nothing shows
// where that ends. They come without the invisible marks that mail programs put in.
pub fn own_lines(body: Str) -> List<Text> {
  visible = unicode.split_where(body, unicode.is_default_ignorable).join("")
  lines = visible.lines().map(line => unicode.trim(line)).filter(line => not line.is_empty())
  var own = List<Text>(), is_below_opening = false
  for at, line in lines {
    // Only a quote's last line can introduce a copy, so the others are passed over for speed.
    if is_quoted(line) and lines.get(at + 1) is some(next) and is_quoted(next) { continue }
    opening = opening_in(line)
    if not is_quoted(line) {
      if is_below_opening or (opening is some(found) and found.holds_older_text()) { break }
      own.push(line)
    }

    is_below_opening = opening is not none
  }

  own
}
