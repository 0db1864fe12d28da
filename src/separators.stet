// Finds an email that the mbox reader took for part of the one above, because it didn't know the
// separator between them. The bytes here are as the mailbox stores them: a line of text that begins
// with "From " is escaped as ">From ", and a separator isn't.
import extra/mbox
import ./form

// A doubtful separator is more often a volunteer's own words.
type Separator = likely | doubtful

// What comes before "From " where it's one of a line's words, or is escaped.
const word_openers = ascii_set(" \t>*_\"'([")

// Joining two exports can leave a separator in the middle of a line, as in "AnnFrom - ".
fn separator_in(line: [u8]) -> Separator? {
  (before, some(after)) = line.cut_last_bytes("From ") else return none
  name = field_name(line)
  if line.starts_with("From ") and name is none { return :likely }
  if after.trim_start().starts_with(":") { return none }

  is_run_on = before.last() is some(byte) and not word_openers.has(byte)
  is_subject = name == "subject" or name == "thread-topic"
  if as_separator(after) is some(message) {
    if is_run_on or not is_subject or message.received_at is not none { return :likely }
  }

  // A header's own fields may say From, and they have a header below them.
  if is_subject or is_folded(line) or (name is not none and not is_run_on) { return none }
  if is_run_on and name is none { :likely } else { :doubtful }
}

// What the reader would make of "From " and this, on a line of their own below another email.
fn as_separator(after: [u8]) -> mbox.Message? {
  messages = mbox.parse(concat(["From -\n\nFrom ", after, "\n"])) catch mbox.FormatError {} {
    panic("it begins with a separator")
  }

  messages.get(1)
}

// In lower case, or none if the line isn't a header field.
fn field_name(line: [u8]) -> Text? {
  (before, some(_)) = line.cut(':') else return none
  name = before.trim_end()
  if name.is_empty() or not name.all(byte => byte is '!'..='~') { return none }
  name.utf8_lossy().lower_ascii()
}

fn is_folded(line: [u8]) -> Bool { line.first() is some(' ' | '\t') }

// An empty line ends a header, and none has a dividing line or a report's lines in it.
fn ends_header(line: [u8]) -> Bool {
  if line.trim().is_empty() { return true }
  if is_folded(line) { return false }
  line[0] is '-' | '_' | '=' | '*'
    or form.field_in(line.utf8_lossy()) is some(:site | :moths | :low | :high)
}

// The lines of the header that these bytes begin with, if any.
fn header_lines(bytes: [u8]) -> List<[u8]> {
  var header = List<[u8]>()
  for line in bytes.split('\n') {
    if ends_header(line) or (header.is_empty() and field_name(line) is none) { break }
    header.push(line)

    // The caller looks below this line next. Going on would take quadratic time.
    if separator_in(line) is not none { break }
  }

  header
}

// Mail programs leave these out when they copy an older email into a reply.
fn is_for_machines(name: Str) -> Bool {
  name is "received" | "return-path" | "message-id" | "mime-version" | "content-type"
}

// A header's Date has a time of day, unlike a report's.
fn gives_sender_or_time(line: [u8]) -> Bool {
  name = field_name(line)
  name == "from" or (name == "date" and line.count(byte => byte == ':') > 1)
}

fn begins_email(separator: Separator, below: [u8]) -> Bool {
  header = header_lines(below)
  if not header.any(gives_sender_or_time) { return false }

  // Only a copy in a reply has a Sent line.
  names = header.filter_map(field_name)
  names.any(name => is_for_machines(name)) or (separator is :likely and not names.has("sent"))
}

pub fn hides_an_email(stored: [u8]) -> Bool {
  // Most emails have no suspect line, and this is quicker than going through a photo's.
  if not stored.contains("From ") { return false }

  var rest = stored
  while rest.cut('\n') is (line, some(below)) {
    if separator_in(line) is some(separator) and begins_email(separator, below) { return true }
    rest = below
  }

  false
}

// Takes one > off each line that has "From " after one or more of them.
pub fn unescape(edit bytes: List<u8>) {
  if not bytes.contains(">From ") { return }
  var unescaped = List<u8>()
  for at, line in bytes.split('\n') {
    if at > 0 { unescaped.push('\n') }
    is_escaped = line.starts_with(">") and line.trim_start_chars(">").starts_with("From ")
    unescaped.extend(if is_escaped { line[1..] } else { line })
  }

  bytes = unescaped
}
