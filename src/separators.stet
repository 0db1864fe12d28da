// Finds an email that the mbox reader took for part of the one above, because it didn't know the
// separator between them. The bytes here are as the mailbox stores them: a line of text that begins
// with "From " is escaped as ">From ", and a separator isn't.
import extra/mbox
import extra/mime
import ./form

// A doubtful separator is more often a volunteer's own words. One that's in a field is more often
// that field's text, as in "X-Gmail-Labels: Opened,From volunteers".
type Separator = likely | doubtful | in_field

// What comes before "From " where it's one of a line's words, or is escaped.
const word_openers = ascii_set(" \t>*_\"'([")

// Joining two exports can leave a separator in the middle of a line, as in "AnnFrom - ".
fn separator_in(line: [u8]) -> Separator? {
  (before, some(after)) = line.cut_last_bytes("From ") else return none
  name = field_name(line)
  if line.starts_with("From ") and name is none { return :likely }
  if after.trim_start().starts_with(":") { return none }

  is_run_on = before.last() is some(byte) and not word_openers.has(byte)
  is_subject = name == "subject" or name == "thread-topic"
  if as_separator(after) is some(message) {
    if is_run_on or not is_subject or message.received_at is not none { return :likely }
  }

  // A header's own fields may say From, and they have a header below them.
  if is_subject or is_folded(line) or (name is not none and not is_run_on) { return none }
  if name is none {
    return if is_run_on { :likely } else { :doubtful }
  }

  if has_earlier_separator(line) { :doubtful } else { :in_field }
}

// Whether a proper separator begins before the line's last "From ". It would have a time and a
// year, which the first "From " then has after it too, or a dash. Asking the reader about each one
// would take quadratic time.
fn has_earlier_separator(line: [u8]) -> Bool {
  rests = line.find_all_bytes("From ").map(at => line[at + "From ".size..])
  [first, _, ..] = rests else return false
  as_separator(first) is not none or rests.any(rest => rest.words().first() == "-")
}

// What the reader would make of "From " and this, on a line of their own below another email.
fn as_separator(after: [u8]) -> mbox.Message? {
  messages = mbox.parse(concat(["From -\n\nFrom ", after, "\n"])) catch mbox.FormatError {} {
    panic("it begins with a separator")
  }

  messages.get(1)
}

// In lower case, or none if the line isn't a header field.
fn field_name(line: [u8]) -> Text? {
  (before, some(_)) = line.cut(':') else return none
  name = before.trim_end()
  if name.is_empty() or not name.all(byte => byte is '!'..='~') { return none }
  name.utf8_lossy().lower_ascii()
}

fn is_folded(line: [u8]) -> Bool { line.first() is some(' ' | '\t') }

// An empty line ends a header, and none has a dividing line or a report's lines in it.
fn ends_header(line: [u8]) -> Bool {
  if line.trim().is_empty() { return true }
  if is_folded(line) { return false }
  line[0] is '-' | '_' | '=' | '*'
    or form.field_in(line.utf8_lossy()) is some(:site | :moths | :low | :high)
}

// Mail programs leave these out when they copy an older email into a reply.
fn is_for_machines(name: Str) -> Bool {
  name is "received" | "return-path" | "message-id" | "mime-version" | "content-type"
}

// What a header's lines have shown so far.
type Signs {
  has_sender_or_time: Bool = false,
  has_machine_field: Bool = false,
  has_sent: Bool = false,
}

fn Signs.note(edit self, line: [u8]) {
  name = field_name(line) else return

  // A header's Date has a time of day, unlike a report's.
  is_time = name == "date" and line.count(byte => byte == ':') > 1
  if name == "from" or is_time { @has_sender_or_time = true }
  if is_for_machines(name) { @has_machine_field = true }
  if name == "sent" { @has_sent = true }
}

// Only a copy in a reply has a Sent line.
fn Signs.show_an_email(self, below: Separator) -> Bool {
  @has_sender_or_time and (@has_machine_field or (below is :likely and not @has_sent))
}

fn begins_email(separator: Separator, below: [u8]) -> Bool {
  var signs = Signs {}, has_passed_suspect = false
  for at, line in below.split('\n') {
    if ends_header(line) or (at == 0 and field_name(line) is none) { break }
    signs.note(line)
    next = separator_in(line) else continue

    // The header may end at its first suspect line. If it doesn't, it's judged as a whole.
    if not has_passed_suspect and signs.show_an_email(below: separator) { return true }
    has_passed_suspect = true

    // The caller looks below this line next, and always going on would take quadratic time. But a
    // field's own text mustn't hide the rest of the header from a separator that's more certain.
    if next is not :in_field or separator is :in_field { break }
  }

  signs.show_an_email(below: separator)
}

// How many of an email's first bytes are known to be its own header. With a second From field, it
// may be one header that was cut off and another that was joined on.
fn own_header_size(stored: [u8]) -> Size {
  headers = mime.Headers.parse(stored)
  if headers.get_all("from").size > 1 { 0 } else { headers.raw.size }
}

pub fn hides_an_email(stored: [u8]) -> Bool {
  // Most emails have no suspect line, and this is quicker than going through a photo's.
  if not stored.contains("From ") { return false }

  var rest = stored, header_size: Size? = none
  while rest.cut('\n') is (line, some(below)) {
    start = stored.size - rest.size
    rest = below
    separator = separator_in(line) else continue
    if separator is :in_field {
      // Few emails get here, so the header is only parsed when it's first needed.
      size = header_size else own_header_size(stored)
      header_size = size
      if start < size { continue }
    }

    if begins_email(separator, below) { return true }
  }

  false
}
