// Finds an email that the mbox reader took for part of the one above, because it didn't know the
// separator between them. The bytes here are as the mailbox stores them: a line of text that begins
// with "From " is escaped as ">From ", and a separator isn't.
//
// It takes two things to show such an email: a suspect line, whose "From " may be a separator, and
// a header directly below it. The less certain the suspect is, the more the header has to show.
import extra/mbox
import extra/mime
import ./fields

// In lower case, or none if the line isn't a header field.
fn field_name(line: [u8]) -> Text? {
  (before, some(_)) = line.cut(':') else return none
  name = before.trim_end()
  if name.is_empty() or not name.all(byte => byte is '!'..='~') { return none }
  name.utf8_lossy().lower_ascii()
}

fn is_folded(line: [u8]) -> Bool { line.first() is some(' ' | '\t') }

// ---- Suspect lines

// What the reader makes of a "From " and the rest of its line, on a line of their own. A dated
// separator is a proper one whose date can be read.
type Shape = malformed | proper | dated

// A file has to begin with a proper separator, so the reader can judge one by itself.
fn shape_of(separator: [u8]) -> Shape {
  messages = mbox.parse(separator) catch mbox.FormatError {} { return :malformed }
  if messages.any(message => message.received_at is not none) { :dated } else { :proper }
}

// The kind of line that a "From " is in. A folded line continues the field above it.
type Place = text | field | subject | folded

fn place_of(line: [u8]) -> Place {
  name = field_name(line) else return if is_folded(line) { :folded } else { :text }
  if name == "subject" or name == "thread-topic" { :subject } else { :field }
}

// A doubtful separator is more often someone's own words.
type Certainty = likely | doubtful

// `is_joined` means that the "From " isn't a word of its own, as in "AnnFrom - ". Joining two
// exports leaves a separator like that, if the first doesn't end with a line break.
table certainty_of(place: Place, shape: Shape, is_joined: Bool) -> Certainty? {
  // People write subjects such as "Counts From - Hill" and "News From bo@example.org".
  :subject | :proper           | false => none

  // Anywhere else, hardly anyone writes a proper separator by chance.
  _        | :proper or :dated | _     => :likely

  // "AnnFrom root" isn't how people write, but "Greetings From Hill" is.
  :text    | :malformed        | true  => :likely
  :text    | :malformed        | false => :doubtful

  // "Tel: 555From root" is a join, but "X-Gmail-Labels: Opened,From volunteers" looks the same.
  :field   | :malformed        | true  => :doubtful

  // Names, subjects and spam reports often say From, and they always have a header below them.
  _        | :malformed        | _     => none
}

// A line that may have a separator in it. It `may_be_field_text` if it's a field, and all that's
// against it is a "From " that wouldn't be a proper separator.
data Suspect { certainty: Certainty, may_be_field_text: Bool = false }

// What comes before "From " where it's one of a line's words, or is escaped.
const word_openers = ascii_set(" \t>*_\"'([")

// A separator runs to the end of its line, so a line is judged by its last "From ".
fn suspect_in(line: [u8]) -> Suspect? {
  at = try line.find_last_bytes("From ")
  place = place_of(line)

  // A mailbox escapes a line of text that begins like this, so it's most likely "From root".
  if line.starts_with("From ") and place is :text { return Suspect { certainty: :likely } }

  // "From : Ann" is a From field, which may have been copied, quoted or escaped.
  if line[at + "From ".size..].trim_start().starts_with(":") { return none }

  shape = shape_of(line[at..])
  is_joined = at > 0 and not word_openers.has(line[at - 1])
  Suspect {
    certainty: try certainty_of(place, shape, is_joined),
    may_be_field_text: place is :field and shape is :malformed and not has_earlier_separator(line),
  }
}

// Whether a proper separator begins before the line's last "From ", as in "From - Hill,From Bo".
// Asking the reader about each would take quadratic time. It's enough to ask about the first, which
// has any later one's time and year after it too, and to look for a dash after the others.
fn has_earlier_separator(line: [u8]) -> Bool {
  starts = line.find_all_bytes("From ")
  [first, _, ..] = starts else return false
  shape_of(line[first..]) is not :malformed
    or starts.any(at => line[at + "From ".size..].words().first() == "-")
}

// ---- The header below a suspect

// An empty line ends a header, and none has a dividing line or a report's lines in it.
fn ends_header(line: [u8]) -> Bool {
  if line.trim().is_empty() { return true }
  if is_folded(line) { return false }
  line[0] is '-' | '_' | '=' | '*'
    or fields.field_in(line.utf8_lossy()) is some(:site | :moths | :low | :high)
}

// A header ends at its next suspect, since the search looks below that one next, and always going
// on would take quadratic time. But a label that says From mustn't hide the rest of the header
// after "From root", so what may be a field's text only ends the header below another like itself.
fn Suspect.ends_header_below(self, above: Suspect) -> Bool {
  not @may_be_field_text or above.may_be_field_text
}

// What tells an email's header from other text, and from a reply's copy of a header.
type Sign = sender_or_time | server_field | sent_field | suspect_line

fn sign_of_field(line: [u8]) -> Sign? {
  match try field_name(line) {
    "from" => :sender_or_time

    // A header's Date has a time of day, unlike a report's.
    "date" if line.count(byte => byte == ':') > 1 => :sender_or_time

    // Mail programs leave these out when they copy an older email into a reply.
    "received" | "return-path" | "message-id" | "mime-version" | "content-type" => :server_field

    // They only write this in such a copy.
    "sent" => :sent_field
    else => none
  }
}

// Nothing further down outweighs a sender with a server's field. And a header that has its sender
// by its first suspect line may really end there, so a later Sent field mustn't be held against it.
fn Suspect.has_read_enough(self, signs: [Sign]) -> Bool {
  (signs.has(:sender_or_time) and signs.has(:server_field))
    or (@certainty is :likely and signs == [:sender_or_time, :suspect_line])
}

// The signs in the header below a suspect, in the order that they first appear.
fn Suspect.signs_in(self, below: [u8]) -> List<Sign> {
  var signs = List<Sign>()
  for at, line in below.split('\n') {
    if ends_header(line) or (at == 0 and field_name(line) is none) { break }
    if sign_of_field(line) is some(sign) { signs.push_unique(sign) }
    next = suspect_in(line) else continue
    if next.ends_header_below(self) { break }
    signs.push_unique(:suspect_line)
    if @has_read_enough(signs) { break }
  }

  signs
}

fn Suspect.begins_email(self, below: [u8]) -> Bool {
  signs = @signs_in(below)
  signs.has(:sender_or_time)
    and (signs.has(:server_field) or (@certainty is :likely and not signs.has(:sent_field)))
}

// ---- The search

// How many of an email's first bytes are known to be its own header. With a second From field, it
// may be one header that was cut off and another that was joined on.
fn own_header_size(stored: [u8]) -> Size {
  headers = mime.Headers.parse(stored)
  if headers.get_all("from").size > 1 { 0 } else { headers.raw.size }
}

pub fn hides_an_email(stored: [u8]) -> Bool {
  // Most emails have no suspect line, and this is quicker than going through a photo's.
  if not stored.contains("From ") { return false }

  var rest = stored, header_size: Size? = none
  while rest.cut('\n') is (line, some(below)) {
    start = stored.size - rest.size
    rest = below
    suspect = suspect_in(line) else continue

    // In the email's own header, what may be a field's text is taken for that. Few emails get here,
    // so the header is only parsed when it's first needed.
    if suspect.may_be_field_text {
      size = header_size else own_header_size(stored)
      header_size = size
      if start < size { continue }
    }

    if suspect.begins_email(below) { return true }
  }

  false
}
