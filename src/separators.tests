import random
import ./letters { Letter }
import ./samples { body, email, problems, read_all }

// ---- One line

const likely = Suspect { certainty: :likely }
const doubtful = Suspect { certainty: :doubtful }
const field_text = Suspect { certainty: :doubtful, may_be_field_text: true }

test suspect_in {
  "Site: Hill"                                       => none
  "From root"                                        => likely
  "From root From : Ann"                             => likely
  "From : Ann"                                       => none
  ">From : Ann"                                      => none
  ">From root"                                       => doubtful
  ">From - "                                         => likely
  "Greetings From Hill"                              => doubtful
  "AnnFrom root"                                     => likely
  "Subject: Counts From - Hill"                      => none
  "Thread-Topic: News From bo@example.org"           => none
  "Subject: TrapsFrom root"                          => none
  "Subject: TrapsFrom - "                            => likely
  "Subject: Traps From ann Sat May  2 18:00:00 2026" => likely
  " EnvelopeFrom 2nd level"                          => none
  " aFrom ann@example.org"                           => likely
  "To: \"From Hill\""                                => none
  "To: Lee From - "                                  => likely
  "X-Gmail-Labels: Opened,From volunteers"           => field_text
  "X-Gmail-Labels: Opened,From - Hill,From Bo"       => doubtful
}

table Word | written: Str {
  from     | "From "
  comma    | ","
  space    | " "
  dash     | "-"
  name     | "Bo"
  address  | "bo@example.org"
  time     | "18:00"
  year     | "2026"
}

test "the quick search for an earlier separator agrees with asking the reader about each" (
  words: List<Word>,
) {
  line = "To: {words.map(word => word.written).join("")},From Hill".into_bytes()
  expect has_earlier_separator(line)
    == line.find_all_bytes("From ").any(at => shape_of(line[at..]) is not :malformed)
}

// What the reader does below another email is what counts, and `shape_of` asks about a first line.
test "a line's shape says whether the reader splits a mailbox there" (words: List<Word>) {
  line = "From {words.map(word => word.written).join("")}"
  expect (shape_of(line) is not :malformed) == (mbox.parse("{email(body)}{line}\n").size == 2)
}

// ---- Seams between emails

// Where a separator is left. A header that has a From field above the join ends up with two, so
// that join is only `in_a_field`.
type Landing = own_line | on_a_word | after_a_space | in_a_field | in_own_header

// What's directly above a separator. It's added to a whole email's last line, or it's all that's
// left of a header where an export was cut off.
table LastWords | written: Str                  | landing: Landing | is_cut_header: Bool {
  empty_line    | "\n\n"                        | :own_line        | false
  whole_line    | "\n"                          | :own_line        | false
  nothing       | ""                            | :in_a_field      | false
  name          | "\nAnn"                       | :on_a_word       | false
  thanks        | "\nThanks!"                   | :on_a_word       | false
  mark          | "\n\n\u{feff}"                | :on_a_word       | false
  says_from     | "\nGreetings From Ann"        | :on_a_word       | false
  escaped       | "\n>From Ann"                 | :on_a_word       | false
  phone         | "\nTel: 555 0100"             | :in_a_field      | false
  address       | "\nAnn <ann@example.org>"     | :after_a_space   | false
  space         | "\nSent from my phone "       | :after_a_space   | false
  spaced_name   | "\n\nAnn "                    | :after_a_space   | false
  labels        | "X-Gmail-Labels: Archived,Op" | :in_own_header   | true
  trash         | "X-Gmail-Labels: Trash,Op"    | :in_own_header   | true
  folded        | "X-Spam-Report: a\n b"        | :in_own_header   | true
  whole_field   | "X-Status: D\n"               | :own_line        | true
  below_sender  | "From: bo\nMessage-ID: <1@ex" | :in_a_field      | true
  in_sender     | "FROM : Bo <bo@ex"            | :in_a_field      | true
}

table Envelope | written: Str                                    | is_proper: Bool {
  dated        | "From ann@example.org Sat May  2 18:00:00 2026" | true
  dated_user   | "From ann Sat May  2 18:00:00 2026"             | true
  dated_dash   | "From - Mon May  4 02:30:00 2026"               | true
  dash         | "From - "                                       | true
  address      | "From ann@example.org"                          | true
  empty        | "From "                                         | true
  local_user   | "From root"                                     | false
  no_time      | "From ann@example.org 2026-05-03"               | false
  no_year      | "From ann@example.org Sun May 3"                | false
}

// Where one email meets the next one's header.
data Seam { last_words: LastWords, envelope: Envelope }

const seams =
  LastWords.all.flat_map(last_words => Envelope.all.map(envelope => Seam { last_words, envelope }))

// What it takes for the email below a seam to be noticed. README.md gives these as limits.
type Need = nothing | server_field | server_field_and_no_from | more_than_any_header

fn Seam.need(self) -> Need {
  if @envelope.is_proper { return :nothing }
  match @last_words.landing {
    :own_line | :on_a_word => :nothing
    :after_a_space => :server_field
    :in_a_field => :server_field_and_no_from
    :in_own_header => :more_than_any_header
  }
}

// Joins an email with this header on to `first`, and follows them with a good one. The first two
// have to get one warning, unless the seam is just as a mailbox should have it.
fn Seam.expect_noticed(self, first: Letter, header: Str, has_crlf: Bool) {
  above = if @last_words.is_cut_header {
    "From - \n"
  } else {
    letters.mailbox_of([first]).trim_end()
  }

  file = "{above}{@last_words.written}{@envelope.written}\n{header}\n{body}\n\n{email(body)}"
  contents = read_all(file.replace("\n", if has_crlf { "\r\n" } else { "\n" }))
  if @last_words.landing is :own_line and @envelope.is_proper {
    expect contents.reports.size + contents.skipped.size + contents.discarded == 3
    return
  }

  // The seam is compared too, so that a failure names it.
  expect (self, contents.skipped.map(one => (one.number, one.problem))) == (self, [(1, :runs_on)])
  expect contents.reports == read_all(email(body)).reports
  expect contents.discarded == 0
}

// ---- Headers

table FromHeader | written: Str {
  plain          | "From: ann@example.org\n"
  folded         | "From: \"Ann Lee\"\n <ann@example.org>\n"
  folded_at_once | "From:\n\tann@example.org\n"
  local_user     | "From: ann\n"
  upper          | "FROM:Ann\n"
  spaced         | "From : ann@example.org\n"
  encoded        | "From: =?UTF-8?Q?Pe=C3=B1a?=\n"
  says_from      | "From: \"News From Hill\" <ann@example.org>\n"
  empty          | "From:\n"
  missing        | ""
}

table OtherHeader | written: Str {
  subject         | "Subject: News From Hill\n"
  folded          | "Received: by example.org;\n\tSat, 2 May 2026\n"
  not_ascii       | "X-Note: a\n 山田\n"
  badly_wrapped   | "To: Agent\n<agent@example.org>\n"
  spam_report     | "X-Spam-Report:\n * From and EnvelopeFrom differ\n"
}

// A piece of a field's text. None makes the rest of its line a proper separator.
table Scrap | written: Str {
  from      | "From volunteers"
  label     | "Opened,From Hill"
  word      | "Envelope"
  trash     | ",Trash,"
  slash     | "/"
  colon     | ":"
  quote     | "'"
  space     | " "
  fold      | "\n Hill"
}

table FreeField | opening: Str {
  labels        | "X-Gmail-Labels: "
  subject       | "Subject: "
  recipient     | "To: "
  spam_report   | "X-Spam-Report: "
  unspaced      | "Comments:"
}

// The header of an email from Ann, whose name and other fields may say From anywhere.
data WordyHeader {
  name: List<Scrap>,
  others: List<(FreeField, List<Scrap>)>,
  has_id: Bool,
  order_seed: u64,
}

// `word` is written in place of each From in the fields' text.
fn WordyHeader.written(self, word: Str = "From") -> Text {
  var fields = @others.map(((field, scraps)) => "{field.opening}{text_of(scraps, word)}\n")
  fields.push("From: \"{text_of(@name, word)}\" <ann@example.org>\n")
  fields.push("Date: 3 May 2026 19:30 -0700\n")
  if @has_id { fields.push("Message-ID: <1@example.org>\n") }
  var rng = random.new(@order_seed)
  rng.shuffle(edit fields)
  fields.join("")
}

fn text_of(scraps: [Scrap], word: Str) -> Text {
  scraps.map(scrap => scrap.written.replace("From", word)).join("")
}

// ---- An email below a bad separator is noticed

test "a correction after a separator that the reader doesn't know isn't lost without a word" {
  contents = read_all(
    email(body) + email(body.replace("4\n", "7\n")).replace(samples.separator, "From root\n")
  )
  expect contents.reports.is_empty()
  expect contents.skipped.map(skipped => skipped.number) == [1]
}

test "an email after a bad separator gets a warning, whatever its header looks like" (
  first: Letter,
  others: List<OtherHeader>,
  from: FromHeader,
  has_date: Bool,
  has_id: Bool,
  has_crlf: Bool,
) {
  var header = "{others.map(other => other.written).join("")}{from.written}"
  if has_date or from is :missing { header += "Date: 3 May 2026 19:30 -0700\n" }

  // A join in a header depends on the From fields below it, and is left to the next test.
  for seam in seams.filter(seam => not seam.last_words.is_cut_header) {
    id = if has_id or seam.need() is not :nothing { "Message-ID: <1@example.org>\n" } else { "" }
    seam.expect_noticed(first, header + id, has_crlf)
  }
}

test "an email after a bad separator gets a warning, wherever its own fields say From" (
  first: Letter,
  header: WordyHeader,
  has_crlf: Bool,
) {
  with_id = WordyHeader { ..header, has_id: true }
  for seam in seams {
    written = match seam.need() {
      :nothing => header.written()
      :server_field => with_id.written()
      :server_field_and_no_from => with_id.written("With")
      :more_than_any_header => continue
    }

    seam.expect_noticed(first, written, has_crlf)
  }
}

test "any field that only a server writes shows an email below a doubtful separator" {
  name = each("Received", "Return-Path", "Message-ID", "MIME-Version", "Content-Type")
  copied = "{body}\nAnn From root\nFrom: bo@example.org\n"
  expect problems(email(copied)).is_empty()
  expect problems(email("{copied}{name}: 1")) == [:runs_on]
}

test "an email after a bad separator gets a warning, with Sent below a name that says From" {
  header = "From: \"Lee,From Hill\" <ann@example.org>\nSent: Sunday\n"
  expect problems("{email(body)}From root\n{header}\n{body}\n\n") == [:runs_on]
}

test "a proper separator in a field is one, though From comes again in its line" {
  labels = each("From - Hill,From Bo", "From Bo,From - Hill,From Bo", "From 18:00 2026,From Bo")
  file = email(body, headers: "Message-ID: <1@example.org>\n")
  expect problems(file.replace("From:", "X-Gmail-Labels: Opened,{labels}\nFrom:")) == [:runs_on]
}

test "below an email's header, a separator that's joined to a field still gets a warning" {
  hidden = "Tel: 555 0100From root\nDate: 3 May 2026 19:30\nMessage-ID: <1@example.org>\n\n{body}"
  text = each(hidden, "{body}\n{hidden}")
  expect problems(email(text, headers: "X-Gmail-Labels: Opened,From volunteers\n")) == [:runs_on]
}

test "an email with a piece of a mailbox pasted into it is skipped" {
  separator = each(">From bo@example.org Fri May  1 18:00:00 2026", ">From - ", ">From root")
  pasted = "{separator}\nFrom: bo@example.org\nMessage-ID: <1@example.org>\n\n{body}"
  expect problems(email("{body}\n\n{pasted}")) == [:runs_on]
}

// ---- "From" in an email's own header isn't a separator

test "From in an email's own header, or in an attachment's, isn't a separator" {
  header = each(
    "Thread-Topic: Counts From - Hill\n",
    "To: \"From Hill\" <agent@example.org>\n",
    "X-Spam-Report:\n * From and EnvelopeFrom differ\n",
    "Subject: Counts From ann@example.org\n",
  )
  file = email(body, headers: "Message-ID: <1@example.org>\n").replace("From:", "{header}From:")
  expect read_all(file) == read_all(email(body))

  photo = "Content-Disposition: attachment;\n filename=\"From Hill\"\nContent-Type: image/png\n\n"
  mixed = "Content-Type: multipart/mixed; boundary=b\n"
  expect read_all(email("--b\n\n{body}\n--b\n{photo}--b--", headers: mixed))
    == read_all(email(body))
}

test "an email whose header says From is read, skipped or counted as with other words there" (
  header: WordyHeader,
  mark: letters.Mark?,
  is_report: Bool,
  has_crlf: Bool,
) {
  text = if is_report { body } else { "See you on Friday" }
  [with_from, with_other] = ["From", "With"].map(word => {
    file = "From - \n{header.written(word)}{mark?.header else ""}\n{text}\n\n"
    var contents = read_all(file.replace("\n", if has_crlf { "\r\n" } else { "\n" }))
    for edit skipped in contents.skipped {
      skipped.subject = skipped.subject.map(subject => subject.replace(word, "From"))
    }

    contents
  }) else panic("there are two words")

  expect with_from == with_other
  expect with_from.skipped.all(skipped => skipped.problem is :mistake(:missing(:site)))
}

// ---- "From" in a reply isn't a separator

test "a volunteer's own From isn't taken for another email" {
  text = each(
    "From the north field\n{body}\nFrom: Ann",
    "{body}\nFrom all of us\n\nFrom: Bo <bo@example.org>",
    "{body}\n\nSubject: News From Bo\nFrom: Bo <bo@example.org>",
  )
  expect read_all(email(text)) == read_all(email(body))
}

// A line of a volunteer's own that has From in it.
table Remark | written: Str {
  heading    | "From the north field:"
  sign_off   | "From Ann"
  greeting   | "Greetings From Hill"
  bold       | "*From the north field*"
  quoted     | ">From the agent"
}

// How an older email begins, where it's copied below a reply.
table Older  | written: Str {
  outlook    | "From: Agent <agent@example.org>\nSent: Friday\nSubject: Traps"
  no_address | "From: Agent\nSent: Friday"
  apple      | "From: Agent <agent@example.org>\nDate: 1 May 2026 at 18:00:00"
  spaced     | "From : Agent <agent@example.org>\nDate: 1 May 2026 18:00"
  subject    | "Subject: News From bo@example.org\nFrom: Bo <bo@example.org>"
}

table Divider | written: Str {
  nothing     | ""
  blank       | "\n"
  underscores | "________________________________\n"
  banner      | "-----Original Message-----\n"
}

type LineIndex = Int where 0 <= it <= 5

test "a reply is read wherever it says From, and whatever older email is below it" (
  remark: Remark,
  at: LineIndex,
  divider: Divider,
  older: Older,
  is_escaped: Bool,
  has_crlf: Bool,
) {
  var lines = body.lines().map(line => copy line)
  lines.insert(at, remark.written)
  text = "{lines.join("\n")}\n{divider.written}{older.written}\n\n{body.replace("4", "40")}"
  var file = email(text).into_bytes()
  if is_escaped {
    [message] = mbox.parse(email("TEXT")) else panic("it's one email")
    file = []
    mbox.write(mbox.Message { bytes: message.bytes.replace("TEXT", text) }, edit file)
  }

  // README.md gives this limit: such a line is just like "From root" above a header.
  is_like_a_separator = remark is :heading | :sign_off and not is_escaped
  if is_like_a_separator
      and at == 5
      and divider is :nothing
      and older is :apple | :spaced | :subject {
    return
  }

  expect read_all(file.replace("\n", if has_crlf { "\r\n" } else { "\n" })) == read_all(email(body))
}

test "a reply is read above a copy with a Sent line, though two of the copy's names say From" {
  older = "To: \"Bo,From Hill\" <bo@example.org>\nFrom: \"Lee,From Hill\"\nSent: Friday"
  expect read_all(email("{body}\nFrom Ann\n{older}")) == read_all(email(body))
}

// ---- Any bytes

type Noise = from | mark | dash | dated | field | line_break | lone_cr | byte(u8)

test "no bytes make the search for a hidden email panic" (noise: List<Noise>) {
  var stored = List<u8>()
  for piece in noise {
    match piece {
      :from => stored.extend("From ")
      :mark => stored.push('>')
      :dash => stored.push('-')
      :dated => stored.extend("ann Sat May  2 18:00:00 2026")
      :field => stored.extend("From:")
      :line_break => stored.push('\n')
      :lone_cr => stored.push('\r')
      :byte(byte) => stored.push(byte)
    }
  }

  _ = hides_an_email(concat([stored, "\n"]))
}
