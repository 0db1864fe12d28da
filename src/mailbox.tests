import codec
import random
import tasks
import ./letters { Letter }
import ./samples { email }

const body = "Site: Hill Farm\nDate: 2026-05-03\nMoths: 4\nMin: 48\nMax: 71"
const undated = "Site: Hill Farm\nMoths: 4\nMin: 48\nMax: 71"

fn moment(text: Str) -> Moment { time.parse(text) else panic("that's a timestamp") }

fn read_all(file: [u8]) -> Contents {
  var unread: List<u8>? = copy file
  read(:fahrenheit, moment("2026-06-01T00:00:00Z"), () => unread.take())
}

fn dates(file: Str) -> List<Text> {
  read_all(file).reports.map(report => "{time.Date.from_day_number(report.day)}")
}

fn problems(file: Str) -> List<Problem> { read_all(file).skipped.map(skipped => skipped.problem) }

test "an email becomes a report" {
  report = Report {
    site: "Hill Farm",
    day: moment("2026-05-03T00:00:00Z").seconds() / 86_400,
    moths: 4,
    low: 48,
    high: 71,
    sender: "ann@example.org",
    sent_at: moment("2026-05-04T02:30:00Z"),
  }

  expect read_all(email(body)) == Contents { reports: [report] }
  expect read_all(email(body).replace("\n", "\r\n")) == Contents { reports: [report] }
}

test "a Date line names the day, but never a later one than the email's" {
  expect dates(email("Date: 2026-05-01\n{undated}")) == ["2026-05-01"]
  expect dates(email("Date: 2026-05-03\n{undated}")) == ["2026-05-03"]
  expect problems(email("Date: 2026-05-04\n{undated}")) == [:day_after_sending]
}

test "a Date line whose year is mistyped into the past gets a warning" {
  date = each("2025-05-03", "26-May-03")
  expect problems(email("Date: {date}\n{undated}")) == [:day_long_before_sending]
}

test "a report may be 300 days late, and last season's mail is still read" {
  expect dates(email("Date: 2025-07-07\n{undated}")) == ["2025-07-07"]
  expect problems(email("Date: 2025-07-06\n{undated}")) == [:day_long_before_sending]
  expect dates(email("Date: 2025-05-02\n{undated}", "3 May 2025 19:30 -0700")) == ["2025-05-02"]
}

test "a reply has to name its day" {
  headers = "In-Reply-To: <1@example.org>\n"
  expect problems(email(undated, headers: headers)) == [:mistake(:missing(:date))]
  expect dates(email("Date: 2026-05-01\n{undated}", headers: headers)) == ["2026-05-01"]
}

test "so does a reply that has no In-Reply-To header" {
  expect problems(email(undated).replace("Traps", "RE: Traps")) == [:mistake(:missing(:date))]
}

table Subject | written: Str {
  fresh       | "Traps"
  look_alike  | "Report: Traps"
  reply       | "Re: Traps"
  upper       | "RE:Traps"
  encoded     | "=?UTF-8?Q?Re=3A_Pe=C3=B1a?="
}

// Ways to say that a report is for May 1, with no Date line.
table Hint  | written: Str {
  nothing   | ""
  day       | "Day: 2026-05-01"
  trap_date | "Trap date: 2026-05-01"
  sentence  | "This is for May 1, 2026."
  no_colon  | "Date 2026-05-01"
  bold      | "*Date:* 2026-05-01"
  quoted    | "> Date: 2026-05-01"
  signature | "-- \nDate: 2026-05-01"
  copied    | "-----Original Message-----\nDate: 1 May 2026"
}

// Each of these is on May 1 or later by the sender's clock, though not always in UTC.
table Stamp | written: Str {
  same_day  | "1 May 2026 19:30 -0500"
  in_utc    | "2 May 2026 00:30 +0000"
  no_zone   | "2 May 2026 00:30"
  far_east  | "1 May 2026 06:00 +1200"
  days_late | "9 May 2026 08:00 -0500"
}

test "whenever and however it's sent, a report is for the day in its Date line or is listed" (
  hint: Hint,
  stamp: Stamp,
  subject: Subject,
  has_parent: Bool,
  has_references: Bool,
) {
  var headers = ""
  if has_parent { headers += "In-Reply-To: <1@example.org>\n" }
  if has_references { headers += "References: <1@example.org>\n" }
  file =
    email("{undated}\n{hint.written}", stamp.written, headers).replace("Traps", subject.written)
  expect dates(file).is_empty()
  expect problems(file) == [:mistake(:missing(:date))]
  expect dates(file.replace("Moths", "Date: 2026-05-01\nMoths")) == ["2026-05-01"]
}

test "a sending time with no zone is in UTC" {
  expect read_all(email(body, "3 May 2026 19:30")).reports[0].sent_at
    == moment("2026-05-03T19:30:00Z")
}

test "an email needs a sender and a believable sending time" {
  expect problems(email(body).replace("Ann Lee <ann@example.org>", "")) == [:no_sender]
  expect problems(email(body, "soon")) == [:no_sending_time]
  expect problems(email(body, "2 Jun 2026 00:00:01 +0000")) == [:sent_in_future]
  expect problems(email(body, "2 Jun 2026 00:00:00 +0000")).is_empty()
}

const multipart_header = "Content-Type: multipart/alternative; boundary=b\n"

const multipart_body = """
  --b
  Content-Type: text/plain; charset=iso-8859-1
  Content-Transfer-Encoding: quoted-printable

  Site: Pe=F1a Or=
  chard
  Date: 2026-05-03
  Moths: 4
  Min: 48
  Max: 71
  --b
  Content-Type: text/html

  <p>Site: Pe&ntilde;a Orchard</p>
  --b--
  """

test "the plain text is found and decoded" {
  expect read_all(email(multipart_body, headers: multipart_header)).reports[0].site
    == "Peña Orchard"
  expect problems(email(body, headers: "Content-Type: text/html\n")) == [:no_plain_text]
}

test "an email that was cut short is skipped, since a number may have lost a digit" {
  (cut_short, _) = multipart_body.cut_text("1\n--b")
  expect problems(email(cut_short, headers: multipart_header))
    == [:damaged(:missing_final_boundary)]
}

test "a mailbox that ends in the middle of a line gives no report from its last email" {
  whole = email("Site: Hill Farm\nDate: 2026-05-03\nMin: 48\nMax: 71\nMoths: 125")
  line_end = each("\n", "\r\n")
  (before, _) = (whole + whole).replace("\n", line_end).cut_last('5')
  expect read_all(before).reports.map(report => report.moths) == [125]
  expect problems(before) == [:cut_short]

  // Some programs write no empty line after an email.
  expect read_all("{before}5{line_end}{before}5{line_end}").reports.size == 4
}

test "an encoded email that's cut at the end of a line doesn't lose a digit" {
  headers = "Content-Transfer-Encoding: quoted-printable\n"
  whole =
    email("Site: Hill Farm\nDate: 2026-05-03\nMin: 48\nMax: 71\nMoths: 12=\n5", headers: headers)
  expect read_all(whole).reports.map(report => report.moths) == [125]
  expect problems(whole.cut_last('5').0) == [:cut_short]
}

type Transfer = plain | base64 | quoted_printable
type LineWidth = Int where 1 <= it <= 76

fn wrapped(text: Str, width: LineWidth, line_end: Str) -> Text {
  text.bytes.chunks(width).map(line => line.utf8_lossy()).join(line_end)
}

// An encoded text may have no last line break of its own.
fn encoded_email(text: Str, transfer: Transfer, width: LineWidth) -> Text {
  (name, content) = match transfer {
    :plain => ("7bit", copy text)
    :base64 => ("base64", wrapped(codec.base64(text), width, "\n"))
    :quoted_printable => {
      lines = text.lines().map(line => wrapped(line.replace(" ", ""), width, "=\n"))
      ("quoted-printable", "{lines.join("\n")}=")
    }
  }

  email(content, headers: "Content-Transfer-Encoding: {name}\n")
}

test "wherever a mailbox is cut, its last email is read in full or is listed" (
  moths: u32,
  transfer: Transfer,
  width: LineWidth,
  has_crlf: Bool,
) {
  line_end = if has_crlf { "\r\n" } else { "\n" }
  text = "Site: Hill\nDate: 2026-05-03\nMin: 48\nMax: 71\nMoths: {moths}"
  whole = encoded_email(text, transfer, width).replace("\n", line_end)
  expect read_all(whole).reports.map(report => report.moths) == [moths]

  for size in whole.find_or_end('\n') + 1..whole.size {
    contents = read_all(whole + whole[..size])
    expect contents.reports.size + contents.skipped.size == 2
    expect contents.reports.all(report => report.moths == moths)
    expect contents.skipped.all(skipped => skipped.number == 2)
  }
}

test "damaged Base64 is skipped, since what's left of it may still look like a report" {
  encoded = codec.base64(body)
  headers = "Content-Transfer-Encoding: base64\n"
  expect read_all(email(encoded, headers: headers)).reports[0].site == "Hill Farm"

  // Without these four characters, it would be a report for a site named Hilarm.
  expect problems(email("{encoded[..12]}!!!!{encoded[16..]}", headers: headers))
    == [:undecodable(:damaged)]
}

test "a site's name isn't guessed from bytes that its charset doesn't have" {
  headers = "Content-Type: text/plain; charset=utf-8\nContent-Transfer-Encoding: quoted-printable\n"
  expect problems(email(body.replace("Hill", "Pe=F1a"), headers: headers))
    == [:mistake(:unreadable(:site))]
  expect problems(email("{body}\nYours, Pe=F1a", headers: headers)).is_empty()
}

test "a skipped email is listed, and doesn't stop the others" {
  contents = read_all(email(body) + email("See you on Friday") + email(body))
  expect contents.reports.size == 2
  expect contents.skipped == [
    Skipped {
      number: 2,
      sender: "ann@example.org",
      subject: "Traps",
      problem: :mistake(:missing(:site)),
    },
  ]
}

test "deleted emails and drafts are only counted" {
  headers = each("X-Status: D\n", "X-Status: T\n", "X-Mozilla-Status: 0009\n")
  expect read_all(email(body, headers: headers)) == Contents { discarded: 1 }
}

test "so is what Gmail exports from its Trash and Drafts" {
  labels = each("Trash", "Drafts", "Archived,Trash,Opened")
  expect read_all(email(body, headers: "X-Gmail-Labels: {labels}\n")) == Contents { discarded: 1 }
}

table Label  | written: Str            | is_discarded: Bool {
  inbox      | "Inbox"                 | false
  spam       | "Spam"                  | false
  look_alike | "Trash pickup"          | false
  nested     | "Farms/Drafts"          | false
  encoded    | "=?UTF-8?Q?Pe=C3=B1a?=" | false
  trash      | "Trash"                 | true
  draft      | "Draft"                 | true
  drafts     | "Drafts"                | true
}

test "whatever its labels, an email counts unless it was thrown away or never sent" (
  labels: List<Label>,
  is_folded: Bool,
) {
  value = labels.map(label => label.written).join(if is_folded { ",\n " } else { "," })
  file = email(body, headers: "X-Gmail-Labels: {value}\n")
  is_discarded = labels.any(label => label.is_discarded)
  expect read_all(file)
    == if is_discarded { Contents { discarded: 1 } } else { read_all(email(body)) }
}

test "a Content-Length header can't hide the next email" {
  next = email(body)
  length = "{body}\n\n{next}".size - 1
  expect read_all(email(body, headers: "Content-Length: {length}\n") + next).reports.size == 2
}

test "a correction after a separator that the reader doesn't know isn't lost without a word" {
  (_, some(rest)) = email(body.replace("4\n", "7\n")).cut('\n') else panic("it has lines")
  contents = read_all("{email(body)}From root\n{rest}")
  expect contents.reports.is_empty()
  expect contents.skipped.map(skipped => skipped.number) == [1]
}

// What's between one email's last character and the next one's header. The last two are what
// joining two exports can leave.
table BadSeam  | written: Str {
  local_user   | "\n\nFrom root\n"
  no_time      | "\n\nFrom ann@example.org 2026-05-03\n"
  no_year      | "\nFrom ann@example.org Sun May 3\n"
  after_a_mark | "\n\n\u{feff}From - Mon May  4 02:30:00 2026\n"
  in_mid_line  | "From - Mon May  4 02:30:00 2026\n"
}

test "two emails that run together get a warning, whatever the first one is" (
  first: Letter,
  seam: BadSeam,
  has_crlf: Bool,
) {
  (_, some(second)) = email(body).cut('\n') else panic("it has lines")
  file = "{letters.mailbox_of([first]).trim_end()}{seam.written}{second}{email(body)}"
  contents = read_all(file.replace("\n", if has_crlf { "\r\n" } else { "\n" }))
  expect contents.skipped.map(skipped => skipped.number) == [1]
  expect contents.reports == read_all(email(body)).reports
  expect contents.discarded == 0
}

// The end of the email above a separator. Only the first leaves it at the start of a line.
table LastWords | written: Str {
  whole_line    | "\n\n"
  name          | "\nAnn"
  thanks        | "\nThanks!"
  mark          | "\n\n\u{feff}"
  says_from     | "\nGreetings From Ann"
  escaped       | "\n>From Ann"
  phone         | "\nTel: 555 0100"
  address       | "\nAnn <ann@example.org>"
  space         | "\nSent from my phone "
}

table Envelope | written: Str                                    | is_proper: Bool {
  dated        | "From ann@example.org Sat May  2 18:00:00 2026" | true
  dash         | "From - "                                       | true
  address      | "From ann@example.org"                          | true
  empty        | "From "                                         | true
  local_user   | "From root"                                     | false
  no_year      | "From ann@example.org Sun May 3"                | false
}

table FromHeader | written: Str {
  plain          | "From: ann@example.org\n"
  folded         | "From: \"Ann Lee\"\n <ann@example.org>\n"
  folded_at_once | "From:\n\tann@example.org\n"
  local_user     | "From: ann\n"
  upper          | "FROM:Ann\n"
  spaced         | "From : ann@example.org\n"
  encoded        | "From: =?UTF-8?Q?Pe=C3=B1a?=\n"
  says_from      | "From: \"News From Hill\" <ann@example.org>\n"
  empty          | "From:\n"
  missing        | ""
}

table OtherHeader | written: Str {
  subject         | "Subject: News From Hill\n"
  folded          | "Received: by example.org;\n\tSat, 2 May 2026\n"
  not_ascii       | "X-Note: a\n 山田\n"
  badly_wrapped   | "To: Agent\n<agent@example.org>\n"
  spam_report     | "X-Spam-Report:\n * From and EnvelopeFrom differ\n"
}

test "an email after a bad separator gets a warning, whatever its header looks like" (
  first: Letter,
  last_words: LastWords,
  envelope: Envelope,
  others: List<OtherHeader>,
  from: FromHeader,
  has_date: Bool,
  has_id: Bool,
  has_crlf: Bool,
) {
  var header = "{others.map(other => other.written).join("")}{from.written}"
  if has_date or from is :missing { header += "Date: 3 May 2026 19:30 -0700\n" }

  // README.md gives this limit: without a server's field, these are just like words in a reply.
  is_like_words = not envelope.is_proper and last_words is :phone | :address | :space
  if has_id or is_like_words { header += "Message-ID: <1@example.org>\n" }

  above = "{letters.mailbox_of([first]).trim_end()}{last_words.written}"
  file = "{above}{envelope.written}\n{header}\n{body}\n\n{email(body)}"
  contents = read_all(file.replace("\n", if has_crlf { "\r\n" } else { "\n" }))
  if last_words is :whole_line and envelope.is_proper {
    expect contents.reports.size + contents.skipped.size + contents.discarded == 3
    return
  }

  expect contents.skipped.map(skipped => (skipped.number, skipped.problem)) == [(1, :runs_on)]
  expect contents.reports == read_all(email(body)).reports
  expect contents.discarded == 0
}

// A piece of a field's text. None makes the rest of its line a proper separator.
table Scrap | written: Str {
  from      | "From volunteers"
  label     | "Opened,From Hill"
  word      | "Envelope"
  trash     | ",Trash,"
  slash     | "/"
  colon     | ":"
  quote     | "'"
  space     | " "
  fold      | "\n Hill"
}

table FreeField | opening: Str {
  labels        | "X-Gmail-Labels: "
  subject       | "Subject: "
  recipient     | "To: "
  spam_report   | "X-Spam-Report: "
  unspaced      | "Comments:"
}

// The header of an email from Ann, whose name and other fields may say From anywhere.
data WordyHeader {
  name: List<Scrap>,
  others: List<(FreeField, List<Scrap>)>,
  has_id: Bool,
  order_seed: u64,
}

// `word` is written in place of each From in the fields' text.
fn WordyHeader.written(self, word: Str = "From") -> Text {
  var fields = @others.map(((field, scraps)) => "{field.opening}{text_of(scraps, word)}\n")
  fields.push("From: \"{text_of(@name, word)}\" <ann@example.org>\n")
  fields.push("Date: 3 May 2026 19:30 -0700\n")
  if @has_id { fields.push("Message-ID: <1@example.org>\n") }
  var rng = random.new(@order_seed)
  rng.shuffle(edit fields)
  fields.join("")
}

fn text_of(scraps: [Scrap], word: Str) -> Text {
  scraps.map(scrap => scrap.written.replace("From", word)).join("")
}

fn expect_only_first_skipped(file: Str, has_crlf: Bool) {
  contents = read_all("{file}{email(body)}".replace("\n", if has_crlf { "\r\n" } else { "\n" }))
  expect contents.skipped.map(skipped => (skipped.number, skipped.problem)) == [(1, :runs_on)]
  expect contents.reports == read_all(email(body)).reports
  expect contents.discarded == 0
}

test "an email after a bad separator gets a warning, wherever its own fields say From" (
  first: Letter,
  seam: BadSeam,
  header: WordyHeader,
  has_crlf: Bool,
) {
  above = letters.mailbox_of([first])
  expect_only_first_skipped(
    "{above.trim_end()}{seam.written}{header.written()}\n{body}\n\n",
    has_crlf,
  )

  // README.md gives this limit: without a server's field, this one is just like words in a reply.
  with_id = WordyHeader { ..header, has_id: true }
  expect_only_first_skipped("{above}Ann From root\n{with_id.written()}\n{body}\n\n", has_crlf)
}

test "so does one whose Sent field comes after a name that says From" {
  header = "From: \"Lee,From Hill\" <ann@example.org>\nSent: Sunday\n"
  expect problems("{email(body)}From root\n{header}\n{body}\n\n") == [:runs_on]
}

test "a reply is read above a copy with a Sent line, though two of the copy's names say From" {
  older = "To: \"Bo,From Hill\" <bo@example.org>\nFrom: \"Lee,From Hill\"\nSent: Friday"
  expect read_all(email("{body}\nFrom Ann\n{older}")) == read_all(email(body))
}

test "an email whose header says From is read, skipped or counted as with other words there" (
  header: WordyHeader,
  mark: letters.Mark?,
  is_report: Bool,
  has_crlf: Bool,
) {
  text = if is_report { body } else { "See you on Friday" }
  [with_from, with_other] = ["From", "With"].map(word => {
    file = "From - \n{header.written(word)}{mark?.header else ""}\n{text}\n\n"
    var contents = read_all(file.replace("\n", if has_crlf { "\r\n" } else { "\n" }))
    for edit skipped in contents.skipped {
      skipped.subject = skipped.subject.map(subject => subject.replace(word, "From"))
    }

    contents
  }) else panic("there are two words")

  expect with_from == with_other
  expect with_from.skipped.all(skipped => skipped.problem is :mistake(:missing(:site)))
}

// Where an export was cut off in a header, with the next one's separator joined on.
table HeaderJoin | written: Str {
  dash           | "X-Gmail-Labels: Archived,OpFrom - \n"
  address        | "X-Gmail-Labels: Trash,OpFrom ann@example.org\n"
  dated          | "X-Spam-Report: a\n bFrom ann Sat May  2 18:00:00 2026\n"
  between_fields | "X-Status: D\nFrom root\n"
  below_a_sender | "From: Bo <bo@example.org>\nMessage-ID: <1@exFrom root\n"
  in_a_sender    | "FROM : Bo <bo@exFrom root\n"
}

test "a join in a header gets a warning if it's proper, has its own line or leaves two senders" (
  join: HeaderJoin,
  header: WordyHeader,
  has_crlf: Bool,
) {
  // README.md gives this limit: a malformed separator in a field can be missed above a later From.
  word = if join is :below_a_sender | :in_a_sender { "With" } else { "From" }
  stamp = "Date: 3 May 2026 19:30 -0700\nReceived: by example.org\n"
  expect_only_first_skipped(
    "From - \n{join.written}{header.written(word)}{stamp}\n{body}\n\n",
    has_crlf,
  )
}

test "a proper separator in a field is one, though From comes again in its line" {
  labels = each("From - Hill,From Bo", "From Bo,From - Hill,From Bo", "From 18:00 2026,From Bo")
  file = email(body, headers: "Message-ID: <1@example.org>\n")
  expect problems(file.replace("From:", "X-Gmail-Labels: Opened,{labels}\nFrom:")) == [:runs_on]
}

test "below an email's header, a separator that's joined to a field still gets a warning" {
  hidden = "Tel: 555 0100From root\nDate: 3 May 2026 19:30\nMessage-ID: <1@example.org>\n\n{body}"
  text = each(hidden, "{body}\n{hidden}")
  expect problems(email(text, headers: "X-Gmail-Labels: Opened,From volunteers\n")) == [:runs_on]
}

test "From in an email's own header, or in an attachment's, isn't a separator" {
  header = each(
    "Thread-Topic: Counts From - Hill\n",
    "To: \"From Hill\" <agent@example.org>\n",
    "X-Spam-Report:\n * From and EnvelopeFrom differ\n",
    "Subject: Counts From ann@example.org\n",
  )
  file = email(body, headers: "Message-ID: <1@example.org>\n").replace("From:", "{header}From:")
  expect read_all(file) == read_all(email(body))

  photo = "Content-Disposition: attachment;\n filename=\"From Hill\"\nContent-Type: image/png\n\n"
  mixed = "Content-Type: multipart/mixed; boundary=b\n"
  expect read_all(email("--b\n\n{body}\n--b\n{photo}--b--", headers: mixed))
    == read_all(email(body))
}

test "a volunteer's own From isn't taken for another email" {
  text = each(
    "From the north field\n{body}\nFrom: Ann",
    "{body}\nFrom all of us\n\nFrom: Bo <bo@example.org>",
    "{body}\n\nSubject: News From Bo\nFrom: Bo <bo@example.org>",
  )
  expect read_all(email(text)) == read_all(email(body))
}

// A line of a volunteer's own that has From in it.
table Remark | written: Str {
  heading    | "From the north field:"
  sign_off   | "From Ann"
  greeting   | "Greetings From Hill"
  bold       | "*From the north field*"
  quoted     | ">From the agent"
}

// How an older email begins, where it's copied below a reply.
table Older  | written: Str {
  outlook    | "From: Agent <agent@example.org>\nSent: Friday\nSubject: Traps"
  no_address | "From: Agent\nSent: Friday"
  apple      | "From: Agent <agent@example.org>\nDate: 1 May 2026 at 18:00:00"
  spaced     | "From : Agent <agent@example.org>\nDate: 1 May 2026 18:00"
  subject    | "Subject: News From bo@example.org\nFrom: Bo <bo@example.org>"
}

table Divider | written: Str {
  nothing     | ""
  blank       | "\n"
  underscores | "________________________________\n"
  banner      | "-----Original Message-----\n"
}

type LineIndex = Int where 0 <= it <= 5

test "a reply is read wherever it says From, and whatever older email is below it" (
  remark: Remark,
  at: LineIndex,
  divider: Divider,
  older: Older,
  is_escaped: Bool,
  has_crlf: Bool,
) {
  var lines = body.lines().map(line => copy line)
  lines.insert(at, remark.written)
  text = "{lines.join("\n")}\n{divider.written}{older.written}\n\n{body.replace("4", "40")}"
  var file = email(text).into_bytes()
  if is_escaped {
    [message] = mbox.parse(email("TEXT")) else panic("it's one email")
    file = []
    mbox.write(mbox.Message { bytes: message.bytes.replace("TEXT", text) }, edit file)
  }

  // README.md gives this limit: such a line is just like "From root" above a header.
  is_like_a_separator = remark is :heading | :sign_off and not is_escaped
  if is_like_a_separator
      and at == 5
      and divider is :nothing
      and older is :apple | :spaced | :subject {
    return
  }

  expect read_all(file.replace("\n", if has_crlf { "\r\n" } else { "\n" })) == read_all(email(body))
}

test "an email with a piece of a mailbox pasted into it is skipped" {
  separator = each(">From bo@example.org Fri May  1 18:00:00 2026", ">From - ", ">From root")
  pasted = "{separator}\nFrom: bo@example.org\nMessage-ID: <1@example.org>\n\n{body}"
  expect problems(email("{body}\n\n{pasted}")) == [:runs_on]
}

test "a line that the mailbox escaped isn't taken for a quote" {
  expect problems(email("On Friday, Ann wrote:\n>From the north field:\n{body}"))
    == [:mistake(:missing(:site))]
  expect problems(email("On Friday, Ann wrote:\n>>From the north field:\n{body}")).is_empty()
}

test "only the first message can be the folder's own record" {
  record = email("This is not a real message.", headers: "X-IMAP: 1 2\n")
  expect read_all(record) == Contents {}
  expect problems(email(body) + record) == [:mistake(:missing(:site))]
  expect read_all(email(body) + email(body, headers: "X-IMAP: 1 2\n")).reports.size == 2
}

test "the folder's own record isn't counted, even if it's marked as deleted" {
  mark = each(letters.Mark.all)
  record = email("This is not a real message.", headers: "X-IMAP: 1 2\n{mark.header}")
  expect read_all(record) == Contents {}
  expect read_all(record + record) == Contents { discarded: 1 }
}

test "a first email that also holds the folder's data is still read" {
  expect read_all(email(body, headers: "X-IMAPbase: 1 2\n")) == read_all(email(body))
}

test "a file has to be a mailbox, though it may be empty" {
  expect read_all("") == Contents {}
  expect read_all(body) fails mbox.FormatError {}
}

test "a damaged email is read or listed, and never hangs" (position: u16, new_byte: u8?) {
  var file = email(multipart_body, headers: multipart_header).into_bytes()

  // The separator line is left whole, since without it the file isn't a mailbox.
  first = file.find_or_end('\n') + 1
  at = first + Int(position) % (file.size - first)
  if new_byte is some(byte) { file[at] = byte } else { file.truncate(at) }
  contents = tasks.isolated(limits: tasks.Limits { cpu: :total(1s) }, () => read_all(file))
  expect contents.reports.size + contents.skipped.size == 1
}

type ChunkBytes = Int where 1 <= it <= 600

test "each email of a mailbox is read as written, listed, or counted as discarded" (
  sent: List<Letter>,
  has_crlf: Bool,
  chunk_bytes: ChunkBytes,
) {
  var reports = List<Report>(), skipped = List<(Int, Text?, Text)>()
  for at, letter in sent {
    sender = letters.sender(at + 1)
    match letter.fate {
      :same_day | :late(_) => reports.push(Report {
        site: letter.site(),
        day: letters.day_at(letter.offset),
        moths: letter.moths,
        low: letter.low(),
        high: letter.high(),
        sender,
        sent_at: letter.sent_at(),
      })
      :flawed(flaw) => {
        skipped.push((at + 1, if flaw is :anonymous { none } else { sender }, flaw.reason))
      }
      :marked(_) => {}
    }
  }

  file = letters.mailbox_of(sent).replace("\n", if has_crlf { "\r\n" } else { "\n" })
  var unread = file.bytes.chunks(chunk_bytes).map(chunk => copy chunk).reversed()
  contents = read(:fahrenheit, moment("2026-06-01T00:00:00Z"), () => unread.pop())
  expect contents.reports == reports
  expect contents.skipped.map(one => (one.number, one.sender, one.problem.message())) == skipped
  expect contents.discarded == sent.count(letter => letter.fate is :marked(_))
}
