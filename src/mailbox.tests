import codec
import tasks
import ./letters { Letter }
import ./samples { body, email, moment, named, problems, read_all }

const undated = "Site: Hill Farm\nMoths: 4\nMin: 48\nMax: 71"

fn dates(file: Str) -> List<Text> {
  read_all(file).reports.map(report => "{time.Date.from_day_number(report.day)}")
}

// ---- The whole mailbox

test "an email becomes a report" {
  report = Report {
    site: named("Hill Farm"),
    day: moment("2026-05-03T00:00:00Z").seconds() / 86_400,
    moths: 4,
    low: 48,
    high: 71,
    sender: "ann@example.org",
    sent_at: moment("2026-05-04T02:30:00Z"),
  }

  expect read_all(email(body)) == Contents { reports: [report] }
  expect read_all(email(body).replace("\n", "\r\n")) == Contents { reports: [report] }
}

test "a file has to be a mailbox, though it may be empty" {
  expect read_all("") == Contents {}
  expect read_all(body) fails mbox.FormatError {}
}

test "a skipped email is listed, and doesn't stop the others" {
  contents = read_all(email(body) + email("See you on Friday") + email(body))
  expect contents.reports.size == 2
  expect contents.skipped == [
    Skipped {
      number: 2,
      sender: "ann@example.org",
      subject: "Traps",
      problem: :mistake(:missing(:site)),
    },
  ]
}

test "a Content-Length header can't hide the next email" {
  next = email(body)
  length = "{body}\n\n{next}".size - 1
  expect read_all(email(body, headers: "Content-Length: {length}\n") + next).reports.size == 2
}

test "a line that the mailbox escaped isn't taken for a quote" {
  expect problems(email("On Friday, Ann wrote:\n>From the north field:\n{body}"))
    == [:mistake(:missing(:site))]
  expect problems(email("On Friday, Ann wrote:\n>>From the north field:\n{body}")).is_empty()
}

type Piece = mark | from | space | word | line_break | crlf

test "unescaping undoes what a mailbox's writer does" (pieces: List<Piece>) {
  var text = ""
  for piece in pieces {
    text += match piece {
      :mark => ">"
      :from => "From "
      :space => " "
      :word => "Hill"
      :line_break => "\n"
      :crlf => "\r\n"
    }
  }

  var file = List<u8>()
  mbox.write(mbox.Message { bytes: concat([text, "\n"]) }, edit file)
  var stored = copy file[file.find_or_end('\n') + 1..]
  unescape(edit stored)
  expect stored.trim_end() == text.bytes.trim_end()
}

type ChunkBytes = Int where 1 <= it <= 600

test "each email of a mailbox is read as written, listed, or counted as discarded" (
  sent: List<Letter>,
  has_crlf: Bool,
  chunk_bytes: ChunkBytes,
) {
  var reports = List<Report>(), skipped = List<(Int, Text?, Text)>()
  for at, letter in sent {
    sender = letters.sender(at + 1)
    match letter.fate {
      :same_day | :late(_) => reports.push(Report {
        site: named(letter.site()),
        day: letters.day_at(letter.offset),
        moths: letter.moths,
        low: letter.low(),
        high: letter.high(),
        sender,
        sent_at: letter.sent_at(),
      })
      :flawed(flaw) => {
        skipped.push((at + 1, if flaw is :anonymous { none } else { sender }, flaw.reason))
      }
      :marked(_) => {}
    }
  }

  file = letters.mailbox_of(sent).replace("\n", if has_crlf { "\r\n" } else { "\n" })
  var unread = file.bytes.chunks(chunk_bytes).map(chunk => copy chunk).reversed()
  contents = read(:fahrenheit, moment("2026-06-01T00:00:00Z"), () => unread.pop())
  expect contents.reports == reports
  expect contents.skipped.map(one => (one.number, one.sender, one.problem.message())) == skipped
  expect contents.discarded == sent.count(letter => letter.fate is :marked(_))
}

// ---- Deleted emails, drafts and the folder's own record

test "deleted emails and drafts are only counted" {
  headers = each("X-Status: D\n", "X-Status: T\n", "X-Mozilla-Status: 0009\n")
  expect read_all(email(body, headers: headers)) == Contents { discarded: 1 }
}

test "what Gmail exports from its Trash and Drafts is only counted" {
  labels = each("Trash", "Drafts", "Archived,Trash,Opened")
  expect read_all(email(body, headers: "X-Gmail-Labels: {labels}\n")) == Contents { discarded: 1 }
}

table Label  | written: Str            | is_discarded: Bool {
  inbox      | "Inbox"                 | false
  spam       | "Spam"                  | false
  look_alike | "Trash pickup"          | false
  nested     | "Farms/Drafts"          | false
  encoded    | "=?UTF-8?Q?Pe=C3=B1a?=" | false
  trash      | "Trash"                 | true
  draft      | "Draft"                 | true
  drafts     | "Drafts"                | true
}

test "whatever its labels, an email counts unless it was thrown away or never sent" (
  labels: List<Label>,
  is_folded: Bool,
) {
  value = labels.map(label => label.written).join(if is_folded { ",\n " } else { "," })
  file = email(body, headers: "X-Gmail-Labels: {value}\n")
  is_thrown_away = labels.any(label => label.is_discarded)
  expect read_all(file)
    == if is_thrown_away { Contents { discarded: 1 } } else { read_all(email(body)) }
}

test "only the first message can be the folder's own record" {
  record = email("This is not a real message.", headers: "X-IMAP: 1 2\n")
  expect read_all(record) == Contents {}
  expect problems(email(body) + record) == [:mistake(:missing(:site))]
  expect read_all(email(body) + email(body, headers: "X-IMAP: 1 2\n")).reports.size == 2
}

test "the folder's own record isn't counted, even if it's marked as deleted" {
  mark = each(letters.Mark.all)
  record = email("This is not a real message.", headers: "X-IMAP: 1 2\n{mark.header}")
  expect read_all(record) == Contents {}
  expect read_all(record + record) == Contents { discarded: 1 }
}

test "a first email that also holds the folder's data is still read" {
  expect read_all(email(body, headers: "X-IMAPbase: 1 2\n")) == read_all(email(body))
}

// ---- Senders and dates

test "an email needs a sender and a believable sending time" {
  expect problems(email(body).replace("Ann Lee <ann@example.org>", "")) == [:no_sender]
  expect problems(email(body, "soon")) == [:no_sending_time]
  expect problems(email(body, "2 Jun 2026 00:00:01 +0000")) == [:sent_in_future]
  expect problems(email(body, "2 Jun 2026 00:00:00 +0000")).is_empty()
}

test "a sending time with no zone is in UTC" {
  expect read_all(email(body, "3 May 2026 19:30")).reports[0].sent_at
    == moment("2026-05-03T19:30:00Z")
}

test "a Date line names the day, but never a later one than the email's" {
  expect dates(email("Date: 2026-05-01\n{undated}")) == ["2026-05-01"]
  expect dates(email("Date: 2026-05-03\n{undated}")) == ["2026-05-03"]
  expect problems(email("Date: 2026-05-04\n{undated}")) == [:day_after_sending]
}

test "a Date line whose year is mistyped into the past gets a warning" {
  date = each("2025-05-03", "26-May-03")
  expect problems(email("Date: {date}\n{undated}")) == [:day_long_before_sending]
}

test "a report may be 300 days late, and last season's mail is still read" {
  expect dates(email("Date: 2025-07-07\n{undated}")) == ["2025-07-07"]
  expect problems(email("Date: 2025-07-06\n{undated}")) == [:day_long_before_sending]
  expect dates(email("Date: 2025-05-02\n{undated}", "3 May 2025 19:30 -0700")) == ["2025-05-02"]
}

test "an email needs a Date line, whether or not it's a reply" {
  headers = each("", "In-Reply-To: <1@example.org>\n")
  file = email(undated, headers: headers).replace("Traps", each("Traps", "RE: Traps"))
  expect problems(file) == [:mistake(:missing(:date))]
  expect dates(file.replace("Site:", "Date: 2026-05-01\nSite:")) == ["2026-05-01"]
}

table Subject | written: Str {
  fresh       | "Traps"
  look_alike  | "Report: Traps"
  reply       | "Re: Traps"
  upper       | "RE:Traps"
  encoded     | "=?UTF-8?Q?Re=3A_Pe=C3=B1a?="
}

// Ways to say that a report is for May 1, with no Date line.
table Hint  | written: Str {
  nothing   | ""
  day       | "Day: 2026-05-01"
  trap_date | "Trap date: 2026-05-01"
  sentence  | "This is for May 1, 2026."
  no_colon  | "Date 2026-05-01"
  bold      | "*Date:* 2026-05-01"
  quoted    | "> Date: 2026-05-01"
  signature | "-- \nDate: 2026-05-01"
  copied    | "-----Original Message-----\nDate: 1 May 2026"
}

// Each of these is on May 1 or later by the sender's clock, though not always in UTC.
table Stamp | written: Str {
  same_day  | "1 May 2026 19:30 -0500"
  in_utc    | "2 May 2026 00:30 +0000"
  no_zone   | "2 May 2026 00:30"
  far_east  | "1 May 2026 06:00 +1200"
  days_late | "9 May 2026 08:00 -0500"
}

test "whenever and however it's sent, a report is for the day in its Date line or is listed" (
  hint: Hint,
  stamp: Stamp,
  subject: Subject,
  has_parent: Bool,
  has_references: Bool,
) {
  var headers = ""
  if has_parent { headers += "In-Reply-To: <1@example.org>\n" }
  if has_references { headers += "References: <1@example.org>\n" }
  file =
    email("{undated}\n{hint.written}", stamp.written, headers).replace("Traps", subject.written)
  expect dates(file).is_empty()
  expect problems(file) == [:mistake(:missing(:date))]
  expect dates(file.replace("Moths", "Date: 2026-05-01\nMoths")) == ["2026-05-01"]
}

// ---- Encodings and damage

const multipart_header = "Content-Type: multipart/alternative; boundary=b\n"

const multipart_body = """
  --b
  Content-Type: text/plain; charset=iso-8859-1
  Content-Transfer-Encoding: quoted-printable

  Site: Pe=F1a Or=
  chard
  Date: 2026-05-03
  Moths: 4
  Min: 48
  Max: 71
  --b
  Content-Type: text/html

  <p>Site: Pe&ntilde;a Orchard</p>
  --b--
  """

test "the plain text is found and decoded" {
  expect read_all(email(multipart_body, headers: multipart_header)).reports[0].site.spelling
    == "Peña Orchard"
  expect problems(email(body, headers: "Content-Type: text/html\n")) == [:no_plain_text]
}

test "damaged Base64 is skipped, since what's left of it may still look like a report" {
  encoded = codec.base64(body)
  headers = "Content-Transfer-Encoding: base64\n"
  expect read_all(email(encoded, headers: headers)).reports[0].site.spelling == "Hill Farm"

  // Without these four characters, it would be a report for a site named Hilarm.
  expect problems(email("{encoded[..12]}!!!!{encoded[16..]}", headers: headers))
    == [:undecodable(:damaged)]
}

test "a site's name isn't guessed from bytes that its charset doesn't have" {
  headers = "Content-Type: text/plain; charset=utf-8\nContent-Transfer-Encoding: quoted-printable\n"
  expect problems(email(body.replace("Hill", "Pe=F1a"), headers: headers))
    == [:mistake(:unreadable(:site))]
  expect problems(email("{body}\nYours, Pe=F1a", headers: headers)).is_empty()
}

test "a damaged email is read or listed, and never hangs" (position: u16, new_byte: u8?) {
  var file = email(multipart_body, headers: multipart_header).into_bytes()

  // The separator line is left whole, since without it the file isn't a mailbox.
  first = file.find_or_end('\n') + 1
  at = first + Int(position) % (file.size - first)
  if new_byte is some(byte) { file[at] = byte } else { file.truncate(at) }
  contents = tasks.isolated(limits: tasks.Limits { cpu: :total(1s) }, () => read_all(file))
  expect contents.reports.size + contents.skipped.size == 1
}

// ---- A mailbox that was cut off

test "an email that was cut short is skipped, since a number may have lost a digit" {
  (cut_short, _) = multipart_body.cut_text("1\n--b")
  expect problems(email(cut_short, headers: multipart_header))
    == [:damaged(:missing_final_boundary)]
}

test "a mailbox that ends in the middle of a line gives no report from its last email" {
  whole = email("Site: Hill Farm\nDate: 2026-05-03\nMin: 48\nMax: 71\nMoths: 125")
  line_end = each("\n", "\r\n")
  (before, _) = (whole + whole).replace("\n", line_end).cut_last('5')
  expect read_all(before).reports.map(report => report.moths) == [125]
  expect problems(before) == [:cut_short]

  // Some programs write no empty line after an email.
  expect read_all("{before}5{line_end}{before}5{line_end}").reports.size == 4
}

test "an encoded email that's cut at the end of a line doesn't lose a digit" {
  headers = "Content-Transfer-Encoding: quoted-printable\n"
  whole =
    email("Site: Hill Farm\nDate: 2026-05-03\nMin: 48\nMax: 71\nMoths: 12=\n5", headers: headers)
  expect read_all(whole).reports.map(report => report.moths) == [125]
  expect problems(whole.cut_last('5').0) == [:cut_short]
}

type Transfer = plain | base64 | quoted_printable
type LineWidth = Int where 1 <= it <= 76

fn wrapped(text: Str, width: LineWidth, line_end: Str) -> Text {
  text.bytes.chunks(width).map(line => line.utf8_lossy()).join(line_end)
}

// An encoded text may have no last line break of its own.
fn encoded_email(text: Str, transfer: Transfer, width: LineWidth) -> Text {
  (name, content) = match transfer {
    :plain => ("7bit", copy text)
    :base64 => ("base64", wrapped(codec.base64(text), width, "\n"))
    :quoted_printable => {
      lines = text.lines().map(line => wrapped(line.replace(" ", ""), width, "=\n"))
      ("quoted-printable", "{lines.join("\n")}=")
    }
  }

  email(content, headers: "Content-Transfer-Encoding: {name}\n")
}

test "wherever a mailbox is cut, its last email is read in full or is listed" (
  moths: u32,
  transfer: Transfer,
  width: LineWidth,
  has_crlf: Bool,
) {
  line_end = if has_crlf { "\r\n" } else { "\n" }
  text = "Site: Hill\nDate: 2026-05-03\nMin: 48\nMax: 71\nMoths: {moths}"
  whole = encoded_email(text, transfer, width).replace("\n", line_end)
  expect read_all(whole).reports.map(report => report.moths) == [moths]

  for size in whole.find_or_end('\n') + 1..whole.size {
    contents = read_all(whole + whole[..size])
    expect contents.reports.size + contents.skipped.size == 2
    expect contents.reports.all(report => report.moths == moths)
    expect contents.skipped.all(skipped => skipped.number == 2)
  }
}
