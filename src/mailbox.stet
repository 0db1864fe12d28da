// Turns an exported mailbox into reports, and lists the emails that it had to skip.
import time
import zone
import extra/mbox
import extra/mime
import ./form
import ./reports { Report }
import ./scale { Scale }
import ./separators

// A sender's clock may be a little off, or set to the wrong time zone.
const clock_tolerance = 24h

// This is longer than a season, and shorter than a slip in the year.
const max_days_late = 300

pub type Problem =
  | damaged(mime.RecoverableError)
  | undecodable(mime.DecodeError)
  | cut_short
  | runs_on
  | no_sender
  | no_sending_time
  | sent_in_future
  | no_plain_text
  | mistake(form.Mistake)
  | day_after_sending
  | day_long_before_sending

pub fn Problem.message(self) -> Text {
  match self {
    :damaged(error) => "it's damaged: {error}"
    :undecodable(error) => "it can't be decoded: {error}"
    :cut_short => "the mailbox ends in the middle of it"
    :runs_on => "another email begins inside it, after a From line that isn't a proper separator"
    :no_sender => "its From header has no address"
    :no_sending_time => "its Date header is missing or unreadable"
    :sent_in_future => "its Date header is in the future"
    :no_plain_text => "it has no plain text"
    :mistake(mistake) => mistake.message()
    :day_after_sending => "its Date line is after the day it was sent"
    :day_long_before_sending => "its Date line is over {max_days_late} days before it was sent"
  }
}

// `number` counts the mailbox's messages from 1. The other fields help a person find the email.
pub data Skipped { number: Int, sender: Text?, subject: Text?, problem: Problem }

// `discarded` counts the emails that were left out as deleted or drafts.
pub data Contents { reports: List<Report> = [], skipped: List<Skipped> = [], discarded: Size = 0 }

// `date` is the day on the sender's own calendar, which in the evening may not be the day in UTC.
data Sent { at: Moment, date: time.Date }

// The end of the file, which the mbox reader doesn't show.
type Ending { last_bytes: List<u8> = [], is_reached: Bool = false }

fn Ending.note(edit self, chunk: [u8]?) {
  match chunk {
    some(bytes) => @last_bytes = copy concat([@last_bytes, bytes.last_items(3)]).last_items(3)
    none => @is_reached = true
  }
}

// Most programs write an empty line after the last email, which shows that it's whole.
fn Ending.is_abrupt(self) -> Bool {
  @is_reached and not @last_bytes.ends_with("\n\n") and not @last_bytes.ends_with("\n\r\n")
}

fn sender_of(headers: mime.Headers) -> Text? {
  mailboxes = mime.parse_mailboxes_strict(try headers.get("from")) catch _ { return none }
  mailboxes.first()?.address
}

// RFC 5322 says to take an unknown time zone as UTC.
fn when_sent(headers: mime.Headers) -> Sent? {
  written = try zone.parse_email_date(try headers.get_text("date"))
  local = written.local_time()
  Sent { at: written.moment() else local.date.at(local.time), date: local.date }
}

fn plain_text(email: mime.Part) -> Text? {
  parts = email.body_parts("text/plain").filter(part => part.headers.content_type() == "text/plain")

  // `text_lossy` would leave out what it can't decode, such as part of a name or a number.
  for part in parts {
    _ = part.decoded_body_strict() catch error { fail Problem.undecodable(error) }
  }

  if parts.is_empty() { none } else { parts.map(part => part.text_lossy()).join("\n") }
}

// A mistyped year mustn't become the site's last reported day, which would hold back every
// predicted date. Nor must it put the report in an earlier season, where it would be lost.
fn check_date(date: time.Date, sent: Sent) {
  claim if succeeds { date <= sent.date }

  // A day that's a year out is never believed, and a report that's up to half a year late is.
  claim if succeeds { sent.date.day_number() - date.day_number() < 364 }
  claim if date <= sent.date and sent.date.day_number() - date.day_number() <= 183 { succeeds }

  if date > sent.date { fail Problem.day_after_sending }
  days_late = sent.date.day_number() - date.day_number()
  if days_late > max_days_late { fail Problem.day_long_before_sending }
}

fn read_report(bytes: [u8], scale: Scale, now: Moment, ending: Ending) -> Report {
  // A report only ever counts for the day in its own Date line.
  claim if succeeds {
    any form.parse(_, _) returned filled {
      result.day == filled.date.day_number() and check_date(filled.date) returned _
    }
  }

  (email, errors) = mime.parse(bytes, mime.Limits {})
  if errors.first() is some(error) { fail Problem.damaged(error) }

  // An export that was interrupted could leave "Moths: 12" of "Moths: 125".
  if not bytes.is_empty() and not bytes.ends_with("\n") { fail Problem.cut_short }

  sender = sender_of(email.headers) else fail Problem.no_sender
  sent = when_sent(email.headers) else fail Problem.no_sending_time

  // No correction could ever replace a report from the future.
  if sent.at > now + clock_tolerance { fail Problem.sent_in_future }

  body = plain_text(email) else fail Problem.no_plain_text

  // In Base64 or quoted-printable, the end of the file's line may be the middle of the text's.
  if ending.is_abrupt() and not email.is_multipart and not body.ends_with("\n") {
    fail Problem.cut_short
  }

  filled = form.parse(body, scale) catch mistake { fail Problem.mistake(mistake) }
  check_date(filled.date, sent)
  Report {
    site: filled.site,
    day: filled.date.day_number(),
    moths: filled.moths,
    low: filled.low,
    high: filled.high,
    sender,
    sent_at: sent.at,
  }
}

fn is_discarded_in_gmail(headers: mime.Headers) -> Bool {
  labels = headers.get_text("x-gmail-labels") else return false
  labels.split(',').any(label => label.trim() is "Trash" | "Draft" | "Drafts")
}

// Mail programs leave deleted messages and drafts in the file.
fn is_discarded(edit message: mbox.Message) -> Bool {
  message.take_flags().standard.any(flag => flag is :deleted | :draft)
    or is_discarded_in_gmail(mime.Headers.parse(message.bytes))
}

// Undoes the mailbox's escapes, by taking one > off each line that has "From " after one or more.
fn unescape(edit bytes: List<u8>) {
  if not bytes.contains(">From ") { return }
  var unescaped = List<u8>()
  for at, line in bytes.split('\n') {
    if at > 0 { unescaped.push('\n') }
    is_escaped = line.starts_with(">") and line.trim_start_chars(">").starts_with("From ")
    unescaped.extend(if is_escaped { line[1..] } else { line })
  }

  bytes = unescaped
}

// What becomes of a message. Some mail programs begin the file with a record of their own.
type Outcome = report(Report) | skipped(Problem) | discarded | own_record

// The message comes as the mailbox stores it, and is left unescaped.
fn outcome_of(
  edit message: mbox.Message,
  scale: Scale,
  now: Moment,
  ending: Ending,
  is_first: Bool,
) -> Outcome {
  runs_on = separators.hides_an_email(message.bytes)
  unescape(edit message.bytes)

  // This comes first, since a message's marks say nothing about an email that's hidden in it.
  if runs_on { return :skipped(:runs_on) }
  if is_first and message.is_folder_data() { return :own_record }
  if is_discarded(edit message) { return :discarded }
  report = read_report(message.bytes, scale, now, ending) catch problem { return :skipped(problem) }
  :report(report)
}

spec fn accounts_for(contents: Contents, messages: Int) -> Bool {
  told = contents.reports.size + contents.skipped.size + contents.discarded
  told == messages or (told == messages - 1 and mbox.Message.is_folder_data returned true)
}

// `next_chunk` supplies the file a piece at a time, so that only one email is in memory at once.
pub fn read<E>(
  scale: Scale,
  now: Moment,
  next_chunk: fn() -> List<u8>? fails E | mbox.FormatError | mbox.TooLargeError,
) -> Contents {
  // It reads to the end of the file. Each message is a report, is listed as skipped or is counted
  // as discarded, except that the first may be a mail program's own record.
  claim if succeeds { last mbox.Reader.next returned none }
  claim if succeeds {
    accounts_for(result, messages: mbox.Reader.next.calls.size - 1)
  }

  claim before mbox.Message.is_folder_data(_) { mbox.Reader.next.calls.size == 1 }

  var reader = mbox.Reader.new(), contents = Contents {}, ending = Ending {}, number = 0

  // A sender can write this header, and a wrong one would make the next email part of theirs.
  reader.trusts_content_length = false

  // Only its escape tells a volunteer's "From Ann" from a separator such as "From root".
  reader.keeps_quoting = true
  loop {
    invariant number == mbox.Reader.next.calls.size, accounts_for(contents, messages: number)

    var message = reader.next(() => {
      chunk = next_chunk()
      ending.note(chunk)
      chunk
    }) else return contents

    number += 1
    match outcome_of(edit message, scale, now, ending, is_first: number == 1) {
      :report(report) => contents.reports.push(report)
      :skipped(problem) => {
        headers = mime.Headers.parse(message.bytes)
        subject = headers.get_text("subject")
        contents.skipped.push(Skipped { number, sender: sender_of(headers), subject, problem })
      }
      :discarded => contents.discarded += 1
      :own_record => {}
    }
  }
}
