# Notes

## Open questions
None.

## Rules that must always hold
1. A day never adds less than zero degree-days, or more than the cutoff minus the base. A site's
   accumulation never goes down from one day to the next.
2. Each site and day counts once, by the latest report that was sent for it. A report only ever counts
   for the day in its own Date line.
3. A stage gets a date only if its threshold has been crossed, or is projected to be. That date is never
   earlier than the site's last reported day, whatever the margin.
4. A margin never makes a date later, gives a stage a date or takes one away, and never changes whether
   a stage is called reached or probably reached.
5. An estimate is never taken for a report. It never replaces or changes a reported day, and a stage is
   never called plainly "reached" on the strength of it. It always lies between the least and the most
   degree-days of the reports that it's drawn from.
6. Estimating never lowers a site's accumulation, and never makes a predicted date later or takes one
   away.
7. No email is guessed at, or lost without a word. Each is read as a report, named in a warning, or
   counted in the line about deleted emails and drafts, except for a mail program's own first record.
   - That goes for an email after a bad separator too, whatever its From header looks like. But one with
     no separator at all is part of the email above.
   - The word "From" in a label, subject, name or other field of an email's own header is that field's
     text. It never changes the forecast, the warnings or the exit code, so a real join there goes
     unnoticed. It may only be taken for a join if the rest of its line would be a proper separator on a
     line of its own, or if the header has more than one From field.
8. A copy of an old report, below a known opening, never changes the forecast. The exception is that a
   report below an opening and a quote counts, and so does a copy that looks just like one: it's
   unquoted, has no `From:` line and itself begins with a quote.
9. Changing the style of a name's dashes, apostrophes or quotes never changes which reports count.

## Other rules

### The mailbox
- An email ends at the next separator, whatever its Content-Length says. One that has a piece of a
  mailbox pasted into it is skipped, as if it had a bad separator.
- The header below a bad separator is known by a From field, or a Date field with a time of day, before
  any empty line, dividing line or line of a report. It's taken for a reply's copy instead if it has a
  Sent field, or if the line above is escaped as `>From` and doesn't read as a proper separator. But one
  with a field that a copy wouldn't have, such as Message-ID, is always another email's.
- A header line that's neither a field nor indented, such as `From root`, isn't a field's text. A header
  that's copied, pasted or attached in an email isn't that email's own.
- A mark of a deleted email or a draft is believed, whoever wrote it. The email is counted, whatever its
  flaws, unless another is hidden in it, which gets a warning instead. A mail program's own first record
  isn't counted, even if it's marked as deleted.
- The last email is skipped if the mailbox ends in the middle of a line. So is an encoded one whose
  text ends in the middle of a line, unless an empty line or a closing MIME boundary follows it.
- An email of more than 256 MiB, which is the mbox reader's limit, makes the mailbox unreadable.

### A report
- "Latest" goes by the email's Date header. A header with no known time zone is in UTC.
- A report is skipped if its day is after the day it was sent or over 300 days before it, or if it was
  sent more than 24 hours ahead of this computer's clock.
- A report is skipped if it has a field twice, has Min above Max, has no sender, has only HTML, or has
  a damaged MIME structure, text that can't be decoded or a garbled letter in its site's name. When
  a correction is skipped, the earlier report stands.
- Labels ignore case and extra spaces. `Count` and `Moth count` also mean Moths, `Minimum` and `Low`
  mean Min, and `Maximum` and `High` mean Max.
- A Date line is `2026-05-03` or names the month, as in `May 3, 2026`. `5/3/2026` is refused as ambiguous.
- A Date line that's set out another way, as `Date 2026-05-03` and `*Date:* 2026-05-03` are, doesn't
  count. The report is skipped because "it has no Date line".
- A reported temperature is rounded to a tenth of a degree, and has to be from -130 to 140°F, or -90
  to 60°C. A count is at most 4,294,967,295.
- Invisible characters in an email's text are ignored, even in a site's name. A line that a mail program
  has wrapped, which it may do at some 65 letters of a name, isn't joined up again.
- A copy of an older email runs to the end of the text, so a forwarded report is skipped. It begins at a
  `From:` line, or after another opening if what comes next, on that line or below it, isn't quoted. A
  Site line is never an opening.
- What's below a `--` line is a signature. A Moths line there gets the email skipped under any of its
  labels and with any value. Other labels there, including Date, are ignored.

### The forecast
- A site is spelled as in the report for its last day, with plain punctuation, in which an em dash is
  `--` and any other dash or a minus sign is `-`. Sites are listed in order of that spelling, whatever
  its case.
- Reports for days before the start date add neither degree-days nor moths, and get no warning. So a
  wrong month may only show as a missing or an estimated day.
- A short gap may begin with a report from before the start date. Its length is then counted from that
  report, so it includes the unreported days before the start.
- Estimates draw only on kept reports: never on a replaced, skipped or deleted one, or on another
  estimate. A day whose only email was skipped or deleted is estimated like any other.
- With `--estimate`, the summary gives the estimated degree-days and days even if there are none, and
  only says that the degree-days may be low if a day is still missing. Such a day has no `--daily` row.
  A site with no reports since the start date gets no estimates.
- A threshold is above 0 and at most 1,000,000. A projection has no horizon but the year 9999, so a cool
  week can give a very distant date.
