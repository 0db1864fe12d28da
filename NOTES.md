# Notes

## Open questions
None.

## Rules that must always hold
1. A day never adds less than zero degree-days, or more than the cutoff minus the base.
2. A site's accumulation never goes down from one day to the next.
3. Each site and day counts once, by the latest report that was sent for it.
4. A stage gets a date only if its threshold has been crossed, or is projected to be.
5. A predicted date is never earlier than the site's last reported day, whatever the margin.
6. An email that can't be read as a report is never guessed at, and never dropped without a word.
7. A report only ever counts for the day in its own Date line. An estimate may draw on it, but is never
   taken for a report.
8. Every email is read as a report, named in a warning, or counted in the line about deleted emails and
   drafts. The only exception is a mail program's own first record. An email with no separator at all is
   part of the one above, and so is one after a join that rule 15 leaves out.
9. An estimate never replaces or changes a reported day, and always lies between the least and the most
   degree-days of the reports that it's drawn from.
10. A stage is never called plainly "reached" on the strength of an estimate.
11. Estimating never lowers a site's accumulation, and never makes a predicted date later or takes one
    away.
12. A margin never makes a date later, and never gives a stage a date or takes one away.
13. A margin never changes whether a stage is called reached or probably reached.
14. A copy of an old report, below a known opening, never changes the forecast. The exception is that a
    report below an opening and a quote counts, and so does a copy that looks just like one: it's
    unquoted, has no `From:` line and itself begins with a quote.
15. An email that follows a bad separator is never lost without a warning, whatever its From header
    looks like. The exception is a join inside a header that rule 17 takes for a field's text.
16. Changing the style of a name's dashes, apostrophes or quotes never changes which reports count.
17. The word "From" in a label, subject, name or other field of an email's own header never changes the
    forecast, the warnings or the exit code. There are two exceptions, where it may be a join: the rest
    of its line would be a proper separator on a line of its own, or the header has more than one From
    field.

## Other rules
- "Latest" goes by the email's Date header, whoever sent it. A header with no known time zone is in UTC.
- Any sender in the mailbox can report on any site. Replies are read, and so is mail labeled Spam.
- A Date line is `2026-05-03` or names the month, as in `May 3, 2026`. `5/3/2026` is refused as ambiguous.
- A Date line that's set out another way, as `Date 2026-05-03` and `*Date:* 2026-05-03` are, or that's
  in the signature, doesn't count. The report is skipped because "it has no Date line".
- A report is skipped if its day is after the day it was sent or over 300 days before it, or if it was
  sent more than 24 hours ahead of this computer's clock.
- A report is skipped if it has a field twice, has Min above Max, has no sender, has only HTML, or has
  a damaged MIME structure, text that can't be decoded or a garbled letter in its site's name. When
  a correction is skipped, the earlier report stands.
- The last email is skipped if the mailbox ends in the middle of a line. So is an encoded one whose
  text ends in the middle of a line, unless an empty line or a closing MIME boundary follows it.
- Labels ignore case and extra spaces. `Count` and `Moth count` also mean Moths, `Minimum` and `Low`
  mean Min, and `Maximum` and `High` mean Max.
- Invisible characters in an email's text are ignored. A line that a mail program has wrapped isn't
  joined up again, so a site's name of over some 65 letters may lose its end.
- Quoted lines aren't read. Nor is anything from an unquoted copy of an older email onward, so a
  forwarded report is skipped. A copy begins at a `From:` line, or after one of README.md's other openings
  if what comes next, on that line or below it, isn't quoted.
- What's below a `--` line is a signature. An email is skipped if that has a Moths line, under any of
  its labels and with any value. Other labels there are ignored.
- An email is deleted or a draft if an X-Status or X-Mozilla-Status header marks it so, whoever wrote
  that, or if Gmail labels it Trash, Draft or Drafts, in English. It's counted, whatever its flaws,
  unless another email is hidden in it, which gets a warning instead.
- A first message with an X-IMAP header is a mail program's own record, even if it's marked as deleted.
- An email ends at the next `From ` separator line, whatever its Content-Length says. If another email's
  header follows a line that isn't a proper separator, such as `From root` or `AnnFrom - `, both emails
  are skipped, with one warning. So is an email that has a piece of a mailbox pasted into it.
- Such a header is known by a From field, or a Date field with a time of day, before any empty line,
  dividing line or line of a report. It's taken for a reply's copy instead if it has a Sent field, or if
  the line above is escaped as `>From` and doesn't read as a proper separator. But one with a field that
  a copy wouldn't have, such as Message-ID, is always another email's.
- A header line that's neither a field nor indented, such as `From root`, isn't a field's text under
  rule 17. Nor is a header that's copied, pasted or attached in an email that email's own.
- Site names that differ only in case, spacing, invisible characters or the style of their quotes and
  dashes are one site. It's spelled as in the report for its last day, with plain punctuation, in which
  an em dash is `--` and any other dash or a minus sign is `-`. Sites are listed in order of that
  spelling, whatever its case. Any other misspelling makes a new site.
- A reported temperature is rounded to a tenth of a degree, and has to be from -130 to 140°F, or -90
  to 60°C. A count is at most 4,294,967,295, and a threshold is above 0 and at most 1,000,000.
- Reports for days before the start date add neither degree-days nor moths, and get no warning. So a
  wrong month may only show as a missing or an estimated day.
- Days are counted as missing from the start date to the site's last reported day, unless they're
  estimated. Nothing is estimated outside those days.
- A short gap may begin with a report from before the start date. Its length is then counted from that
  report, so it includes the unreported days before the start.
- Estimates draw only on kept reports: never on a replaced, skipped or deleted one, or on another
  estimate. A day whose only email was skipped or deleted is estimated like any other.
- With `--estimate`, the summary gives the estimated degree-days and days even if there are none, and
  only says that the degree-days may be low if a day is still missing. Such a day has no `--daily` row.
  A site with no reports since the start date gets no estimates. No warning or exit code changes.
- A projection has no horizon but the year 9999, so a cool week can give a very distant date. A
  margin doesn't bring back a date from beyond that year.
- An email of more than 256 MiB, which is the mbox reader's limit, makes the mailbox unreadable.
