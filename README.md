# trapcast

Trapcast forecasts when a pest will emerge at each farm in a county. Every day, volunteers email the
moth count from their site's trap, with its minimum and maximum temperatures. An extension agent runs
trapcast on those emails. It adds up each site's degree-days, which measure the warmth that the pest
has had to develop in, and predicts the date of each life stage.

## Running it

Export the emails as an mbox file. Then give the date to count from, the base temperature below which
the pest doesn't develop, the cutoff above which it develops no faster, and the degree-days that each
life stage needs.

    stet build
    tmp/main example/reports.mbox --start 2026-05-01 --base 50 --cutoff 88 \
      --stage "first flight=50" --stage "egg hatch=250"

```
Degree-days from 2026-05-01, base 50.0°F, cutoff 88.0°F

Creek Orchard
  Degree-days        19.00 through 2026-05-03, lately 9.50 a day
  Days               2 reported, 1 missing, so the degree-days may be low
  Moths              1 in all, 1 on the last day, peak of 1 on 2026-05-03
  first flight (50)  projected for 2026-05-07
  egg hatch (250)    projected for 2026-05-28

Hill Farm
  Degree-days        55.50 through 2026-05-03, lately 18.50 a day
  Days               3 reported, 0 missing
  Moths              14 in all, 5 on the last day, peak of 7 on 2026-05-02
  first flight (50)  reached by 2026-05-03
  egg hatch (250)    projected for 2026-05-14
```

`--daily` adds a table of each day's count, temperatures and degree-days, and `--scale celsius` works in
Celsius. A mailbox of `-` is standard input. `--estimate` and `--margin` have their own sections below.

An email that isn't a readable report is skipped, and named on standard error with the reason. The exit
code is then 1, and the forecast is still printed. It's 2 for a wrong option or an unreadable mailbox,
and 3 if output was lost.

To withdraw a bad report, delete its email. Deleted emails and drafts are left out, and if there are
any, a line on standard error counts them, after any warnings. It doesn't change the exit code.

    trapcast: emails left out as deleted or drafts: 2

## What volunteers write

A volunteer sends one email for each site and day. Its plain text has these lines, above any signature
or older email:

    Site: Hill Farm
    Date: 2026-05-02
    Moths: 7
    Min: 58
    Max: 91

All five are needed, and a report only ever counts for the day in its own Date line. A temperature
may name its scale, as in `14°C`, and is then converted. If just one of the two does, and that isn't the
forecast's scale, the email is skipped. To correct a report, send all five lines again. Only the latest
report for a site and day counts.

## How it forecasts

A day's minimum and maximum are each moved into the range from the base to the cutoff, and its
degree-days are their mean minus the base (the modified average). A day with no report adds nothing,
unless it's estimated.

A stage whose threshold has been met is "reached by" the last reported day, or "probably reached by"
it if that took the estimates. Any other is projected forward from the accumulation, at the average of
the reports in the site's last seven days, and has no date if they gained nothing. That "lately" average
leaves out reports from before the start date, so in a season's first six days it rests on fewer.

## Limits that every agent will meet

The rarer ones are at the end of this page.

- An email holds one report. One with a second Moths line is skipped, even if that's below a `--` line.
  But a second report that's forwarded, attached, in bold (`*Moths:* 4`) or in what's taken for an
  older email is lost with no warning. So is a line with words before its label, such as
  `Correction - Moths: 7`.
- A site's name may differ in case, spacing and the style of its punctuation. Any other difference makes
  a new site, with no warning, and a correction then replaces nothing. `Block 1-2`, `Block 1 2` and
  `Block 12` are three sites, and `Bo's` and `Bos` are two.
- Days are only missing up to a site's last reported day. A site that has stopped reporting may show
  "0 missing", and a projected date that has long passed.
- If neither temperature names a scale, both are taken to be on the forecast's. With `--estimate`, a
  volunteer's mistake there spreads to other sites' unreported days.
- A Date line with the wrong month gets no warning if that puts it before the start date.
- Any sender can replace any site's report, even from mail that's labeled Spam.
- A reply's copy of an old report is only known by a quote mark or by one of the English openings that
  are listed below. Under any other it's read as new, and can undo a correction.

## Days that nobody reported

A day with no report adds nothing, so gaps make the forecast late. `--estimate` fills them in. Here's the
first site again:

    tmp/main example/reports.mbox --start 2026-05-01 --base 50 --cutoff 88 \
      --stage "first flight=25" --estimate --daily

```
Creek Orchard
  Degree-days        28.50 through 2026-05-03 (9.50 estimated), lately 9.50 a day
  Days               2 reported, 1 estimated, 0 missing
  Moths              1 in all, 1 on the last day, peak of 1 on 2026-05-03
  first flight (25)  probably reached by 2026-05-03

  Date        Moths   Min   Max  Gained  Total  From
  2026-05-01      0  44.0  66.0    8.00   8.00  bo@example.org
  2026-05-02      -     -     -    9.50  17.50  estimated from this site
  2026-05-03      1  47.0  72.0   11.00  28.50  bo@example.org
```

Each unreported day, from the start date to the site's last reported day, is settled by the first of
these that applies:

1. If it's in a run of at most 3 unreported days, with a report from this site on each side, it gets
   the mean of those two reports' degree-days.
2. If other sites reported that day, it gets the mean of their degree-days.
3. Otherwise it stays missing, and adds nothing.

An estimate is rounded down to a hundredth, and counts in the accumulation. A stage that it takes the
estimates to get to is only "probably reached". Moths are never estimated, and the "lately" average
comes from the site's reported days alone. Other sites are taken to have the same weather, so a farm
that's warmer or cooler than the rest is estimated less well.

## A safety margin

Spring warms as it goes, so a projection from last week's weather tends to run late. `--margin DAYS`
shows each projected date that many days earlier, from 0 to 30. A margin above 0 is named on the first
line, so that nobody takes the days off twice.

    tmp/main example/reports.mbox --start 2026-05-01 --base 50 --cutoff 88 \
      --stage "first flight=50" --stage "egg hatch=250" --margin 5

```
Degree-days from 2026-05-01, base 50.0°F, cutoff 88.0°F, margin 5 days

Creek Orchard
  Degree-days        19.00 through 2026-05-03, lately 9.50 a day
  Days               2 reported, 1 missing, so the degree-days may be low
  Moths              1 in all, 1 on the last day, peak of 1 on 2026-05-03
  first flight (50)  projected for 2026-05-03
  egg hatch (250)    projected for 2026-05-23

Hill Farm
  Degree-days        55.50 through 2026-05-03, lately 18.50 a day
  Days               3 reported, 0 missing
  Moths              14 in all, 5 on the last day, peak of 7 on 2026-05-02
  first flight (50)  reached by 2026-05-03
  egg hatch (250)    projected for 2026-05-09
```

A date is never shown before the site's last reported day, so Creek Orchard's first flight only moves by
four days. A stage that's projected for that day is due within the margin, but hasn't been reached.
The first line still names the whole margin, so adding the days back to such a date makes it too late.
Stages that are reached, probably reached or have no date are shown as they are without a margin.

## What's proved, and what's tested

These are proved for every list of reports:
- A day's degree-days are the modified average. They're never negative, never above the cutoff minus the
  base, and never fewer for a warmer day.
- Each site is listed once, with only its own reports. For each day that it reported, exactly one is
  kept: the last that was sent. Given a site's reports in the file's order, a tie goes to the later one.
- The accumulation is the running sum of the kept days from the start date, and of any estimates, and
  never goes down.
- A stage is plainly "reached" exactly when the site's reported days add up to its threshold, and
  "probably reached" exactly when it takes the estimates to get there.
- A projection uses the "lately" average, which is that of the reports in the site's last seven days,
  leaving out any from before the start date.
- With no margin, a projected date is the first day on which that average would reach the threshold, so
  it never counts on more heat a day than that week's best. A stage only has no date if the average
  wouldn't get there by the end of the year 9999.
- A margin makes a projected date that many days earlier, but stops at the site's last reported day.
  It never makes a date later, gives a stage a date or takes one away, and it leaves a stage that's
  reached or probably reached as it is.
- Whatever the margin, no predicted date is earlier than the site's last reported day, and a stage that
  needs more heat is never predicted ahead of one that needs less.
- An estimate never replaces or changes a reported day, and is never before the start date or after the
  site's last reported day. It lies between the least and the most of the reports that it's drawn from,
  which are the site's own on each side of it, or the kept reports for that day.
- Given the reports around a gap, its days are estimated by the three numbered rules, and rounded down.
- Estimating never lowers a site's accumulation or changes its "lately" average, and never makes a
  predicted date later or takes one away.

These are proved for every mailbox that can be read:
- It's read to its end. The reports, the skipped emails and those counted as deleted or drafts add up
  to the number of emails found, leaving aside a mail program's own first record.
- Each skipped email gets a warning before the forecast is printed, and the exit code is then not 0.
- If any were counted as deleted or drafts, a line about them comes before the forecast too.

These are proved once an email's own lines have been picked out, and its labels and dates read:
- An email gives no report if those lines, signature included, have a second Moths line. One in a quote,
  an attachment or what's taken for an older email isn't seen, and gets no warning.
- A report counts for the day in its Date line. That day is never after the email was sent, and never a
  year or more before. A report that's up to half a year late isn't refused for being late.

These are only tested:
- That a good email is read as a report, and isn't skipped or left out.
- Splitting the file into emails, noticing one that's cut off or hides another, and telling which are
  deleted, drafts or a mail program's own record. Random mailboxes mix good, flawed and deleted emails,
  and each email has to be accounted for. All of that mail is made up.
- That an email after a bad separator gets a warning, and that a reply which says "From" doesn't. Both
  are tried on random mixes of separators, headers and replies.
- That "From" in an email's own header changes nothing. Good, flawed and deleted emails with random
  fields are compared with the same emails in other words.
- Leaving out quotes and older emails, under openings in random case and spacing. An old report that's
  mistaken for a new one can undo a correction.
- Reading an email's labels, values and dates, converting temperatures, refusing an unclear scale, and
  reading the options.
- Which spellings are one site, with random styles of punctuation, and that a site's reports stay in the
  file's order. A correction that's taken for another site's replaces nothing.
- That `--estimate` goes through every one of a site's gaps, with the reports that are around it.
- Passing each step's answer to the next, counting moths and days, and all wording and printing, with
  the "lately" figure that's shown. The whole command is run on random mailboxes and options, in
  Fahrenheit, with and without `--estimate` and `--margin`. Its output, warnings and exit code have to
  match those of a simple second version (src/model.tests). Celsius has fixed cases, and the examples
  above are run as shown.
- That `--estimate` at most doubles the time for a year of reports from 500 sites.

The ranges of numbers are checked as they're read. Adding up the last week's reports and projecting a
date are proved never to overflow, and other arithmetic is checked at run time.

## How names and replies are read

A site's name may differ in case and spacing. Any dash or run of dashes, with any spaces around it, is
the same dash, so `Hill-North` and `Hill — North` are one site. The apostrophes `` ' ‘ ’ ‚ ʼ ´ ` `` are all
the same, and so are the quotes `" “ ” „`.

Quoted lines aren't read, and nor is an unquoted copy of an older email. That's known by its opening,
which is a line that, whatever its case or spacing:
- begins with `From:`,
- begins with punctuation and then "Original message" or "Forwarded message",
- begins with the word "On" and contains "wrote:",
- ends with "wrote:" or "wrote ----", or
- is just "Original message", "Forwarded message" or "Begin forwarded message".

## Rarer limits

### In an email's text

- An unquoted old report is read as new below `De:`, or below an "On … wrote: Hi," that's wrapped onto
  two lines, since those aren't known openings. A `Date:` header in such a copy is read as a Date line.
- A report may be written below an opening and a quote. So a copy that has no `From:` line and itself
  begins with a quote is read as new too.
- A volunteer's own line can be taken for an opening, as "On Friday I wrote: 70" and "From: the creek"
  are, and one that ends with "WROTE" in capitals. What's below it isn't read, and there's only a
  warning if that leaves no whole report.
- Far east of Greenwich, a report that's sent early on its own day is skipped if the mail service stamps
  it in UTC, since it then seems to have been sent the day before.

### In a site's name

- `Bo's` and `Bo′s` (with a prime) are two sites, and so are the Turkish `Işık` and `IŞIK`. `"Hof"`, `'Hof'`
  and `«Hof»` are three.
- What a mail program adds makes a new site: bold (`*Hill*`), a link, a photo's placeholder, or
  `PeÃ±a` from a wrongly labeled charset.
- A name that's wrapped onto a second line loses its end, so two sites can become one.

### In the mailbox

- If two reports for a site and day have the same time in their Date headers, the later in the file
  wins. So a tie depends on the export's order, and goes to the older email if the newest come first.
- Deleted emails and drafts are known by X-Status, X-Mozilla-Status, and Gmail's labels Trash, Draft and
  Drafts. One still counts if it's only marked another way, such as by the label `Bin` or `[Imap]/Trash`,
  X-Mozilla-Status2 or X-Mozilla-Draft-Info.
- A first email with an X-IMAP header is taken for a mail program's own record, and is dropped with no
  warning, even if it holds a report.
- A Base64 email that's cut off is only noticed if it's the last. With another export added after it,
  `Moths: 125` may count as 12.

### Where one email meets the next

In an mbox file, each email begins at a separator, which is a line that begins with `From `.

- An email that's added with no separator at all, as by `cat fix.eml >> reports.mbox`, is taken for part
  of the one above, and may be lost with no warning.
- After a bad separator, both emails are skipped, with one warning. That takes a line with `From ` in
  it, and the header directly below. With an empty line or other text between them, it's as if there
  were no separator. One that's both malformed and joined to the line above, as in `Ann From root`, may
  also be missed, most of all if the header has no field such as Message-ID or Content-Type, or if
  one of its fields says "From" too.
- In an email's own header, "From " inside a field is just that field's text, as in the label
  `From volunteers`. But an export may have been cut off there and another joined on, so a good email can
  still be skipped in two cases. One is if the rest of that line would be a proper separator, as in
  `X-Gmail-Labels: Archived,OpFrom - `: it's empty, is just an address, has a dash as its first word, or
  has a time and a year. The other is if the header has more than one From field.
- Any other join inside a header's field goes unnoticed, as `X-Gmail-Labels: Archived,OpFrom root` does
  above the From field. The two emails are then taken for one.
- A volunteer's line that's directly above an older email's header can be taken for a bad separator, and
  the reply is then skipped, with a warning. That's so for "From Ann" if the mailbox doesn't escape it as
  `>From Ann`, and for a line that ends as a separator might, such as "Sent From ann@example.org".
