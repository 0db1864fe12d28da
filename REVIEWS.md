# Reviews

Bugs 1 to 4 below have since been fixed, and so has the scale on one temperature. The owner has decided
that the other points stay, and README.md gives them as limits.

## 2027-01-07, at 2e90142

Three bugs, all in reading emails. None was found in the arithmetic.

Tried on the built program:
- 1,500 random mailboxes against a separate model, in both scales, with corrections, ties, a leap day,
  `--estimate` and `--margin`. Every accumulation and date matched.
- Odd dates, temperatures, counts, site names, options, charsets and headers, and 27 ways to open a
  copy of an older email.
- The same emails twice, emails inside emails, a mailbox cut at every byte, a link, a folder, a full
  disk, and the output piped back in.
- 100,000 sites, 200,000 reports for one day, a 243 MB email and 405 MB of photos. Each took under 2 s.

The cases below use `--start 2026-05-01 --base 50 --cutoff 88 --stage f=100 --daily`. Unless it says
otherwise, a report has all five lines, and is for Hill on 2026-05-01 with Min 55 and Max 75.

### Bug 1. A "Thanks!" undoes a correction, under an opening that's said to be known

Input: a report of 70 moths and Max 85, sent on May 1, its correction to 7 and Max 75, sent on May 2,
and this reply, sent on May 3:

    Thanks!

    -------- Original message --------From: Ann <ann@example.org> Date: 5/1/26 6:10 PM
    Site: Hill
    Date: 2026-05-01
    Moths: 70
    Min: 55
    Max: 85

Right answer: 7 moths and 15.00 degree-days, with a warning for the reply. NOTES.md says that an
unquoted copy after "Original Message" or "… wrote:" isn't read, and that's what happens if the line
ends before `From:`.

It gave 70 moths and 20.00 degree-days, with no warning and exit code 0. So did these openings:

    On Fri, May 1, 2026 at 6:10 PM, Ann <ann@example.org> wrote: Hi,
    ===== Original Message =====

### Bug 2. The style of a dash splits a site, and its correction is missed

Input: a report of 70 moths for `Hill - North`, its later correction to 7 for `Hill — North` (an em
dash), and a report of 3 for `Hill — North` on 2026-05-02. Add `--stage g=30`.

Right answer: one site, with 30.00 degree-days, 10 moths and g "reached by 2026-05-02", as it is with an
en dash. NOTES.md says that names that differ only in spacing or the style of their quotes and dashes
are one site, and SPEC.md keeps only the latest report.

It listed `Hill -- North` and also `Hill - North`, which kept the 70 moths and had g only "projected",
with no warning and exit code 0. These pairs split too:
- `Hill – North` (an en dash) and either `Hill -- North` or `Hill — North`
- `Hill - North` and `Hill-North`
- `Bo's` and `Boʼs` (U+02BC) or `Bo´s`

### Bug 3. A good correction is refused if a line of it begins with "From "

Input: a report of 70 moths, and a later reply with this text. The `>` is the mbox file's own escape,
so the volunteer wrote "From the north field:".

    >From the north field:
    Site: Hill
    Date: 2026-05-01
    Moths: 7
    Min: 55
    Max: 75
    ________________________________
    From: Agent <agent@example.org>

Right answer: 7 moths and exit code 0, as it is with "In the north field:". The mailbox is well formed,
and the five lines are above the older email, as README.md asks.

It kept the 70 moths, exited with 1, and gave a reason that isn't true: "another email begins inside
it, after a From line that isn't a proper separator".

### For the owner to decide

Each of these was seen, and may be deliberate. None gives a warning.
1. **A second report can still vanish.** README.md says that an email with a second Moths line is
   skipped. But the first report counts and the second is lost if it's forwarded, attached, in bold
   (`*Moths:* 4`), or below "And here's what Bo wrote:" or "From: the creek".
2. **An email that's added with no separator line can vanish,** as after `cat fix.eml >> reports.mbox`.
   If its From header comes before its Date header, it's taken for a copy inside the email above. A
   correction from 70 to 7 was lost that way. Rule 8 in NOTES.md makes no exception for it.
3. **A scale on one temperature doesn't apply to the other.** `Min: 14` with `Max: 25°C` is read as
   14°F and 77°F, and gains 13.50 degree-days. With both in Celsius it gains 17.10.
4. **A site that has stopped reporting looks complete.** With another site's reports through June 28,
   one that stopped on May 1 shows "0 missing" and "projected for 2026-05-07".
5. **A wrapped name can merge two sites.** `Site: Hill Farm north`, with `block` on the next line in one
   email and `lane` in another, is one site, and one report replaces the other.
6. **A first email with an X-IMAP header is dropped,** even if it holds a whole report.
7. **The margin stops at the last reported day,** though the first line names all of it. An agent who
   adds the days back gets too late a date. This is the open question in NOTES.md.

These behave as README.md and NOTES.md say, and the owner has accepted them: an old report under `De:`
undoes a correction, a tie goes by the file's order, a stranger's Spam can replace a report, and a wrong
month before the start date gets no warning.

## 2027-01-07, at 9f5fe2c

One new bug, which loses emails from a mailbox that's badly joined. The three above are still open, as
the code hasn't changed. This review looked where that one didn't.

Tried on the built program:
- 400 mailboxes written by Python's mail library, with photos, HTML versions, four charsets, three
  encodings and both line endings, and piped in a few bytes at a time. Each matched its plain version.
- Bad separators together with folded headers, and exports that were cut off and then joined.
- Bounces, signed mail, attached text, other programs' marks for deleted mail, what mail programs add
  to a site's name, control characters in warnings, and odd stages.
- Reports on both sides of the start date, the year 0, and a file that's replaced or emptied in use.
- An email of 4 million lines, one of 9,000 parts, 200,000 skipped emails, 500 stages, and 3.6 million
  estimated days. Each took under 3 s.

The options and the usual report are as in the review above.

### Bug 4. An email after a bad separator vanishes if its From header is folded

Input: a report of 70 moths and Max 85, sent on May 1, and then its correction. Mail programs fold a
From header like this when the name is long, and Python's library wrote this one:

    From root
    From: "Ann Lee (Master Gardener Volunteer, Hill County Extension)"
     <ann@example.org>
    Date: 2 May 2026 18:10:00 -0700

    Site: Hill
    Date: 2026-05-01
    Moths: 7
    Min: 55
    Max: 75

Right answer: both emails skipped, with one warning and exit code 1, as it is with the header on one
line. NOTES.md says so of "a line that isn't a proper separator, such as `From root`", and its rule 8
says that every email is read, named in a warning or counted.

It gave 70 moths and 20.00 degree-days, with no warning and exit code 0. With 18 daily reports in place
of the correction, all 18 vanished, and the site showed "1 reported, 0 missing". The correction is
lost in the same way in these cases:
- Its header is `From: ann`, a local address, which is accepted after a proper separator.
- It's folded, and two exports were joined where the first had no last newline, which leaves
  `AnnFrom ann@example.org Fri May  1 18:10:00 2026`.
- It isn't folded, but the separators at such a join have no date, as `From - ` and
  `From ann@example.org` don't. Both work on a line of their own.

### More cases of bugs 1 and 2

- Bug 1: an old report undoes its correction below `----- Forwarded message from Ann <ann@example.org>
  -----`, `From : Ann <ann@example.org>`, or `-----Original Message-----` with a no-break space.
- Bug 2: `„Hof“` and `"Hof"` are two sites, and so are the Turkish `Işık` and `IŞIK`.

### For the owner to decide

Each of these was seen, and may be deliberate. Only the last gives a warning.
1. **"Lately" leaves out reports from before the start date.** Six days of 20.00 degree-days up to
   April 30 and a cold May 1 give "lately 0.00 a day" and "no date, too cold lately to project".
   README.md says that it's the average of "the reports in the site's last seven days", which is 17.14.
   This affects the first six days of a season.
2. **A cut-off email loses a digit if another export is added after it.** A Base64 email that's cut at
   the end of a line is skipped if it's last. With another email after it, its `Moths: 125` counted as 12.
3. **Some deleted emails and drafts still count,** though README.md says that deleting withdraws a
   report. They're those marked only by `X-Gmail-Labels: Bin`, `X-Gmail-Labels: [Imap]/Trash`,
   `X-Mozilla-Status2: 00200000` or `X-Mozilla-Draft-Info`.
4. **What a mail program adds to a name makes a new site,** so a correction replaces nothing. That's so
   for bold (`*Hill*`), a link (`Hill <https://…>`), and a photo's placeholder (U+FFFC). It's also so for
   `PeÃ±a`, from UTF-8 that's labeled Latin-1, though NOTES.md says that a garbled name is skipped.
5. **A correction below the five lines is ignored** if it has words before its label. `Moths: 70` and
   then `Correction - Moths: 7` count as 70.
6. **One volunteer's wrong scale spreads with `--estimate`.** Creek sends `Min: 14` and `Max: 25`, meaning
   Celsius. Hill's seven unreported days then each get 0.00, between two reports of 20.00, and its
   "the degree-days may be low" goes away.
7. **A report on its own day is refused east of Greenwich, if the mail service stamps it in UTC.** One
   for May 2, sent at 9:00 that day in New Zealand, is stamped May 1, 21:00, and is skipped because "its
   Date line is after the day it was sent".
