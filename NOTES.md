# Notes

## Open questions
1. **What date does a stage get once its threshold has been crossed?** SPEC.md says that a predicted
   date is never earlier than the last reported day, though the crossing may be weeks old. We follow
   that: the stage is shown as "reached by" the last reported day, so its date moves with each new
   report.
2. **Should days that nobody reported be estimated?** SPEC.md accumulates "the temperatures they
   report", so such days add nothing, which makes the forecast late. The output says how many there are.
3. **Which degree-day formula?** SPEC.md names none. We use the modified average. Thresholds that were
   published for the sine method will be a little off, most of all in a cool spring.
4. **What if two volunteers report the same site and day?** The latest report wins, whoever sent it.
   There's no list of volunteers, so any sender in the mailbox can report on any site.

## Rules that must always hold
1. A day never adds less than zero degree-days, or more than the cutoff minus the base.
2. A site's accumulation never goes down from one day to the next.
3. Each site and day counts once, by the latest report that was sent for it.
4. A stage gets a date only if its threshold has been crossed, or is projected to be.
5. A predicted date is never earlier than the site's last reported day.
6. An email that can't be read as a report is never guessed at, and never dropped without a word.
