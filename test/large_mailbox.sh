#!/bin/sh
# Runs the built program, $PROGRAM, on a large mailbox: 300 sites that report for 336 days, newest
# first as in a Gmail export, with a correction to every report, and a draft of each.
# Only the corrections may count, and the drafts have to be counted before the forecast.
set -eu

awk 'BEGIN {
  split("Jan Feb Mar Apr May Jun Jul Aug Sep Oct Nov Dec", months)
  for (month = 12; month >= 1; month--) for (day = 28; day >= 1; day--)
    for (site = 1; site <= 300; site++) for (hour = 20; hour >= 18; hour--) {
      printf "From - Thu Jan  1 00:00:00 2026\nFrom: volunteer%d@example.org\n", site
      if (hour == 20) printf "X-Gmail-Labels: Drafts\n"
      printf "Date: %d %s 2025 %d:00 -0700\n\n", day, months[month], hour
      printf "Site: Farm %d\nDate: 2025-%02d-%02d\n", site, month, day
      printf "Moths: %d\nMin: 50\nMax: 70\n\n", hour == 19 ? 2 : 99
    }
}' > large.mbox

"$PROGRAM" large.mbox --start 2025-01-01 --base 50 --cutoff 88 --stage flight=3400 > out 2>&1

first=$(head -n 1 out)
[ "$first" = 'trapcast: emails left out as deleted or drafts: 100800' ] ||
  { echo "expected the count of drafts before the forecast, but got '$first'"; exit 1; }

for line in '3360.00 through 2025-12-28' '336 reported, 26 missing' '672 in all' \
  'projected for 2026-01-01'; do
  sites=$(grep -cF "$line" out || true)
  [ "$sites" = 300 ] || { echo "expected '$line' at 300 sites, but it's at $sites"; exit 1; }
done
