#!/bin/sh
# Runs the built program, $PROGRAM, on a year of reports from 500 sites, each of which takes every
# third month off. All have the same weather, so the estimates have to make up the whole year.
set -eu

awk 'BEGIN {
  split("Jan Feb Mar Apr May Jun Jul Aug Sep Oct Nov Dec", months)
  split("31 28 31 30 31 30 31 31 30 31 30 31", lengths)
  for (month = 1; month <= 12; month++) for (day = 1; day <= lengths[month]; day++)
    for (site = 1; site <= 500; site++) {
      if ((month + site) % 3 == 0 && !(month == 12 && day == 31)) continue
      printf "From - Thu Jan  1 00:00:00 2026\nFrom: volunteer%d@example.org\n", site
      printf "Date: %d %s 2025 18:00 -0700\n\n", day, months[month]
      printf "Site: Farm %d\nDate: 2025-%02d-%02d\n", site, month, day
      printf "Moths: 1\nMin: 50\nMax: %d\n\n", 50 + day
    }
}' > year.mbox

milliseconds() {
  began=$(date +%s%N)
  "$PROGRAM" year.mbox --start 2025-01-01 --base 50 --cutoff 88 --stage flight=2869 --daily "$@" \
    > year.out || exit 1
  echo $((($(date +%s%N) - began) / 1000000))
}

# The best of three runs each, so that a busy machine doesn't decide it.
for _ in 1 2 3; do
  milliseconds >> plain.times
  milliseconds --estimate >> estimated.times
done

plain=$(sort -n plain.times | head -n 1)
estimated=$(sort -n estimated.times | head -n 1)
[ "$estimated" -le $((2 * plain)) ] ||
  { echo "it took $estimated ms with --estimate, and $plain ms without"; exit 1; }

for line in '2869.00 through 2025-12-31' 'estimated, 0 missing' 'probably reached by 2025-12-31'; do
  sites=$(grep -cF "$line" year.out || true)
  [ "$sites" = 500 ] || { echo "expected '$line' at 500 sites, but it's at $sites"; exit 1; }
done
