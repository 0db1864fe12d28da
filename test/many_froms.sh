#!/bin/sh
# Runs the built program, $PROGRAM, on an email with a great many Froms that aren't separators, in
# one field, in many fields and below a From line. Looking past each in turn would take minutes.
set -eu

awk 'BEGIN {
  printf "From - \nFrom: ann@example.org\nDate: 1 May 2026 18:00 -0700\nX-Gmail-Labels: Trash"
  for (i = 0; i < 500000; i++) printf ",From Hill"
  printf "\n"
  for (i = 0; i < 100000; i++) print "To: Lee,From Hill"
  printf "\nFrom Ann\n"
  for (i = 0; i < 100000; i++) print "To: Lee,From Hill"
}' > suspects.mbox

timeout 30 "$PROGRAM" suspects.mbox --start 2026-05-01 --base 50 --cutoff 88 --stage flight=100 \
  > out 2>&1

first=$(head -n 1 out)
[ "$first" = 'trapcast: emails left out as deleted or drafts: 1' ] ||
  { echo "expected the email to be counted as deleted, but got '$first'"; exit 1; }
