#!/bin/sh
# Checks that the built program's reported energy is the sum of the intervals that it traces, and
# that those leave no gap. $PROGRAM is run in an empty folder.
set -eu

"$PROGRAM" chip > chip.txt
"$PROGRAM" sample --minutes 2 > session.txt
hints="--boost 500 --boost-for 9500us --cap fill=600 --floor autosave=200"
"$PROGRAM" compare session.txt --chip chip.txt $hints > report.txt

for policy in energy hinted frugal fast flat-out; do
  if [ "$policy" = hinted ]; then options=$hints; else options="--policy $policy"; fi
  "$PROGRAM" trace session.txt $options > trace.txt

  # These sums are below 2^53, so awk's arithmetic is exact.
  summed=$(awk '
    $2 == "spend" { if ($1 + 0 != now) gap = 1; now += $3; energy += $3 * $5 }
    END { if (gap || now != 120000000) exit 1; printf "%.0f", energy }
  ' trace.txt)
  reported=$(sed -nE "s/^$policy( \+25%)? +([0-9,]+) .*/\2/p" report.txt | tr -d ,)
  if [ "$summed" != "$reported" ]; then
    echo "$policy: the intervals add up to $summed nJ, but the report says $reported"
    exit 1
  fi
done

# Spans that meet have all of the whole trace's lines and energy, though they cut its intervals.
"$PROGRAM" trace session.txt $hints > trace.txt
for span in "--to 1234567us" "--from 1234567us --to 61000001us" "--from 61000001us"; do
  "$PROGRAM" trace session.txt $hints $span
done > spans.txt
awk '
  $2 == "total" { end = $1; energy += $3; next }
  { print }
  END { printf "%s total %.0f nJ\n", end, energy }
' spans.txt | cmp - trace.txt
