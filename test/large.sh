#!/bin/sh
# Runs large inputs through the built program, $PROGRAM, in an empty folder.
set -eu

# A whole day of drawing, with nine million dabs.
"$PROGRAM" sample --minutes 1440 > day.txt
"$PROGRAM" compare day.txt > report.txt
[ "$(grep -c ' 86,400\.000 ' report.txt)" = 7 ]

# With hints, there's one more row. The longest boost is restarted by every stroke, and never ends.
"$PROGRAM" compare day.txt --headroom 10 --boost 400 --boost-for 31y --cap fill=600 > report.txt
[ "$(grep -c ' 86,400\.000 ' report.txt)" = 5 ]

# A span at the end of that day.
"$PROGRAM" trace day.txt --from 23h59m > trace.txt
tail -1 trace.txt | grep -Eq '^86400000000us total [0-9]+ nJ since 86340000000us$'

# A span doesn't wait for the rest of its run, which here would take over half a day.
echo '0s fill 31y' | "$PROGRAM" trace --policy flat-out --from 1us --to 1001us > trace.txt
[ "$(cat trace.txt)" = '1001us total 1466000 nJ since 1us' ]

# 100,000 tasks that wake together. Two big cores at top speed share their 100 s of work, for
# 145,400,000,000 nJ. Then the chip idles at 24 mW for 11,551,911us, until frugal is done.
awk 'BEGIN { for (i = 0; i < 100000; i++) print "0s fill:t" i " 1ms" }' > crowd.txt
"$PROGRAM" compare crowd.txt > report.txt
grep -Eq '^flat-out +145,677,245,864 +61\.551 ' report.txt

# 100,000 strokes that pile up, each of whose boosts ends while it waits.
awk 'BEGIN { for (i = 0; i < 100000; i++) print i "us stroke:t" i " 1ms" }' > crowd.txt
"$PROGRAM" compare crowd.txt --headroom 25 --boost 1024 > report.txt
grep -q '^hinted +25% ' report.txt

# The largest cluster at the highest power, for the longest time: 1024 * 10^6 mW * 10^15 us.
awk 'BEGIN {
  print "battery 1000000000 mWh\nbase 1000000 mW\ncluster all 1024 cores idle 1000000 mW"
  for (speed = 1; speed <= 1024; speed++) print "speed " speed " busy 1000000 mW"
}' > chip.txt
printf '0s stroke 1s x 2 every 31y\n1000000000s end\n' |
  "$PROGRAM" compare --chip chip.txt > report.txt
[ "$(grep -c ' 1,024,000,000,000,000,000,000,000 ' report.txt)" = 7 ]

# A boost that would end long after that adds no time.
printf '31y stroke 1s\n1000000000s end\n' |
  "$PROGRAM" compare --chip chip.txt --boost 1024 --boost-for 1000000000s > report.txt
[ "$(grep -c ' 1,024,000,000,000,000,000,000,000 ' report.txt)" = 11 ]

# A span of all of that time but its first microsecond.
echo '1000000000s end' | "$PROGRAM" trace --chip chip.txt --from 1us --to 1000000000s > trace.txt
[ "$(cat trace.txt)" = '1000000000000000us total 1023999999999998976000000 nJ since 1us' ]
