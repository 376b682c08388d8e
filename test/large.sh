#!/bin/sh
# Runs large calendars through each command of the built program, $PROGRAM.
set -eu

# Prints a calendar of $1 years from 2000 on, with the same codes in every month.
calendar() {
  awk -v years="$1" 'BEGIN {
    codes[3] = "MIN3"; codes[6] = "THRU4"; codes[9] = "CTA"; codes[12] = "MAX5 CTD"
    codes[20] = "CLOSED"; codes[21] = "MIN2"; codes[22] = "CLOSED"; codes[28] = "CTD"
    print "date,codes"
    for (year = 2000; year < 2000 + years; year++)
      for (month = 1; month <= 12; month++)
        for (day = 1; day <= 28; day++) printf "%d-%02d-%02d,%s\n", year, month, day, codes[day]
  }'
}

expect_exit() {
  expected=$1
  shift
  code=0
  "$PROGRAM" "$@" > out 2> err || code=$?
  [ "$code" = "$expected" ] || { echo "$*: exited with $code: $(head -3 err)"; exit 1; }
}

# Takes the number of years, and the length of the patterns.
try_size() {
  calendar "$1" > calendar.csv
  "$PROGRAM" patterns calendar.csv --lengths "$2" > patterns.csv
  "$PROGRAM" codes patterns.csv > recovered.csv
  "$PROGRAM" patterns - --lengths "$2" < recovered.csv | cmp - patterns.csv
  "$PROGRAM" codes patterns.csv --rules > rules.csv
  "$PROGRAM" patterns rules.csv --lengths "$2" | cmp - patterns.csv

  # A range has the same rows as the whole. This one stops just short of a closed night.
  expect_exit 1 codes patterns.csv --from 2000-02-01 --to 2001-06-19
  sed -n '1p; /^2000-02-01/,/^2001-06-19/p' recovered.csv | cmp - out
  grep -q '^  2001-06-19 for 2 nights$' err

  # Each month loses its two closed nights, and the one between them.
  grep -E -- '-2[012],' calendar.csv | cut -d, -f1 > stranded
  expect_exit 1 nights calendar.csv --lengths "$2"
  cmp out stranded
  expect_exit 1 nights patterns.csv
  cut -c1-10 out | cmp - stranded

  expect_exit 1 explain calendar.csv 2001-06-05 2
  grep -q '2001-06-06 THRU4' out
  expect_exit 0 explain patterns.csv 2001-06-05 4
}

try_size 1000 7
try_size 2 365

# The longest stay that --lengths accepts, on those two years and on a calendar of one date.
expect_exit 1 nights calendar.csv --lengths 3652424
cmp out stranded
printf 'date,codes\n2027-03-01,CLOSED CTD\n' > one.csv
for lengths in 99999 3652424; do
  expect_exit 1 nights one.csv --lengths $lengths
  printf '2027-02-28\n2027-03-01\n' | cmp - out
done

printf 'date,codes\n2027-03-01,THRU3652424 CTD\n' > one.csv
expect_exit 0 nights one.csv --lengths 3652424
expect_exit 1 nights one.csv --lengths 3652423
printf '2027-02-28\n2027-03-01\n' | cmp - out

# The remark on earlier arrivals, at that length. In the second calendar, the earliest is the only
# one with an N, and the code behind it is on the last date that there is.
expect_exit 0 patterns calendar.csv --lengths 3652424 --to 2000-01-01
grep -q 'before 2000-01-01, which only show with --from 0000-01-01\.$' err
printf 'date,codes\n0000-01-02,\n9999-12-31,CTD\n' > far.csv
expect_exit 0 patterns far.csv --lengths 3652424 --to 0000-01-02
grep -q 'before 0000-01-02, which only show with --from 0000-01-01\.$' err
expect_exit 0 patterns far.csv --lengths 3652423 --to 0000-01-02
[ ! -s err ]

# One arrival, with a pattern of ten years.
printf 'date,codes\n2027-03-01,MIN1000 MAX3000\n' > one.csv
"$PROGRAM" patterns one.csv --lengths 3653 | "$PROGRAM" codes - | cmp - one.csv

# Prints 500 overlapping rules that start across five years, and all end on $1.
rules() {
  awk -v to="$1" 'BEGIN {
    split("Fri-Sat,MIN2 Sun,CTD Tue,MAX6 Mon-Mon,CTA Wed,THRU2", kinds)
    print "from,to,days,codes"
    for (at = 0; at < 500; at++)
      printf "%d-%02d-%02d,%s,%s\n",
        2027 + at / 100, 1 + at % 12, 1 + at % 23, to, kinds[1 + at % 5]
  }'
}

# Running on to the last date that there is changes nothing in those years.
rules 2032-01-31 > five.csv
rules 9999-12-31 > endless.csv
"$PROGRAM" patterns five.csv --to 2031-12-31 > patterns.csv 2> err
"$PROGRAM" patterns endless.csv --to 2031-12-31 2> err | cmp - patterns.csv
expect_exit 0 patterns endless.csv --to 2027-01-01 --lengths 6
grep -q '^The calendar has a maximum of 6 nights, which only shows with --lengths 7\.$' err
expect_exit 0 nights endless.csv
expect_exit 1 explain endless.csv 9999-12-25 1
[ "$(grep -c -E '(MIN2|CTD): .* [(]lines [0-9]+(, [0-9]+){99}[)]$' out)" = 2 ]

# Every date that there is, to patterns and back to the same two rules.
printf 'from,to,days,codes\n0000-01-01,9999-12-31,,\n0000-01-01,9999-12-31,Fri Sat,MIN2\n' > all.csv
"$PROGRAM" patterns all.csv --lengths 2 > patterns.csv
"$PROGRAM" codes patterns.csv --rules | cmp - all.csv

# All of those dates but the first and the last.
expect_exit 0 codes patterns.csv --rules --from 0000-01-02 --to 9999-12-30
printf '%s\n' from,to,days,codes 0000-01-02,9999-12-30,, '0000-01-07,9999-12-25,Fri Sat,MIN2' |
  cmp - out

# The longest pattern that there is, with stays that run far past the last date.
awk 'BEGIN {
  printf "arrival,pattern\n9999-12-30,YN"
  for (nights = 3; nights <= 3652424; nights++) printf "Y"
  print ""
}' > last.csv
expect_exit 0 codes last.csv
printf '%s\n' date,codes 9999-12-30, 9999-12-31,THRU3 | cmp - out

if [ -w /dev/full ]; then
  code=0
  "$PROGRAM" patterns calendar.csv > /dev/full 2> err || code=$?
  [ "$code" = 3 ] || { echo "lost output: exited with $code"; exit 1; }

  # The stays that differ are listed on standard error, so that's output too.
  printf 'arrival,pattern\n2027-03-01,NYNY\n2027-03-02,YYYY\n' > irregular.csv
  code=0
  "$PROGRAM" codes irregular.csv > out 2> /dev/full || code=$?
  [ "$code" = 3 ] || { echo "lost differences: exited with $code"; exit 1; }
fi
