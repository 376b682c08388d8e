# Length of Stay Patterns

`los` converts a hotel's stay restrictions into a yes-or-no pattern for each arrival date, and
recovers readable restrictions from such patterns. It also explains why a stay is refused, and lists
the nights that no permitted stay includes.

Build it with `stet release -o out/los`. The examples assume that out/ is on your PATH.

## The files

Both kinds are CSV, with dates in any order. Other columns are ignored, and `-` is standard input.

A **calendar** has the header `date,codes`, with spaces between a date's codes. A date that isn't
listed has no restrictions.

| Code | Meaning |
|-|-|
| `MIN3` | A stay that arrives on this date is at least 3 nights. |
| `MAX5` | A stay that arrives on this date is at most 5 nights. |
| `CTA` | No arrivals on this date. |
| `CTD` | No departures on this date. |
| `THRU3` | Any stay that includes this night is at least 3 nights. |
| `CLOSED` | No stay includes this night. |

**Patterns** have the header `arrival,pattern`. The first letter is for 1 night, the second for 2,
and so on, so NNYYYNY permits 3, 4, 5 or 7 nights. No date may be skipped, and all the patterns in
a file have the same length.

## The commands

    $ cat examples/march.csv
    date,codes
    2027-03-01,MIN3
    2027-03-05,THRU3
    2027-03-07,CTD
    2027-03-08,CTA
    2027-03-09,CLOSED

`patterns` converts a calendar, from its first date to its last, for stays of up to 7 nights.
`--from DATE`, `--to DATE` and `--lengths N` change that, here and for `nights`.

    $ los patterns examples/march.csv
    arrival,pattern
    2027-03-01,NNYYYNY
    2027-03-02,YYYYNYY
    2027-03-03,YYYNYYN
    2027-03-04,YNNYYNN
    2027-03-05,NNYYNNN
    2027-03-06,NYYNNNN
    2027-03-07,YYNNNNN
    2027-03-08,NNNNNNN
    2027-03-09,NNNNNNN

`codes` works backward. Different calendars can give the same patterns, so this may not be the one
that you started from.

    $ los patterns examples/march.csv | los codes -
    date,codes
    2027-03-01,MIN3
    2027-03-02,
    2027-03-03,
    2027-03-04,
    2027-03-05,THRU3
    2027-03-06,
    2027-03-07,CTD
    2027-03-08,CTA
    2027-03-09,CLOSED

If no codes reproduce the patterns, it prints the closest that keep every Y, and lists each arrival
and length that differs on standard error.

    $ printf 'arrival,pattern\n2027-03-01,NYNY\n2027-03-02,YYYY\n' | los codes -
    date,codes
    2027-03-01,MIN2
    2027-03-02,
    No codes reproduce these patterns exactly. The closest permit 1 stay marked N:
      2027-03-01 for 3 nights

`explain` takes an arrival and a number of nights. It and `nights` read either kind of file.

    $ los explain examples/march.csv 2027-03-05 2
    Refused: 2 nights from 2027-03-05, checking out on 2027-03-07
      2027-03-05 THRU3: a stay that includes this night must be at least 3 nights
      2027-03-07 CTD: no stay may check out on this date

    $ los nights examples/march.csv
    2027-03-09
    1 night is in no permitted stay of up to 7 nights.

The exit code is 1 if the codes differ from the patterns, the stay is refused or a night is listed.
It's 2 for bad input, 3 if the output couldn't be written, and otherwise 0.

## What's proved, and what's only tested

These are proved for every calendar and all patterns, once they've been read:

- A pattern says Y for exactly the stays that the restrictions permit.
- A night's restrictions apply to every stay that includes it. On the checkout date, only CTD counts.
- The differences are exactly the stays on which the recovered restrictions and the patterns disagree.
- If any calendar of these six codes reproduces the patterns, the recovered one does.
- The recovered calendar refuses no Y, and no calendar could refuse a differing stay without
  refusing a Y.
- A stay has reasons against it exactly when it's refused. From a calendar, the reasons are all the
  codes that refuse it, and no others.
- Among the nights that are looked at, one is found exactly when no permitted stay, up to the
  patterns' length, includes it.

These are only tested, by examples or against a slow model: reading and writing the files, which
dates are looked at, the messages and exit codes, and that no recovered code could be left out.
Which codes are preferred when several would do is tested by examples. Indexes and arithmetic that
aren't proved safe are checked at run time.
