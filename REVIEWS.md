# Reviews

## 2027-01-07, of 1049f99

No wrong pattern, code, reason or night was found. The two bugs below are both slight.

### What was tried

- About 7,000 random calendars and files of rules, against a separate model: all four commands,
  patterns with letters flipped, `--from` and `--to`, the rows that `--rules` chooses, and the lines
  that `explain` cites. All agreed, and so did every example in README.md.
- A BOM, CRLF and bare CR, quotes, notes of several lines, mixed headers, a file twice over, one cut
  short, a link, a pipe, closed and full outputs, and the first and last dates that there are.
- Rules that run to 9999-12-31, 200,000 overlapping rules (under 2 s), 200,000 random patterns
  (under 1 s), and two years of up to 999 letters, which took about as long as README.md says.

### Bugs, worst first

1. **`codes` refuses patterns that a calendar reproduces, in the last days of 9999.**
   - Input: `printf 'arrival,pattern\n9999-12-30,YNY\n' | los codes -`
   - Right answer: exit 0 and codes that reproduce it, by rule 4 in NOTES.md. `9999-12-31,THRU3`
     does, and `patterns` made this very input from it.
   - It did: exit 2, with "the patterns need a code on a date after 9999-12-31". They need none.
2. **Help that can't be written ends with the wrong exit code.**
   - Input: `los --help > /dev/full`, or `los codes --help >&-`
   - Right answer: exit 3, which README.md gives for output that couldn't be written.
   - It did: exit 101, with "The program couldn't write its standard output."

### For the owner to decide

README.md or NOTES.md allows each of these, but each could hurt a user.

1. **`codes --to` exits with 0 when its rows permit stays marked N.** With CLOSED on 2027-06-01 and
   patterns from 2027-05-01, `codes --to 2027-05-31` prints no code, and so permits 21 stays through
   the closed night. They're listed on standard error, but a script that checks only the exit code
   would load them. This is the open question in NOTES.md.
2. **A closure that opens a file comes back as CTA.** CLOSED on 2027-12-24 and 25, piped through
   `patterns` and `codes`, gives CTA on both, which permits 3 nights from 2027-12-23. `patterns`
   remarks on the earlier arrivals, but someone who is sent only the patterns gets no warning.
3. **A long minimum comes back as a closure.** At 7 letters, two weeks of MIN10 give 6 days of CTA
   and 8 of CLOSED, which turn away the long stays that the hotel wants. `codes` gives no warning.
4. **Rules with an extra `date` column are read as a calendar of dates.** Under the header
   `from,to,days,codes,date`, the row `2027-03-01,2027-03-10,,CLOSED,2027-01-07` closes only
   2027-01-07, and `explain` permits 2027-03-05 with no warning.
5. **Two hotels' rules in one file are merged.** A `hotel` column is ignored and rules may overlap,
   so one hotel's CLOSED closes the other. In the other two kinds of file, the repeated date is
   refused.

## 2027-01-07, a second look, of 29bbe78

No wrong answer or panic was found. The one new bug is slowness, on a request that few would make.
The code hasn't changed since the review above, so its findings stand and aren't repeated.

### What was tried

- The command line: repeated and misplaced options, odd numbers and dates, and odd file names.
- Stray quotes, no-break spaces, control bytes, and short and long rows. 20,000 runs on files that
  were mostly damaged at random, some at the first and last dates, all ended with 0, 1 or 2. Each 2
  had a message and no output. A repeated date cites the right lines in 50,000 shuffled rows.
- Slow and non-blocking pipes on all three streams, a FIFO, and a limit on the output's size.
- 6,000 random calendars, through `codes`, for what NOTES.md says of the choice of codes: each MIN
  and MAX is a stay that's really permitted, an opening run is CTA, a later closure stays CLOSED,
  and no code is after the last arrival unless the source had one there. All held.
- Eleven shapes of pattern at 99 and 365 letters, and four at 999. The slowest took 0.17 s, 2.2 s
  and 20 s, which is close to README.md. Also `nights` on open-ended rules at long lengths.

### Bugs

1. **`nights` can take minutes over one month of one rule, with a large `--lengths`.** Such a length
   is the only way to ask about stays of any length.
   - Input: the rule `2000-01-01,9999-12-31,Sun-Fri,CTD`, with
     `los nights rules.csv --from 2027-07-01 --to 2027-07-31 --lengths 999999`
   - Right answer: "Every night is in some permitted stay…", within seconds. It has the `--to`
     that README.md asks for, and takes under 0.5 s with `--lengths 3652424`, or if the rule ends
     in 2099.
   - It did: gave that answer after 273 s, in the release build. `--lengths 99999` took 28 s, 9999
     took 3 s, and 999 took 0.2 s.

### For the owner to decide

README.md or NOTES.md allows each of these, but each could hurt a user.

1. **A round trip makes up patterns for arrivals that were never sent.** Take CTD on Sundays, and
   MIN3 throughout April 2027. The patterns for 2027-03-29 to 31 give `2027-04-04,CTD`, and the
   first row of `--rules` says that April 1 to 4 are covered. `patterns` on that prints those four
   arrivals, such as `2027-04-04,YYYYYYY` where the hotel has `NNYYYYN`. Loaded after April's own
   file, they would lift its MIN3, and nothing warns of it. `patterns --to` avoids it.
2. **A maximum of 7 nights or more is lost with no remark.** `2027-03-01,MAX7` gives `YYYYYYY`, and
   `codes` then gives no code and exits with 0, so 14 nights are permitted. `patterns` remarks on a
   minimum that `--lengths` hides, but not on a maximum.
3. **A stay-through holiday looks like a closure, with no remark.** With CTA and CTD from 2027-12-23
   to 31, 10 nights from 2027-12-22 are permitted. But `nights` lists all ten, as in no stay "of up
   to 7 nights", and patterns from 2027-12-15 come back as CLOSED on all ten. Neither `patterns` nor
   `nights` suggests a longer `--lengths`, as they do for MIN10.
4. **A code after a comma can be dropped.** Under the header `date,codes,note`, the row
   `2027-03-01,MIN3,CLOSED` has CLOSED as its note, and `explain` permits 3 nights. The same goes
   for a third column with no name, as a spreadsheet saves when a code is typed in the next cell.

## Fixed since these reviews

- From the first: bug 1 (the last days of 9999), and the owner's items 1 (`codes --to`) and 4 (rules
  with a `date` column).
- From the second: the owner's items 2 (a long maximum) and 4 (a code after a comma).

The other findings stand.
