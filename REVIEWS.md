# Reviews

## 2027-01-07, of 1049f99

No wrong pattern, code, reason or night was found. The two bugs below are both slight.

### What was tried

- About 7,000 random calendars and files of rules, against a separate model: all four commands,
  patterns with letters flipped, `--from` and `--to`, the rows that `--rules` chooses, and the lines
  that `explain` cites. All agreed, and so did every example in README.md.
- A BOM, CRLF and bare CR, quotes, notes of several lines, mixed headers, a file twice over, one cut
  short, a link, a pipe, closed and full outputs, and the first and last dates that there are.
- Rules that run to 9999-12-31, 200,000 overlapping rules (under 2 s), 200,000 random patterns
  (under 1 s), and two years of up to 999 letters, which took about as long as README.md says.

### Bugs, worst first

1. **`codes` refuses patterns that a calendar reproduces, in the last days of 9999.**
   - Input: `printf 'arrival,pattern\n9999-12-30,YNY\n' | los codes -`
   - Right answer: exit 0 and codes that reproduce it, by rule 4 in NOTES.md. `9999-12-31,THRU3`
     does, and `patterns` made this very input from it.
   - It did: exit 2, with "the patterns need a code on a date after 9999-12-31". They need none.
2. **Help that can't be written ends with the wrong exit code.**
   - Input: `los --help > /dev/full`, or `los codes --help >&-`
   - Right answer: exit 3, which README.md gives for output that couldn't be written.
   - It did: exit 101, with "The program couldn't write its standard output."

### For the owner to decide

README.md or NOTES.md allows each of these, but each could hurt a user.

1. **`codes --to` exits with 0 when its rows permit stays marked N.** With CLOSED on 2027-06-01 and
   patterns from 2027-05-01, `codes --to 2027-05-31` prints no code, and so permits 21 stays through
   the closed night. They're listed on standard error, but a script that checks only the exit code
   would load them. This is the open question in NOTES.md.
2. **A closure that opens a file comes back as CTA.** CLOSED on 2027-12-24 and 25, piped through
   `patterns` and `codes`, gives CTA on both, which permits 3 nights from 2027-12-23. `patterns`
   remarks on the earlier arrivals, but someone who is sent only the patterns gets no warning.
3. **A long minimum comes back as a closure.** At 7 letters, two weeks of MIN10 give 6 days of CTA
   and 8 of CLOSED, which turn away the long stays that the hotel wants. `codes` gives no warning.
4. **Rules with an extra `date` column are read as a calendar of dates.** Under the header
   `from,to,days,codes,date`, the row `2027-03-01,2027-03-10,,CLOSED,2027-01-07` closes only
   2027-01-07, and `explain` permits 2027-03-05 with no warning.
5. **Two hotels' rules in one file are merged.** A `hotel` column is ignored and rules may overlap,
   so one hotel's CLOSED closes the other. In the other two kinds of file, the repeated date is
   refused.
