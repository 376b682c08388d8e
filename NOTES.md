# Notes

## Open questions about the spec

- **Should a run of all-N patterns at the very start of a file come back as closed nights too?** As
  built, it comes back as CTA, since no Y comes before it. So a closure that opens a file no longer
  stops a guest who arrives earlier from staying through it.

## Rules that must always hold

1. A pattern says Y for exactly the stays that the codes permit.
2. A restriction on a night applies to every stay that includes that night, and the checkout date is
   never a night stayed.
3. Recovered codes reproduce the patterns exactly, or else every arrival and length that differs is
   listed, and no other.
4. If any codes could reproduce the patterns, the recovered ones do.
5. Recovered codes never turn away a stay that the patterns permit.
6. A refused stay is explained by every code that refuses it, and a permitted stay by none.
7. A night is listed exactly when no permitted stay includes it.
8. A date's written codes restrict just what each of them says, and every recovered code is printed.
9. Differences, reasons and nights are listed in order of date, each once, and counted rightly.
10. No recovered code is spare.
11. If any of an answer couldn't be written, even to standard error, the exit code says so.
12. Without `--from`, `patterns` says that earlier arrivals are refused exactly when an arrival
    before its first row would have an N.
13. Running it again with the `--from` that it names leaves out no earlier N, and the first row then
    has an N.

## Other rules that a user would notice

- `MIN` binds the stays that arrive on its date, and `THRU` binds those that include its night.
  `MAX` and `CLOSED` are codes too, beside the four that the spec names.
- `nights` counts only stays up to the patterns' length.
- When no codes reproduce the patterns, the recovered ones keep every Y, and so permit some Ns.
- A long run of all-N patterns comes back as closed nights, once there has been a Y. The letters
  can't tell a closure from a long minimum, and selling through a closure is the worse mistake.
- A file that isn't UTF-8, or that uses semicolons, is refused, even if the only odd byte is in a
  column that's ignored.
- Very long patterns needn't be any faster or smaller than README.md says.
- A date that's in a file twice is refused. Two codes of one kind on one date both apply, so the
  stricter is the one that counts and is named.
- Codes, patterns and headers may be in either case.
- A row whose cells are all blank is skipped. Any other row needs a date.
- A header is refused if it repeats one of the two columns that are read. `explain` and `nights`
  also refuse one that has both columns of both kinds of file.
- `patterns` and `nights` say on standard error if a calendar has a minimum that's longer than
  `--lengths`, since it then looks like a closure.
- Without `--from`, `patterns` starts at the calendar's first date, since earlier rows would
  overwrite what an earlier file said. If an earlier arrival would have an N at the `--lengths` in
  use, it names the earliest on standard error, after any remark on a minimum. The code behind that
  N may be on any date, even one after `--to`. No arrival is earlier than 0000-01-01.
- Recovery knows only the stays that the patterns cover. So MIN10 comes back from 7 letters as CTA
  or CLOSED, a pattern that ends in Y gets no MAX, and nothing is promised about other arrivals or
  longer stays.
- A recovered MIN or MAX is the shortest or longest stay that's really permitted, even if another
  code refuses some of the same stays.
- Where several codes would do, recovery prefers CLOSED, then CTA, MIN, CTD, MAX and THRU. It uses a
  date after the last arrival, or closes a night before the first Y, only as a last resort.
- For a calendar, `nights` counts stays that arrive before its first date. Unless `--from` is given,
  it also looks at the night before that date, which the first date's codes can strand.
- `patterns` and `nights` refuse a range with no dates in it, such as a lone `--from` that's after
  the calendar's last date.
- For patterns, `nights` looks at the night of each arrival date, and marks a listed night that an
  arrival before the file's first might include. It takes no options then.
- For patterns, `explain` refuses to answer about an arrival or a length that they don't cover.
