# Notes

## Open questions about the spec

None.

## Rules that must always hold

1. A pattern says Y for exactly the stays that the codes permit.
2. A restriction on a night applies to every stay that includes that night, and the checkout date is
   never a night stayed.
3. Recovered codes reproduce the patterns exactly, or else every arrival and length that differs is
   listed, and no other. With `--from` or `--to`, that goes for the printed codes and the arrivals
   in the range. A stay that arrives outside it isn't listed, and doesn't affect the exit code.
4. If any codes could reproduce the patterns, the recovered ones do. No code is after 9999-12-31.
5. Recovered codes never turn away a stay that the patterns permit.
6. A refused stay is explained by every code that refuses it, and a permitted stay by none.
7. A night is listed exactly when no permitted stay includes it.
8. A date's written codes restrict just what each of them says, and every recovered code is printed,
   unless `--from` or `--to` rules out its date.
9. Differences, reasons and nights are listed in order of date, each once, and counted rightly.
10. No recovered code is spare.
11. If any of an answer couldn't be written, even to standard error, the exit code says so.
12. Without `--from`, `patterns` says that earlier arrivals are refused exactly when an arrival
    before its first row would have an N.
13. Running it again with the `--from` that it names leaves out no earlier N, and the first row then
    has an N.
14. A file of rules gets the same answers as the calendar that lists its dates one by one, apart
    from the line numbers.
15. Read back, what `codes --rules` prints gives every date exactly the codes that `codes` prints
    for it with the same range, and gives no other date any.
16. For a file of rules, each reason names all the rows that give its date that very code, in order
    and each once, and no other row.
17. `codes --from` and `--to` print just the rows in that range, each as it is without the options.
    Recovery always works on the whole file, and rules 4 and 10 are about all that it recovers.
18. `codes` exits with 0 only if the codes that it prints reproduce every pattern in the range, and
    it refuses no valid patterns whose range holds an arrival.
19. No calendar is accepted while the ignored cell just after `codes` holds only codes.
20. `patterns` remarks on a maximum exactly when some date's is at least `--lengths`, and under
    3652424.

## Other rules that a user would notice

- `MIN` binds the stays that arrive on its date, and `THRU` binds those that include its night.
  `MAX` and `CLOSED` are codes too, beside the four that the spec names.
- `nights` counts only stays up to the patterns' length.
- When no codes reproduce the patterns, the recovered ones keep every Y, and so permit some Ns.
- A long run of all-N patterns comes back as closed nights, once there has been a Y. The letters
  can't tell a closure from a long minimum, and selling through a closure is the worse mistake. A
  run that opens a file comes back as CTA, since closing those nights could turn away stays that an
  earlier file permits.
- A file that isn't UTF-8, or that uses semicolons, is refused, even if the only odd byte is in a
  column that's ignored.
- Very long patterns needn't be any faster or smaller than README.md says.
- A date that's in a file twice is refused, unless it's a file of rules. Two codes of one kind on
  one date both apply, so the stricter is the one that counts and is named.
- Codes, patterns, weekdays and headers may be in either case.
- A row whose cells are all blank is skipped. Any other row needs its date, or both of a rule's.
- A header is refused if it repeats one of the columns that are read. `explain` and `nights` also
  refuse one that has all the columns of patterns and of either form of calendar.
- A header that has `from`, `to` or `days` and no `date` is told of the header for rules, if it's
  refused.
- A rule is refused, by its line, if a date is missing or bad, `to` is before `from`, a day or code
  is unknown, or none of its dates falls on its days. That goes for a rule with no codes too.
- A rule's days may mix ranges and single days, and may repeat. A range has no spaces in it.
- Hundreds of overlapping rules take no noticeable time to read, even if they run to 9999-12-31.
- `codes --rules` never gives a date the same code in two rows, even where that would save a row.
  Its first row stays bare, even if another has the same dates.
- `codes` refuses a range that holds no arrival, even if it holds a code that's after the last one.
- `patterns` and `nights` say on standard error if a calendar has a minimum that's longer than
  `--lengths`, since it then looks like a closure. That remark and the one on a maximum write their
  numbers without commas.
- Without `--from`, `patterns` starts at the calendar's first date, since earlier rows would
  overwrite what an earlier file said. If an earlier arrival would have an N at the `--lengths` in
  use, it names the earliest on standard error, after any remarks on a minimum and a maximum, in
  that order. The code behind that N may be on any date, even one after `--to`. No arrival is
  earlier than 0000-01-01.
- Recovery knows only the stays that the patterns cover. So MIN10 comes back from 7 letters as CTA
  or CLOSED, a pattern that ends in Y gets no MAX, and nothing is promised about other arrivals or
  longer stays.
- A recovered MIN or MAX is the shortest or longest stay that's really permitted, even if another
  code refuses some of the same stays.
- Where several codes would do, recovery prefers CLOSED, then CTA, MIN, CTD, MAX and THRU. It uses a
  date after the last arrival, or closes a night before the first Y, only as a last resort.
- For a calendar, `nights` counts stays that arrive before its first date. Unless `--from` is given,
  it also looks at the night before that date, which the first date's codes can strand.
- `patterns` and `nights` refuse a range with no dates in it, such as a lone `--from` that's after
  the calendar's last date.
- For patterns, `nights` looks at the night of each arrival date, and marks a listed night that an
  arrival before the file's first might include. It takes no options then.
- For patterns, `explain` refuses to answer about an arrival or a length that they don't cover.
