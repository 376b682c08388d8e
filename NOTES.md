# Notes

## Open questions about the spec

None.

## Rules that must always hold

1. A date's written codes restrict just what each of them says, and a pattern says Y for exactly the
   stays that the codes permit.
2. A restriction on a night applies to every stay that includes that night, and the checkout date is
   never a night stayed.
3. A file of rules gets the same answers as the calendar that lists its dates one by one, apart from
   the line numbers.
4. No calendar is accepted while the ignored cell just after `codes` holds only codes.
5. Without `--from`, `patterns` says that earlier arrivals are refused exactly when an arrival
   before its first row would have an N. The `--from` that it names leaves out no earlier N, and the
   first row then has one.
6. `patterns` remarks on a maximum exactly when some date's is at least `--lengths`, and under
   3652424.
7. Codes are always recovered from the whole file. If any codes could reproduce the patterns, the
   recovered ones do. They never turn away a stay that the patterns permit, none of them is spare,
   and none is after 9999-12-31.
8. `codes` prints every recovered code in its range and no row outside it, and each row is as it
   would be without `--from` and `--to`. The printed codes reproduce every pattern in the range, or
   else each arrival and length that differs is listed, and the exit code isn't 0. No other stay is
   listed or affects the exit code. Valid patterns are never refused if the range holds an arrival.
9. Read back, what `codes --rules` prints gives every date exactly the codes that `codes` prints for
   it with the same range, and gives no other date any.
10. A refused stay is explained by every code that refuses it, and a permitted stay by none. For a
    file of rules, each reason names all the rows that give its date that very code, in order and
    each once, and no other row.
11. A night is listed exactly when no permitted stay includes it.
12. Differences, reasons and nights are listed in order of date, each once, and counted rightly.
13. If any of an answer couldn't be written, even to standard error, the exit code says so.

## Other rules that a user would notice

### Reading a file

- A file that uses semicolons is refused. So is one that isn't UTF-8, even if the only odd byte is
  in a column that's ignored.
- Codes, patterns, weekdays and headers may be in either case.
- A row whose cells are all blank is skipped. Any other row needs its date, or both of a rule's.
- A header is refused if it repeats one of the columns that are read. `explain` and `nights` also
  refuse one that has all the columns of patterns and of either form of calendar.
- A header that has `from`, `to` or `days` and no `date` is told of the header for rules, if it's
  refused.
- A bad rule is refused by its line, even if it has no codes.
- A rule's days may mix ranges and single days, and may repeat. A range has no spaces in it.

### `patterns` and `nights`

- They refuse a range with no dates in it, such as a lone `--from` that's after the calendar's last
  date.
- Both say on standard error if a calendar has a minimum that's longer than `--lengths`. That remark
  and the one on a maximum write their numbers without commas.
- `patterns` remarks on a minimum, then on a maximum, and then on earlier arrivals. The code behind
  an earlier N may be on any date, even one after `--to`.
- For a calendar, `nights` counts stays that arrive before its first date. Unless `--from` is given,
  it also looks at the night before that date, which the first date's codes can strand.
- For patterns, `nights` marks a listed night that an arrival before the file's first might include.
  It takes no options then.

### `codes` and `explain`

- A recovered MIN or MAX is the shortest or longest stay that's really permitted, even if another
  code refuses some of the same stays. A pattern that ends in Y gets no MAX.
- Where several codes would do, recovery prefers CLOSED, then CTA, MIN, CTD, MAX and THRU. It uses a
  date after the last arrival, or closes a night before the first Y, only as a last resort.
- `codes --rules` never gives a date the same code in two rows, even where that would save a row.
  Its first row stays bare, even if another has the same dates.
- For patterns, `explain` refuses to answer about an arrival or a length that they don't cover.
