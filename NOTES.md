# Notes

## Open questions about the spec

- **Does a minimum stay bind only the guests who arrive on its date?** The spec says that a
  restriction on a night applies to every stay that includes it, but it also lists "minimum stay"
  apart from "a minimum for any stay touching a date". We follow the trade: `MIN` and `CTA` are on an
  arrival, `CTD` is on a checkout, and `THRU` is on a night.
- **Are the four codes that it names the only ones?** We added `MAX` and `CLOSED`. Without them,
  common patterns such as YYYNNNN have no readable codes, or none at all.
- **How long a stay counts when we look for nights that no permitted stay includes?** Only as long
  as a pattern covers, which is 7 nights unless the user says otherwise. With no limit, the spec's
  four codes could never strand a night, since one stay could span the whole calendar.
- **When no codes reproduce the patterns, which way should the recovered ones be wrong?** Ours never
  refuse a stay that the patterns permit. So they permit some that the patterns refuse, and those
  are listed.
- **Should a long run of all-N patterns come back as closed nights?** Two weeks of CTA or MIN10, at 7
  letters, comes back as 6 days of CTA and 8 of CLOSED. That gives the same patterns, but refuses a
  longer stay that the first calendar permitted. CTA on every date would give them too, but would
  let a long stay through a real closure.
- **Should `patterns` start before the calendar's first date?** It doesn't unless `--from` says so.
  So a CLOSED, THRU or CTD near the start also refuses some earlier arrivals, which get no row.
- **Do any chains send files that aren't UTF-8, or that use semicolons?** They're refused, even if
  the only odd byte is in a column that's ignored. Accepting them means guessing the format.

## Rules that must always hold

1. A pattern says Y for exactly the stays that the codes permit.
2. A restriction on a night applies to every stay that includes that night, and the checkout date is
   never a night stayed.
3. Recovered codes reproduce the patterns exactly, or else every arrival and length that differs is
   listed, and no other.
4. If any codes could reproduce the patterns, the recovered ones do.
5. Recovered codes never turn away a stay that the patterns permit.
6. A refused stay is explained by every code that refuses it, and a permitted stay by none.
7. A night is listed exactly when no permitted stay includes it.
8. A date's written codes restrict just what each of them says, and every recovered code is printed.
9. Differences, reasons and nights are listed in order of date, each once, and counted rightly.
10. No recovered code is spare.
11. If any of an answer couldn't be written, even to standard error, the exit code says so.

## Other rules that a user would notice

- A date that's in a file twice is refused. Two codes of one kind on one date both apply, so the
  stricter is the one that counts and is named.
- Codes, patterns and headers may be in either case.
- A row whose cells are all blank is skipped. Any other row needs a date.
- A header is refused if it repeats one of the two columns that are read. `explain` and `nights`
  also refuse one that has both columns of both kinds of file.
- `patterns` and `nights` say on standard error if a calendar has a minimum that's longer than
  `--lengths`, since it then looks like a closure.
- Recovery knows only the stays that the patterns cover. So MIN10 comes back from 7 letters as CTA
  or CLOSED, a pattern that ends in Y gets no MAX, and nothing is promised about other arrivals or
  longer stays.
- A recovered MIN or MAX is the shortest or longest stay that's really permitted, even if another
  code refuses some of the same stays.
- Where several codes would do, recovery prefers CLOSED, then CTA, MIN, CTD, MAX and THRU. It uses a
  date after the last arrival, or closes a night before the first Y, only as a last resort.
- For a calendar, `nights` counts stays that arrive before its first date. Unless `--from` is given,
  it also looks at the night before that date, which the first date's codes can strand.
- `patterns` and `nights` refuse a range with no dates in it, such as a lone `--from` that's after
  the calendar's last date.
- For patterns, `nights` looks at the night of each arrival date, and marks a listed night that an
  arrival before the file's first might include. It takes no options then.
- For patterns, `explain` refuses to answer about an arrival or a length that they don't cover.
