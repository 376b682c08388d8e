# Length of Stay Patterns

Hotel chains describe the same booking limits in different ways. Some keep a calendar of codes, such
as MIN3 for a minimum stay of three nights. Others send a pattern for each arrival date, such as
NNYYYNY, which says yes or no to each length of stay.

`los` is a command that converts a calendar to patterns, and recovers readable codes from patterns.
It also explains why a stay is refused, and lists the nights that no permitted stay includes.

The patterns, codes, reasons and nights that it prints are proved to agree with the rows of its
input. Splitting a file into those rows is only tested, and so is most of the wording.
[A later section](#whats-proved-and-whats-only-tested) gives the details.

## From a calendar to patterns and back

Build the program in the project's top folder, and put it on your PATH. Run the examples there too.

    stet release -o out/los
    export PATH="$PWD/out:$PATH"

This calendar restricts five dates in March.

    $ cat examples/march.csv
    date,codes
    2027-03-01,MIN3
    2027-03-05,THRU3
    2027-03-07,CTD
    2027-03-08,CTA
    2027-03-09,CLOSED

| Code | Meaning |
|-|-|
| `MIN3` | A stay that arrives on this date is at least 3 nights. |
| `MAX5` | A stay that arrives on this date is at most 5 nights. |
| `CTA` | No arrivals on this date. |
| `CTD` | No departures on this date. |
| `THRU3` | Any stay that includes this night is at least 3 nights. |
| `CLOSED` | No stay includes this night. |

`patterns` converts it to a pattern for each arrival date. The first letter is for 1 night, the
second for 2, and so on. So a guest who arrives on March 1 may stay for 3, 4, 5 or 7 nights. MIN3
refuses the shorter stays, and a stay of 6 nights would check out on the date that has CTD.

    $ los patterns examples/march.csv --from 2027-03-01
    arrival,pattern
    2027-03-01,NNYYYNY
    2027-03-02,YYYYNYY
    2027-03-03,YYYNYYN
    2027-03-04,YNNYYNN
    2027-03-05,NNYYNNN
    2027-03-06,NYYNNNN
    2027-03-07,YYNNNNN
    2027-03-08,NNNNNNN
    2027-03-09,NNNNNNN

`codes` works backward, and `-` tells it to read standard input. Here it finds the codes that we
started from. It won't always, since different calendars can give the same patterns.

    $ los patterns examples/march.csv --from 2027-03-01 | los codes -
    date,codes
    2027-03-01,MIN3
    2027-03-02,
    2027-03-03,
    2027-03-04,
    2027-03-05,THRU3
    2027-03-06,
    2027-03-07,CTD
    2027-03-08,CTA
    2027-03-09,CLOSED

## The files

Every file is CSV in UTF-8, and its rows may be in any order. The header says which of three kinds
it is, and any other columns are ignored.

A **calendar** has the header `date,codes`, with spaces between a date's codes. A date may have only
one row, and a date that isn't listed has no restrictions. If a date has two codes of one kind, the
stricter counts.

**Patterns** have the header `arrival,pattern`. No date may be skipped or repeated, and all the
patterns in a file have the same length.

A calendar can instead be written as **rules**, with the header `from,to,days,codes`.

    $ cat examples/summer.csv
    from,to,days,codes
    2027-04-01,2027-10-31,Fri Sat,MIN2
    2027-07-01,2027-08-31,,MIN3

A row gives its codes to each date from `from` to `to`, both included, that falls on one of its
`days`, and there has to be such a date. The days are Mon to Sun, with spaces between. `Fri-Mon` is
Friday through Monday, and blank is every day. Rows may overlap, and all apply, so the stricter of
two codes of one kind counts. The calendar runs from the earliest `from` to the latest `to`. A row
may run to 9999-12-31, but then give `patterns` and `nights` a `--to`, or they go that far too.

## The commands

### `patterns`

`patterns` converts a calendar, from its first date to its last, for stays of up to 7 nights.
`--from DATE`, `--to DATE` and `--lengths N` change that, here and for `nights`. It may add three
kinds of remark on standard error.

A CLOSED, THRU or CTD can refuse stays that arrive before the calendar's first date. Those arrivals
get no row, since one could overwrite what an earlier file said. So unless `--from` is given,
`patterns` names the earliest that would have an N.

    $ los patterns examples/march.csv --to 2027-03-01
    arrival,pattern
    2027-03-01,NNYYYNY
    The calendar also refuses stays that arrive before 2027-03-01, which only show with --from 2027-02-28.

A minimum that's longer than `--lengths` looks like a closure, so `patterns` names the longest.

A maximum that's at least `--lengths` leaves no mark on the letters, so `patterns` names the largest
on standard error, even if its date is outside `--from` and `--to`. Of two on one date, only the
stricter counts. MAX3652424 doesn't count, since it refuses nothing.

    $ printf 'date,codes\n2027-03-01,MAX14\n' | los patterns -
    arrival,pattern
    2027-03-01,YYYYYYY
    The calendar has a maximum of 14 nights, which only shows with --lengths 15.

### `codes`

`codes` recovers a calendar from patterns. With `--rules`, it prints the same codes as rules. The
first row then only says which dates are covered.

    $ los patterns examples/summer.csv | los codes - --rules
    from,to,days,codes
    2027-04-01,2027-10-31,,
    2027-04-02,2027-06-26,Fri Sat,MIN2
    2027-07-01,2027-08-31,,MIN3
    2027-09-03,2027-10-30,Fri Sat,MIN2

Each code is taken by itself. A rule starts on the earliest date left that has it, and takes as many
of the dates left as one row can, ending as late as it can on a tie. Codes with the same dates share
a row.

If no codes reproduce the patterns, it prints the closest that keep every Y, and lists each arrival
and length that differs on standard error. No code can be written after 9999-12-31, so that includes
an N that only a later code could refuse.

    $ printf 'arrival,pattern\n2027-03-01,NYNY\n2027-03-02,YYYY\n' | los codes -
    date,codes
    2027-03-01,MIN2
    2027-03-02,
    No codes reproduce these patterns exactly. The closest permit 1 stay marked N:
      2027-03-01 for 3 nights

`--from DATE` and `--to DATE`, alone or together, print just the rows in that range, with both dates
included. The whole file is still read, and each date has the codes that it has without them. With
`--rules`, the rules are made from those rows. The range may reach beyond the file, but has to hold
one of its arrivals. A stay that arrives outside it isn't listed, and doesn't affect the exit code.

    $ los patterns examples/summer.csv | los codes - --rules --from 2027-05-01 --to 2027-05-31
    from,to,days,codes
    2027-05-01,2027-05-31,,
    2027-05-01,2027-05-29,Fri Sat,MIN2

A CLOSED, THRU or CTD after `--to` may be all that refuses a stay that arrives in the range. The
printed rows then permit that stay, so it's listed on standard error, after any other differences,
and the exit code is 1.

    $ los patterns examples/march.csv --from 2027-03-01 | los codes - --to 2027-03-02
    date,codes
    2027-03-01,MIN3
    2027-03-02,
    Leaving out the codes after --to permits 2 stays marked N:
      2027-03-01 for 6 nights
      2027-03-02 for 5 nights

### `explain`

`explain` takes any kind of file, an arrival and a number of nights. It says whether that stay is
permitted, and names each code that refuses it.

    $ los explain examples/march.csv 2027-03-05 2
    Refused: 2 nights from 2027-03-05, checking out on 2027-03-07
      2027-03-05 THRU3: a stay that includes this night must be at least 3 nights
      2027-03-07 CTD: no stay may check out on this date

For rules, each reason ends with the lines of all the rows that give that date that very code.

    $ los explain examples/summer.csv 2027-07-10 1
    Refused: 1 night from 2027-07-10, checking out on 2027-07-11
      2027-07-10 MIN3: a stay that arrives on this date must be at least 3 nights (line 3)

### `nights`

`nights` takes any kind of file, and lists the nights that no permitted stay includes. It counts
stays of up to `--lengths` nights for a calendar, and those that have a letter for patterns.

    $ los nights examples/march.csv
    2027-03-09
    1 night is in no permitted stay of up to 7 nights.

### Exit codes

The exit code is 1 if the printed codes differ from a pattern in the range, the stay is refused or a
night is listed. It's 2 for bad input, 3 if standard output or standard error couldn't be written,
and otherwise 0. Closing the output's pipe early, as `| head` does, ends the program with the
usual 141. Help that can't be written exits with 101, and not with 3.

## Limits

### What a file can hold

One file is for one hotel, one room and one rate. A `hotel` column is ignored like any other, so two
hotels' rules in one file are merged, and one hotel's CLOSED closes the other.

A header that has all five of `date`, `from`, `to`, `days` and `codes` is bad input wherever a
calendar is read, since the file could be either form. One with `date` and `codes` that lacks any of
the other three is read by its dates.

In either form, a code that's typed after a comma lands in the next cell. So a row is bad input if
the cell just after its `codes` is in an ignored column, and holds one or more codes and nothing
else, in upper or lower case. Only that is caught: a note such as `Closed for works` or
`MIN3 agreed` is ignored, and so is a code in any other column.

### What patterns can't say

The letters can't tell a closure from a long minimum. Selling through a closure is the worse
mistake, so a long run of all-N patterns comes back as closed nights. Such codes may refuse longer
stays that the sender permits: at 7 letters, two weeks of MIN10 come back as 6 days of CTA and 8 of
CLOSED. A run at the very start of a file comes back as CTA, since closing those nights could turn
away stays that an earlier file permits.

A block of dates with both CTA and CTD that's longer than `--lengths` also looks like a closure,
though a longer stay could pass through it. `nights` lists its nights, and `codes` can recover them
as CLOSED. No command remarks on this.

`codes` may print a code on a date after the last arrival. `patterns` on that output then prints
arrivals that were never sent, and loading them could lift a hotel's real restrictions. To avoid
that, give `patterns` the last arrival as `--to`.

### Time and memory

`--lengths` can be up to 3652424. `nights` needs little memory for any length, but `patterns` holds
all of its output in memory. The time of `codes`, and of `explain` for an N, grows with the number
of arrivals times the square of a pattern's length. Two years of arrivals take under 0.1 s at 99
letters, about 2 s at 365 and about 20 s at 999. Five hundred rules are read in about 0.01 s,
however long they run.

`nights` can take minutes on a rule that runs for centuries, at a huge `--lengths` such as 999999,
even with a `--to`.

## What's proved, and what's only tested

The proofs start once a file has been split into rows, and its dates and weekdays have been read.
They end at the text that's printed. They cover every run that finishes, and say nothing of time or
memory.

**Reading**

- A calendar of dates refuses a stay exactly when some code that's written in it does. Its rows are
  rejected exactly when a date is repeated or a word isn't a code.
- Rules mean the same as the calendar that lists their dates one by one, from the earliest `from` to
  the latest `to`. So what's proved below of a calendar holds for both. A rule is rejected exactly
  when it covers no date or has a word that isn't a code.
- Each letter of a pattern is read as the answer for its own arrival and length. The rows are
  rejected exactly when there are none, a date is repeated or skipped, or they don't all hold a
  pattern of the same length, from 1 to 3652424.
- A night's restrictions apply to every stay that includes it. On the checkout date, only CTD
  counts.

**`patterns`**

- It prints one row for each date that was asked for, in order, with Y for exactly the stays that
  the codes permit.
- It remarks on a maximum exactly when some date's is at least `--lengths` and under 3652424, and
  names the largest of those.
- It remarks on earlier arrivals exactly when `--from` isn't given and an arrival before its first
  row, from 0000-01-01 on, would have an N. The date that it names has an N, and no earlier one
  does.

**`codes`**

Codes are recovered from the whole file, whatever `--from` and `--to` say. Only the stays that have
a letter count here, so nothing is proved about longer stays or other arrivals. No calendar,
recovered or not, has a code after 9999-12-31.

- If any calendar of these six codes reproduces the patterns, the recovered one does.
- The recovered codes refuse no Y. They permit an N only if no calendar could refuse it without
  refusing a Y.
- No code is spare: each refuses some N in the file that no other does.

Then it prints the part that's in the range. That part may permit more Ns than the whole does.

- Each date in the range that has an arrival or a recovered code gets one row, in order, with
  exactly its recovered codes. No other date gets a row.
- With `--rules`, the rows are valid rules that give those dates the same codes, and no other date
  any. The first row has no codes, and runs from the first of those dates to the last.
- It lists exactly the stays that arrive in the range and on which the printed codes and the
  patterns disagree. Those that only a left-out code refuses have their own list. Each list is in
  order, no stay is there twice, and the counts are right.
- It exits with 0 only if the printed codes reproduce every pattern in the range, and with 1 only if
  they don't.
- For valid patterns, it gives no answer exactly when the range holds no arrival.

**`explain`**

- A stay has reasons against it exactly when it's refused.
- They name each code that refuses it once, in order of date, and no other. Of two codes of one kind
  on one date, the stricter is named. For patterns, they're the recovered codes.
- For rules, each reason cites exactly the rows that give its date that very code, in the file's
  order. Their line numbers, and how they're printed, are only tested.
- If it names no code for an N, then none could refuse that stay without refusing a Y.

**`nights`**

- For a calendar, it lists a night exactly when no permitted stay of up to `--lengths` nights (7 by
  default) includes it. That covers every date that `--from` and `--to` don't rule out, even those
  outside the file. If it refuses the range as empty, there was no night to list.
- For patterns, it lists the night of an arrival exactly when no stay marked Y includes it.
- The nights are in order, none is there twice, and the count is right.

**Every command**

- Its answer is printed whole, with its differences and counts on standard error, or else the exit
  code is 3. It's 3 only if a write failed. This doesn't cover the help, or a message about bad
  input.

**Only tested**

The rest is checked by examples, on generated files or against a slow model.

- Tests cover reading the command line and the file, telling its kind, splitting its CSV into rows,
  and reading their dates. That includes refusing a row for codes in the ignored cell after its
  `codes`.
- Reading a rule's days is tested, and every choice of days reads back as it was printed.
- The printed CSV is tested to split back into the same rows.
- The few lines that pass a file and the options to each command, and its answer on to be printed,
  are only tested.
- So are the rest of the messages' wording, the dates in the first line of `explain`, the remark on
  a minimum that's too long, and the exit code for bad input.
- Tests check which codes are preferred when several would do. They also check which rules `--rules`
  chooses, when their days are blank, which share a row, and their order.
- test/large.sh runs large files through the built program, along with the largest `--lengths` for
  `patterns` and `nights`.

The model has up to 21 dates, or 41 for rules, and 10 letters, across the ends of months and years.
Indexes and arithmetic that aren't proved safe are checked at run time.

To check all of this, run `stet prove --thorough` and then `stet test --thorough --scripts`.

## Finding your way in the code

src/main.stet reads the command line and prints the answer. Each command has its own module, such as
src/codes_command.stet. src/files.stet reads and writes the files, and src/header.stet decides what
a header means. `permits` in src/calendar.stet defines a permitted stay for the proofs.

src/main.tests runs the whole program on examples, and each command's own tests compare it with the
slow model in src/model.tests. NOTES.md has the rules that must always hold.
