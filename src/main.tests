// These tests run the real main on a simulated machine. The helpers come first, then the tests of
// each command, and then those of what the commands share.
import server/scenarios { CommandResult, run_command }

// ---- Files, whether they're read or printed ----

fn csv_file(header: Str, rows: [Str]) -> Text { "{header}\n" + rows.map(row => "{row}\n").join("") }

fn dated_file(rows: [Str]) -> Text { csv_file("date,codes", rows) }

fn rules_file(rows: [Str]) -> Text { csv_file("from,to,days,codes", rows) }

// Takes the patterns for the arrivals from `first` on, with spaces between them.
fn patterns_file(first: Str, patterns: Str) -> Text {
  words = patterns.words().list()
  rows = List.filled_by(words.size, at => {
    arrival = Date.parse(first)?.plus_days(at) else panic("it's a date")
    "{arrival},{words[at]}"
  })

  csv_file("arrival,pattern", rows.map(row => row[..]))
}

const march =
  dated_file(["2027-03-01,MIN3", "2027-03-05,THRU2", "2027-03-07,CTD", "2027-03-08,CTA"])

const march_patterns =
  patterns_file("2027-03-01", "NNYYYNY YYYYNYY YYYNYYY YYNYYYY NNYYYYY NYYYYYY YYYYYYY NNNNNNN")

// These are the patterns of examples/march.csv, which ends with a closed night.
const closing = patterns_file(
  "2027-03-01",
  "NNYYYNY YYYYNYY YYYNYYN YNNYYNN NNYYNNN NYYNNNN YYNNNNN NNNNNNN NNNNNNN",
)

// No codes reproduce these.
const irregular = patterns_file("2027-03-01", "NYNY YYNY YYYY")

const may = patterns_file("2027-05-03", "NYY YYY NYY YYY NNY YYY YYY")

fn with_tool(scene: fn()) {
  scenarios.run(main, autostart: false, files: [("march.csv", march)], scene)
}

// ---- What the program says ----

fn bad_input(message: Str) -> CommandResult {
  CommandResult { exit_code: 2, stderr: "los: {message}\n" }
}

const either_form =
  "the file could be either form of calendar, since it has both date and from,to,days"

fn stray_codes(line: Int, cell: Str) -> CommandResult {
  advice = "codes share one cell, with spaces between"
  bad_input("line {line}: \"{cell}\" is in a column that's ignored: {advice}")
}

fn minimum_remark(nights: Int) -> Text {
  "The calendar has a minimum of {nights} nights, which only shows with --lengths {nights}.\n"
}

fn maximum_remark(nights: Str, lengths: Int) -> Text {
  "The calendar has a maximum of {nights}, which only shows with --lengths {lengths}.\n"
}

fn earlier_remark(first: Str, from: Str) -> Text {
  "The calendar also refuses stays that arrive before {first}, which only show with --from {from}.\n"
}

fn listing(opening: Str, stays: [Str]) -> Text {
  count = if stays.size == 1 { "1 stay" } else { "{stays.size} stays" }
  "{opening} {count} marked N:\n" + stays.map(stay => "  {stay}\n").join("")
}

fn inexact_listing(stays: [Str]) -> Text {
  listing("No codes reproduce these patterns exactly. The closest permit", stays)
}

fn cut_short_listing(stays: [Str]) -> Text {
  listing("Leaving out the codes after --to permits", stays)
}

// ---- patterns ----

test "patterns covers every date from the calendar's first to its last" with scenarios {
  expected = CommandResult {
    stdout: march_patterns,
    stderr: earlier_remark("2027-03-01", "2027-02-28"),
  }

  with_tool(() => {
    expect run_command("patterns march.csv") == expected
    expect run_command("patterns -", march) == expected
  })
}

test "patterns takes other dates and lengths" with scenarios {
  with_tool(() => {
    expect run_command("patterns march.csv --from 2027-02-28 --to 2027-03-01 --lengths 3")
      == CommandResult { stdout: patterns_file("2027-02-28", "YYY NNY") }
    expect run_command("patterns - --from 2028-02-29 --to 2028-02-29", dated_file([]))
      == CommandResult { stdout: patterns_file("2028-02-29", "YYYYYYY") }
  })
}

test "patterns reads rules" with scenarios {
  input = rules_file([
    "2027-03-01,2027-03-09,fri-Mon,MIN2",
    "2027-03-05,2027-03-06,,MIN3",
    "2027-02-27,2027-03-10,Tue,CTD",
  ])
  stdout =
    patterns_file("2027-02-27", "YYNY YNYY NYYY YYYY YYYY YYYY NNYN NNNY NNYY NYYY YYYY YYYY")
  with_tool(() => {
    expect run_command("patterns - --lengths 4", input)
      == CommandResult { stdout, stderr: earlier_remark("2027-02-27", "2027-02-26") }
  })
}

test "a minimum that's longer than the patterns is pointed out" with scenarios {
  with_tool(() => {
    expect run_command("patterns -", dated_file(["2027-03-01,THRU8"])) == CommandResult {
      stdout: patterns_file("2027-03-01", "NNNNNNN"),
      stderr: minimum_remark(8) + earlier_remark("2027-03-01", "2027-02-23"),
    }
  })
}

test "patterns names the largest maximum that its letters hide" with scenarios {
  input = rules_file([
    "2027-03-01,2027-03-03,,MAX14",
    "2027-03-02,2027-03-02,,MAX28",
    "2027-03-03,2027-03-03,,MAX7",
    "2027-03-04,2027-03-04,,MAX5",
  ])
  stderr = maximum_remark("14 nights", 15)
  with_tool(() => {
    expect run_command("patterns -", input) == CommandResult {
      stdout: patterns_file("2027-03-01", "YYYYYYY YYYYYYY YYYYYYY YYYYYNN"),
      stderr,
    }

    expect run_command("patterns - --from 2027-03-04", input)
      == CommandResult { stdout: patterns_file("2027-03-04", "YYYYYNN"), stderr }
    expect run_command("nights -", input)
      == CommandResult { stderr: "Every night is in some permitted stay of up to 7 nights.\n" }
  })
}

test "a maximum is hidden from the patterns' length on, unless it refuses nothing" with scenarios {
  two_dates = dated_file(["2027-03-01,MAX3652424", "2027-03-02,MAX9"])
  with_tool(() => {
    expect run_command("patterns -", dated_file(["2027-03-01,MAX6"])).stderr == ""
    expect run_command("patterns -", dated_file(["2027-03-01,MAX7"])).stderr
      == maximum_remark("7 nights", 8)
    expect run_command("patterns - --lengths 1", dated_file(["2027-03-01,MAX1"])).stderr
      == maximum_remark("1 night", 2)
    expect run_command("patterns -", dated_file(["2027-03-01,MAX3652423"])).stderr
      == maximum_remark("3652423 nights", 3652424)
    expect run_command("patterns -", dated_file(["2027-03-01,MAX3652424"])).stderr == ""
    expect run_command("patterns -", two_dates).stderr == maximum_remark("9 nights", 10)
  })
}

test "patterns names the earliest arrival that would have an N" with scenarios {
  with_tool(() => {
    expect run_command("patterns -", dated_file(["2027-12-24,CLOSED", "2027-12-25,CLOSED"]))
      == CommandResult {
        stdout: patterns_file("2027-12-24", "NNNNNNN NNNNNNN"),
        stderr: earlier_remark("2027-12-24", "2027-12-18"),
      }

    expect run_command("patterns -", dated_file(["2027-12-24,CTD"])) == CommandResult {
      stdout: patterns_file("2027-12-24", "YYYYYYY"),
      stderr: earlier_remark("2027-12-24", "2027-12-17"),
    }

    expect run_command("patterns -", dated_file(["2027-03-09,THRU3"])) == CommandResult {
      stdout: patterns_file("2027-03-09", "NNYYYYY"),
      stderr: earlier_remark("2027-03-09", "2027-03-08"),
    }
  })
}

test "a code after --to can refuse an earlier arrival" with scenarios {
  input = dated_file(["2027-03-01,", "2027-03-04,CLOSED"])
  with_tool(() => {
    expect run_command("patterns - --lengths 5 --to 2027-03-02", input) == CommandResult {
      stdout: patterns_file("2027-03-01", "YYYNN YYNNN"),
      stderr: earlier_remark("2027-03-01", "2027-02-28"),
    }
  })
}

test "nothing is said of earlier arrivals if none has an N, or --from is given" with scenarios {
  two_dates = dated_file(["2027-03-01,MIN2 MAX2 THRU2", "2027-03-03,CLOSED"])
  with_tool(() => {
    expect run_command("patterns - --lengths 3", two_dates)
      == CommandResult { stdout: patterns_file("2027-03-01", "NYN YNN NNN") }
    expect run_command("patterns - --from 2027-12-23", dated_file(["2027-12-24,CLOSED"]))
      == CommandResult { stdout: patterns_file("2027-12-23", "YNNNNNN NNNNNNN") }
    expect run_command("patterns - --from 2027-12-24", dated_file(["2027-12-24,CLOSED"]))
      == CommandResult { stdout: patterns_file("2027-12-24", "NNNNNNN") }
  })
}

test "no arrival is earlier than 0000-01-01" with scenarios {
  with_tool(() => {
    expect run_command("patterns -", dated_file(["0000-01-03,CLOSED"])) == CommandResult {
      stdout: patterns_file("0000-01-03", "NNNNNNN"),
      stderr: earlier_remark("0000-01-03", "0000-01-01"),
    }

    expect run_command("patterns -", dated_file(["0000-01-01,CLOSED CTD"]))
      == CommandResult { stdout: patterns_file("0000-01-01", "NNNNNNN") }
  })
}

test "the remark on earlier arrivals follows the one on a minimum" with scenarios {
  with_tool(() => {
    expect run_command("patterns -", dated_file(["2027-12-24,THRU10"])) == CommandResult {
      stdout: patterns_file("2027-12-24", "NNNNNNN"),
      stderr: minimum_remark(10) + earlier_remark("2027-12-24", "2027-12-18"),
    }
  })
}

test "the remark on a maximum comes between the other two" with scenarios {
  with_tool(() => {
    expect run_command("patterns -", dated_file(["2027-12-24,THRU10 MAX12"])).stderr
      == minimum_remark(10)
        + maximum_remark("12 nights", 13)
        + earlier_remark("2027-12-24", "2027-12-18")
  })
}

// ---- codes ----

test "codes recovers a calendar that gives the same patterns" with scenarios {
  stdout = dated_file([
    "2027-03-01,MIN3", "2027-03-02,", "2027-03-03,", "2027-03-04,", "2027-03-05,MIN3",
    "2027-03-06,", "2027-03-07,CTD", "2027-03-08,CTA",
  ])

  // On the 5th, THRU2 refuses 1 night and the CTD refuses 2, which reads as a minimum of 3.
  with_tool(() => {
    expect run_command("codes -", march_patterns) == CommandResult { stdout }
  })
}

test "codes goes past the last arrival where it has to" with scenarios {
  with_tool(() => {
    expect run_command("codes -", patterns_file("2027-03-01", "NNYYYNY"))
      == CommandResult { stdout: dated_file(["2027-03-01,MIN3", "2027-03-07,CTD"]) }
    expect run_command("codes -", patterns_file("9999-12-31", "NYY"))
      == CommandResult { stdout: dated_file(["9999-12-31,MIN2"]) }
    expect run_command("codes -", patterns_file("9999-12-31", "YNY")) == CommandResult {
      exit_code: 1,
      stdout: dated_file(["9999-12-31,"]),
      stderr: inexact_listing(["9999-12-31 for 2 nights"]),
    }
  })
}

test "codes lists every stay that differs" with scenarios {
  with_tool(() => {
    expect run_command("codes -", irregular) == CommandResult {
      exit_code: 1,
      stdout: dated_file(["2027-03-01,MIN2", "2027-03-02,", "2027-03-03,"]),
      stderr: inexact_listing(["2027-03-01 for 3 nights", "2027-03-02 for 3 nights"]),
    }
  })
}

test "codes reproduces patterns that run past 9999-12-31 with codes up to it" with scenarios {
  with_tool(() => {
    expect run_command("codes -", patterns_file("9999-12-30", "YNY"))
      == CommandResult { stdout: dated_file(["9999-12-30,", "9999-12-31,THRU3"]) }
  })
}

test "codes lists the stays that only a code after 9999-12-31 could refuse" with scenarios {
  with_tool(() => {
    expect run_command("codes -", patterns_file("9999-12-31", "NYNY")) == CommandResult {
      exit_code: 1,
      stdout: dated_file(["9999-12-31,MIN2"]),
      stderr: inexact_listing(["9999-12-31 for 3 nights"]),
    }

    // Here, the one such stay arrives outside the range.
    expect run_command("codes - --to 9999-12-30", patterns_file("9999-12-30", "YYN YNY"))
      == CommandResult { stdout: dated_file(["9999-12-30,MAX2"]) }
  })
}

// ---- codes --rules, where 2027-03-01 is a Monday ----

test "codes --rules finds weekends, odd dates and runs" with scenarios {
  patterns = """
    YYY YYY YYY YYY NYY NYY YYY
    YYY YYY NYY YYY NYY NYY YYY
    YYY YYY YYY YYY NYY NYY YYY
    NNY NNY NNY YYY NYY NYY YYY
    """
  stdout = rules_file([
    "2027-03-01,2027-03-28,,",
    "2027-03-05,2027-03-27,Fri Sat,MIN2",
    "2027-03-10,2027-03-10,,MIN2",
    "2027-03-22,2027-03-24,,MIN3",
  ])
  with_tool(() => {
    expect run_command("codes - --rules", patterns_file("2027-03-01", patterns))
      == CommandResult { stdout }
  })
}

test "codes --rules breaks a tie by the latest end, and shares a row" with scenarios {
  patterns = """
    NYYN NYYY YYYY YYYY YYYY YYYY YYYY
    NYYN YYYY YYYY YYYY YYYY YYYY YYYY
    NYYN YYYY
    """
  stdout = rules_file([
    "2027-03-01,2027-03-16,,",
    "2027-03-01,2027-03-15,Mon,MIN2 MAX3",
    "2027-03-02,2027-03-02,,MIN2",
  ])
  with_tool(() => {
    expect run_command("codes - --rules", patterns_file("2027-03-01", patterns))
      == CommandResult { stdout }
  })
}

test "codes --rules lists the stays that differ" with scenarios {
  with_tool(() => {
    expect run_command("codes - --rules", patterns_file("2027-03-01", "NYNY NYYY YYYY"))
      == CommandResult {
        exit_code: 1,
        stdout: rules_file(["2027-03-01,2027-03-03,,", "2027-03-01,2027-03-02,,MIN2"]),
        stderr: inexact_listing(["2027-03-01 for 3 nights"]),
      }
  })
}

test "the first row of codes --rules is bare, and reaches the last code" with scenarios {
  with_tool(() => {
    expect run_command("codes - --rules", patterns_file("2027-03-01", "NY NY")).stdout
      == rules_file(["2027-03-01,2027-03-02,,", "2027-03-01,2027-03-02,,MIN2"])
    expect run_command("codes - --rules", patterns_file("2027-03-01", "YNY")).stdout
      == rules_file(["2027-03-01,2027-03-03,,", "2027-03-03,2027-03-03,,CTD"])
    expect run_command("codes - --rules", patterns_file("9999-12-31", "YNY")) == CommandResult {
      ..run_command("codes -", patterns_file("9999-12-31", "YNY")),
      stdout: rules_file(["9999-12-31,9999-12-31,,"]),
    }
  })
}

// ---- codes --from and --to ----

test "codes prints just the rows in a range, which may reach beyond the file" with scenarios {
  with_tool(() => {
    expect run_command("codes - --from 2027-05-04 --to 2027-05-07", may) == CommandResult {
      stdout: dated_file(["2027-05-04,", "2027-05-05,MIN2", "2027-05-06,", "2027-05-07,MIN3"]),
    }

    expect run_command("codes - --from 2027-01-01 --to 2027-05-03", may)
      == CommandResult { stdout: dated_file(["2027-05-03,MIN2"]) }
    expect run_command("codes - --from 2027-05-09", may)
      == CommandResult { stdout: dated_file(["2027-05-09,"]) }
    expect run_command("codes - --from 0000-01-01 --to 9999-12-31", may)
      == run_command("codes -", may)
  })
}

// From the later patterns alone, the 5th would get MIN3.
test "a range's codes are recovered from the whole file" with scenarios {
  stdout = dated_file([
    "2027-03-05,THRU3",
    "2027-03-06,",
    "2027-03-07,CTD",
    "2027-03-08,CTA",
    "2027-03-09,CLOSED",
  ])
  with_tool(() => {
    expect run_command("codes - --from 2027-03-05", closing) == CommandResult { stdout }
  })
}

test "codes --rules makes its rules from the rows in the range" with scenarios {
  weekends = "YYY YYY YYY YYY NYY NYY YYY ".repeat(8)
  stdout = rules_file(["2027-05-01,2027-05-31,,", "2027-05-01,2027-05-29,Fri Sat,MIN2"])
  with_tool(() => {
    expect run_command(
      "codes - --rules --from 2027-05-01 --to 2027-05-31",
      patterns_file("2027-04-19", weekends),
    ) == CommandResult { stdout }
  })
}

test "after the last arrival, a range still has rows only for codes" with scenarios {
  with_tool(() => {
    expect run_command("codes - --to 2027-03-07", patterns_file("2027-03-01", "NNYYYNY")).stdout
      == dated_file(["2027-03-01,MIN3", "2027-03-07,CTD"])
    expect run_command(
      "codes - --rules --from 2027-02-01 --to 2027-03-06",
      patterns_file("2027-03-01", "NNYYYNY"),
    ).stdout == rules_file(["2027-03-01,2027-03-01,,", "2027-03-01,2027-03-01,,MIN3"])
  })
}

test "a stay that arrives outside the range isn't a difference" with scenarios {
  input = patterns_file("2027-03-01", "NYNY YYYY YYYY NYNY YYYY YYYY")
  with_tool(() => {
    expect run_command("codes - --from 2027-03-02 --to 2027-03-03", input)
      == CommandResult { stdout: dated_file(["2027-03-02,", "2027-03-03,"]) }
    expect run_command("codes - --to 2027-03-02", input) == CommandResult {
      exit_code: 1,
      stdout: dated_file(["2027-03-01,MIN2", "2027-03-02,"]),
      stderr: inexact_listing(["2027-03-01 for 3 nights"]),
    }
  })
}

test "a stay that only a code after --to refuses is listed" with scenarios {
  with_tool(() => {
    expect run_command("codes - --from 2027-03-02 --to 2027-03-03", closing) == CommandResult {
      exit_code: 1,
      stdout: dated_file(["2027-03-02,", "2027-03-03,"]),
      stderr: cut_short_listing([
        "2027-03-02 for 5 nights",
        "2027-03-03 for 4 nights",
        "2027-03-03 for 7 nights",
      ]),
    }

    // The CTD on the 5th is the last code that could refuse a stay from the 1st.
    expect run_command("codes - --to 2027-03-05", patterns_file("2027-03-01", "YYYN YYNY")).stderr
      == ""
    expect run_command("codes - --to 2027-03-04", patterns_file("2027-03-01", "YYYN YYNY")).stderr
      == cut_short_listing(["2027-03-01 for 4 nights", "2027-03-02 for 3 nights"])
  })
}

test "the stays that no code refuses are listed before those that a later one does" with scenarios {
  input = patterns_file("2027-03-01", "NYNY YYYN YYNY YNYY NYYY")
  with_tool(() => {
    expect run_command("codes - --to 2027-03-02", input) == CommandResult {
      exit_code: 1,
      stdout: dated_file(["2027-03-01,MIN2", "2027-03-02,"]),
      stderr: inexact_listing(["2027-03-01 for 3 nights"])
        + cut_short_listing(["2027-03-02 for 4 nights"]),
    }
  })
}

test "codes --to exits with 1 when its rows would sell a closed night" with scenarios {
  stderr = cut_short_listing([
    "2027-05-30 for 3 nights",
    "2027-05-31 for 2 nights",
    "2027-05-31 for 3 nights",
  ])
  (option, stdout) = each(
    ("", dated_file(["2027-05-30,", "2027-05-31,"])),
    ("--rules", rules_file(["2027-05-30,2027-05-31,,"])),
  )
  with_tool(() => {
    expect run_command(
      "codes - --to 2027-05-31 {option}",
      patterns_file("2027-05-30", "YYN YNN NNN"),
    ) == CommandResult { exit_code: 1, stdout, stderr }
  })
}

test "codes refuses a range that's bad, backward or has no arrival" with scenarios {
  no_arrival = "the range holds none of the arrivals, which are"
  with_tool(() => {
    expect run_command("codes - --from 2027-05-07 --to 2027-05-04", may)
      == bad_input("there are no dates from 2027-05-07 to 2027-05-04")
    for range in ["--from 2027-05-10", "--to 2027-05-02", "--rules --from 9999-12-31"] {
      expect run_command("codes - {range}", may)
        == bad_input("{no_arrival} from 2027-05-03 to 2027-05-09")
    }

    // This range holds the CTD on the 7th.
    expect run_command("codes - --from 2027-03-02", patterns_file("2027-03-01", "NNYYYNY"))
      == bad_input("{no_arrival} from 2027-03-01 to 2027-03-01")

    for option in ["--from", "--to"] {
      result = run_command("codes - {option} 2027-02-30", may)
      expect result.exit_code == 2 and result.stdout == "" and result.stderr.contains(option)
    }
  })
}

test "a file that's refused is refused with any range" with scenarios {
  with_tool(() => {
    expect run_command("codes - --to 2027-03-01", patterns_file("2027-03-01", "YYY YYY YXY"))
      == bad_input(`line 4: "YXY" isn't a pattern like NNYYYNY`)
  })
}

// ---- explain ----

test "explain gives every reason for a refusal" with scenarios {
  calendar =
    dated_file(["2027-03-01,CTA MIN3 MAX1", "2027-03-02,CLOSED THRU4", "2027-03-03,CTD CLOSED"])
  stdout = """
    Refused: 2 nights from 2027-03-01, checking out on 2027-03-03
      2027-03-01 CTA: no stay may arrive on this date
      2027-03-01 MIN3: a stay that arrives on this date must be at least 3 nights
      2027-03-01 MAX1: a stay that arrives on this date must be at most 1 night
      2027-03-02 CLOSED: no stay may include this night
      2027-03-02 THRU4: a stay that includes this night must be at least 4 nights
      2027-03-03 CTD: no stay may check out on this date

    """

  // The file's last line has no end.
  with_tool(() => {
    expect run_command("explain - 2027-03-01 2", calendar.trim_end())
      == CommandResult { exit_code: 1, stdout }
  })
}

test "explain permits a stay that checks out on a restricted night" with scenarios {
  with_tool(() => {
    expect run_command("explain march.csv 2027-03-04 1") == CommandResult {
      stdout: "Permitted: 1 night from 2027-03-04, checking out on 2027-03-05\n",
    }

    expect run_command("explain - 2027-03-01 2", dated_file(["2027-03-03,CLOSED CTA THRU5"]))
      == CommandResult {
        stdout: "Permitted: 2 nights from 2027-03-01, checking out on 2027-03-03\n",
      }
  })
}

test "explain refuses a stay that can't exist" with scenarios {
  with_tool(() => {
    expect run_command("explain march.csv 9999-12-31 1")
      == bad_input("the stay would end after 9999-12-31")
    expect run_command("explain march.csv 2027-03-01 0").exit_code == 2
    expect run_command("explain march.csv 2027-02-30 1").exit_code == 2
  })
}

test "explain names the rows that give each reason's very code" with scenarios {
  input = rules_file([
    "2027-07-01,2027-08-31,,MIN3",
    "2027-04-01,2027-10-31,Fri Sat,MIN2",
    "2027-07-10,2027-07-10,,MIN3 THRU2",
    "2027-07-01,2027-07-31,Fri,MIN3",
    "2027-01-01,9999-12-31,Sun,CTD",
  ])
  stdout = """
    Refused: 1 night from 2027-07-10, checking out on 2027-07-11
      2027-07-10 MIN3: a stay that arrives on this date must be at least 3 nights (lines 2, 4)
      2027-07-10 THRU2: a stay that includes this night must be at least 2 nights (line 4)
      2027-07-11 CTD: no stay may check out on this date (line 6)

    """
  with_tool(() => {
    expect run_command("explain - 2027-07-10 1", input) == CommandResult { exit_code: 1, stdout }
  })
}

test "explain counts blank lines, and names a row once however it spells the code" with scenarios {
  row = "2027-03-01,2027-03-01,Mon Mon,min02 MIN2"
  input = rules_file([row, "\n".repeat(996), row])
  with_tool(() => {
    expect run_command("explain - 2027-03-01 1", input).stdout.ends_with("nights (lines 2, 1000)\n")
  })
}

test "explain answers from patterns, with the codes behind an N" with scenarios {
  with_tool(() => {
    expect run_command("explain - 2027-03-01 2", irregular) == CommandResult {
      stdout: "Permitted: 2 nights from 2027-03-01, checking out on 2027-03-03\n",
    }

    expect run_command("explain - 2027-03-01 6", march_patterns) == CommandResult {
      exit_code: 1,
      stdout: "Refused: 6 nights from 2027-03-01, checking out on 2027-03-07\n"
        + "  Letter 6 of NNYYYNY is N, which these recovered codes account for:\n"
        + "  2027-03-07 CTD: no stay may check out on this date\n",
    }
  })
}

test "explain refuses an N even when no code accounts for it" with scenarios {
  input = each(irregular, patterns_file("2027-03-01", "NYNY YYYY"))
  with_tool(() => {
    expect run_command("explain - 2027-03-01 3", input) == CommandResult {
      exit_code: 1,
      stdout: "Refused: 3 nights from 2027-03-01, checking out on 2027-03-04\n"
        + "  Letter 3 of NYNY is N. No code could refuse this stay without refusing one that's "
        + "marked Y.\n",
    }
  })
}

test "explain can account for an N with a code after the last arrival" with scenarios {
  with_tool(() => {
    expect run_command("explain - 2027-03-01 6", patterns_file("2027-03-01", "nnyyyny"))
      == CommandResult {
        exit_code: 1,
        stdout: "Refused: 6 nights from 2027-03-01, checking out on 2027-03-07\n"
          + "  Letter 6 of NNYYYNY is N, which these recovered codes account for:\n"
          + "  2027-03-07 CTD: no stay may check out on this date\n",
      }
  })
}

test "explain doesn't guess beyond the patterns" with scenarios {
  with_tool(() => {
    for date in ["2027-02-28", "2027-03-04"] {
      expect run_command("explain - {date} 1", irregular)
        == bad_input("there's no pattern for {date}")
    }

    expect run_command("explain - 2027-03-01 5", irregular)
      == bad_input("the patterns stop at 4 nights")
  })
}

// ---- nights ----

test "nights says so when every night can be sold" with scenarios {
  with_tool(() => {
    expect run_command("nights march.csv")
      == CommandResult { stderr: "Every night is in some permitted stay of up to 7 nights.\n" }
  })
}

test "nights includes the eve of the calendar, unless it's told where to start" with scenarios {
  calendar = dated_file(["2027-03-01,CLOSED CTD"])
  with_tool(() => {
    expect run_command("nights -", calendar) == CommandResult {
      exit_code: 1,
      stdout: "2027-02-28\n2027-03-01\n",
      stderr: "2 nights are in no permitted stay of up to 7 nights.\n",
    }

    expect run_command("nights - --from 2027-03-01", calendar).stdout == "2027-03-01\n"
    expect run_command("nights -", dated_file(["0000-01-01,CLOSED CTD"])).stdout == "0000-01-01\n"
  })
}

test "nights can be asked to stop at the eve of the calendar" with scenarios {
  with_tool(() => {
    expect run_command("nights - --to 2027-02-28", dated_file(["2027-03-01,CLOSED CTD"]))
      == CommandResult {
        exit_code: 1,
        stdout: "2027-02-28\n",
        stderr: "1 night is in no permitted stay of up to 7 nights.\n",
      }
  })
}

test "nights points out a minimum that only a longer stay could meet" with scenarios {
  calendar = dated_file(["2027-03-01,THRU10"])
  with_tool(() => {
    expect run_command("nights -", calendar) == CommandResult {
      exit_code: 1,
      stdout: "2027-03-01\n",
      stderr: "1 night is in no permitted stay of up to 7 nights.\n" + minimum_remark(10),
    }

    expect run_command("nights - --lengths 10", calendar)
      == CommandResult { stderr: "Every night is in some permitted stay of up to 10 nights.\n" }
  })
}

test "nights lists the nights in order, whatever the order of the rows" with scenarios {
  input = dated_file(["2027-03-05,THRU10", "2027-03-01,CLOSED CTD"])
  with_tool(() => {
    expect run_command("nights -", input) == CommandResult {
      exit_code: 1,
      stdout: "2027-02-28\n2027-03-01\n2027-03-05\n",
      stderr: "3 nights are in no permitted stay of up to 7 nights.\n" + minimum_remark(10),
    }
  })
}

test "nights takes other dates and very long stays" with scenarios {
  input = dated_file(["2027-02-28,CLOSED", "2027-03-02,CLOSED", "2027-03-04,CLOSED"])
  with_tool(() => {
    expect run_command("nights - --from 2027-03-01 --to 2027-03-03 --lengths 99999", input)
      == CommandResult {
        exit_code: 1,
        stdout: "2027-03-02\n",
        stderr: "1 night is in no permitted stay of up to 99,999 nights.\n",
      }

    expect run_command("nights - --lengths 3652425", input).exit_code == 2
  })
}

test "nights reads rules" with scenarios {
  input = rules_file([
    "2027-03-01,2027-03-14,Sat,CTA",
    "2027-03-01,2027-03-07,Sun,CLOSED",
    "2027-03-01,2027-03-31,Sun,CTD",
  ])
  with_tool(() => {
    expect run_command("nights -", input) == CommandResult {
      exit_code: 1,
      stdout: "2027-03-06\n2027-03-07\n",
      stderr: "2 nights are in no permitted stay of up to 7 nights.\n",
    }
  })
}

test "nights marks those that an arrival before the patterns could reach" with scenarios {
  input = patterns_file("2027-03-01", "NN NN NY NN")
  with_tool(() => {
    expect run_command("nights -", input) == CommandResult {
      exit_code: 1,
      stdout: "2027-03-01 (unless a stay that arrives before 2027-03-01 includes it)\n2027-03-02\n",
      stderr: "2 nights are in no permitted stay of up to 2 nights.\n",
    }

    expect run_command("nights - --lengths 1", input)
      == bad_input("--from, --to and --lengths are only for a calendar of codes")
  })
}

test "nights marks one more night for each further letter" with scenarios {
  mark = "(unless a stay that arrives before 2027-03-01 includes it)"
  with_tool(() => {
    expect run_command("nights -", patterns_file("2027-03-01", "NNN NNN NNN NYN NNN NNN"))
      == CommandResult {
        exit_code: 1,
        stdout: "2027-03-01 {mark}\n2027-03-02 {mark}\n2027-03-03\n2027-03-06\n",
        stderr: "4 nights are in no permitted stay of up to 3 nights.\n",
      }
  })
}

// ---- Reading a file ----

test "bad input is refused with a reason" with scenarios {
  with_tool(() => {
    expect run_command("patterns x") == bad_input(`"x": no such file or folder`)
    expect run_command("patterns -", input: [0xff]) == bad_input("the file isn't UTF-8 text")
    expect run_command("patterns -", csv_file("date;codes", ["2027-03-01;CTA"]))
      == bad_input("line 1: expected the header date,codes")
    expect run_command("patterns -", dated_file(["soon,CTA"]))
      == bad_input(`line 2: "soon" isn't a date like 2027-03-01`)
    expect run_command("patterns -", dated_file([]))
      == bad_input("the calendar has no dates, so give --from and --to")
    expect run_command("patterns march.csv --from 2027-03-09")
      == bad_input("there are no dates from 2027-03-09 to 2027-03-08")
    expect run_command("patterns march.csv --lengths 0").exit_code == 2
  })
}

test "a rule that has no dates is bad input" with scenarios {
  input = rules_file(["2027-03-01,2027-03-31,Sat,MIN2", "2027-03-08,2027-03-12,Sat Sun,CTA"])
  with_tool(() => {
    expect run_command("patterns -", input)
      == bad_input("line 3: no date from 2027-03-08 to 2027-03-12 falls on the rule's days")
  })
}

test "each conversion refuses the other's file" with scenarios {
  with_tool(() => {
    expect run_command("codes march.csv")
      == bad_input("line 1: expected the header arrival,pattern")
    expect run_command("patterns -", march_patterns)
      == bad_input("line 1: expected the header date,codes")
  })
}

test "a file has to be of just one kind" with scenarios {
  with_tool(() => {
    for header in ["day,rules", "date,codes,arrival,pattern"] {
      expect run_command("nights -", header)
        == bad_input("line 1: expected either the header date,codes or arrival,pattern")
    }
  })
}

test "codes ignores a calendar's columns, but nights can't tell which are meant" with scenarios {
  wide =
    csv_file("date,from,to,days,codes,note,arrival,pattern", ["x,x,x,x,MIN3,CTA,2027-03-01,NY"])
  both = csv_file("date,codes,arrival,pattern", ["2027-03-01,MIN2,2027-03-01,NY"])
  with_tool(() => {
    expect run_command("codes -", wide) == CommandResult { stdout: dated_file(["2027-03-01,MIN2"]) }
    expect run_command("nights -", both)
      == bad_input("line 1: expected either the header date,codes or arrival,pattern")
  })
}

test "a file with date and codes is read by its dates, unless it could be rules" with scenarios {
  rows = ["2027-03-01,2027-03-01,2027-03-03,Tue,MIN2", "2027-03-02,,,,"]
  with_tool(() => {
    expect run_command("patterns - --lengths 2", csv_file("date,from,to,day,codes", rows))
      == CommandResult { stdout: patterns_file("2027-03-01", "NY YY") }
    expect run_command("patterns - --lengths 2", csv_file("date,from,to,days,codes", rows))
      == bad_input("line 1: {either_form}")
  })
}

test "rules with a date column are bad input" with scenarios {
  input = csv_file("from,to,days,codes,date", ["2027-03-01,2027-03-10,,CLOSED,2027-01-07"])
  command = each("explain - 2027-03-05 1", "patterns -", "nights -")
  with_tool(() => {
    expect run_command(command, input) == bad_input("line 1: {either_form}")
  })
}

test "a code in the ignored cell after the codes is bad input" with scenarios {
  dated = csv_file("date,codes,{each("note", "")}", [
    "2027-02-28,MIN2,trade fair",
    "2027-03-01,MIN3,CLOSED",
  ])
  ruled = csv_file("from,to,days,codes,", [
    "2027-03-01,2027-03-07,Sat,, min2 cta",
    "2027-03-01,2027-03-07,Sun,CTD,",
  ])
  command = each("explain - 2027-03-01 3", "patterns -", "nights -")
  with_tool(() => {
    expect run_command(command, dated) == stray_codes(3, "CLOSED")
    expect run_command(command, ruled) == stray_codes(2, "min2 cta")
  })
}

test "a note that isn't only codes is ignored, and so is every other column" with scenarios {
  input = csv_file("was,date,codes,note,next year", [
    "CTA,2027-03-01,MIN2,,CLOSED",
    ",2027-03-02,,Closed for works last year,",
    ",2027-03-03,,MIN3 agreed,MIN3",
  ])
  with_tool(() => {
    expect run_command("patterns - --lengths 2 --from 2027-03-01", input.trim_end())
      == CommandResult { stdout: patterns_file("2027-03-01", "NY YY YY") }
  })
}

// ---- Help, and lost output ----

test "the help shows the form of rules, and the option that prints it" with scenarios {
  with_tool(() => {
    expect run_command("--help").stdout.contains("from,to,days,codes")
    expect run_command(each("--help", "codes --help")).stdout.contains("--rules")
  })
}

test "the help shows that codes takes a range" with scenarios {
  with_tool(() => {
    help = run_command(each("--help", "codes --help")).stdout
    expect help.contains("--from DATE") and help.contains("--to DATE")
  })
}

test "a list of differences that can't be written is lost output"
    with Stdout = system.FakeStdout.new() {
  Stderr.write.answer_next(:failed(:full))
  expect deliver(codes_command.to_codes(irregular)) == 3
}
