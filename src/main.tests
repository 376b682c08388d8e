// These tests run the real main on a simulated machine. The helpers come first, then the tests of
// each command, and then those of what the commands share.
import server/scenarios { CommandResult, run_command }

// ---- Files, and running the program ----

fn dated_file(rows: [Str]) -> Text { "date,codes\n{rows.join("\n")}\n" }

fn rules_file(rows: [Str]) -> Text { "from,to,days,codes\n{rows.join("\n")}\n" }

const march = """
  date,codes
  2027-03-01,MIN3
  2027-03-05,THRU2
  2027-03-07,CTD
  2027-03-08,CTA

  """

const march_patterns = """
  arrival,pattern
  2027-03-01,NNYYYNY
  2027-03-02,YYYYNYY
  2027-03-03,YYYNYYY
  2027-03-04,YYNYYYY
  2027-03-05,NNYYYYY
  2027-03-06,NYYYYYY
  2027-03-07,YYYYYYY
  2027-03-08,NNNNNNN

  """

const irregular = "arrival,pattern\n2027-03-01,NYNY\n2027-03-02,YYNY\n2027-03-03,YYYY\n"

const closing = "NNYYYNY YYYYNYY YYYNYYN YNNYYNN NNYYNNN NYYNNNN YYNNNNN NNNNNNN NNNNNNN"

fn with_tool(scene: fn()) {
  scenarios.run(main, autostart: false, files: [("march.csv", march)], scene)
}

// Runs patterns on a calendar with these rows.
fn patterns_of(calendar: Str, options: Str = "") -> CommandResult {
  run_command("patterns - {options}", input: "date,codes\n{calendar}\n")
}

// Takes the patterns for the arrivals from `first` on, with spaces between them.
fn codes_for(first: Str, patterns: Str, options: Str) -> CommandResult {
  start = Date.parse(first) else panic("it's a date")
  var input = "arrival,pattern\n"
  for at, pattern in patterns.words().list() {
    input.add("{rows.date_of(start.day_number() + at)},{pattern}\n")
  }

  run_command("codes - {options}", input)
}

// The first arrival is on a Monday.
fn rules_from(patterns: Str) -> CommandResult { codes_for("2027-03-01", patterns, "--rules") }

fn may_codes(options: Str) -> CommandResult {
  codes_for("2027-05-03", "NYY YYY NYY YYY NNY YYY YYY", options)
}

// ---- What the program says ----

fn prints(patterns: Str, stderr: Str = "") -> CommandResult {
  CommandResult { stdout: "arrival,pattern\n{patterns}\n", stderr }
}

fn bad_input(message: Str) -> CommandResult {
  CommandResult { exit_code: 2, stderr: "los: {message}\n" }
}

const either_form =
  "the file could be either form of calendar, since it has both date and from,to,days"

fn stray_codes(line: Int, cell: Str) -> CommandResult {
  advice = "codes share one cell, with spaces between"
  bad_input("line {line}: \"{cell}\" is in a column that's ignored: {advice}")
}

fn maximum_remark(nights: Str, lengths: Int) -> Text {
  "The calendar has a maximum of {nights}, which only shows with --lengths {lengths}.\n"
}

fn earlier_remark(first: Str, from: Str) -> Text {
  "The calendar also refuses stays that arrive before {first}, which only show with --from {from}.\n"
}

// ---- patterns ----

test "patterns covers every date from the calendar's first to its last" with scenarios {
  expected = CommandResult {
    stdout: march_patterns,
    stderr: earlier_remark("2027-03-01", "2027-02-28"),
  }

  with_tool(() => {
    expect run_command("patterns march.csv") == expected
    expect run_command("patterns -", input: march) == expected
  })
}

test "patterns takes other dates and lengths" with scenarios {
  with_tool(() => {
    expect run_command("patterns march.csv --from 2027-02-28 --to 2027-03-01 --lengths 3")
      == CommandResult { stdout: "arrival,pattern\n2027-02-28,YYY\n2027-03-01,NNY\n" }
    expect run_command("patterns - --from 2028-02-29 --to 2028-02-29", input: "date,codes\n")
      == CommandResult { stdout: "arrival,pattern\n2028-02-29,YYYYYYY\n" }
  })
}

test "patterns reads rules" with scenarios {
  input = rules_file([
    "2027-03-01,2027-03-09,fri-Mon,MIN2",
    "2027-03-05,2027-03-06,,MIN3",
    "2027-02-27,2027-03-10,Tue,CTD",
  ])
  stdout = """
    arrival,pattern
    2027-02-27,YYNY
    2027-02-28,YNYY
    2027-03-01,NYYY
    2027-03-02,YYYY
    2027-03-03,YYYY
    2027-03-04,YYYY
    2027-03-05,NNYN
    2027-03-06,NNNY
    2027-03-07,NNYY
    2027-03-08,NYYY
    2027-03-09,YYYY
    2027-03-10,YYYY

    """
  with_tool(() => {
    expect run_command("patterns - --lengths 4", input)
      == CommandResult { stdout, stderr: earlier_remark("2027-02-27", "2027-02-26") }
  })
}

test "a minimum that's longer than the patterns is pointed out" with scenarios {
  with_tool(() => {
    expect run_command("patterns -", input: "date,codes\n2027-03-01,THRU8\n") == CommandResult {
      stdout: "arrival,pattern\n2027-03-01,NNNNNNN\n",
      stderr: "The calendar has a minimum of 8 nights, which only shows with --lengths 8.\n"
        + earlier_remark("2027-03-01", "2027-02-23"),
    }
  })
}

test "patterns names the largest maximum that its letters hide" with scenarios {
  input = rules_file([
    "2027-03-01,2027-03-03,,MAX14",
    "2027-03-02,2027-03-02,,MAX28",
    "2027-03-03,2027-03-03,,MAX7",
    "2027-03-04,2027-03-04,,MAX5",
  ])
  stderr = maximum_remark("14 nights", 15)
  with_tool(() => {
    expect run_command("patterns -", input) == prints(
      "2027-03-01,YYYYYYY\n2027-03-02,YYYYYYY\n2027-03-03,YYYYYYY\n2027-03-04,YYYYYNN",
      stderr,
    )
    expect run_command("patterns - --from 2027-03-04", input)
      == prints("2027-03-04,YYYYYNN", stderr)
    expect run_command("nights -", input)
      == CommandResult { stderr: "Every night is in some permitted stay of up to 7 nights.\n" }
  })
}

test "a maximum is hidden from the patterns' length on, unless it refuses nothing" with scenarios {
  with_tool(() => {
    expect patterns_of("2027-03-01,MAX6").stderr == ""
    expect patterns_of("2027-03-01,MAX7").stderr == maximum_remark("7 nights", 8)
    expect patterns_of("2027-03-01,MAX1", "--lengths 1").stderr == maximum_remark("1 night", 2)
    expect patterns_of("2027-03-01,MAX3652423").stderr == maximum_remark("3652423 nights", 3652424)
    expect patterns_of("2027-03-01,MAX3652424").stderr == ""
    expect patterns_of("2027-03-01,MAX3652424\n2027-03-02,MAX9").stderr
      == maximum_remark("9 nights", 10)
  })
}

test "patterns names the earliest arrival that would have an N" with scenarios {
  with_tool(() => {
    expect patterns_of("2027-12-24,CLOSED\n2027-12-25,CLOSED") == prints(
      "2027-12-24,NNNNNNN\n2027-12-25,NNNNNNN",
      "The calendar also refuses stays that arrive before 2027-12-24, "
        + "which only show with --from 2027-12-18.\n",
    )
    expect patterns_of("2027-12-24,CTD")
      == prints("2027-12-24,YYYYYYY", earlier_remark("2027-12-24", "2027-12-17"))
    expect patterns_of("2027-03-09,THRU3")
      == prints("2027-03-09,NNYYYYY", earlier_remark("2027-03-09", "2027-03-08"))
  })
}

test "a code after --to can refuse an earlier arrival" with scenarios {
  with_tool(() => {
    expect patterns_of("2027-03-01,\n2027-03-04,CLOSED", "--lengths 5 --to 2027-03-02")
      == prints("2027-03-01,YYYNN\n2027-03-02,YYNNN", earlier_remark("2027-03-01", "2027-02-28"))
  })
}

test "nothing is said of earlier arrivals if none has an N, or --from is given" with scenarios {
  with_tool(() => {
    expect patterns_of("2027-03-01,MIN2 MAX2 THRU2\n2027-03-03,CLOSED", "--lengths 3")
      == prints("2027-03-01,NYN\n2027-03-02,YNN\n2027-03-03,NNN")
    expect patterns_of("2027-12-24,CLOSED", "--from 2027-12-23")
      == prints("2027-12-23,YNNNNNN\n2027-12-24,NNNNNNN")
    expect patterns_of("2027-12-24,CLOSED", "--from 2027-12-24") == prints("2027-12-24,NNNNNNN")
  })
}

test "no arrival is earlier than 0000-01-01" with scenarios {
  with_tool(() => {
    expect patterns_of("0000-01-03,CLOSED")
      == prints("0000-01-03,NNNNNNN", earlier_remark("0000-01-03", "0000-01-01"))
    expect patterns_of("0000-01-01,CLOSED CTD") == prints("0000-01-01,NNNNNNN")
  })
}

test "the remark on earlier arrivals follows the one on a minimum" with scenarios {
  minimum = "The calendar has a minimum of 10 nights, which only shows with --lengths 10.\n"
  with_tool(() => {
    expect patterns_of("2027-12-24,THRU10")
      == prints("2027-12-24,NNNNNNN", minimum + earlier_remark("2027-12-24", "2027-12-18"))
  })
}

test "the remark on a maximum comes between the other two" with scenarios {
  minimum = "The calendar has a minimum of 10 nights, which only shows with --lengths 10.\n"
  with_tool(() => {
    expect patterns_of("2027-12-24,THRU10 MAX12").stderr
      == minimum + maximum_remark("12 nights", 13) + earlier_remark("2027-12-24", "2027-12-18")
  })
}

// ---- codes ----

test "codes recovers a calendar that gives the same patterns" with scenarios {
  stdout = """
    date,codes
    2027-03-01,MIN3
    2027-03-02,
    2027-03-03,
    2027-03-04,
    2027-03-05,MIN3
    2027-03-06,
    2027-03-07,CTD
    2027-03-08,CTA

    """

  // On the 5th, THRU2 refuses 1 night and the CTD refuses 2, which reads as a minimum of 3.
  with_tool(() => {
    expect run_command("codes -", input: march_patterns) == CommandResult { stdout }
  })
}

test "codes goes past the last arrival where it has to" with scenarios {
  with_tool(() => {
    expect run_command("codes -", input: "arrival,pattern\n2027-03-01,NNYYYNY\n")
      == CommandResult { stdout: "date,codes\n2027-03-01,MIN3\n2027-03-07,CTD\n" }
    expect run_command("codes -", input: "arrival,pattern\n9999-12-31,NYY\n")
      == CommandResult { stdout: "date,codes\n9999-12-31,MIN2\n" }
    expect run_command("codes -", input: "arrival,pattern\n9999-12-31,YNY\n") == CommandResult {
      exit_code: 1,
      stdout: "date,codes\n9999-12-31,\n",
      stderr: "No codes reproduce these patterns exactly. The closest permit 1 stay marked N:\n"
        + "  9999-12-31 for 2 nights\n",
    }
  })
}

test "codes lists every stay that differs" with scenarios {
  with_tool(() => {
    expect run_command("codes -", input: irregular) == CommandResult {
      exit_code: 1,
      stdout: "date,codes\n2027-03-01,MIN2\n2027-03-02,\n2027-03-03,\n",
      stderr: "No codes reproduce these patterns exactly. The closest permit 2 stays marked N:\n"
        + "  2027-03-01 for 3 nights\n  2027-03-02 for 3 nights\n",
    }
  })
}

test "codes reproduces patterns that run past 9999-12-31 with codes up to it" with scenarios {
  with_tool(() => {
    expect codes_for("9999-12-30", "YNY", "")
      == CommandResult { stdout: dated_file(["9999-12-30,", "9999-12-31,THRU3"]) }
  })
}

test "codes lists the stays that only a code after 9999-12-31 could refuse" with scenarios {
  with_tool(() => {
    expect codes_for("9999-12-31", "NYNY", "") == CommandResult {
      exit_code: 1,
      stdout: dated_file(["9999-12-31,MIN2"]),
      stderr: "No codes reproduce these patterns exactly. The closest permit 1 stay marked N:\n"
        + "  9999-12-31 for 3 nights\n",
    }

    // Here, the one such stay arrives outside the range.
    expect codes_for("9999-12-30", "YYN YNY", "--to 9999-12-30")
      == CommandResult { stdout: dated_file(["9999-12-30,MAX2"]) }
  })
}

// ---- codes --rules ----

test "codes --rules finds weekends, odd dates and runs" with scenarios {
  patterns = """
    YYY YYY YYY YYY NYY NYY YYY
    YYY YYY NYY YYY NYY NYY YYY
    YYY YYY YYY YYY NYY NYY YYY
    NNY NNY NNY YYY NYY NYY YYY
    """
  stdout = rules_file([
    "2027-03-01,2027-03-28,,",
    "2027-03-05,2027-03-27,Fri Sat,MIN2",
    "2027-03-10,2027-03-10,,MIN2",
    "2027-03-22,2027-03-24,,MIN3",
  ])
  with_tool(() => { expect rules_from(patterns) == CommandResult { stdout } })
}

test "codes --rules breaks a tie by the latest end, and shares a row" with scenarios {
  patterns = """
    NYYN NYYY YYYY YYYY YYYY YYYY YYYY
    NYYN YYYY YYYY YYYY YYYY YYYY YYYY
    NYYN YYYY
    """
  stdout = rules_file([
    "2027-03-01,2027-03-16,,",
    "2027-03-01,2027-03-15,Mon,MIN2 MAX3",
    "2027-03-02,2027-03-02,,MIN2",
  ])
  with_tool(() => { expect rules_from(patterns) == CommandResult { stdout } })
}

test "codes --rules lists the stays that differ" with scenarios {
  with_tool(() => {
    expect rules_from("NYNY NYYY YYYY") == CommandResult {
      exit_code: 1,
      stdout: rules_file(["2027-03-01,2027-03-03,,", "2027-03-01,2027-03-02,,MIN2"]),
      stderr: "No codes reproduce these patterns exactly. The closest permit 1 stay marked N:\n"
        + "  2027-03-01 for 3 nights\n",
    }
  })
}

test "the first row of codes --rules is bare, and reaches the last code" with scenarios {
  with_tool(() => {
    expect rules_from("NY NY").stdout
      == rules_file(["2027-03-01,2027-03-02,,", "2027-03-01,2027-03-02,,MIN2"])
    expect rules_from("YNY").stdout
      == rules_file(["2027-03-01,2027-03-03,,", "2027-03-03,2027-03-03,,CTD"])
    expect codes_for("9999-12-31", "YNY", "--rules") == CommandResult {
      ..codes_for("9999-12-31", "YNY", ""),
      stdout: rules_file(["9999-12-31,9999-12-31,,"]),
    }
  })
}

// ---- codes --from and --to ----

test "codes prints just the rows in a range, which may reach beyond the file" with scenarios {
  with_tool(() => {
    expect may_codes("--from 2027-05-04 --to 2027-05-07") == CommandResult {
      stdout: dated_file(["2027-05-04,", "2027-05-05,MIN2", "2027-05-06,", "2027-05-07,MIN3"]),
    }

    expect may_codes("--from 2027-01-01 --to 2027-05-03")
      == CommandResult { stdout: dated_file(["2027-05-03,MIN2"]) }
    expect may_codes("--from 2027-05-09") == CommandResult { stdout: dated_file(["2027-05-09,"]) }
    expect may_codes("--from 0000-01-01 --to 9999-12-31") == may_codes("")
  })
}

// From the later patterns alone, the 5th would get MIN3.
test "a range's codes are recovered from the whole file" with scenarios {
  stdout = dated_file([
    "2027-03-05,THRU3",
    "2027-03-06,",
    "2027-03-07,CTD",
    "2027-03-08,CTA",
    "2027-03-09,CLOSED",
  ])
  with_tool(() => {
    expect codes_for("2027-03-01", closing, "--from 2027-03-05") == CommandResult { stdout }
  })
}

test "codes --rules makes its rules from the rows in the range" with scenarios {
  weekends = "YYY YYY YYY YYY NYY NYY YYY ".repeat(8)
  stdout = rules_file(["2027-05-01,2027-05-31,,", "2027-05-01,2027-05-29,Fri Sat,MIN2"])
  with_tool(() => {
    expect codes_for("2027-04-19", weekends, "--rules --from 2027-05-01 --to 2027-05-31")
      == CommandResult { stdout }
  })
}

test "after the last arrival, a range still has rows only for codes" with scenarios {
  with_tool(() => {
    expect codes_for("2027-03-01", "NNYYYNY", "--to 2027-03-07").stdout
      == dated_file(["2027-03-01,MIN3", "2027-03-07,CTD"])
    expect codes_for("2027-03-01", "NNYYYNY", "--rules --from 2027-02-01 --to 2027-03-06").stdout
      == rules_file(["2027-03-01,2027-03-01,,", "2027-03-01,2027-03-01,,MIN3"])
  })
}

test "a stay that arrives outside the range isn't a difference" with scenarios {
  patterns = "NYNY YYYY YYYY NYNY YYYY YYYY"
  with_tool(() => {
    expect codes_for("2027-03-01", patterns, "--from 2027-03-02 --to 2027-03-03")
      == CommandResult { stdout: dated_file(["2027-03-02,", "2027-03-03,"]) }
    expect codes_for("2027-03-01", patterns, "--to 2027-03-02") == CommandResult {
      exit_code: 1,
      stdout: dated_file(["2027-03-01,MIN2", "2027-03-02,"]),
      stderr: "No codes reproduce these patterns exactly. The closest permit 1 stay marked N:\n"
        + "  2027-03-01 for 3 nights\n",
    }
  })
}

test "a stay that only a code after --to refuses is listed" with scenarios {
  with_tool(() => {
    expect codes_for("2027-03-01", closing, "--from 2027-03-02 --to 2027-03-03") == CommandResult {
      exit_code: 1,
      stdout: dated_file(["2027-03-02,", "2027-03-03,"]),
      stderr: "Leaving out the codes after --to permits 3 stays marked N:\n"
        + "  2027-03-02 for 5 nights\n  2027-03-03 for 4 nights\n  2027-03-03 for 7 nights\n",
    }

    // The CTD on the 5th is the last code that could refuse a stay from the 1st.
    expect codes_for("2027-03-01", "YYYN YYNY", "--to 2027-03-05").stderr == ""
    expect codes_for("2027-03-01", "YYYN YYNY", "--to 2027-03-04").stderr
      == "Leaving out the codes after --to permits 2 stays marked N:\n"
        + "  2027-03-01 for 4 nights\n  2027-03-02 for 3 nights\n"
  })
}

test "codes --to exits with 1 when its rows would sell a closed night" with scenarios {
  stderr = "Leaving out the codes after --to permits 3 stays marked N:\n"
    + "  2027-05-30 for 3 nights\n  2027-05-31 for 2 nights\n  2027-05-31 for 3 nights\n"
  (option, stdout) = each(
    ("", dated_file(["2027-05-30,", "2027-05-31,"])),
    ("--rules", rules_file(["2027-05-30,2027-05-31,,"])),
  )
  with_tool(() => {
    expect codes_for("2027-05-30", "YYN YNN NNN", "--to 2027-05-31 {option}")
      == CommandResult { exit_code: 1, stdout, stderr }
  })
}

test "codes refuses a range that's bad, backward or has no arrival" with scenarios {
  no_arrival = "the range holds none of the arrivals, which are"
  with_tool(() => {
    expect may_codes("--from 2027-05-07 --to 2027-05-04")
      == bad_input("there are no dates from 2027-05-07 to 2027-05-04")
    for range in ["--from 2027-05-10", "--to 2027-05-02", "--rules --from 9999-12-31"] {
      expect may_codes(range) == bad_input("{no_arrival} from 2027-05-03 to 2027-05-09")
    }

    // This range holds the CTD on the 7th.
    expect codes_for("2027-03-01", "NNYYYNY", "--from 2027-03-02")
      == bad_input("{no_arrival} from 2027-03-01 to 2027-03-01")

    for option in ["--from", "--to"] {
      result = may_codes("{option} 2027-02-30")
      expect result.exit_code == 2 and result.stdout == "" and result.stderr.contains(option)
    }
  })
}

test "a file that's refused is refused with any range" with scenarios {
  with_tool(() => {
    expect codes_for("2027-03-01", "YYY YYY YXY", "--to 2027-03-01")
      == bad_input(`line 4: "YXY" isn't a pattern like NNYYYNY`)
  })
}

// ---- explain ----

test "explain gives every reason for a refusal" with scenarios {
  calendar = "date,codes\n2027-03-01,CTA MIN3 MAX1\n2027-03-02,CLOSED THRU4\n2027-03-03,CTD CLOSED"
  stdout = """
    Refused: 2 nights from 2027-03-01, checking out on 2027-03-03
      2027-03-01 CTA: no stay may arrive on this date
      2027-03-01 MIN3: a stay that arrives on this date must be at least 3 nights
      2027-03-01 MAX1: a stay that arrives on this date must be at most 1 night
      2027-03-02 CLOSED: no stay may include this night
      2027-03-02 THRU4: a stay that includes this night must be at least 4 nights
      2027-03-03 CTD: no stay may check out on this date

    """
  with_tool(() => {
    expect run_command("explain - 2027-03-01 2", input: calendar)
      == CommandResult { exit_code: 1, stdout }
  })
}

test "explain permits a stay that checks out on a restricted night" with scenarios {
  with_tool(() => {
    expect run_command("explain march.csv 2027-03-04 1") == CommandResult {
      stdout: "Permitted: 1 night from 2027-03-04, checking out on 2027-03-05\n",
    }
  })
}

test "explain refuses a stay that can't exist" with scenarios {
  with_tool(() => {
    expect run_command("explain march.csv 9999-12-31 1")
      == bad_input("the stay would end after 9999-12-31")
    expect run_command("explain march.csv 2027-03-01 0").exit_code == 2
    expect run_command("explain march.csv 2027-02-30 1").exit_code == 2
  })
}

test "explain names the rows that give each reason's very code" with scenarios {
  input = rules_file([
    "2027-07-01,2027-08-31,,MIN3",
    "2027-04-01,2027-10-31,Fri Sat,MIN2",
    "2027-07-10,2027-07-10,,MIN3 THRU2",
    "2027-07-01,2027-07-31,Fri,MIN3",
    "2027-01-01,9999-12-31,Sun,CTD",
  ])
  stdout = """
    Refused: 1 night from 2027-07-10, checking out on 2027-07-11
      2027-07-10 MIN3: a stay that arrives on this date must be at least 3 nights (lines 2, 4)
      2027-07-10 THRU2: a stay that includes this night must be at least 2 nights (line 4)
      2027-07-11 CTD: no stay may check out on this date (line 6)

    """
  with_tool(() => {
    expect run_command("explain - 2027-07-10 1", input) == CommandResult { exit_code: 1, stdout }
  })
}

test "explain counts blank lines, and names a row once however it spells the code" with scenarios {
  row = "2027-03-01,2027-03-01,Mon Mon,min02 MIN2"
  input = rules_file([row, "\n".repeat(996), row])
  with_tool(() => {
    expect run_command("explain - 2027-03-01 1", input).stdout.ends_with("nights (lines 2, 1000)\n")
  })
}

test "explain answers from patterns, with the codes behind an N" with scenarios {
  with_tool(() => {
    expect run_command("explain - 2027-03-01 2", input: irregular) == CommandResult {
      stdout: "Permitted: 2 nights from 2027-03-01, checking out on 2027-03-03\n",
    }

    expect run_command("explain - 2027-03-01 6", input: march_patterns) == CommandResult {
      exit_code: 1,
      stdout: "Refused: 6 nights from 2027-03-01, checking out on 2027-03-07\n"
        + "  Letter 6 of NNYYYNY is N, which these recovered codes account for:\n"
        + "  2027-03-07 CTD: no stay may check out on this date\n",
    }
  })
}

test "explain refuses an N even when no code accounts for it" with scenarios {
  with_tool(() => {
    expect run_command("explain - 2027-03-01 3", input: irregular) == CommandResult {
      exit_code: 1,
      stdout: "Refused: 3 nights from 2027-03-01, checking out on 2027-03-04\n"
        + "  Letter 3 of NYNY is N. No code could refuse this stay without refusing one that's "
        + "marked Y.\n",
    }
  })
}

test "explain doesn't guess beyond the patterns" with scenarios {
  with_tool(() => {
    for date in ["2027-02-28", "2027-03-04"] {
      expect run_command("explain - {date} 1", input: irregular)
        == bad_input("there's no pattern for {date}")
    }

    expect run_command("explain - 2027-03-01 5", input: irregular)
      == bad_input("the patterns stop at 4 nights")
  })
}

// ---- nights ----

test "nights says so when every night can be sold" with scenarios {
  with_tool(() => {
    expect run_command("nights march.csv")
      == CommandResult { stderr: "Every night is in some permitted stay of up to 7 nights.\n" }
  })
}

test "nights includes the eve of the calendar, unless it's told where to start" with scenarios {
  calendar = "date,codes\n2027-03-01,CLOSED CTD\n"
  with_tool(() => {
    expect run_command("nights -", input: calendar) == CommandResult {
      exit_code: 1,
      stdout: "2027-02-28\n2027-03-01\n",
      stderr: "2 nights are in no permitted stay of up to 7 nights.\n",
    }

    expect run_command("nights - --from 2027-03-01", input: calendar).stdout == "2027-03-01\n"
    expect run_command("nights -", input: "date,codes\n0000-01-01,CLOSED CTD\n").stdout
      == "0000-01-01\n"
  })
}

test "nights can be asked to stop at the eve of the calendar" with scenarios {
  with_tool(() => {
    expect run_command("nights - --to 2027-02-28", input: "date,codes\n2027-03-01,CLOSED CTD\n")
      == CommandResult {
        exit_code: 1,
        stdout: "2027-02-28\n",
        stderr: "1 night is in no permitted stay of up to 7 nights.\n",
      }
  })
}

test "nights points out a minimum that only a longer stay could meet" with scenarios {
  calendar = "date,codes\n2027-03-01,THRU10\n"
  with_tool(() => {
    expect run_command("nights -", input: calendar) == CommandResult {
      exit_code: 1,
      stdout: "2027-03-01\n",
      stderr: "1 night is in no permitted stay of up to 7 nights.\n"
        + "The calendar has a minimum of 10 nights, which only shows with --lengths 10.\n",
    }

    expect run_command("nights - --lengths 10", input: calendar)
      == CommandResult { stderr: "Every night is in some permitted stay of up to 10 nights.\n" }
  })
}

test "nights takes other dates and very long stays" with scenarios {
  input = "date,codes\n2027-02-28,CLOSED\n2027-03-02,CLOSED\n2027-03-04,CLOSED\n"
  with_tool(() => {
    expect run_command("nights - --from 2027-03-01 --to 2027-03-03 --lengths 99999", input)
      == CommandResult {
        exit_code: 1,
        stdout: "2027-03-02\n",
        stderr: "1 night is in no permitted stay of up to 99,999 nights.\n",
      }

    expect run_command("nights - --lengths 3652425", input).exit_code == 2
  })
}

test "nights reads rules" with scenarios {
  input = rules_file([
    "2027-03-01,2027-03-14,Sat,CTA",
    "2027-03-01,2027-03-07,Sun,CLOSED",
    "2027-03-01,2027-03-31,Sun,CTD",
  ])
  with_tool(() => {
    expect run_command("nights -", input) == CommandResult {
      exit_code: 1,
      stdout: "2027-03-06\n2027-03-07\n",
      stderr: "2 nights are in no permitted stay of up to 7 nights.\n",
    }
  })
}

test "nights marks those that an arrival before the patterns could reach" with scenarios {
  input = "arrival,pattern\n2027-03-01,NN\n2027-03-02,NN\n2027-03-03,NY\n2027-03-04,NN\n"
  with_tool(() => {
    expect run_command("nights -", input) == CommandResult {
      exit_code: 1,
      stdout: "2027-03-01 (unless a stay that arrives before 2027-03-01 includes it)\n2027-03-02\n",
      stderr: "2 nights are in no permitted stay of up to 2 nights.\n",
    }

    expect run_command("nights - --lengths 1", input)
      == bad_input("--from, --to and --lengths are only for a calendar of codes")
  })
}

// ---- Reading a file ----

test "bad input is refused with a reason" with scenarios {
  with_tool(() => {
    expect run_command("patterns x") == bad_input(`"x": no such file or folder`)
    expect run_command("patterns -", input: [0xff]) == bad_input("the file isn't UTF-8 text")
    expect run_command("patterns -", input: "date;codes\n2027-03-01;CTA\n")
      == bad_input("line 1: expected the header date,codes")
    expect run_command("patterns -", input: "date,codes\nsoon,CTA\n")
      == bad_input(`line 2: "soon" isn't a date like 2027-03-01`)
    expect run_command("patterns -", input: "date,codes\n")
      == bad_input("the calendar has no dates, so give --from and --to")
    expect run_command("patterns march.csv --from 2027-03-09")
      == bad_input("there are no dates from 2027-03-09 to 2027-03-08")
    expect run_command("patterns march.csv --lengths 0").exit_code == 2
  })
}

test "a rule that has no dates is bad input" with scenarios {
  input = rules_file(["2027-03-01,2027-03-31,Sat,MIN2", "2027-03-08,2027-03-12,Sat Sun,CTA"])
  with_tool(() => {
    expect run_command("patterns -", input)
      == bad_input("line 3: no date from 2027-03-08 to 2027-03-12 falls on the rule's days")
  })
}

test "each conversion refuses the other's file" with scenarios {
  with_tool(() => {
    expect run_command("codes march.csv")
      == bad_input("line 1: expected the header arrival,pattern")
    expect run_command("patterns -", input: march_patterns)
      == bad_input("line 1: expected the header date,codes")
  })
}

test "a file has to be of just one kind" with scenarios {
  with_tool(() => {
    for header in ["day,rules", "date,codes,arrival,pattern"] {
      expect run_command("nights -", input: header)
        == bad_input("line 1: expected either the header date,codes or arrival,pattern")
    }
  })
}

test "a file with date and codes is read by its dates, unless it could be rules" with scenarios {
  rows = "2027-03-01,2027-03-01,2027-03-03,Tue,MIN2\n2027-03-02,,,,\n"
  with_tool(() => {
    expect run_command("patterns - --lengths 2", input: "date,from,to,day,codes\n{rows}")
      == prints("2027-03-01,NY\n2027-03-02,YY")
    expect run_command("patterns - --lengths 2", input: "date,from,to,days,codes\n{rows}")
      == bad_input("line 1: {either_form}")
  })
}

test "rules with a date column are bad input" with scenarios {
  input = "from,to,days,codes,date\n2027-03-01,2027-03-10,,CLOSED,2027-01-07\n"
  command = each("explain - 2027-03-05 1", "patterns -", "nights -")
  with_tool(() => {
    expect run_command(command, input) == bad_input("line 1: {either_form}")
  })
}

test "a code in the ignored cell after the codes is bad input" with scenarios {
  dated = "date,codes,{each("note", "")}\n2027-02-28,MIN2,trade fair\n2027-03-01,MIN3,CLOSED\n"
  ruled =
    "from,to,days,codes,\n2027-03-01,2027-03-07,Sat,, min2 cta\n2027-03-01,2027-03-07,Sun,CTD,\n"
  command = each("explain - 2027-03-01 3", "patterns -", "nights -")
  with_tool(() => {
    expect run_command(command, input: dated) == stray_codes(3, "CLOSED")
    expect run_command(command, input: ruled) == stray_codes(2, "min2 cta")
  })
}

test "a note that isn't only codes is ignored, and so is every other column" with scenarios {
  input = """
    was,date,codes,note,next year
    CTA,2027-03-01,MIN2,,CLOSED
    ,2027-03-02,,Closed for works last year,
    ,2027-03-03,,MIN3 agreed,MIN3
    """
  with_tool(() => {
    expect run_command("patterns - --lengths 2 --from 2027-03-01", input)
      == prints("2027-03-01,NY\n2027-03-02,YY\n2027-03-03,YY")
  })
}

// ---- Help, and lost output ----

test "the help shows the form of rules, and the option that prints it" with scenarios {
  with_tool(() => {
    expect run_command("--help").stdout.contains("from,to,days,codes")
    expect run_command(each("--help", "codes --help")).stdout.contains("--rules")
  })
}

test "the help shows that codes takes a range" with scenarios {
  with_tool(() => {
    help = run_command(each("--help", "codes --help")).stdout
    expect help.contains("--from DATE") and help.contains("--to DATE")
  })
}

test "a list of differences that can't be written is lost output"
    with Stdout = system.FakeStdout.new() {
  Stderr.write.answer_next(:failed(:full))
  expect deliver(commands.to_codes(irregular)) == 3
}
