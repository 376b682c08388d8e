// The command line, the input and output, and the exit codes.
import cli
import io
import system
import time { Date }
import ./calendar { Nights }
import ./codes_command
import ./date_range { DateRange }
import ./explain_command
import ./nights_command
import ./patterns_command
import ./report { BadRequest, Report }
import ./rows { BadFile }

// Converts hotel stay restrictions to length-of-stay patterns, and back.
//
// FILE is CSV, or - for standard input. A calendar has the header date,codes and rows such as
// 2027-03-05,MIN3 CTD. The codes are:
// MIN3    a stay that arrives on this date is at least 3 nights
// MAX5    a stay that arrives on this date is at most 5 nights
// CTA     no arrivals on this date
// CTD     no departures on this date
// THRU2   a stay that includes this night is at least 2 nights
// CLOSED  no stay includes this night
//
// A calendar may instead be rules, with the header from,to,days,codes and rows such as
// 2027-04-01,2027-10-31,Fri Sat,MIN2. A row gives its codes to each date from the first to the
// second that falls on one of its days. Fri-Mon is a range of days, and blank is every day. Where
// rows overlap, they all apply. codes FILE --rules prints a calendar in this form.
//
// Patterns have the header arrival,pattern and rows such as 2027-03-05,NNYYYNY. The first letter is
// for 1 night, the second for 2, and so on. codes FILE --from DATE --to DATE prints just the codes
// from the first date to the second, and either may be left out.
//
// The commands are:
type Command =
  // convert a calendar of codes to patterns
  | patterns(file: cli.FileOrDash, CalendarOptions)
  // recover a calendar of codes from patterns
  | codes(file: cli.FileOrDash, CodesOptions)
  // say why a stay is refused
  | explain(file: cli.FileOrDash, arrival: Date, nights: Nights)
  // list the nights that no permitted stay includes
  | nights(file: cli.FileOrDash, CalendarOptions)

Command is cli.Cli

// Each field's comment is its help. That differs for `codes`, so both records have a from and a to.
data CalendarOptions {
  from: Date? = none,       // the first date, if not the calendar's
  to: Date? = none,         // the last date, if not the calendar's
  lengths: Nights? = none,  // the longest stay to consider, if not 7 nights
}

CalendarOptions is cli.Cli {
  from as "--from DATE", to as "--to DATE", lengths as "--lengths N"
}

data CodesOptions {
  from: Date? = none,   // print no date before this one
  to: Date? = none,     // print no date after this one
  rules: Bool = false,  // print the codes as rules, with the header from,to,days,codes
}

CodesOptions is cli.Cli { from as "--from DATE", to as "--to DATE" }

const exit_problem_found: u8 = 1
const exit_bad_input: u8 = 2
const exit_output_lost: u8 = 3

fn read_text(file: cli.FileOrDash) -> Text {
  bytes = io.reader_or_stdin(file.path()).read_all()
  bytes.into_text() else fail BadRequest { message: "the file isn't UTF-8 text" }
}

fn run(command: Command) -> Report {
  match command {
    :patterns(file, CalendarOptions { from, to, lengths }) =>
      patterns_command.to_patterns(read_text(file), DateRange { from, to }, lengths)
    :codes(file, CodesOptions { from, to, rules }) =>
      codes_command.to_codes(read_text(file), DateRange { from, to }, as_rules: rules)
    :explain(file, arrival, nights) => explain_command.explain(read_text(file), arrival, nights)
    :nights(file, CalendarOptions { from, to, lengths }) =>
      nights_command.list_nights(read_text(file), DateRange { from, to }, lengths)
  }
}

fn complain(exit_code: u8, message: Str) -> u8 {
  io.report(exit_code, "los: {system.unquoted_line(message)}")
}

fn deliver(report: Report) -> u8 {
  // Unless the exit code says that output was lost, all of it was printed, and nothing else.
  claim result == 3
    or (io.printed() == report.output and result == if report.has_problem { 1 } else { 0 })

  // The same goes for the remarks, which may be the only list of the stays that differ.
  claim if result != 3 {
    Stderr.write.calls.flat_map(call => call.args.bytes)
        == report.remarks.flat_map(remark => remark.bytes + "\n")
      and every Stderr.write(_) returned answer { answer is :done }
  }

  // Output is said to be lost only when a write has failed.
  claim if result == 3 { io.with_stdout failed _ or Stderr.write returned :failed(_) }

  io.with_stdout(add => add(report.output)) catch e {
    return complain(exit_output_lost, "the output is incomplete: {e}")
  }

  // There's nowhere left to complain if this fails, so only the exit code can tell.
  for remark in report.remarks {
    if Stderr.write("{remark}\n") is :failed(_) { return exit_output_lost }
  }

  if report.has_problem { exit_problem_found } else { 0 }
}

fn main() -> u8 {
  command = cli.read<Command>("los") catch e { return cli.report(e) }
  report = run(command) catch e {
    return complain(exit_bad_input, match e {
      io.Error(error) => "{error}"
      BadFile(bad) => "line {bad.line}: {bad.message}"
      BadRequest(bad) => bad.message
    })
  }

  deliver(report)
}
