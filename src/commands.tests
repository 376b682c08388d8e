// Compares the commands' whole output with a slow model that's written from the spec's words. The
// model reads and writes its own text, and calls none of the program's code.

type Length = Int where 1 <= it <= 5
type DayOfMarch = Int where 10 <= it <= 16
type Kind = closed | cta | ctd | min | max | thru

// `nights` means nothing for a kind that takes no number.
data Rule { day: Int, kind: Kind, nights: Int }
data DrawnRule { day: DayOfMarch, kind: Kind, nights: Length }

fn rules_of(drawn: [DrawnRule]) -> List<Rule> {
  drawn.map(rule => Rule { day: rule.day, kind: rule.kind, nights: rule.nights })
}

fn march(day: Int) -> Text { "2027-03-{day.zero_pad(2)}" }

fn Rule.word(self) -> Text {
  name = @kind.name.upper_ascii()
  if @kind is :min | :max | :thru { "{name}{@nights}" } else { name }
}

fn Rule.forbids(self, arrival: Int, nights: Int) -> Bool {
  is_stayed = List.filled_by(nights, at => arrival + at).has(@day)
  match @kind {
    :closed => is_stayed
    :thru => is_stayed and nights < @nights
    :cta => @day == arrival
    :min => @day == arrival and nights < @nights
    :max => @day == arrival and nights > @nights
    :ctd => @day == arrival + nights
  }
}

fn allows(rules: [Rule], arrival: Int, nights: Int) -> Bool {
  not rules.any(rule => rule.forbids(arrival, nights))
}

fn calendar_file(rules: [Rule]) -> Text {
  var text = "date,codes\n"
  for day in 10..=16 {
    words = rules.filter(rule => rule.day == day).map(rule => rule.word())
    text.add("{march(day)},{words.join(" ")}\n")
  }

  text
}

fn patterns_file(lengths: Int, is_yes: fn(Int, Int) -> Bool) -> Text {
  var text = "arrival,pattern\n"
  for arrival in 10..=16 {
    text.add("{march(arrival)},")
    for nights in 1..=lengths {
      text.add(if is_yes(arrival, nights) { "Y" } else { "N" })
    }

    text.add("\n")
  }

  text
}

fn patterns_by(rules: [Rule], lengths: Int) -> Text {
  patterns_file(lengths, (arrival, nights) => allows(rules, arrival, nights))
}

fn rules_in(file: Str) -> List<Rule> {
  var rules = List<Rule>()
  for line in file.lines()[1..] {
    day = line[8..10].to_int() else panic("a row starts with a date")
    for word in line[11..].words() {
      digits = word.trim_chars(ascii_set_where(c => c is 'A'..='Z'))
      kind = Kind.from_name(word.trim_suffix(digits).lower_ascii()) else panic("it's a code")
      rules.push(Rule { day, kind, nights: digits.to_int() else 0 })
    }
  }

  rules
}

test "patterns matches the model" (drawn: List<DrawnRule>, lengths: Length) {
  rules = rules_of(drawn)
  expect to_patterns(calendar_file(rules), Scope { lengths }).output == patterns_by(rules, lengths)
}

test "explain matches the model" (drawn: List<DrawnRule>, arrival: DayOfMarch, nights: Length) {
  rules = rules_of(drawn)
  date = Date.of(2027, 3, arrival) else panic("it's in March")
  for file in [calendar_file(rules), patterns_by(rules, 5)] {
    expect explain(file, date, nights).has_problem == not allows(rules, arrival, nights)
  }

  // Of two codes of one kind on one date, only the stricter is named.
  lines = explain(calendar_file(rules), date, nights).output.lines()[1..].map(line => copy line)
  culprits = rules.filter(rule => rule.forbids(arrival, nights))
  expect lines.size == Set.of(culprits.map(rule => (rule.day, rule.kind))).size
  for line in lines {
    expect culprits.any(rule => line.starts_with("  {march(rule.day)} {rule.word()}:"))
  }
}

test "nights matches the model, and none is stranded outside its dates" (
  drawn: List<DrawnRule>,
  lengths: Length,
) {
  rules = rules_of(drawn)
  var expected = ""
  for night in 1..=31 {
    var is_sold = false
    for nights in 1..=lengths {
      for earlier in 0..nights { is_sold = is_sold or allows(rules, night - earlier, nights) }
    }

    if not is_sold { expected.add("{march(night)}\n") }
  }

  expect list_nights(calendar_file(rules), Scope { lengths }).output == expected
}

test "a calendar's patterns come back exactly, over the same dates" (
  drawn: List<DrawnRule>,
  lengths: Length,
) {
  file = patterns_by(rules_of(drawn), lengths)
  report = to_codes(file)
  expect report.remarks == [] and not report.has_problem
  expect to_patterns(report.output, Scope { lengths }).output == file
}

test "for any patterns, the printed codes differ just as listed, and none is spare" (
  drawn: List<DrawnRule>,
  flipped: List<(DayOfMarch, Length)>,
  lengths: Length,
) {
  rules = rules_of(drawn)
  file = patterns_file(lengths, (day, nights) => {
    allows(rules, day, nights) != flipped.any(stay => stay.0 == day and stay.1 == nights)
  })

  report = to_codes(file)
  recovered = rules_in(report.output)

  var expected = List<Text>()
  for arrival in 10..=16 {
    for nights in 1..=lengths {
      is_yes = file.lines()[arrival - 9][10 + nights] == 'Y'
      if allows(recovered, arrival, nights) != is_yes {
        expect not is_yes
        expected.push("  {march(arrival)} for {nights.with_noun("night", "nights")}")
      }
    }
  }

  expect report.has_problem == not expected.is_empty()
  expect report.remarks.filter(line => line.starts_with("  ")) == expected
  for rule in recovered {
    others = recovered.filter(other => other != rule)
    expect patterns_by(others, lengths) != patterns_by(recovered, lengths)
  }
}
