// The codes, such as MIN3 and CTA, in which a date's restrictions are written.
import ./calendar { Calendar, Nights, Restrictions, listed }

pub type Code =
  | closed
  | no_arrival
  | no_departure
  | min_stay(Nights)
  | max_stay(Nights)
  | min_through(Nights)

// Whether the word is this code, in either case.
pub spec fn spells(word: [u8], code: Code) -> Bool {
  upper = word.map(letter => letter.upper_ascii())
  match code {
    :closed => upper == "CLOSED"
    :no_arrival => upper == "CTA"
    :no_departure => upper == "CTD"
    :min_stay(nights) => is_numbered(upper, "MIN", nights)
    :max_stay(nights) => is_numbered(upper, "MAX", nights)
    :min_through(nights) => is_numbered(upper, "THRU", nights)
  }
}

spec fn is_numbered(word: [u8], name: [u8], nights: Int) -> Bool {
  word.starts_with(name) and word[name.size..].parse_digits(10) is some(number) and number == nights
}

// Such a word needs no quotes in CSV, and isn't split at a space.
pub spec fn is_plain(word: [u8]) -> Bool {
  word.size > 0 and every letter in word { 'A' <= letter <= 'Z' or '0' <= letter <= '9' }
}

pub fn Code.word(self) -> Text {
  claim spells(result, self) and is_plain(result)

  match self {
    :closed => "CLOSED"
    :no_arrival => "CTA"
    :no_departure => "CTD"
    :min_stay(nights) => numbered("MIN", nights)
    :max_stay(nights) => numbered("MAX", nights)
    :min_through(nights) => numbered("THRU", nights)
  }
}

fn numbered(name: Str, nights: Nights) -> Text {
  claim is_numbered(result, name, nights)
  claim if is_plain(name) { is_plain(result) }

  "{name}{nights}"
}

pub Code is Shown {
  fn text(self) -> Text { @word() }
}

pub fn Code.parse(word: Str) -> Code? {
  claim every code: Code { (result == code) == spells(word, code) }

  upper = word.upper_ascii()
  if upper == "CLOSED" { return :closed }
  if upper == "CTA" { return :no_arrival }
  if upper == "CTD" { return :no_departure }
  if nights_after("MIN", upper) is some(nights) { return :min_stay(nights) }
  if nights_after("MAX", upper) is some(nights) { return :max_stay(nights) }
  :min_through(try nights_after("THRU", upper))
}

fn nights_after(prefix: Str, word: Str) -> Nights? {
  claim every nights: Nights { (result == nights) == is_numbered(word, prefix, nights) }

  digits = try word.strip_prefix(prefix)
  Nights.of(try digits.parse_digits(10))
}

// Every code applies, so of two that are of one kind, the stricter is kept.
pub fn add(edit date: Restrictions, code: Code) {
  claim every other: Code {
    if other == code or imposes(old date, other) { imposes(date, other) }
  }

  claim every other: Code {
    if carries(date, other) { other == code or carries(old date, other) }
  }

  match code {
    :closed => date.is_closed = true
    :no_arrival => date.no_arrival = true
    :no_departure => date.no_departure = true
    :min_stay(nights) => date.min_stay = max(date.min_stay, nights)
    :max_stay(nights) => date.max_stay = min(date.max_stay else nights, nights)
    :min_through(nights) => date.min_through = max(date.min_through, nights)
  }
}

// Every code of both applies.
pub fn stricter(date: Restrictions, other: Restrictions) -> Restrictions {
  claim every code: Code {
    imposes(result, code) == (imposes(date, code) or imposes(other, code))
  }

  claim every code: Code {
    if carries(result, code) { carries(date, code) or carries(other, code) }
  }

  Restrictions {
    is_closed: date.is_closed or other.is_closed,
    min_through: max(date.min_through, other.min_through),
    no_arrival: date.no_arrival or other.no_arrival,
    min_stay: max(date.min_stay, other.min_stay),
    max_stay: if date.max_stay is some(most) {
      min(most, other.max_stay else most)
    } else {
      other.max_stay
    },
    no_departure: date.no_departure or other.no_departure,
  }
}

// Lifts the date's restriction of this code's kind.
pub fn remove(edit date: Restrictions, code: Code) {
  claim every other: Code {
    carries(date, other) == (carries(old date, other) and rank(other) != rank(code))
  }

  match code {
    :closed => date.is_closed = false
    :no_arrival => date.no_arrival = false
    :no_departure => date.no_departure = false
    :min_stay(_) => date.min_stay = 1
    :max_stay(_) => date.max_stay = none
    :min_through(_) => date.min_through = 1
  }
}

// The order in which one date's codes are written.
pub spec fn rank(code: Code) -> Int {
  match code {
    :closed => 1
    :no_arrival => 2
    :no_departure => 3
    :min_stay(_) => 4
    :max_stay(_) => 5
    :min_through(_) => 6
  }
}

// Leaves out what restricts nothing, such as a minimum of one night.
pub fn codes_of(date: Restrictions) -> List<Code> {
  claim every code: Code { result.has(code) == carries(date, code) }
  claim result.strictly_sorted((a, b) => rank(a) < rank(b))

  var codes = List<Code>()
  if date.is_closed { codes.push(:closed) }
  if date.no_arrival { codes.push(:no_arrival) }
  if date.no_departure { codes.push(:no_departure) }
  if date.min_stay > 1 { codes.push(:min_stay(date.min_stay)) }
  if date.max_stay is some(nights) { codes.push(:max_stay(nights)) }
  if date.min_through > 1 { codes.push(:min_through(date.min_through)) }
  codes
}

pub spec fn carries(date: Restrictions, code: Code) -> Bool {
  match code {
    :closed => date.is_closed
    :no_arrival => date.no_arrival
    :no_departure => date.no_departure
    :min_stay(nights) => nights > 1 and date.min_stay == nights
    :max_stay(nights) => date.max_stay == nights
    :min_through(nights) => nights > 1 and date.min_through == nights
  }
}

// Whether the date has this code or a stricter one of its kind.
pub spec fn imposes(date: Restrictions, code: Code) -> Bool {
  match code {
    :closed => date.is_closed
    :no_arrival => date.no_arrival
    :no_departure => date.no_departure
    :min_stay(nights) => date.min_stay >= nights
    :max_stay(nights) => date.max_stay is some(most) and most <= nights
    :min_through(nights) => date.min_through >= nights
  }
}

// Names each code that a date can carry, for the prover to try.
pub proof fn has_its_codes(date: Restrictions) {
  claim date.is_closed == carries(date, :closed)
  claim date.no_arrival == carries(date, :no_arrival)
  claim date.no_departure == carries(date, :no_departure)
  claim date.min_stay == 1 or carries(date, :min_stay(date.min_stay))
  claim date.min_through == 1 or carries(date, :min_through(date.min_through))
  claim if date.max_stay is some(most) { carries(date, :max_stay(most)) }
}

// A code on a particular day.
pub data DatedCode { day: Int, code: Code }

pub spec fn has_code(calendar: Calendar, dated: DatedCode) -> Bool {
  carries(listed(calendar, dated.day), dated.code)
}
