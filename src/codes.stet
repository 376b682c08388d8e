// The codes, such as MIN3 and CTA, in which a date's restrictions are written.
import ./calendar { Calendar, Nights, Restrictions, listed }

pub type Code =
  | closed
  | no_arrival
  | no_departure
  | min_stay(Nights)
  | max_stay(Nights)
  | min_through(Nights)

// Whether the word is this code, in either case.
pub spec fn spells(word: [u8], code: Code) -> Bool {
  upper = word.map(letter => letter.upper_ascii())
  match code {
    :closed => upper == "CLOSED"
    :no_arrival => upper == "CTA"
    :no_departure => upper == "CTD"
    :min_stay(nights) => is_numbered(upper, "MIN", nights)
    :max_stay(nights) => is_numbered(upper, "MAX", nights)
    :min_through(nights) => is_numbered(upper, "THRU", nights)
  }
}

spec fn is_numbered(word: [u8], name: [u8], nights: Int) -> Bool {
  word.starts_with(name) and word[name.size..].parse_digits(10) is some(number) and number == nights
}

// Such a word needs no quotes in CSV, and isn't split at a space.
pub spec fn is_plain(word: [u8]) -> Bool {
  word.size > 0 and every letter in word { 'A' <= letter <= 'Z' or '0' <= letter <= '9' }
}

pub fn Code.word(self) -> Text {
  claim spells(result, self) and is_plain(result)

  match self {
    :closed => "CLOSED"
    :no_arrival => "CTA"
    :no_departure => "CTD"
    :min_stay(nights) => numbered("MIN", nights)
    :max_stay(nights) => numbered("MAX", nights)
    :min_through(nights) => numbered("THRU", nights)
  }
}

fn numbered(name: Str, nights: Nights) -> Text {
  claim is_numbered(result, name, nights)
  claim if is_plain(name) { is_plain(result) }

  "{name}{nights}"
}

pub Code is Shown {
  fn text(self) -> Text { @word() }
}

pub fn Code.parse(word: Str) -> Code? {
  claim every code: Code { (result == code) == spells(word, code) }

  upper = word.upper_ascii()
  if upper == "CLOSED" { return :closed }
  if upper == "CTA" { return :no_arrival }
  if upper == "CTD" { return :no_departure }
  if nights_after("MIN", upper) is some(nights) { return :min_stay(nights) }
  if nights_after("MAX", upper) is some(nights) { return :max_stay(nights) }
  :min_through(try nights_after("THRU", upper))
}

fn nights_after(prefix: Str, word: Str) -> Nights? {
  claim every nights: Nights { (result == nights) == is_numbered(word, prefix, nights) }

  digits = try word.strip_prefix(prefix)
  Nights.of(try digits.parse_digits(10))
}

// Every code applies, so of two that are of one kind, the stricter is kept.
pub fn add(edit restrictions: Restrictions, code: Code) {
  claim every other: Code {
    if other == code or imposes(old restrictions, other) { imposes(restrictions, other) }
  }

  claim every other: Code {
    if carries(restrictions, other) { other == code or carries(old restrictions, other) }
  }

  match code {
    :closed => restrictions.is_closed = true
    :no_arrival => restrictions.no_arrival = true
    :no_departure => restrictions.no_departure = true
    :min_stay(nights) => restrictions.min_stay = max(restrictions.min_stay, nights)
    :max_stay(nights) => restrictions.max_stay = min(restrictions.max_stay else nights, nights)
    :min_through(nights) => restrictions.min_through = max(restrictions.min_through, nights)
  }
}

// Every code of both applies.
pub fn stricter(a: Restrictions, b: Restrictions) -> Restrictions {
  claim every code: Code {
    imposes(result, code) == (imposes(a, code) or imposes(b, code))
  }

  claim every code: Code {
    if carries(result, code) { carries(a, code) or carries(b, code) }
  }

  Restrictions {
    is_closed: a.is_closed or b.is_closed,
    min_through: max(a.min_through, b.min_through),
    no_arrival: a.no_arrival or b.no_arrival,
    min_stay: max(a.min_stay, b.min_stay),
    max_stay: if a.max_stay is some(most) { min(most, b.max_stay else most) } else { b.max_stay },
    no_departure: a.no_departure or b.no_departure,
  }
}

// Lifts the restriction of this code's kind.
pub fn remove(edit restrictions: Restrictions, code: Code) {
  claim every other: Code {
    carries(restrictions, other) == (carries(old restrictions, other) and rank(other) != rank(code))
  }

  match code {
    :closed => restrictions.is_closed = false
    :no_arrival => restrictions.no_arrival = false
    :no_departure => restrictions.no_departure = false
    :min_stay(_) => restrictions.min_stay = 1
    :max_stay(_) => restrictions.max_stay = none
    :min_through(_) => restrictions.min_through = 1
  }
}

// The order in which one date's codes are written.
pub spec fn rank(code: Code) -> Int {
  match code {
    :closed => 1
    :no_arrival => 2
    :no_departure => 3
    :min_stay(_) => 4
    :max_stay(_) => 5
    :min_through(_) => 6
  }
}

// Leaves out what restricts nothing, such as a minimum of one night.
pub fn codes_of(restrictions: Restrictions) -> List<Code> {
  claim every code: Code { result.has(code) == carries(restrictions, code) }
  claim result.strictly_sorted((a, b) => rank(a) < rank(b))

  var codes = List<Code>()
  if restrictions.is_closed { codes.push(:closed) }
  if restrictions.no_arrival { codes.push(:no_arrival) }
  if restrictions.no_departure { codes.push(:no_departure) }
  if restrictions.min_stay > 1 { codes.push(:min_stay(restrictions.min_stay)) }
  if restrictions.max_stay is some(nights) { codes.push(:max_stay(nights)) }
  if restrictions.min_through > 1 { codes.push(:min_through(restrictions.min_through)) }
  codes
}

pub spec fn carries(restrictions: Restrictions, code: Code) -> Bool {
  match code {
    :closed => restrictions.is_closed
    :no_arrival => restrictions.no_arrival
    :no_departure => restrictions.no_departure
    :min_stay(nights) => nights > 1 and restrictions.min_stay == nights
    :max_stay(nights) => restrictions.max_stay == nights
    :min_through(nights) => nights > 1 and restrictions.min_through == nights
  }
}

// Whether they have this code or a stricter one of its kind.
pub spec fn imposes(restrictions: Restrictions, code: Code) -> Bool {
  match code {
    :closed => restrictions.is_closed
    :no_arrival => restrictions.no_arrival
    :no_departure => restrictions.no_departure
    :min_stay(nights) => restrictions.min_stay >= nights
    :max_stay(nights) => restrictions.max_stay is some(most) and most <= nights
    :min_through(nights) => restrictions.min_through >= nights
  }
}

// Names each code that a date can carry, for the prover to try.
pub proof fn has_its_codes(restrictions: Restrictions) {
  claim restrictions.is_closed == carries(restrictions, :closed)
  claim restrictions.no_arrival == carries(restrictions, :no_arrival)
  claim restrictions.no_departure == carries(restrictions, :no_departure)
  claim restrictions.min_stay == 1 or carries(restrictions, :min_stay(restrictions.min_stay))
  claim restrictions.min_through == 1
    or carries(restrictions, :min_through(restrictions.min_through))
  claim if restrictions.max_stay is some(most) { carries(restrictions, :max_stay(most)) }
}

// A code on a particular day.
pub data DatedCode { day: Int, code: Code }

pub spec fn has_code(calendar: Calendar, dated: DatedCode) -> Bool {
  carries(listed(calendar, dated.day), dated.code)
}
