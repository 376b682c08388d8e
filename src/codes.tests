test "a code reads back as it's written" (code: Code) { expect Code.parse("{code}") == code }

test "codes may be in lower case" { expect Code.parse("thru12") == :min_through(12) }

test "other words aren't codes" {
  word = each("", "MIN", "MIN0", "MIN-1", "MIN+2", "MIN2x", "CTA2", "3", "MAX99999999999999999999")
  expect Code.parse(word) is none
}

test "the stricter of two codes applies, whichever comes first" {
  (a, b) = each((2, 4), (4, 2))
  var restrictions = Restrictions {}
  for nights in [a, b] {
    add(edit restrictions, :min_stay(nights))
    add(edit restrictions, :max_stay(nights))
    add(edit restrictions, :min_through(nights))
  }

  expect restrictions == Restrictions { min_stay: 4, max_stay: 2, min_through: 4 }
}
