test "codes may have any spaces around them, and leading zeros" {
  expect read_codes(" min03\tCTA  cta ") == Restrictions { no_arrival: true, min_stay: 3 }
}

test "the first word that isn't a code is named" {
  expect read_codes("CTA MIN3;CTD x") fails NotACode { word: "MIN3;CTD" }
}

test "a date's codes are written in one order, without those that restrict nothing" {
  expect write_codes(read_codes("THRU2 MAX9 MIN3 CTD CTA CLOSED"))
    == "CLOSED CTA CTD MIN3 MAX9 THRU2"
  expect write_codes(read_codes("MIN1 THRU1")) == ""
}
