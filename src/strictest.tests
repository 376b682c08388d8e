import ./codes { codes_of }
import ./helpers { patterns_from_words }

fn codes_by_day(words: Str) -> List<Text> {
  strictest(patterns_from_words(words)).days
    .map((_, restrictions) => codes_of(restrictions).map(code => "{code}").join(" "))
}

test "every code that refuses no Y is found, up to the last checkout" {
  expect codes_by_day("NYN NNN YNY")
    == ["CTD MIN2 MAX2 THRU2", "CTA CTD THRU2", "", "CTA THRU3", "CTA CTD THRU3", "CLOSED CTA"]
}
