// Helpers that the tests share.
import ./patterns { Patterns }

// Takes words such as "NYY YYN", for arrivals from day 0 on.
pub fn patterns_from_words(words: Str) -> Patterns {
  rows = words.words().map(word => word.bytes.map(letter => letter == 'Y'))
  Patterns { first: 0, lengths: rows[0].size, rows }
}
