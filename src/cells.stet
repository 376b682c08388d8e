// Reads and writes the cell that holds one date's codes, such as "CTD MIN3".
import ./calendar { Restrictions }
import ./codes { Code, carries, codes_of, imposes, is_plain, spells }

pub data NotACode { word: Text }

// Whether the code is written in the cell.
pub spec fn says(cell: [u8], code: Code) -> Bool {
  any word in cell.word_list() { spells(word, code) }
}

pub spec fn has_only_codes(cell: [u8]) -> Bool {
  every word in cell.word_list() {
    any code: Code { spells(word, code) }
  }
}

// The restrictions impose every code that's written, and have none that isn't.
pub spec fn stands_for(cell: [u8], restrictions: Restrictions) -> Bool {
  every code: Code {
    (not says(cell, code) or imposes(restrictions, code))
      and (not carries(restrictions, code) or says(cell, code))
  }
}

pub fn read_codes(cell: Str) -> Restrictions {
  claim succeeds == has_only_codes(cell)
  claim if succeeds { stands_for(cell, result) }

  var restrictions = Restrictions {}
  words = cell.words().list()
  for at, word in words {
    invariant every code: Code {
      if any done in words[..at] { spells(done, code) } { imposes(restrictions, code) }
    }

    // The other half of `stands_for`: there's no code that wasn't written.
    invariant every code: Code {
      if carries(restrictions, code) {
        any done in words[..at] { spells(done, code) }
      }
    }

    codes.add(edit restrictions, Code.parse(word) else fail NotACode { word })
  }

  restrictions
}

// Whether the cell holds one or more codes, and nothing else.
pub fn is_all_codes(cell: Str) -> Bool {
  claim result == (has_only_codes(cell) and any code: Code { says(cell, code) })

  words = cell.words().list()
  not words.is_empty() and words.all(word => Code.parse(word) is not none)
}

// Whether the cell can go in a CSV file with no quotes.
pub spec fn needs_no_quotes(cell: [u8]) -> Bool {
  every letter in cell {
    letter == ' ' or 'A' <= letter <= 'Z' or '0' <= letter <= '9'
  }
}

pub fn write_codes(restrictions: Restrictions) -> Text {
  claim every code: Code { says(result, code) == carries(restrictions, code) }
  claim has_only_codes(result) and stands_for(result, restrictions) and needs_no_quotes(result)
  claim result.is_empty() == (restrictions == Restrictions {})

  words = codes_of(restrictions).map(code => code.word())
  proof splits_again(words)
  words.join(" ")
}

proof fn splits_again(words: [[u8]]) {
  require every word in words { is_plain(word) }

  claim words.join(" ").word_list() == words
  claim needs_no_quotes(words.join(" "))

  if words.size > 1 {
    splits_again(words[..words.size - 1])
    gains_a_word(words[..words.size - 1].join(" "), words[words.size - 1])
  }
}

proof fn gains_a_word(cell: [u8], word: [u8]) {
  require is_plain(word)
  decreases cell.size

  claim (cell + " " + word).word_list() == cell.word_list() + [word]

  start = cell.word_start(0)
  if start < cell.size {
    end = cell.word_end(start + 1)
    gains_a_word(cell[end..], word)
  }
}

// A cell can't stand for two different sets of restrictions.
pub proof fn has_one_meaning(cell: [u8], a: Restrictions, b: Restrictions) {
  require stands_for(cell, a), stands_for(cell, b)

  claim a == b

  imposes_all(cell, a, b)
  imposes_all(cell, b, a)
}

proof fn imposes_all(cell: [u8], a: Restrictions, b: Restrictions) {
  require stands_for(cell, a), stands_for(cell, b)

  claim not b.is_closed or imposes(a, :closed)
  claim not b.no_arrival or imposes(a, :no_arrival)
  claim not b.no_departure or imposes(a, :no_departure)
  claim imposes(a, :min_stay(b.min_stay)) and imposes(a, :min_through(b.min_through))
  claim if b.max_stay is some(most) { imposes(a, :max_stay(most)) }
}

// What's written for a date reads back as the same restrictions.
pub proof fn reads_back(restrictions: Restrictions) {
  claim read_codes(write_codes(restrictions)) == restrictions

  has_one_meaning(write_codes(restrictions), read_codes(write_codes(restrictions)), restrictions)
}
