// The default for --lengths, and the remarks on the codes that it hides.
import ./calendar { Calendar, Nights, listed }

pub const usual_lengths: Nights = 7

// A minimum that's too long for the patterns looks just like a closure, so the user is told.
pub fn remarks_on_minimum(calendar: Calendar, lengths: Nights) -> List<Text> {
  minimum = calendar.longest_minimum()
  if minimum <= lengths { return [] }
  ["The calendar has a minimum of {minimum} nights, which only shows with --lengths {minimum}."]
}

// A maximum that's as long as the patterns looks just like no maximum, so the user is told.
pub fn remarks_on_maximum(calendar: Calendar, lengths: Nights) -> List<Text> {
  claim warns_of_maximum(result, calendar, lengths)

  most = calendar.longest_maximum() else return []
  if most < lengths { return [] }

  // As in the remark on a minimum, the number has no commas.
  noun = if most == 1 { "night" } else { "nights" }
  ["The calendar has a maximum of {most} {noun}, which only shows with --lengths {most + 1}."]
}

// Whether some date has this maximum, and it refuses only stays that are too long to have a letter.
// This doesn't use `most_nights`, so that a slip there would fail the proofs.
spec fn hides_maximum(calendar: Calendar, lengths: Int, most: Int) -> Bool {
  lengths <= most < 3_652_424 and any day: Int {
    listed(calendar, day).max_stay is some(nights) and nights == most
  }
}

// Whether there's one line that names the largest hidden maximum, if any is, and otherwise no line.
pub spec fn warns_of_maximum(lines: [Text], calendar: Calendar, lengths: Int) -> Bool {
  if lines.size == 0 {
    return not any most: Int { hides_maximum(calendar, lengths, most) }
  }

  lines.size == 1 and any most: Int {
    hides_maximum(calendar, lengths, most)
      and (every other: Int { other <= most or not hides_maximum(calendar, lengths, other) })
      and lines[0]
        == "The calendar has a maximum of "
          + decimal(most)
          + (if most == 1 { " night" } else { " nights" })
          + ", which only shows with --lengths "
          + decimal(most + 1)
          + "."
  }
}
