import ./calendar { Restrictions }

const closed = Restrictions { is_closed: true }

fn stranded_by(days: [(Int, Restrictions)], lengths: Nights) -> List<Int> {
  in_calendar(Calendar { days: Map.of_pairs(copy days) }, 0, 10, lengths)
}

test "a gap that's shorter than its minimum is stranded" {
  expect stranded_by([(2, closed), (3, Restrictions { min_through: 2 }), (5, closed)], 7) == [2, 5]
  expect stranded_by([(2, closed), (3, Restrictions { min_through: 3 }), (5, closed)], 7)
    == [2, 3, 5]
}

test "a night with no arrivals is reached by an earlier one, if stays are long enough" {
  no_arrival = Restrictions { no_arrival: true }
  expect stranded_by([(0, no_arrival), (1, no_arrival)], 3) == []
  expect stranded_by([(0, no_arrival), (1, no_arrival)], 2) == [1]
}

test "a night is stranded if nobody can leave after it or stay on" {
  expect stranded_by([(4, Restrictions { is_closed: true, no_departure: true })], 7) == [3, 4]
}

test "a shorter stay counts when a longer one would meet a minimum that it can't reach" {
  days = [(2, closed), (5, Restrictions { min_through: 6 }), (7, closed)]
  expect stranded_by(days, 7) == [2, 5, 7]
}

test "a very long limit on stays doesn't need a pattern for each arrival" {
  expect stranded_by([(4, Restrictions { is_closed: true, no_departure: true })], 99_999) == [3, 4]
}
