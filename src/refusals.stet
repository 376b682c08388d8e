// Finds the codes that refuse a stay.
import ./calendar { Calendar, Nights, Restrictions, listed, may_arrive, may_include, permits }
import ./codes { Code, DatedCode, carries, codes_of, has_its_codes, rank }

// Whether this code, on this day, rules the stay out.
pub spec fn forbids(code: Code, day: Int, arrival: Int, nights: Int) -> Bool {
  checkout = arrival + nights
  match code {
    :no_arrival => day == arrival
    :min_stay(least) => day == arrival and nights < least
    :max_stay(most) => day == arrival and nights > most
    :closed => arrival <= day < checkout
    :min_through(least) => arrival <= day < checkout and nights < least
    :no_departure => day == checkout
  }
}

// The claims below rest on `forbids`, so it's tied to the definition of a permitted stay: a code is
// blamed just when it would refuse the stay all by itself.
pub proof fn blame_is_deserved(alone: Calendar, dated: DatedCode, arrival: Int, nights: Nights) {
  require every day: Int { day == dated.day or listed(alone, day) == Restrictions {} }
  require every code: Code {
    carries(listed(alone, dated.day), code) == (code == dated.code)
  }

  claim forbids(dated.code, dated.day, arrival, nights) == not permits(alone, arrival, nights)

  has_its_codes(listed(alone, dated.day))
}

fn refuses(code: Code, day: Int, arrival: Int, nights: Nights) -> Bool {
  claim result == forbids(code, day, arrival, nights)

  checkout = arrival + nights
  match code {
    :no_arrival => day == arrival
    :min_stay(least) => day == arrival and nights < least
    :max_stay(most) => day == arrival and nights > most
    :closed => arrival <= day < checkout
    :min_through(least) => arrival <= day < checkout and nights < least
    :no_departure => day == checkout
  }
}

spec fn is_passed(restrictions: Restrictions, day: Int, arrival: Int, nights: Int) -> Bool {
  (day != arrival or may_arrive(restrictions, nights))
    and if day == arrival + nights {
      not restrictions.no_departure
    } else {
      may_include(restrictions, nights)
    }
}

// A stay is never refused except by some code.
pub proof fn some_code_is_to_blame(calendar: Calendar, arrival: Int, nights: Nights) {
  require not permits(calendar, arrival, nights)

  claim any day in arrival..=arrival + nights {
    any code: Code {
      carries(listed(calendar, day), code) and forbids(code, day, arrival, nights)
    }
  }

  prove every day in arrival..=arrival + nights {
    is_passed(listed(calendar, day), day, arrival, nights) or any code: Code {
      carries(listed(calendar, day), code) and forbids(code, day, arrival, nights)
    }
  } by {
    passed_or_blamed(listed(calendar, day), day, arrival, nights)
  }
}

proof fn passed_or_blamed(restrictions: Restrictions, day: Int, arrival: Int, nights: Nights) {
  require arrival <= day <= arrival + nights

  claim is_passed(restrictions, day, arrival, nights) or any code: Code {
    carries(restrictions, code) and forbids(code, day, arrival, nights)
  }

  has_its_codes(restrictions)
}

// Whether they're in order of date and then of kind, and so none is there twice.
pub spec fn are_in_order(reasons: [DatedCode]) -> Bool {
  every j in 0..reasons.size {
    every i in 0..j {
      reasons[i].day < reasons[j].day
        or (reasons[i].day == reasons[j].day and rank(reasons[i].code) < rank(reasons[j].code))
    }
  }
}

fn refusals_on(
  restrictions: Restrictions,
  day: Int,
  arrival: Int,
  nights: Nights,
) -> List<DatedCode> {
  require arrival <= day <= arrival + nights

  claim result.is_empty() == is_passed(restrictions, day, arrival, nights)
  claim every reason: DatedCode {
    result.has(reason)
      == (reason.day == day
        and carries(restrictions, reason.code)
        and forbids(reason.code, day, arrival, nights))
  }

  claim are_in_order(result)

  codes_of(restrictions)
    .filter(code => refuses(code, day, arrival, nights))
    .map(code => DatedCode { day, code })
}

pub fn refusals(calendar: Calendar, arrival: Int, nights: Nights) -> List<DatedCode> {
  claim result.is_empty() == permits(calendar, arrival, nights)
  claim every reason: DatedCode {
    result.has(reason)
      == (carries(listed(calendar, reason.day), reason.code)
        and forbids(reason.code, reason.day, arrival, nights))
  }

  claim are_in_order(result)

  var reasons = List<DatedCode>()
  for day in arrival..arrival + nights + 1 {
    invariant reasons.is_empty() == every earlier in arrival..day {
      is_passed(listed(calendar, earlier), earlier, arrival, nights)
    }

    invariant every reason: DatedCode {
      reasons.has(reason)
        == (reason.day < day
          and carries(listed(calendar, reason.day), reason.code)
          and forbids(reason.code, reason.day, arrival, nights))
    }

    reasons.append(refusals_on(calendar.on(day), day, arrival, nights))
  }

  reasons
}
