// Puts prices on an interpreter's time and travel.
import ./span { Minute }
import ./terms { Percent, Pounds, Terms }
import ./timesheet { Entry, Use }

// Fees are worked out exactly, as minutes × pence an hour × percent. This many of those make 1p.
const units_per_penny = 60 * 100

pub data Line { entry: Entry, percent: Percent, amount: Pounds }

// A journey to a session. It's wasted if the interpreter was called off when it was too late.
pub data Trip { session: Text, due: Minute, is_wasted: Bool }

// What one interpreter is owed, and why.
pub data Statement {
  lines: List<Line>,  // in order of time
  trips: List<Trip>,
  fare: Pounds,  // for each trip
  owed: Pounds,
}

// Returns the share of the hourly rate that's paid for time that was used in this way.
pub fn percent_for(terms: Terms, use: Use) -> Percent {
  claim if use is :worked | :call_out | :rounded_up { result == 100 }
  claim if use is :filled | :pulled_out { result == 0 }
  claim if use is :released(notice) { result == terms.fee_percent(notice) }

  match use {
    :worked | :call_out | :rounded_up => 100
    :filled | :pulled_out => 0
    :released(notice) => terms.fee_percent(notice)
  }
}

// The fee for a line, in six-thousandths of a penny.
pub spec fn exact_fee(terms: Terms, line: Line) -> Int {
  (line.entry.span.end - line.entry.span.start) * terms.hourly_rate.units * line.percent
}

// Whether a sum of money is the nearest penny to an exact fee. Half a penny goes up.
pub spec fn is_nearest(pence: Int, exact: Int) -> Bool { -3000 < pence * 6000 - exact <= 3000 }

pub spec fn is_priced(terms: Terms, line: Line) -> Bool {
  line.percent == percent_for(terms, line.entry.use)
    and -6000 < line.amount.units * 6000 - exact_fee(terms, line) < 6000
}

// Whether every line has its price, and what's owed is the exact total, rounded once, with travel.
pub spec fn adds_up(terms: Terms, statement: Statement) -> Bool {
  fees = statement.lines.sum(line => line.amount.units)
  (every line in statement.lines { is_priced(terms, line) })
    and is_nearest(fees, statement.lines.sum(line => exact_fee(terms, line)))
    and statement.fare == terms.travel
    and statement.owed.units == fees + statement.trips.size * terms.travel.units
}

// Each line gets what it adds to the rounded running total. If the lines were rounded one by one,
// merely cutting a booking into pieces could make it cost more.
pub fn price(terms: Terms, entries: [Entry], take trips: List<Trip>) -> Statement {
  claim result.lines.size == entries.size
  claim every index in 0..entries.size { result.lines[index].entry == entries[index] }
  claim result.trips == old trips
  claim adds_up(terms, result)

  var lines = List<Line>(), exact_total = 0, pence = 0
  for entry in entries {
    percent = percent_for(terms, entry.use)
    exact_total += entry.span.minutes() * terms.hourly_rate.units * percent
    rounded = (exact_total + units_per_penny / 2) / units_per_penny
    lines.push(Line { entry, percent, amount: Pounds.units(rounded - pence) })
    pence = rounded
  }

  owed = Pounds.units(pence + trips.size * terms.travel.units)
  Statement { lines, trips, fare: terms.travel, owed }
}
