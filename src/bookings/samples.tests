// Values that the library's tests share.
import ./account { Account }
import ./diary { Booking, Cancellation, Change, Diary, Event, Held, Interpreter, OtherWork }
import ./span { Minute, Span }
import ./terms { NoticeBand, Terms }
import ./timesheet { Use }

pub const hour = 60
pub const day = 24 * hour

// An hour of the day on which the tests' meetings are held. It may be negative, or past 24.
pub fn at(hour_of_day: Int) -> Minute { 100 * day + hour_of_day * hour }

pub const yesterday = at(-24)

pub fn hours(from: Int, to: Int) -> Span { Span { start: at(from), end: at(to) } }

// £60 an hour is £1 a minute, so a fee is easy to check.
pub fn usual_terms() -> Terms {
  Terms {
    hourly_rate: 60,
    notice: [
      NoticeBand { under: 7 * day, percent: 100 },
      NoticeBand { under: 14 * day, percent: 50 },
    ],
    minimum_call_out: 2 * hour,
    travel: 10,
    travel_notice: 3 * hour,
  }
}

// One interpreter on the usual terms, who is booked for the AGM between these hours.
pub fn agm_account(from: Int, to: Int) -> Account {
  var account = Account.new(usual_terms())
  account.book("AGM", hours(from, to))
  account
}

pub fn uses_of_time(account: Account) -> List<(Span, Use)> {
  account.statement().lines.map(line => (line.entry.span, line.entry.use))
}

// Says of each trip that's paid for whether it was wasted.
pub fn trips_wasted(account: Account) -> List<Bool> {
  account.statement().trips.map(trip => trip.is_wasted)
}

// Three interpreters on the usual terms. A session of over two hours needs two of them.
pub fn club() -> Diary {
  names: List<Text> = ["Ailsa", "Ben", "Cara"]
  Diary.new(2 * hour, names.map(name => Interpreter { name, terms: usual_terms() }))
}

pub fn book(session: Str, span: Span, team: [Text]) -> Event {
  :book(Booking { session, span, team })
}

pub fn change(
  session: Str,
  span: Span,
  told: Minute,
  team: List<Text>? = none,
  pulled_out: [Text] = [],
) -> Event {
  :change(Change { session, told, span, team, pulled_out })
}

pub fn cancel(session: Str, told: Minute, pulled_out: [Text] = []) -> Event {
  :cancel(Cancellation { session, told, pulled_out })
}

pub fn held(session: Str, span: Span, team: List<Text>? = none, pulled_out: [Text] = []) -> Event {
  :held(Held { session, span, team, pulled_out })
}

pub fn other_work(interpreter: Str, span: Span) -> Event {
  :other_work(OtherWork { interpreter, span })
}
