// Gives the library ten years of daily meetings one event at a time, as a program that calls it
// directly might. Each is booked for the same pair, and then shortened.
import error
import /src/bookings/diary { Booking, Change, Diary, Event, Interpreter }
import /src/bookings/span { Span }
import /src/bookings/terms { NoticeBand, Terms }

// A history should take a few seconds at most. The rest is to allow for a slow machine.
const time_limit = 30s
const pair: List<Text> = ["Ailsa", "Ben"]

fn hours(day: Int, from: Int, to: Int) -> Span {
  Span { start: (day * 24 + from) * 60, end: (day * 24 + to) * 60 }
}

fn shortened(day: Int) -> List<Event> {
  session = "Day {day}"
  [
    :book(Booking { session, span: hours(day, 10, 14), team: pair }),
    :change(Change { session, told: hours(day, 8, 9).start, span: hours(day, 10, 13) }),
  ]
}

fn check(history: Str, events: [Event]) {
  terms = Terms { hourly_rate: 60, notice: [NoticeBand { under: 600, percent: 50 }], travel: 10 }
  var diary = Diary.new(120, pair.map(name => Interpreter { name, terms }))
  together = diary.after(events).bill()
  deadline = Clock.monotonic() + time_limit
  for index, event in events {
    diary = diary.after([event])
    if Clock.monotonic() > deadline {
      fail error.other("{history}: only {index + 1} of {events.size} events in {time_limit}")
    }
  }

  if diary.bill() != together { fail error.other("{history}: the bills differ") }
}

fn main() {
  days = List.filled_by(3650, day => day)
  check("shortened", days.flat_map(day => shortened(day)))
}
