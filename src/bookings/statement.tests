import ./samples { at, day, hours, usual_terms }
import ./span { Span, last_minute }

fn worked(start: Int, end: Int) -> Entry {
  Entry { span: Span { start, end }, session: "AGM", use: :worked }
}

test "each use of time has its own price, and each trip is added" {
  uses: List<Use> = [:worked, :call_out, :filled, :released(10 * day), :released(14 * day)]
  var entries = List<Entry>()
  for from, use in uses {
    entries.push(Entry { span: hours(from, from + 1), session: "AGM", use })
  }

  trips = [false, true].map(is_wasted => Trip { session: "AGM", due: at(0), is_wasted })
  statement = price(usual_terms(), entries, trips)
  expect statement.lines.map(line => line.amount) == [60, 60, 0, 30, 0]
  expect statement.owed == 170
}

test "an hour costs the same when it's cut into minutes" {
  terms = Terms { hourly_rate: 40, notice: [] }
  statement = price(terms, List.filled_by(60, minute => worked(minute, minute + 1)), [])
  expect statement.lines.first_items(3).map(line => line.amount) == [0.67, 0.66, 0.67]
  expect statement.owed == 40
}

test "half a penny goes to the interpreter" {
  terms = Terms { hourly_rate: 0.01, notice: [] }
  expect price(terms, [worked(0, 29)], []).owed == 0
  expect price(terms, [worked(0, 30)], []).owed == 0.01
}

test "the highest rate for the whole calendar doesn't overflow" {
  terms = Terms { hourly_rate: 100_000, notice: [] }
  expect price(terms, [worked(0, last_minute)], []).owed == 7_038_950_400_000
}
