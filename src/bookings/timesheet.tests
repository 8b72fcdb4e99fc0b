import ./samples { hours }

fn entry(from: Int, to: Int, use: Use) -> Entry {
  Entry { span: hours(from, to), session: "AGM", use }
}

expect resolve([]).is_empty()

test "an earlier candidate cuts a later one in two" {
  expect resolve([entry(11, 12, :worked), entry(10, 14, :released(0))])
    == [entry(10, 11, :released(0)), entry(11, 12, :worked), entry(12, 14, :released(0))]
}

test "a hidden candidate leaves no mark" {
  expect resolve([entry(10, 14, :worked), entry(11, 12, :released(0))]) == [entry(10, 14, :worked)]
}

test "entries come back in order of time, and gaps stay empty" {
  expect resolve([entry(15, 16, :worked), entry(9, 10, :call_out)])
    == [entry(9, 10, :call_out), entry(15, 16, :worked)]
}

type Hour = Int where 0 <= it <= 8

test "each hour goes to the first candidate that covers it" (drawn: List<(Hour, Hour, Use)>) {
  candidates = drawn.map(((from, length, use)) => entry(from, from + length + 1, use))
  entries = resolve(candidates)
  for from in 0..18 {
    hour = hours(from, from + 1)
    winner = candidates.filter(it => it.span.contains(hour)).first_items(1).map(it => it.use)
    expect entries.filter(it => it.span.overlaps(hour)).map(it => it.use) == winner
  }
}
