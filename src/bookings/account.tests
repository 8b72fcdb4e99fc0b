import ./samples { at, day, hour, hours, usual_terms }

const yesterday = at(-24)

fn booked(from: Int, to: Int) -> Account {
  var account = Account.new(usual_terms())
  account.book("AGM", hours(from, to))
  account
}

fn Account.uses_of_time(self) -> List<(Span, Use)> {
  @statement().lines.map(line => (line.entry.span, line.entry.use))
}

test "a short session is paid as the minimum call-out, with travel" {
  account = booked(10, 11)
  expect account.uses_of_time() == [(hours(10, 11), :worked), (hours(11, 12), :call_out)]
  expect account.statement().owed == 130
}

test "a minute in two call-outs is paid once" {
  var account = booked(10, 11)
  account.book("Class", hours(11, 12))
  expect account.statement().owed == 3 * 60 + 2 * 10
}

test "the minimum call-out isn't also charged as canceled" {
  var account = booked(10, 13)
  account.change("AGM", hours(10, 11), yesterday)
  expect account.uses_of_time()
    == [(hours(10, 11), :worked), (hours(11, 12), :call_out), (hours(12, 13), :released(35 * hour))]
}

test "a session that's shortened and later canceled has a notice for each stretch" {
  var account = booked(10, 16)
  account.change("AGM", hours(10, 13), at(13) - 10 * day)
  account.change("AGM", none, at(10) - day)
  expect account.uses_of_time()
    == [(hours(10, 13), :released(day)), (hours(13, 16), :released(10 * day))]
  expect account.statement().owed == 180 + 90
}

test "released time that the club books again is paid as work alone" {
  var account = booked(10, 16)
  account.change("AGM", none, at(10) - day)
  account.book("Class", hours(12, 14))
  expect account.uses_of_time()
    == [(hours(10, 12), :released(day)), (hours(12, 14), :worked), (hours(14, 16), :released(day))]
}

test "booking time again and canceling it neither doubles nor shrinks the fee" {
  told = at(11) - 7 * day
  var account = booked(10, 16)
  account.change("AGM", none, told)
  account.book("Class", hours(12, 16))
  account.change("Class", none, told)
  expect account.statement().owed == 360
}

test "other work takes the fee off the minutes that it fills, and no more" {
  var account = booked(10, 16)
  account.change("AGM", none, at(10) - day)
  account.add_other_work(hours(14, 20))
  expect account.uses_of_time() == [(hours(10, 14), :released(day)), (hours(14, 16), :filled)]
  expect account.statement().owed == 240
}

test "other work that's listed twice is taken off once" {
  var account = booked(10, 16)
  account.change("AGM", none, yesterday)
  account.add_other_work(hours(11, 13))
  account.add_other_work(hours(12, 14))
  expect account.statement().owed == 180
}

test "other work doesn't reduce a minimum call-out" {
  var account = booked(10, 13)
  account.change("AGM", hours(10, 11), yesterday)
  account.add_other_work(hours(11, 13))
  expect account.statement().owed == 130
}

// Says of each trip that's paid for whether it was wasted.
fn Account.waste(self) -> List<Bool> { @statement().trips.map(trip => trip.is_wasted) }

test "travel is still owed if the interpreter is called off too late" {
  var early = booked(10, 12), late = booked(10, 12)
  early.change("AGM", none, at(7))
  late.change("AGM", none, at(7) + 1)
  expect early.waste().is_empty() and early.statement().owed == 120
  expect late.waste() == [true] and late.statement().owed == 130
}

test "a late move wastes the trip only if it's to a separate time" {
  var account = booked(10, 12)
  account.change("AGM", hours(11, 13), at(9))
  expect account.waste() == [false]
  account.change("AGM", hours(34, 36), at(9))
  expect account.waste() == [true, false]
}

test "a trip isn't wasted if the club uses it after all" {
  var account = booked(10, 12)
  account.change("AGM", none, at(9))
  account.book("Class", hours(11, 13))
  expect account.waste() == [false]
}

test "moving back and forth wastes one trip" {
  var account = booked(10, 12)
  for from in [34, 10, 34] { account.change("AGM", hours(from, from + 2), at(9)) }
  expect account.waste() == [true, false]
}
