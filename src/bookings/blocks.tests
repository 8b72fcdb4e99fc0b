// Tests the statement of an interpreter who bills in blocks.
import ./account { Account }
import ./news { News }
import ./samples { at, day, hour, trips_wasted, uses_of_time, usual_terms }
import ./span { Span }
import ./terms { Terms }

// A time such as 1305 is 13:05.
fn clock(from: Int, to: Int) -> Span {
  Span { start: at(from / 100) + from % 100, end: at(to / 100) + to % 100 }
}

fn booked_in_blocks(billing_block: Int, work: Span) -> Account {
  var account = Account.new(Terms { ..usual_terms(), billing_block })
  account.book("AGM", work)
  account
}

test "blocks are counted from the start of the work, and other work doesn't reduce them" {
  var account = booked_in_blocks(30, clock(1005, 1315))
  account.add_other_work(clock(1315, 1400))
  account.check_clashes("Ben")
  expect uses_of_time(account) == [(clock(1005, 1315), :worked), (clock(1315, 1335), :rounded_up)]
  expect account.statement().owed == 220
}

test "the extra minutes are all the minimum's, unless the blocks are longer than it" {
  work = clock(1000, 1140)
  expect uses_of_time(booked_in_blocks(each(1, 25, 30, 120), work))
    == [(work, :worked), (clock(1140, 1200), :call_out)]
  expect uses_of_time(booked_in_blocks(121, work))
    == [(work, :worked), (clock(1140, 1201), :rounded_up)]
}

test "extra minutes that are in another call-out are paid once" {
  var account = booked_in_blocks(120, clock(1000, 1210))
  account.book("Class", clock(1220, 1240))
  expect uses_of_time(account) == [
    (clock(1000, 1210), :worked),
    (clock(1210, 1220), :rounded_up),
    (clock(1220, 1240), :worked),
    (clock(1240, 1400), :rounded_up),
    (clock(1400, 1420), :call_out),
  ]
}

test "an earlier end releases just the work, and its fee isn't rounded" {
  var account = booked_in_blocks(60, clock(1000, 1410))
  account.change("AGM", clock(1000, 1220), :told(at(12)))
  expect uses_of_time(account) == [
    (clock(1000, 1220), :worked),
    (clock(1220, 1300), :rounded_up),
    (clock(1300, 1410), :released(20)),
  ]
}

test "after a move, the blocks run on from the new start" {
  var account = booked_in_blocks(60, clock(1000, 1300))
  account.change("AGM", clock(1030, 1301), :told(at(9)))
  expect uses_of_time(account) == [
    (clock(1000, 1030), :released(hour)),
    (clock(1030, 1301), :worked),
    (clock(1301, 1330), :rounded_up),
  ]
}

test "a move into the extra minutes keeps the call-out, and one past them calls all of it off" {
  var kept = booked_in_blocks(60, clock(1000, 1210)), called_off = copy kept
  kept.change("AGM", clock(1259, 1559), :told(at(9)))
  called_off.change("AGM", clock(1300, 1600), :told(at(9)))
  expect uses_of_time(kept)[0] == (clock(1000, 1210), :released(hour))
    and trips_wasted(kept) == [false]
  expect uses_of_time(called_off)[0] == (clock(1000, 1300), :released(hour))
  expect trips_wasted(called_off) == [true, false]
}

test "pulling out pays nothing for the extra minutes, but an earlier fee for them stands" {
  var account = booked_in_blocks(60, clock(1000, 1230))
  account.change("AGM", clock(1000, 1210), :told(at(8)))
  account.pull_out("AGM", at(9))
  expect uses_of_time(account)
    == [(clock(1000, 1210), :pulled_out), (clock(1210, 1230), :released(4 * hour + 10))]
}

test "a later start can't push the last block past the old call-out, and so cost more" {
  var account = booked_in_blocks(60, clock(1000, 1300))
  before = account.statement().owed
  account.change("AGM", clock(1010, 1300), each(News.told(at(9)), :held(at(13))))
  expect account.statement().owed <= before
  expect uses_of_time(account) == [(clock(1000, 1010), :rounded_up), (clock(1010, 1300), :worked)]
}

test "only the extra minutes that don't fit after the work go before it" {
  var account = booked_in_blocks(60, clock(1000, 1250))
  account.change("AGM", clock(1020, 1240), :told(at(9)))
  expect uses_of_time(account) == [
    (clock(1000, 1020), :rounded_up),
    (clock(1020, 1240), :worked),
    (clock(1240, 1300), :rounded_up),
  ]

  account = booked_in_blocks(60, clock(1000, 1410))
  account.change("AGM", clock(1020, 1410), :told(at(9)))
  expect uses_of_time(account) == [
    (clock(1000, 1020), :released(hour)),
    (clock(1020, 1410), :worked),
    (clock(1410, 1420), :rounded_up),
  ]
}

// The class's minimum is still paid for the time that's given up, so nothing would be saved there.
test "a later start could cost more even with no fee, so notice makes no difference" {
  var account = booked_in_blocks(60, clock(1000, 1300))
  account.book("Class", clock(900, 1000))
  before = account.statement().owed
  account.change("AGM", clock(1010, 1300), :told(at(10) - 30 * day))
  expect account.statement().owed == before
}
