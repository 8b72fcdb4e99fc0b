import ./samples {
  agm_account, at, day, hour, hours, trips_wasted, uses_of_time, usual_terms, yesterday,
}
import ./terms { NoticeBand }

test "a short session is paid as the minimum call-out, with travel" {
  account = agm_account(10, 11)
  expect uses_of_time(account) == [(hours(10, 11), :worked), (hours(11, 12), :call_out)]
  expect account.statement().owed == 130
}

test "each line names the session that it's for" {
  var account = agm_account(8, 10)
  account.book("Class", hours(12, 13))
  account.book("Quiz", hours(16, 19))
  account.change("Quiz", none, yesterday)
  account.add_other_work(hours(18, 20))
  expect account.statement().lines.map(line => line.entry) == [
    Entry { span: hours(8, 10), session: "AGM", use: :worked },
    Entry { span: hours(12, 13), session: "Class", use: :worked },
    Entry { span: hours(13, 14), session: "Class", use: :call_out },
    Entry { span: hours(16, 18), session: "Quiz", use: :released(40 * hour) },
    Entry { span: hours(18, 19), session: "Quiz", use: :filled },
  ]
}

test "a minute in two call-outs is paid once" {
  var account = agm_account(10, 11)
  account.book("Class", hours(11, 12))
  expect account.statement().owed == 3 * 60 + 2 * 10
}

test "the minimum call-out isn't also charged as canceled" {
  var account = agm_account(10, 13)
  account.change("AGM", hours(10, 11), yesterday)
  expect uses_of_time(account)
    == [(hours(10, 11), :worked), (hours(11, 12), :call_out), (hours(12, 13), :released(35 * hour))]
}

test "a session that's shortened and later canceled has a notice for each stretch" {
  var account = agm_account(10, 16)
  account.change("AGM", hours(10, 13), at(13) - 10 * day)
  account.change("AGM", none, at(10) - day)
  expect uses_of_time(account)
    == [(hours(10, 13), :released(day)), (hours(13, 16), :released(10 * day))]
  expect account.statement().owed == 180 + 90
}

test "notice runs to a stretch's start, so news that's split in two can cost less" {
  var whole =
    Account.new(Terms { hourly_rate: 60, notice: [NoticeBand { under: day, percent: 100 }] })
  whole.book("AGM", hours(10, 16))
  var split = copy whole
  told = at(10) - 23 * hour
  whole.change("AGM", none, told)
  split.change("AGM", hours(11, 16), told)
  split.change("AGM", none, told)
  expect whole.statement().owed == 360 and split.statement().owed == 60
}

test "released time that the club books again is paid as work alone" {
  var account = agm_account(10, 16)
  account.change("AGM", none, at(10) - day)
  account.book("Class", hours(12, 14))
  expect uses_of_time(account)
    == [(hours(10, 12), :released(day)), (hours(12, 14), :worked), (hours(14, 16), :released(day))]
}

test "booking time again and canceling it neither doubles nor shrinks the fee" {
  told = at(11) - 7 * day
  var account = agm_account(10, 16)
  account.change("AGM", none, told)
  account.book("Class", hours(12, 16))
  account.change("Class", none, told)
  expect account.statement().owed == 360
}

test "other work takes the fee off the minutes that it fills, and no more" {
  var account = agm_account(10, 16)
  account.change("AGM", none, at(10) - day)
  account.add_other_work(hours(14, 20))
  expect uses_of_time(account) == [(hours(10, 14), :released(day)), (hours(14, 16), :filled)]
  expect account.statement().owed == 240
}

test "other work that's listed twice is taken off once" {
  var account = agm_account(10, 16)
  account.change("AGM", none, yesterday)
  account.add_other_work(hours(11, 13))
  account.add_other_work(hours(12, 14))
  expect account.statement().owed == 180
}

test "other work doesn't reduce a minimum call-out" {
  var account = agm_account(10, 13)
  account.change("AGM", hours(10, 11), yesterday)
  account.add_other_work(hours(11, 13))
  expect account.statement().owed == 130
}

// The rest are about billing blocks. A time such as 1305 is 13:05.
fn clock(from: Int, to: Int) -> Span {
  Span { start: at(from / 100) + from % 100, end: at(to / 100) + to % 100 }
}

fn booked_in_blocks(billing_block: Int, work: Span) -> Account {
  var account = Account.new(Terms { ..usual_terms(), billing_block })
  account.book("AGM", work)
  account
}

test "blocks are counted from the start of the work, and other work doesn't reduce them" {
  var account = booked_in_blocks(30, clock(1005, 1315))
  account.add_other_work(clock(1315, 1400))
  account.check_clashes("Ben")
  expect uses_of_time(account) == [(clock(1005, 1315), :worked), (clock(1315, 1335), :rounded_up)]
  expect account.statement().owed == 220
}

test "the extra minutes are all the minimum's, unless the blocks are longer than it" {
  work = clock(1000, 1140)
  expect uses_of_time(booked_in_blocks(each(1, 25, 30, 120), work))
    == [(work, :worked), (clock(1140, 1200), :call_out)]
  expect uses_of_time(booked_in_blocks(121, work))
    == [(work, :worked), (clock(1140, 1201), :rounded_up)]
}

test "extra minutes that are in another call-out are paid once" {
  var account = booked_in_blocks(120, clock(1000, 1210))
  account.book("Class", clock(1220, 1240))
  expect uses_of_time(account) == [
    (clock(1000, 1210), :worked),
    (clock(1210, 1220), :rounded_up),
    (clock(1220, 1240), :worked),
    (clock(1240, 1400), :rounded_up),
    (clock(1400, 1420), :call_out),
  ]
}

test "an earlier end releases just the work, and its fee isn't rounded" {
  var account = booked_in_blocks(60, clock(1000, 1410))
  account.change("AGM", clock(1000, 1220), at(12))
  expect uses_of_time(account) == [
    (clock(1000, 1220), :worked),
    (clock(1220, 1300), :rounded_up),
    (clock(1300, 1410), :released(20)),
  ]
}

test "after a move, the blocks run on from the new start" {
  var account = booked_in_blocks(60, clock(1000, 1300))
  account.change("AGM", clock(1030, 1301), at(9))
  expect uses_of_time(account) == [
    (clock(1000, 1030), :released(hour)),
    (clock(1030, 1301), :worked),
    (clock(1301, 1330), :rounded_up),
  ]
}

test "a move into the extra minutes keeps the call-out, and one past them calls all of it off" {
  var kept = booked_in_blocks(60, clock(1000, 1210)), called_off = copy kept
  kept.change("AGM", clock(1259, 1559), at(9))
  called_off.change("AGM", clock(1300, 1600), at(9))
  expect uses_of_time(kept)[0] == (clock(1000, 1210), :released(hour))
    and trips_wasted(kept) == [false]
  expect uses_of_time(called_off)[0] == (clock(1000, 1300), :released(hour))
  expect trips_wasted(called_off) == [true, false]
}

test "pulling out pays nothing for the extra minutes, but an earlier fee for them stands" {
  var account = booked_in_blocks(60, clock(1000, 1230))
  account.change("AGM", clock(1000, 1210), at(8))
  account.pull_out("AGM", at(9))
  expect uses_of_time(account)
    == [(clock(1000, 1210), :pulled_out), (clock(1210, 1230), :released(4 * hour + 10))]
}

test "a later start can't push the last block past the old call-out, and so cost more" {
  var account = booked_in_blocks(60, clock(1000, 1300))
  before = account.statement().owed
  account.change("AGM", clock(1010, 1300), at(9), is_held: each(false, true))
  expect account.statement().owed <= before
  expect uses_of_time(account) == [(clock(1000, 1010), :rounded_up), (clock(1010, 1300), :worked)]
}

test "only the extra minutes that don't fit after the work go before it" {
  var account = booked_in_blocks(60, clock(1000, 1250))
  account.change("AGM", clock(1020, 1240), at(9))
  expect uses_of_time(account) == [
    (clock(1000, 1020), :rounded_up),
    (clock(1020, 1240), :worked),
    (clock(1240, 1300), :rounded_up),
  ]

  account = booked_in_blocks(60, clock(1000, 1410))
  account.change("AGM", clock(1020, 1410), at(9))
  expect uses_of_time(account) == [
    (clock(1000, 1020), :released(hour)),
    (clock(1020, 1410), :worked),
    (clock(1410, 1420), :rounded_up),
  ]
}

// The class's minimum is still paid for the time that's given up, so nothing would be saved there.
test "a later start could cost more even with no fee, so notice makes no difference" {
  var account = booked_in_blocks(60, clock(1000, 1300))
  account.book("Class", clock(900, 1000))
  before = account.statement().owed
  account.change("AGM", clock(1010, 1300), at(10) - 30 * day)
  expect account.statement().owed == before
}

type Hour = Int where 0 <= it <= 40
type Length = Int where 1 <= it <= 6

// The clash that's named is the first session's, and other work comes before another session.
test "clashes are found and named as by comparing every pair" (
  booked: List<(Hour, Length)>,
  elsewhere: List<(Hour, Length)>,
) {
  work = booked.map(((from, length)) => hours(from, from + length))
  jobs = elsewhere.map(((from, length)) => hours(from, from + length))
  var account = Account.new(usual_terms()), clashes = List<Problem>()
  for job in jobs { account.add_other_work(job) }
  for index, span in work {
    account.book("{index}", span)
    if jobs.any(job => job.overlaps(span)) { clashes.push(:busy_elsewhere("Ben", "{index}")) }
    for other_index, other in work {
      if other_index != index and other.overlaps(span) {
        clashes.push(:double_booked("Ben", "{index}", "{other_index}"))
      }
    }
  }

  account.check_clashes("Ben") catch problem {
    expect clashes.first() == problem
    return
  }

  expect clashes.is_empty()
}
