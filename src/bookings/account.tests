import ./samples { agm_account, at, day, hour, hours, uses_of_time, usual_terms, yesterday }
import ./terms { NoticeBand }

test "a short session is paid as the minimum call-out, with travel" {
  account = agm_account(10, 11)
  expect uses_of_time(account) == [(hours(10, 11), :worked), (hours(11, 12), :call_out)]
  expect account.statement().owed == 130
}

test "each line names the session that it's for" {
  var account = agm_account(8, 10)
  account.book("Class", hours(12, 13))
  account.book("Quiz", hours(16, 19))
  account.change("Quiz", none, :told(yesterday))
  account.add_other_work(hours(18, 20))
  expect account.statement().lines.map(line => line.entry) == [
    Entry { span: hours(8, 10), session: "AGM", use: :worked },
    Entry { span: hours(12, 13), session: "Class", use: :worked },
    Entry { span: hours(13, 14), session: "Class", use: :call_out },
    Entry { span: hours(16, 18), session: "Quiz", use: :released(40 * hour) },
    Entry { span: hours(18, 19), session: "Quiz", use: :filled },
  ]
}

test "a minute in two call-outs is paid once" {
  var account = agm_account(10, 11)
  account.book("Class", hours(11, 12))
  expect account.statement().owed == 3 * 60 + 2 * 10
}

test "the minimum call-out isn't also charged as canceled" {
  var account = agm_account(10, 13)
  account.change("AGM", hours(10, 11), :told(yesterday))
  expect uses_of_time(account)
    == [(hours(10, 11), :worked), (hours(11, 12), :call_out), (hours(12, 13), :released(35 * hour))]
}

test "a session that's shortened and later canceled has a notice for each stretch" {
  var account = agm_account(10, 16)
  account.change("AGM", hours(10, 13), :told(at(13) - 10 * day))
  account.change("AGM", none, :told(at(10) - day))
  expect uses_of_time(account)
    == [(hours(10, 13), :released(day)), (hours(13, 16), :released(10 * day))]
  expect account.statement().owed == 180 + 90
}

test "notice runs to a stretch's start, so news that's split in two can cost less" {
  var whole =
    Account.new(Terms { hourly_rate: 60, notice: [NoticeBand { under: day, percent: 100 }] })
  whole.book("AGM", hours(10, 16))
  var split = copy whole
  told = at(10) - 23 * hour
  whole.change("AGM", none, :told(told))
  split.change("AGM", hours(11, 16), :told(told))
  split.change("AGM", none, :told(told))
  expect whole.statement().owed == 360 and split.statement().owed == 60
}

test "released time that the club books again is paid as work alone" {
  var account = agm_account(10, 16)
  account.change("AGM", none, :told(at(10) - day))
  account.book("Class", hours(12, 14))
  expect uses_of_time(account)
    == [(hours(10, 12), :released(day)), (hours(12, 14), :worked), (hours(14, 16), :released(day))]
}

test "booking time again and canceling it neither doubles nor shrinks the fee" {
  told = at(11) - 7 * day
  var account = agm_account(10, 16)
  account.change("AGM", none, :told(told))
  account.book("Class", hours(12, 16))
  account.change("Class", none, :told(told))
  expect account.statement().owed == 360
}

test "other work takes the fee off the minutes that it fills, and no more" {
  var account = agm_account(10, 16)
  account.change("AGM", none, :told(at(10) - day))
  account.add_other_work(hours(14, 20))
  expect uses_of_time(account) == [(hours(10, 14), :released(day)), (hours(14, 16), :filled)]
  expect account.statement().owed == 240
}

test "other work that's listed twice is taken off once" {
  var account = agm_account(10, 16)
  account.change("AGM", none, :told(yesterday))
  account.add_other_work(hours(11, 13))
  account.add_other_work(hours(12, 14))
  expect account.statement().owed == 180
}

test "other work doesn't reduce a minimum call-out" {
  var account = agm_account(10, 13)
  account.change("AGM", hours(10, 11), :told(yesterday))
  account.add_other_work(hours(11, 13))
  expect account.statement().owed == 130
}
