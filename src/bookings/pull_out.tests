import ./samples { agm_account, at, hour, hours, uses_of_time, yesterday }
import ./statement { Trip }

// Returns what's left of a release from 10 to 16 that was told at 5.
fn left(pull_outs: [PullOut]) -> List<Span> {
  release = Release { session: "AGM", span: hours(10, 16), notice: 5 * hour, told: at(5) }
  parts = standing_parts(release, pull_outs)
  expect parts.all(part => Release { ..part, span: release.span } == release)
  parts.map(part => part.span)
}

fn pull_out(from: Int, to: Int, told: Minute) -> PullOut {
  PullOut { session: "Class", span: hours(from, to), told }
}

test "a release is lost to a pull-out that's told in the same minute or later" {
  expect left([pull_out(9, 17, at(5) + each(0, 1))]).is_empty()
  expect left([pull_out(9, 17, at(5) - 1)]) == [hours(10, 16)]
}

test "only the minutes of each pull-out are lost" {
  expect left([pull_out(14, 15, at(6)), pull_out(11, 12, at(6)), pull_out(16, 18, at(6))])
    == [hours(10, 11), hours(12, 14), hours(15, 16)]
}

test "pulling out pays no fee, minimum, fare or wasted fare" {
  var account = agm_account(10, 11)
  account.pull_out("AGM", at(9))
  expect uses_of_time(account) == [(hours(10, 11), :pulled_out)]
  expect account.statement().trips.is_empty() and account.statement().owed == 0
}

test "pulling out loses an earlier fee for the same work, but no other fee or wasted trip" {
  var account = agm_account(10, 14)
  account.change("AGM", none, :told(at(8)))
  account.book("Class", hours(11, 12))
  account.pull_out("Class", at(9))
  expect uses_of_time(account) == [
    (hours(10, 11), :released(2 * hour)),
    (hours(11, 12), :pulled_out),
    (hours(12, 14), :released(2 * hour)),
  ]

  expect account.statement().trips == [Trip { session: "AGM", due: at(10), is_wasted: true }]
  expect account.statement().owed == 190
}

test "a fee from the same session stands, though the lost minimum had covered it" {
  var account = agm_account(10, 13)
  account.change("AGM", hours(10, 11), :told(yesterday))
  account.pull_out("AGM", at(9))
  expect uses_of_time(account)
    == [(hours(10, 11), :pulled_out), (hours(11, 13), :released(35 * hour))]
}

test "a release that's told after a pull-out counts, even if a lost one had less notice" {
  var account = agm_account(10, 16)
  account.change("AGM", none, :told(at(0)))
  account.book("Class", hours(14, 16))
  account.pull_out("Class", at(1))
  account.book("Quiz", hours(14, 16))
  account.change("Quiz", none, :told(at(2)))
  expect uses_of_time(account)
    == [(hours(10, 14), :released(10 * hour)), (hours(14, 16), :released(12 * hour))]
}

test "time that's pulled out of is paid if it's booked again" {
  var account = agm_account(10, 14)
  account.pull_out("AGM", yesterday)
  account.book("Class", hours(11, 12))
  expect uses_of_time(account) == [
    (hours(10, 11), :pulled_out),
    (hours(11, 12), :worked),
    (hours(12, 13), :call_out),
    (hours(13, 14), :pulled_out),
  ]
}

test "a lost release isn't listed as filled" {
  var account = agm_account(10, 14)
  account.change("AGM", none, :told(yesterday))
  account.book("Class", hours(10, 12))
  account.pull_out("Class", at(0))
  account.add_other_work(hours(10, 14))
  expect uses_of_time(account) == [(hours(10, 12), :pulled_out), (hours(12, 14), :filled)]
}
