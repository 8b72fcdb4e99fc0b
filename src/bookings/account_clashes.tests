import ./samples { hours, usual_terms }

type Hour = Int where 0 <= it <= 40
type Length = Int where 1 <= it <= 6

// The clash that's named is the first session's, and other work comes before another session.
test "clashes are found and named as by comparing every pair" (
  booked: List<(Hour, Length)>,
  elsewhere: List<(Hour, Length)>,
) {
  work = booked.map(((from, length)) => hours(from, from + length))
  jobs = elsewhere.map(((from, length)) => hours(from, from + length))
  var account = Account.new(usual_terms()), clashes = List<Problem>()
  for job in jobs { account.add_other_work(job) }
  for index, span in work {
    account.book("{index}", span)
    if jobs.any(job => job.overlaps(span)) { clashes.push(:busy_elsewhere("Ben", "{index}")) }
    for other_index, other in work {
      if other_index != index and other.overlaps(span) {
        clashes.push(:double_booked("Ben", "{index}", "{other_index}"))
      }
    }
  }

  account.check_clashes("Ben") catch problem {
    expect clashes.first() == problem
    return
  }

  expect clashes.is_empty()
}
