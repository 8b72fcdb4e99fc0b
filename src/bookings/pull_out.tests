import ./samples { at, hour, hours }

// Returns what's left of a release from 10 to 16 that was told at 5.
fn left(pull_outs: [PullOut]) -> List<Span> {
  release = Release { session: "AGM", span: hours(10, 16), notice: 5 * hour, told: at(5) }
  parts = standing_parts(release, pull_outs)
  expect parts.all(part => Release { ..part, span: release.span } == release)
  parts.map(part => part.span)
}

fn pull_out(from: Int, to: Int, told: Minute) -> PullOut {
  PullOut { session: "Class", span: hours(from, to), told }
}

test "a release is lost to a pull-out that's told in the same minute or later" {
  expect left([pull_out(9, 17, at(5) + each(0, 1))]).is_empty()
  expect left([pull_out(9, 17, at(5) - 1)]) == [hours(10, 16)]
}

test "only the minutes of each pull-out are lost" {
  expect left([pull_out(14, 15, at(6)), pull_out(11, 12, at(6)), pull_out(16, 18, at(6))])
    == [hours(10, 11), hours(12, 14), hours(15, 16)]
}
