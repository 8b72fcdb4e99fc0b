import ./samples { at, hour, hours }

const solo_limit = 2 * hour

fn pair(from: Int, to: Int) -> Session { Session { span: hours(from, to), team: ["Ailsa", "Ben"] } }

test "a session needs two people once it's a minute over the limit" {
  alone = Session { span: hours(10, 12), team: ["Ailsa"] }
  expect alone.team_problem("AGM", solo_limit) is none

  longer = Session { ..alone, span: Span { start: at(10), end: at(12) + 1 } }
  expect longer.team_problem("AGM", solo_limit) == :too_few("AGM", 2)
  expect Session { ..alone, team: [] }.team_problem("AGM", solo_limit) == :too_few("AGM", 1)
}

test "one person can't be both of a pair" {
  session = Session { span: hours(10, 14), team: ["Ailsa", "Ailsa"] }
  expect session.team_problem("AGM", solo_limit) == :twice_in_team("AGM", "Ailsa")
}

test "the second interpreter is released when the session stops needing two" {
  expect pair(10, 14).team_for(hours(10, 12), at(10), solo_limit) == ["Ailsa"]
  expect pair(10, 14).team_for(hours(10, 13), at(0), solo_limit) == ["Ailsa", "Ben"]
}

test "a pair stays if the session was already short, or has begun" {
  expect pair(10, 12).team_for(hours(10, 11), at(0), solo_limit) == ["Ailsa", "Ben"]
  expect pair(10, 14).team_for(hours(10, 12), at(11), solo_limit) == ["Ailsa", "Ben"]
}

test "a session that has begun can end early, but keeps its team" {
  pair(10, 14).check_timing("AGM", hours(10, 12), at(11))
  expect pair(10, 14).check_timing("AGM", none, at(11)) fails :in_the_past("AGM")

  alone = Session { span: hours(10, 12), team: ["Ailsa"] }
  expect pair(10, 14).changes_team_after_start(alone, at(11))
  expect not pair(10, 14).changes_team_after_start(pair(10, 12), at(11))
}

test "a change can't be told before the last one was" {
  session = Session { ..pair(10, 14), last_told: at(5) }
  session.check_timing("AGM", none, at(5))
  expect session.check_timing("AGM", none, at(4)) fails :out_of_order("AGM")
}
