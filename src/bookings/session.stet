// A meeting, and who interprets it.
import ./call_out { keeps_the_past }
import ./problem { Problem }
import ./span { Minute, Minutes, Span }

pub data Session {
  span: Span,
  team: List<Text>,       // The last is the first to be released.
  last_told: Minute = 0,  // when the team last heard of a change
  is_held: Bool = false,  // whether this is how it really went, which is final
}

// `solo_limit` is the longest session that one interpreter may do alone.
pub fn interpreters_needed(span: Span, solo_limit: Minutes) -> Int {
  if span.minutes() > solo_limit { 2 } else { 1 }
}

// Whether there's somebody, and somebody else as well if the session is long.
pub spec fn Session.is_staffed(self, solo_limit: Int) -> Bool {
  @team.size >= 1
    and (@span.end - @span.start <= solo_limit or (@team.size >= 2 and @team[0] != @team[1]))
}

// A session that's held is a fact, so it alone may have had one interpreter for too long.
pub spec fn Session.may_be_recorded(self, solo_limit: Int) -> Bool {
  @is_staffed(solo_limit) or (@is_held and @team.size == 1)
}

pub fn Session.team_problem(self, name: Str, solo_limit: Minutes) -> Problem? {
  claim (result is none) == (@may_be_recorded(solo_limit) and has_no_repeats(@team))

  for index, member in @team {
    if @team[..index].has(member) { return :twice_in_team(name, member) }
  }

  needed = if @is_held { 1 } else { interpreters_needed(@span, solo_limit) }
  if @team.size < needed { :too_few(name, needed) } else { none }
}

pub spec fn has_no_repeats(team: [Text]) -> Bool {
  every later in 0..team.size {
    every earlier in 0..later { team[earlier] != team[later] }
  }
}

// Returns the team for new times, if the coordinator names none. The last interpreter is released
// only if the session stops needing two, so a pair that was wanted for a short one stays.
pub fn Session.team_for(self, span: Span, told: Minute, solo_limit: Minutes) -> List<Text> {
  require not @team.is_empty()
  claim result
    == if told <= @span.start and span.minutes() <= solo_limit < @span.minutes() {
      @team[..@team.size - 1]
    } else {
      @team[..]
    }

  needs_fewer = interpreters_needed(span, solo_limit) < interpreters_needed(@span, solo_limit)
  has_begun = told > @span.start
  copy @team[..if needs_fewer and not has_begun { @team.size - 1 } else { @team.size }]
}

pub fn Session.team_without(self, pulled_out: [Text]) -> List<Text> {
  claim every member: Text {
    result.has(member) == (@team.has(member) and not pulled_out.has(member))
  }

  @team.filter(member => not pulled_out.has(member))
}

// Whether these interpreters can pull out as the session becomes `after`.
pub spec fn Session.can_lose(self, pulled_out: [Text], after: Session?) -> Bool {
  has_no_repeats(pulled_out) and every member in pulled_out {
    @team.has(member) and not (after is some(next) and next.team.has(member))
  }
}

pub fn Session.check_pull_outs(self, name: Str, pulled_out: [Text], after: Session?) fails Problem {
  claim succeeds == @can_lose(pulled_out, after)

  for index, member in pulled_out {
    if not @team.has(member) { fail :pull_out_not_in_team(name, member) }
    if pulled_out[..index].has(member) { fail :pull_out_twice(name, member) }
    if after is some(next) and next.team.has(member) { fail :pull_out_stays(name, member) }
  }
}

// Whether the session can become `after`, or be canceled if that's none. Once it has begun, it
// keeps its team.
pub spec fn Session.can_become(self, after: Session?, told: Minute) -> Bool {
  @can_move_to(after?.span, told)
    and if after is some(next) and told > @span.start { is_permutation(next.team, @team) }
}

// Its changes have to come in order. Once it has begun only its end can move, and once it's over
// nothing can.
pub spec fn Session.can_move_to(self, span: Span?, told: Minute) -> Bool {
  if told < @last_told { return false }
  next = span else return told <= @span.start
  if told <= @span.start { return told <= next.start }
  next.start == @span.start and told <= @span.end and told <= next.end
}

pub fn Session.check_timing(self, name: Str, span: Span?, told: Minute) fails Problem {
  claim succeeds == @can_move_to(span, told)
  claim if succeeds { keeps_the_past(@span, span, told) }

  if told < @last_told { fail :out_of_order(name) }
  if not keeps_the_past(@span, span, told) { fail :in_the_past(name) }
}

pub fn Session.changes_team_after_start(self, after: Session, told: Minute) -> Bool {
  claim result == (told > @span.start and not is_permutation(after.team, @team))

  told > @span.start and after.team.sorted() != @team.sorted()
}
