// The reasons for which the library refuses something. Each holds the names that it's about.
pub type Problem =
  | same_interpreter(Text)
  | conflicting_bands(Text)
  | unknown_interpreter(Text)
  | same_session(Text)
  | unknown_session(Text)
  | too_few(session: Text, needed: Int)
  | twice_in_team(session: Text, interpreter: Text)
  | too_long(session: Text, interpreter: Text)
  | out_of_order(Text)
  | in_the_past(Text)
  | left_partway(Text)
  | pull_out_not_in_team(session: Text, interpreter: Text)
  | pull_out_twice(session: Text, interpreter: Text)
  | pull_out_stays(session: Text, interpreter: Text)
  | already_held(Text)
  | no_overlap(Text)
  | held_in_alternative
  | double_booked(interpreter: Text, session: Text, other_session: Text)
  | busy_elsewhere(interpreter: Text, session: Text)
  | too_much

pub Problem is Shown {
  fn text(self) -> Text {
    match self {
      :same_interpreter(name) => "there are two interpreters called {name}"
      :conflicting_bands(name) => "{name}'s notice bands conflict: less notice can't cost less"
      :unknown_interpreter(name) => "there's no interpreter called {name}"
      :same_session(name) => "there are two sessions called {name}"
      :unknown_session(name) => "no session called {name} is booked"
      :too_few(session, needed) =>
        "{session} needs {needed.with_noun("interpreter", "interpreters")}"
      :twice_in_team(session, name) => "{name} is in the team for {session} twice"
      :too_long(session, name) => "{session} is too long to round up to {name}'s billing blocks"
      :out_of_order(session) => "the changes to {session} aren't in the order that they were told"
      :in_the_past(session) => "the change to {session} would alter time that has already passed"
      :left_partway(session) => "{Problem.in_the_past(session)}. If someone left partway, end the "
        + "session then, book the rest for the same team, and have them pull out of that"
      :pull_out_not_in_team(session, name) =>
        "{name} isn't in the team for {session}, so can't pull out"
      :pull_out_twice(session, name) => "{name} is listed twice as pulling out of {session}"
      :pull_out_stays(session, name) => "{name} can't both pull out of {session} and be in its team"
      :already_held(session) => "{session} is already recorded as held, which is final"
      :no_overlap(session) => "the real times of {session} don't overlap the booked ones"
      :held_in_alternative => "only what has happened can be recorded as held"
      :double_booked(name, session, other) => "{name} can't do both {session} and {other}"
      :busy_elsewhere(name, session) => "{name} has other work during {session}"
      :too_much => "the total is too large to work out"
    }
  }
}
