// Writes the coordinator's files for the examples in this folder, and leaves out each field that's
// none. These types are apart from input.stet's, so that renaming a field there fails a test.
import json { Json }
import /src/bookings/terms { Pounds }

data ClubFile is Json {
  solo_limit_minutes: Int = 120,
  interpreters: List<Interpreter>,
  events: List<Event>,
  alternatives: List<Alternative> = [],
}

pub data Interpreter {
  name: Text,
  hourly_rate: Pounds,
  notice: List<Band>,
  minimum_call_out_minutes: Int? = none,
  billing_block_minutes: Int? = none,
  travel: Pounds? = none,
  travel_notice_hours: Int? = none,
}

pub data Band { under_hours: Int, percent: Int }

pub data Event {
  kind: Text,
  session: Text? = none,
  interpreter: Text? = none,
  told: Text? = none,
  from: Text? = none,
  to: Text? = none,
  team: List<Text>? = none,
  pulled_out: List<Text>? = none,
}

pub Event is Json { kind as "type" }

pub data Alternative { name: Text, events: List<Event> }

// Ailsa and Ben have the demo's terms.
pub const ailsa = Interpreter {
  name: "Ailsa",
  hourly_rate: 48,
  notice: [Band { under_hours: 168, percent: 100 }, Band { under_hours: 336, percent: 50 }],
  minimum_call_out_minutes: 180,
  travel: 12.5,
  travel_notice_hours: 3,
}

pub const ben = Interpreter {
  name: "Ben",
  hourly_rate: 42,
  notice: [Band { under_hours: 48, percent: 100 }, Band { under_hours: 336, percent: 50 }],
  minimum_call_out_minutes: 120,
  travel: 6.8,
}

pub const cara = Interpreter {
  name: "Cara",
  hourly_rate: 45,
  notice: [Band { under_hours: 72, percent: 100 }],
  minimum_call_out_minutes: 120,
  travel: 9,
  travel_notice_hours: 2,
}

pub fn in_blocks(interpreter: Interpreter, minutes: Int) -> Interpreter {
  Interpreter { ..interpreter, billing_block_minutes: minutes }
}

pub fn club_file(
  interpreters: [Interpreter],
  events: [Event],
  alternatives: [Alternative] = [],
  solo_limit: Int = 120,
) -> Text {
  json.encode(ClubFile { solo_limit_minutes: solo_limit, interpreters, events, alternatives })
}

pub fn alternative(name: Str, events: [Event]) -> Alternative { Alternative { name, events } }

// A time such as "10:00" is on Saturday 13 March 2027. One that has a date is written as it is.
fn dated(time: Str) -> Text {
  if time.has(' ') { time } else { "2027-03-13 {time}" }
}

pub fn book(session: Str, from: Str, to: Str, team: List<Text>) -> Event {
  Event { kind: "book", session, from: dated(from), to: dated(to), team }
}

pub fn change(
  session: Str,
  from: Str,
  to: Str,
  told: Str,
  team: List<Text>? = none,
  pulled_out: List<Text>? = none,
) -> Event {
  Event {
    kind: "change",
    session,
    told: dated(told),
    from: dated(from),
    to: dated(to),
    team,
    pulled_out,
  }
}

pub fn cancel(session: Str, told: Str, pulled_out: List<Text>? = none) -> Event {
  Event { kind: "cancel", session, told: dated(told), pulled_out }
}

pub fn held(
  session: Str,
  from: Str,
  to: Str,
  team: List<Text>? = none,
  pulled_out: List<Text>? = none,
) -> Event {
  Event { kind: "held", session, from: dated(from), to: dated(to), team, pulled_out }
}

pub fn other_work(interpreter: Str, from: Str, to: Str) -> Event {
  Event { kind: "other_work", interpreter, from: dated(from), to: dated(to) }
}
