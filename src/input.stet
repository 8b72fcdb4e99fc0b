// Reads the coordinator's JSON file into the library's types. README.md describes the format.
import json { Json }
import ./bookings/alternatives { Alternative }
import ./bookings/diary {
  Booking, Cancellation, Change, Diary, Event, Held, Interpreter, OtherWork,
}
import ./bookings/span { Minutes, Span, last_minute }
import ./bookings/terms { BlockMinutes, NoticeBand, Percent, Price, Terms }
import ./glasgow { Clocks }

type Name = Text where not it.is_blank(), "can't be blank"
type Hours = Int where 0 <= it <= last_minute / 60

data File is Json {
  solo_limit_minutes: Minutes,
  interpreters: List<WrittenTerms>,
  events: List<WrittenEvent>,
  alternatives: List<WrittenAlternative> = [],
}

data WrittenTerms {
  name: Name,
  hourly_rate: Price,
  notice: List<WrittenBand>,  // It has no default, since forgetting it would waive every fee.
  minimum_call_out_minutes: Minutes = 0,
  travel: Price = 0,
  travel_notice_hours: Hours = 0,
  billing_block_minutes: BlockMinutes = 1,
}

data WrittenBand { under_hours: Hours, percent: Percent }
data WrittenAlternative { name: Name, events: List<WrittenEvent> }

type WrittenEvent =
  | book(WrittenBooking)
  | change(WrittenChange)
  | cancel(WrittenCancellation)
  | held(WrittenHeld)
  | other_work(WrittenOtherWork)

WrittenEvent is Json { tag = :member("type") }

data WrittenBooking { session: Name, from: Text, to: Text, team: List<Text> }

data WrittenChange {
  session: Name,
  told: Text,
  from: Text,
  to: Text,
  team: List<Text>?,
  pulled_out: List<Text> = [],
}

data WrittenCancellation { session: Name, told: Text, pulled_out: List<Text> = [] }

data WrittenHeld {
  session: Name,
  from: Text,
  to: Text,
  team: List<Text>?,
  pulled_out: List<Text> = [],
}

data WrittenOtherWork { interpreter: Name, from: Text, to: Text }

pub data Backward { from: Text, to: Text }

pub Backward is Shown {
  fn text(self) -> Text { "the end, \"{@to}\", isn't after the start, \"{@from}\"" }
}

pub data Input { diary: Diary, alternatives: List<Alternative> }

pub fn read(source: [u8], clocks: Clocks) -> Input {
  // A misspelled field is refused, since skipping it would silently change what somebody is paid.
  file = json.decode_strict<File>(source)
  events = file.events.map(event => read_event(event, clocks))
  diary = Diary.new(file.solo_limit_minutes, file.interpreters.map(read_interpreter)).after(events)
  alternatives = file.alternatives.map(written => Alternative {
    name: written.name,
    events: written.events.map(event => read_event(event, clocks)),
  })

  Input { diary, alternatives }
}

fn read_interpreter(written: WrittenTerms) -> Interpreter {
  terms = Terms {
    hourly_rate: written.hourly_rate,
    notice: written.notice.map(band => NoticeBand {
      under: band.under_hours * 60,
      percent: band.percent,
    }),
    minimum_call_out: written.minimum_call_out_minutes,
    travel: written.travel,
    travel_notice: written.travel_notice_hours * 60,
    billing_block: written.billing_block_minutes,
  }

  Interpreter { name: written.name, terms }
}

fn read_event(event: WrittenEvent, clocks: Clocks) -> Event {
  match event {
    :book(WrittenBooking { session, from, to, team }) =>
      :book(Booking { session, span: read_span(from, to, clocks), team })
    :change(WrittenChange { session, told, from, to, team, pulled_out }) => :change(Change {
      session,
      told: clocks.read(told),
      span: read_span(from, to, clocks),
      team,
      pulled_out,
    })
    :cancel(WrittenCancellation { session, told, pulled_out }) =>
      :cancel(Cancellation { session, told: clocks.read(told), pulled_out })
    :held(WrittenHeld { session, from, to, team, pulled_out }) =>
      :held(Held { session, span: read_span(from, to, clocks), team, pulled_out })
    :other_work(WrittenOtherWork { interpreter, from, to }) =>
      :other_work(OtherWork { interpreter, span: read_span(from, to, clocks) })
  }
}

fn read_span(from: Str, to: Str, clocks: Clocks) -> Span {
  start = clocks.read(from)
  end = clocks.read(to)
  if end <= start { fail Backward { from, to } }
  Span { start, end }
}
