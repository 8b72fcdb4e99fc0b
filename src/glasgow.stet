// Reads and shows times as they are on the club's clocks.
import tzdata
import zone { Zone }
import ./bookings/span { Minute, Span }

pub table Mistake | message: Str {
  not_a_time      | "isn't a time such as 2027-03-09 18:30"
  other_offset    | "has an offset that isn't Glasgow's +00:00 or +01:00"
  has_seconds     | "isn't a whole minute"
  twice           | "happens twice as the clocks go back, so add +01:00 or +00:00"
  skipped         | "is skipped as the clocks go forward"
  out_of_range    | "isn't between 1970-01-01 and 9999-12-31"
}

pub data BadTime { text: Text, mistake: Mistake }

pub BadTime is Shown {
  fn text(self) -> Text { "\"{@text}\" {@mistake.message}" }
}

pub type Clocks { zone: Zone }

pub fn Clocks.new() -> Clocks {
  Clocks { zone: tzdata.load("Europe/London") else panic("the zone is built in") }
}

pub fn Clocks.read(self, text: Str) -> Minute fails BadTime {
  parsed = zone.parse_iso8601(text) else fail BadTime { text, mistake: :not_a_time }

  // Any other offset is likely to be the end of a range, as in 09:00-10:00 or 23:00-00:00.
  if parsed.offset is some(seconds) and not is_glasgow_offset(text, seconds) {
    fail BadTime { text, mistake: :other_offset }
  }

  // A bare date would be read as midnight, which would overstate the notice.
  if not text.has(':') { fail BadTime { text, mistake: :not_a_time } }
  moment = match parsed.moment_in(@zone) {
    :unique(moment) => moment
    :ambiguous(_, _) => fail BadTime { text, mistake: :twice }
    :skipped(_, _) => fail BadTime { text, mistake: :skipped }
  }

  // The range comes first, since before 1848 the clocks weren't a whole number of minutes from UTC.
  minute = Minute.of(moment.seconds() / 60) else fail BadTime { text, mistake: :out_of_range }
  if moment.round_down(1m) != moment { fail BadTime { text, mistake: :has_seconds } }
  minute
}

// -00:00 is parsed just as +00:00 is, so only the text has its sign. A tag such as [UTC] may
// follow.
fn is_glasgow_offset(text: Str, seconds: Int) -> Bool {
  (untagged, _) = text.cut('[')
  is_minus_zero = untagged.trim_end_chars(ascii_set("0:")).ends_with("-")
  seconds == 60 * 60 or (seconds == 0 and not is_minus_zero)
}

pub fn Clocks.show(self, minute: Minute) -> Text {
  "{@format("%a %-d %b %Y", minute)} {@time_of_day(minute)}"
}

// The date is given twice only if the span ends on another day.
pub fn Clocks.show_span(self, span: Span) -> Text {
  is_one_day = @format("%F", span.start) == @format("%F", span.end)
  end = if is_one_day { @time_of_day(span.end) } else { @show(span.end) }
  "{@show(span.start)} to {end}"
}

// A time that happens twice, as the clocks go back, has its offset to say which one it is.
fn Clocks.time_of_day(self, minute: Minute) -> Text {
  on_clock = @zone.to_local(Moment.from_seconds(minute * 60))
  happens_twice = @zone.to_moment(on_clock) is :ambiguous(_, _)
  @format(if happens_twice { "%H:%M%:z" } else { "%H:%M" }, minute)
}

fn Clocks.format(self, pattern: Str, minute: Minute) -> Text {
  @zone.format(pattern, Moment.from_seconds(minute * 60))
}
