fn minute(text: Str) -> Minute { Clocks.new().read(text) }

test "times are Glasgow's unless they have an offset" {
  expect minute("2027-01-07 12:00") == minute("2027-01-07T12:00Z")
  expect minute("2027-07-07 12:00") == minute("2027-07-07T11:00Z")
}

test "a change of the clocks makes a day shorter or longer" {
  expect minute("2027-03-28 12:00") - minute("2027-03-27 12:00") == 23 * 60
  expect minute("2027-10-31 12:00") - minute("2027-10-30 12:00") == 25 * 60
  expect minute("2027-10-31 01:30+00:00") - minute("2027-10-31 01:30+01:00") == 60
}

test "a time that would have to be guessed is refused" {
  expect minute("2027-10-31 01:30") fails BadTime { mistake: :twice, .. }
  expect minute("2027-03-28 01:30") fails BadTime { mistake: :skipped, .. }
  expect minute("2027-03-09 18:30:20") fails BadTime { mistake: :has_seconds, .. }
  expect minute(each("", "2027-03-09", "2027-02-30 10:00", "18:30")) fails BadTime {
    mistake: :not_a_time,
    ..,
  }

  expect minute(each("1969-12-31 23:59Z", "9999-12-31 00:01")) fails BadTime {
    mistake: :out_of_range,
    ..,
  }
}

test "a span shows a second date only if it needs one" {
  start = minute("2027-07-09 22:30")
  clocks = Clocks.new()
  expect clocks.show_span(Span { start, end: start + 60 }) == "Fri 9 Jul 2027 22:30 to 23:30"
  expect clocks.show_span(Span { start, end: start + 120 })
    == "Fri 9 Jul 2027 22:30 to Sat 10 Jul 2027 00:30"
}

test "a mistyped century is refused for its year" {
  expect minute("1027-03-13 10:00") fails BadTime { mistake: :out_of_range, .. }
}

type Year = Int where 0 <= it <= 9999

test "a time in any year is read as it's written, or refused for what's wrong with it" (
  year: Year,
) {
  written = "{year.zero_pad(4)}-{each("01", "07")}-13 10:30"
  if year < 1970 {
    expect minute(written) fails BadTime { mistake: :out_of_range, .. }
  } else {
    expect Clocks.new().format("%F %H:%M", minute(written)) == written
    expect minute("{written}:15") fails BadTime { mistake: :has_seconds, .. }
  }
}

test "Glasgow's two offsets are read in any spelling and any season" {
  date = each("2027-01-13", "2027-07-13")
  expect minute("{date} 09:00{each("Z", "z", " Z", "+00:00", "+0000", "+00", "Z[GMT-00:00]")}")
    == minute("{date} 10:00{each("+01:00", " +01:00", "+0100", "+01", "+01:00[Europe/London]")}")
}

test "an offset that isn't Glasgow's is refused as one, whatever else is wrong with the time" {
  clocks = Clocks.new()
  time = each("2027-01-13 09:00", "2027-07-13T09:00", "2027-01-13 09:00:30", "9999-12-31 23:00")
  separator = each(":", "")
  for ahead in -(24 * 60 - 1)..24 * 60 {
    if ahead == 0 or ahead == 60 { continue }
    (hours, minutes) = ((ahead.abs() / 60).zero_pad(2), (ahead.abs() % 60).zero_pad(2))
    written = "{time}{if ahead < 0 { "-" } else { "+" }}{hours}{separator}{minutes}"
    expect clocks.read(written) fails BadTime { mistake: :other_offset, .. }
  }

  expect clocks.read("2027-03-06 09-10") fails BadTime { mistake: :other_offset, .. }
}

test "-00:00 is refused as a wrong offset, however it's spelled" {
  time = each("2027-01-13 23:00", "2027-07-13T23:00:00.000", "2027-W10-3 23", "20270713T2300")
  offset = each("-00:00", "-0000", "-00")
  tag = each("", "[UTC]", "[GMT+00:00][u-ca=iso8601]")
  expect minute("{time}{offset}{tag}") fails BadTime { mistake: :other_offset, .. }
  expect minute("2027-01-13 23:00 {offset}{tag}") fails BadTime { mistake: :other_offset, .. }
}

type LaterYear = Int where 1970 <= it <= 9999

// Checks each quarter of an hour of the nights on which the clocks can change, and the minute
// before.
fn check_clock_changes(year: LaterYear) {
  clocks = Clocks.new()
  for month in ["03", "10"] {
    for day in 16..=31 {
      noon = clocks.read("{year}-{month}-{day} 12:00Z")
      for quarter in 0..16 {
        check_shown(clocks, noon - 12 * 60 + 15 * quarter)
        check_shown(clocks, noon - 12 * 60 + 15 * quarter - 1)
      }
    }
  }
}

fn check_shown(clocks: Clocks, time: Minute) {
  date = clocks.format("%F", time)
  shown = clocks.show(time)
  on_clock = shown.cut_last(' ').1 else panic("it has a date and a time")
  expect clocks.read("{date} {on_clock}") == time
  if on_clock.size > 5 {
    expect on_clock[5..] == "+00:00" or on_clock[5..] == "+01:00"
    expect clocks.read("{date} {on_clock[..5]}") fails BadTime { mistake: :twice, .. }
  }

  expect clocks.show_span(Span { start: time, end: time + 1 }).starts_with("{shown} to ")
  expect clocks.show_span(Span { start: time - 1, end: time }).ends_with(" {on_clock}")
  expect clocks.show_span(Span { start: time - 48 * 60, end: time }).ends_with(" to {shown}")
}

test "a time that's shown reads back as itself, and has an offset only if it needs one" (
  year: LaterYear,
) {
  check_clock_changes(year)
}

// In 1971 it was the hour from 02:00 that was repeated.
test "a time that's shown reads back as itself in early, present and far-off years" {
  check_clock_changes(each(1971, 2027, 2038, 9999))
}
