// Time, in whole minutes. The library knows nothing of time zones, so a change of the clocks can't
// add or lose a minute.

// The start of the last day of the year 9999, which can still be shown in any time zone.
pub const last_minute = 4_223_370_240

// A point in time, in minutes since the start of 1970 (UTC).
pub type Minute = Int where 0 <= it <= last_minute

// A length of time.
pub type Minutes = Int where 0 <= it <= last_minute

// The minutes from `start` up to, but not including, `end`.
pub data Span { start: Minute, end: Minute } where start < end

pub fn Span.minutes(self) -> Minutes { @end - @start }

pub fn Span.has(self, minute: Int) -> Bool { @start <= minute < @end }

pub fn Span.contains(self, other: Span) -> Bool {
  claim result == every minute: Int {
    if other.has(minute) { @has(minute) }
  }

  @start <= other.start and other.end <= @end
}

pub fn Span.overlaps(self, other: Span) -> Bool {
  claim result == any minute: Int { @has(minute) and other.has(minute) }

  spec first = max(@start, other.start)

  // If they share any minute, they share the later start.
  prove if @start < other.end and other.start < @end { @has(first) and other.has(first) }
  @start < other.end and other.start < @end
}

// Returns the minutes that are in both spans.
pub fn Span.shared_with(self, other: Span) -> Span? {
  claim every minute: Int {
    (result is some(both) and both.has(minute)) == (@has(minute) and other.has(minute))
  }

  if not @overlaps(other) { return none }
  Span { start: max(@start, other.start), end: min(@end, other.end) }
}

// Returns the unbroken stretches of this span that aren't in the other. There are at most two.
pub fn Span.without(self, other: Span) -> List<Span> {
  claim every minute: Int {
    result.any(stretch => stretch.has(minute)) == (@has(minute) and not other.has(minute))
  }

  claim every stretch in result { stretch.start == @start or stretch.start == other.end }

  var stretches = List<Span>()
  if @start < other.start {
    stretches.push(Span { start: @start, end: min(@end, other.start) })
  }

  if other.end < @end {
    stretches.push(Span { start: max(@start, other.end), end: @end })
  }

  stretches
}
