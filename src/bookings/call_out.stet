// One interpreter's part in one session, and the time that's released when it changes.
import ./news { News }
import ./span { Minute, Minutes, Span, last_minute }
import ./terms { Terms }

// `paid` is the work, and any time around it that makes up the minimum call-out or the last block.
pub data CallOut { work: Span, paid: Span } where paid.contains(work)

// Time that an interpreter was holding for a session, and no longer needs to.
pub data Release { session: Text, span: Span, notice: Minutes, told: Minute }

// The minimum and the blocks both run on from the start of the work.
pub fn CallOut.new(work: Span, terms: Terms) -> CallOut {
  require terms.can_bill(work)
  claim result.work == work and result.paid.minutes() == terms.call_out_minutes(work)
  claim result.paid.start == work.start or result.paid.end == last_minute

  length = terms.call_out_minutes(work)
  start = min(work.start, last_minute - length)  // It can't run off the end of the calendar.
  CallOut { work, paid: Span { start, end: start + length } }
}

// Returns the call-out for the session's new times. Its minimum is made up from time that's already
// held, where it can be. Otherwise a later start would add paid time to the end, on top of the fee
// for the beginning, and a shorter session could cost more. Work that starts once this call-out is
// over is a new booking, and reuses none of it.
//
// Blocks run on from the new start, unless the work lies within this call-out and they're no longer
// than it. Then they stay inside it, for the same reason. That can't depend on the notice, since
// another session may still pay for the time that's given up.
pub fn CallOut.moved_to(self, work: Span, terms: Terms) -> CallOut {
  require terms.can_bill(work)
  spec is_in_blocks = terms.bills_in_blocks(work)
  spec fits = @paid.contains(work) and terms.call_out_minutes(work) <= @paid.minutes()
  claim result.work == work and result.paid.minutes() == terms.call_out_minutes(work)
  claim if fits { @paid.contains(result.paid) }
  claim if @paid.end <= work.start { result == CallOut.new(work, terms) }

  // Blocks move back only if they fit, and no further than they have to.
  claim if is_in_blocks and not fits { result == CallOut.new(work, terms) }
  claim if is_in_blocks and fits {
    result.paid.end == min(work.start + terms.in_whole_blocks(work), @paid.end)
  }

  // No other place for the minimum reuses more time, and none that's as good is later.
  claim every other: CallOut {
    is_possible = other.work == work and other.paid.minutes() == terms.minimum_call_out
    can_reuse = work.start < @paid.end and terms.minimum_call_out <= @paid.minutes()
    if is_possible and can_reuse and not is_in_blocks {
      (@minutes_shared_with(other), other.paid.start)
        <= (@minutes_shared_with(result), result.paid.start)
    }
  }

  fresh = CallOut.new(work, terms)
  length = fresh.paid.minutes()
  can_stay_inside = @paid.contains(work) and length <= @paid.minutes()
  if terms.bills_in_blocks(work) and not can_stay_inside { return fresh }

  earliest = max(work.end - length, 0)
  start = (@paid.end - length).clamp(earliest, fresh.paid.start)
  reusing = CallOut { work, paid: Span { start, end: start + length } }
  if @goes_on_as(reusing) { reusing } else { fresh }
}

spec fn CallOut.minutes_shared_with(self, other: CallOut) -> Int {
  max(0, min(@paid.end, other.paid.end) - max(@paid.start, other.paid.start))
}

// Whether the interpreter is no longer needed, or their work now starts once this call-out is over,
// or their new one shares no time with it.
pub spec fn CallOut.is_called_off(self, after: CallOut?) -> Bool {
  next = after else return true
  @paid.end <= next.work.start or @minutes_shared_with(next) == 0
}

// Whether the new call-out is the same visit as this one, and not a separate one or none at all.
pub fn CallOut.goes_on_as(self, after: CallOut?) -> Bool {
  claim result == not @is_called_off(after)

  after is some(next) and next.work.start < @paid.end and next.paid.overlaps(@paid)
}

// Whether a change that's made at `told` leaves alone the minutes that have already passed.
pub fn keeps_the_past(before: Span, after: Span?, told: Minute) -> Bool {
  claim if result {
    every minute in 0..told {
      before.has(minute) == (after is some(next) and next.has(minute))
    }
  }

  next = after else return told <= before.start
  if told <= before.start { return told <= next.start }
  next.start == before.start and told <= min(before.end, next.end)
}

// Whether these are the releases for telling the interpreter that this call-out is now `after`.
pub spec fn CallOut.gives_up(
  self,
  releases: [Release],
  session: Str,
  after: CallOut?,
  news: News,
) -> Bool {
  // The time that's given up is released, and no other.
  has_the_time = every minute: Int {
    releases.any(release => release.span.has(minute))
      == if after is some(next) and not @is_called_off(after) {
        @work.has(minute) and not next.work.has(minute)
      } else {
        @paid.has(minute)
      }
  }

  // Each release begins a stretch, and its notice runs to that start. There's none if that has
  // passed, or if it's found out only as the session is held.
  has_the_time and every release in releases {
    release.session == session
      and release.told == news.when_told()
      and not releases.any(other => other.span.has(release.span.start - 1))
      and release.notice == if news is :told(told) { max(0, release.span.start - told) } else { 0 }
  }
}

// Returns what's released when the interpreter is told that this call-out is now `after`. If the
// visit is called off, that's all of its paid time, so the fee is a share of the minimum call-out.
pub fn CallOut.releases(self, session: Str, after: CallOut?, news: News) -> List<Release> {
  require news is not :told(told) or keeps_the_past(@work, after?.work, told)
  claim @gives_up(result, session, after, news)

  stretches: List<Span> = if after is some(next) and @goes_on_as(after) {
    @work.without(next.work)
  } else {
    [@paid]
  }

  stretches.map(span => Release {
    session,
    span,
    notice: news.notice_of(span.start),
    told: news.when_told(),
  })
}
