// Finds where an interpreter would have to be in two places at once, without comparing every pair.
import ./span { Span }

// Time that the interpreter works: in a session, or for another client if that's none.
pub data Commitment { span: Span, session: Str? }

// Returns the later span of each clash, so a session that overlaps none of them has no clash. Other
// work may overlap other work.
pub fn clashing_spans(take commitments: List<Commitment>) -> List<Span> {
  claim every one in old commitments {
    every other in old commitments {
      if one.session is not none
          and one.session != other.session
          and one.span.overlaps(other.span) {
        any span in result { span.overlaps(one.span) }
      }
    }
  }

  commitments.sort_by_int(commitment => commitment.span.start)
  var spans = List<Span>(), busy_until = 0, booked_until = 0
  for index, commitment in commitments {
    invariant every earlier in commitments[..index] {
      earlier.span.end <= busy_until
        and (earlier.session is none or earlier.span.end <= booked_until)
    }

    invariant every later in 0..index {
      every earlier in 0..later {
        is_booked =
          commitments[earlier].session is not none or commitments[later].session is not none
        if is_booked and commitments[earlier].span.overlaps(commitments[later].span) {
          spans.has(commitments[later].span)
        }
      }
    }

    span = commitment.span
    is_session = commitment.session is not none
    taken_until = if is_session { busy_until } else { booked_until }
    if span.start < taken_until { spans.push(span) }
    busy_until = max(busy_until, span.end)
    if is_session { booked_until = max(booked_until, span.end) }
  }

  spans
}
