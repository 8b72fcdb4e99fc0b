// Decides what each of an interpreter's minutes counts as, when there may be several reasons to pay
// for it. A minute that was released from one session may be worked in another, for example.
import ./span { Minute, Minutes, Span, last_minute }

pub type Use =
  | worked
  | call_out           // not worked, but paid to make up the minimum call-out
  | rounded_up         // not worked, but paid to make up the last billing block
  | filled             // released, and filled with work for somebody else
  | released(Minutes)  // released with this much notice, and left empty
  | pulled_out         // booked as work, but the interpreter withdrew or didn't come

pub data Entry { span: Span, session: Text, use: Use }

// Whether all of the entry's minutes were won by a candidate with its session and use.
pub spec fn is_won(candidates: [Entry], entry: Entry) -> Bool {
  any index in 0..candidates.size {
    candidates[index].session == entry.session
      and candidates[index].use == entry.use
      and candidates[index].span.contains(entry.span)
      and every earlier in 0..index { not candidates[earlier].span.overlaps(entry.span) }
  }
}

pub spec fn covers(entries: [Entry], minute: Int) -> Bool {
  any entry in entries { entry.span.has(minute) }
}

pub spec fn is_in_order(entries: [Entry]) -> Bool {
  every later in 0..entries.size {
    every earlier in 0..later { entries[earlier].span.end <= entries[later].span.start }
  }
}

// Gives each minute to the first candidate that covers it. The entries come back in order of time.
pub fn resolve(candidates: [Entry]) -> List<Entry> {
  claim is_in_order(result)
  claim every entry in result { is_won(candidates, entry) }
  claim every minute: Int {
    if covers(candidates, minute) { covers(result, minute) }
  }

  var entries = List<Entry>(), from: Minute = 0
  loop {
    invariant every entry in entries { entry.span.end <= from and is_won(candidates, entry) }
    invariant every minute in 0..from {
      if covers(candidates, minute) { covers(entries, minute) }
    }

    entry = next_entry(candidates, from) else return entries
    from = entry.span.end
    entries.push(entry)
  }
}

// Returns the first run of minutes, at or after `from`, that one candidate wins.
fn next_entry(candidates: [Entry], from: Minute) -> Entry? {
  claim if result is some(entry) { from <= entry.span.start and is_won(candidates, entry) }
  claim every candidate in candidates {
    if from < candidate.span.end {
      result is some(entry) and entry.span.start <= max(from, candidate.span.start)
    }
  }

  var winner: Size? = none, start: Minute = last_minute, end: Minute = last_minute
  for index, candidate in candidates {
    begins = max(from, candidate.span.start)
    if begins < candidate.span.end and begins < start {
      // The run has to stop where the winner so far begins, since that one comes first in the list.
      end = min(candidate.span.end, start)
      start = begins
      winner = index
    }
  }

  Entry { ..candidates[try winner], span: Span { start, end } }
}
