// Prices changes that the club is only thinking about.
import ./diary { Bill, Diary, Event }
import ./problem { Problem }
import ./terms { Pounds }

pub data Alternative { name: Text, events: List<Event> }

// `extra` is how much more the club would pay than it does now, so a saving is negative.
pub type Outcome = priced(bill: Bill, extra: Pounds) | refused(Problem)

pub data Quote { name: Text, outcome: Outcome }

pub data Comparison { current: Bill, quotes: List<Quote> }

// Whether a price is the whole bill for the diary after just these events, or a refusal has a
// reason. Nothing that's only proposed can have been held.
pub spec fn is_outcome(
  outcome: Outcome,
  diary: Diary,
  events: [Event],
  current_total: Pounds,
) -> Bool {
  if any event in events { event is :held(_) } { return outcome is :refused(:held_in_alternative) }
  match outcome {
    :priced(bill, extra) => extra.units == bill.total.units - current_total.units
      and any changed: Diary {
        changed.follows(diary, events) and changed.has_no_clash() and changed.is_settled_by(bill)
      }
    :refused(_) => diary.refuses(events)
      or any changed: Diary { changed.follows(diary, events) and changed.is_too_much() }
  }
}

// Prices the diary as it stands, and as it would be after each alternative by itself. One that's
// refused doesn't stop the others from being priced.
pub fn compare(diary: Diary, alternatives: [Alternative]) -> Comparison fails Problem {
  claim if succeeds {
    diary.is_settled_by(result.current) and result.quotes.size == alternatives.size
  }

  claim if succeeds {
    every index, quote in result.quotes {
      quote.name == alternatives[index].name
        and is_outcome(quote.outcome, diary, alternatives[index].events, result.current.total)
    }
  }

  claim fails == diary.is_too_much()

  current = diary.bill()
  var quotes = List<Quote>()
  for alternative in alternatives {
    outcome = try_out(diary, alternative.events, current.total)
    quotes.push(Quote { name: alternative.name, outcome })
  }

  Comparison { current, quotes }
}

fn try_out(diary: Diary, events: [Event], current_total: Pounds) -> Outcome {
  claim is_outcome(result, diary, events, current_total)

  if events.any(event => event is :held(_)) { return :refused(:held_in_alternative) }
  bill = diary.after(events).bill() catch problem { return :refused(problem) }
  :priced(bill, bill.total - current_total)
}
