// Lists the model's generated histories in other orders. Unlike the proof, this also shows that
// every such order is accepted.
import random
import ./model { DrawnClub, Step, hourly_club, replay }

fn session_in(event: Event) -> Text? {
  match event {
    :book(booking) => booking.session
    :change(news) => news.session
    :cancel(news) => news.session
    :held(record) => record.session
    :other_work(_) => none
  }
}

// Returns the events in a random order, except that each session's own stay in theirs.
fn relisted(events: [Event], edit rng: random.Rng) -> List<Event> {
  var left = copy events, listed = List<Event>()
  while rng.choice(left) is some(drawn) {
    position = left.find_where(event => {
      event == drawn or (session_in(event) is some(session) and session_in(drawn) == session)
    })

    listed.push(left.remove(position else panic("the drawn event is one")))
  }

  listed
}

test "nobody's pay depends on the order of different sessions' events" (
  drawn: DrawnClub,
  steps: List<Step>,
  seed: u64,
) {
  club = each(hourly_club(), drawn.club())
  (diary, model) = replay(club, steps)
  (empty, _) = replay(club, [])
  var rng = random.new(seed)
  for _ in 0..10 {
    expect empty.after(relisted(model.events, edit rng))
        .bill().payments
        .map(it => it.statement.owed)
      == diary.bill().payments.map(it => it.statement.owed)
  }
}
