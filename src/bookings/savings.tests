// Tries what savings.stet proves on the model's generated histories.
import ./model { DrawnClub, Step, block_club, hourly_club, replay }
import ./samples { cancel, change }
import ./terms { Percent }

test "canceling or shortening never costs more than going ahead" (
  steps: List<Step>,
  late_start: Percent,
  early_end: Percent,
) {
  club = each(hourly_club(), block_club())
  (diary, model) = replay(club, steps)
  before = diary.bill()
  for name, session in diary.sessions {
    told = club.time(model.now)
    start = session.span.start + (session.span.minutes() - 1) * late_start / 100
    end = session.span.end - (session.span.end - start - 1) * early_end / 100
    for event in [cancel(name, told), change(name, Span { start, end }, told)] {
      after = diary.after([event]) catch problem {
        if session.is_held {
          expect problem == :already_held(name)
        } else {
          expect problem == :in_the_past(name) and told > session.span.start
        }

        continue
      }

      for index, payment in after.bill().payments {
        expect payment.statement.owed <= before.payments[index].statement.owed
      }
    }
  }
}

test "pulling out never pays more than going ahead, or than being released" (
  drawn: DrawnClub,
  steps: List<Step>,
) {
  club = each(hourly_club(), drawn.club())
  (diary, model) = replay(club, steps)
  told = club.time(model.now)
  for name, session in diary.sessions {
    if session.is_held or session.span.start < told { continue }
    pulled_out = diary.after([cancel(name, told, session.team)]).bill()
    for other in [diary.bill(), diary.after([cancel(name, told)]).bill()] {
      for index, payment in pulled_out.payments {
        expect payment.statement.owed <= other.payments[index].statement.owed
      }
    }
  }
}
