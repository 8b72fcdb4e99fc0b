// Refuses an account whose interpreter would have to be in two places at once.
part of account

// Whether the interpreter never has to be in two places at once. Only the work itself counts, and
// not the rest of a call-out.
pub spec fn Account.has_no_clash(self) -> Bool {
  every session, call_out in @call_outs { @is_free_for(session, call_out.work) }
}

spec fn Account.is_free_for(self, session: Str, work: Span) -> Bool {
  (every job in @other_work { not job.overlaps(work) })
    and every other_session, other in @call_outs {
      other_session == session or not other.work.overlaps(work)
    }
}

// This takes two searches. Comparing every pair is too slow to do after each event, so one sort
// finds where the clashes are. But the refusal names the account's first session that has one,
// which needn't be the earliest, so the sessions in those places are then compared with everything
// else.
pub fn Account.check_clashes(self, interpreter: Str) fails Problem {
  claim succeeds == @has_no_clash()

  booked = @call_outs.map((session, call_out) => Commitment { span: call_out.work, session })
  elsewhere = @other_work.map(span => Commitment { span, session: none })
  clashing = clashing_spans(booked + elsewhere)
  for session, call_out in @call_outs {
    if clashing.any(span => span.overlaps(call_out.work)) {
      @check_session(interpreter, session, call_out.work)
    }
  }
}

// Compares one session's work with all the rest. A clash with other work is the one that's named,
// if there are both kinds.
fn Account.check_session(self, interpreter: Str, session: Str, work: Span) fails Problem {
  claim succeeds == @is_free_for(session, work)

  if @other_work.any(job => job.overlaps(work)) { fail :busy_elsewhere(interpreter, session) }
  for other_session, other in @call_outs {
    if other.work.overlaps(work) and other_session != session {
      fail :double_booked(interpreter, session, other_session)
    }
  }
}
