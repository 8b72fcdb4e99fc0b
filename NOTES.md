# Notes

## Open questions
SPEC.md is a brief, so these were decided without the club. Each changes what somebody is paid.

1. **Is the rule for two people the club's, or each interpreter's?** It's taken to be one rule for the whole club: a session longer than a given number of minutes needs two throughout.
2. **Does other work cancel the fee if it pays less?** It does here. A released minute that's filled costs the club nothing, whatever the other client pays.
3. **Is notice counted in working days?** No. It's the time that really passes, weekends and holidays included, from when the interpreter is told until the released stretch would have begun.
4. **Do two sessions in a row make one visit?** No. Each has its own travel and its own minimum call-out, though a minute that's in both call-outs is paid once.

## Rules that must always hold
1. The club never pays both a cancellation fee and a working fee for the same interpreter's minute. No minute is paid twice in any other way either.
2. A change never leaves a session with fewer interpreters than its length requires.
3. Each released stretch is charged by the notice given for that stretch.
4. An interpreter is paid in full for every minute that they work, and for their minimum call-out.
5. The club pays no fee for released time that's filled with other work.
6. Canceling or shortening a session never costs more than going ahead with it.
7. Nobody is booked to be in two places at once.
