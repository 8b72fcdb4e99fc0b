#!/bin/sh
# Prices ten years of a very busy club with the built program, $PROGRAM: a meeting every day, with
# the same pair, each one shortened and partly filled.
set -eu

python3 - > club.json <<'END'
import datetime, json

def at(day, hour):
    return f"{datetime.date(2027, 1, 1) + datetime.timedelta(day)} {hour:02}:00Z"

days = range(3650)
terms = {"hourly_rate": 60, "notice": [{"under_hours": 168, "percent": 50}], "travel": 10}
events = []
for day in days:
    session = {"session": f"Day {day}", "from": at(day, 10)}
    events += [
        {"type": "book", **session, "to": at(day, 14), "team": ["Ailsa", "Ben"]},
        {"type": "change", **session, "to": at(day, 12), "told": at(day, 8)},
        {"type": "other_work", "interpreter": "Ben", "from": at(day, 13), "to": at(day, 15)},
    ]

cancel_all = [{"type": "cancel", "session": f"Day {day}", "told": at(day, 9)} for day in days]
print(json.dumps({
    "solo_limit_minutes": 120,
    "interpreters": [{"name": name, **terms} for name in ["Ailsa", "Ben"]],
    "events": events,
    "alternatives": [{"name": "Close", "events": cancel_all}],
}))
END

"$PROGRAM" club.json > report

# Each day, Ailsa is owed 120 + 60 + 10, and Ben 90. Closing saves half of her work, and her fare.
cat > expected <<'END'
As things stand: £1,022,000.00
  Ailsa is owed £693,500.00
  Ben is owed £328,500.00

Close: £766,500.00, £255,500.00 less
  Ailsa is owed £438,000.00
END
grep -v '^    ' report | diff expected -
