#!/bin/sh
# Prices ten years of daily meetings with the built program, $PROGRAM. Each day a class is canceled
# and a meeting takes its time, but Ben doesn't come to that, and Ailsa does it alone.
set -eu

python3 - > held.json <<'END'
import datetime, json

def at(day, hour):
    return f"{datetime.date(2027, 1, 1) + datetime.timedelta(day)} {hour:02}:00Z"

terms = {"hourly_rate": 60, "notice": [{"under_hours": 168, "percent": 50}], "travel": 10}
events = []
for day in range(3650):
    lesson = {"session": f"Class {day}"}
    meeting = {"session": f"Day {day}", "from": at(day, 10)}
    events += [
        {"type": "book", **lesson, "from": at(day, 13), "to": at(day, 15), "team": ["Ben"]},
        {"type": "cancel", **lesson, "told": at(day, 8)},
        {"type": "book", **meeting, "to": at(day, 14), "team": ["Ailsa", "Ben"]},
        {"type": "held", **meeting, "to": at(day, 13), "pulled_out": ["Ben"]},
    ]

print(json.dumps({
    "solo_limit_minutes": 120,
    "interpreters": [{"name": name, **terms} for name in ["Ailsa", "Ben"]],
    "events": events,
}))
END

"$PROGRAM" held.json > held_report

# Each day, Ailsa is owed 180 + 30 + 10. Ben keeps the 30 for the last hour of the class.
{
  echo 'As things stand: £912,500.00'
  seq -f '  Warning: Day %g ran for 3h with one interpreter' 0 3649
  echo '  Ailsa is owed £803,000.00'
  echo '  Ben is owed £109,500.00'
} > held_expected
grep -v '^    ' held_report | diff held_expected -
