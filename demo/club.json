{
  "solo_limit_minutes": 120,
  "interpreters": [
    {
      "name": "Ailsa",
      "hourly_rate": 48.00,
      "notice": [{"under_hours": 168, "percent": 100}, {"under_hours": 336, "percent": 50}],
      "minimum_call_out_minutes": 180,
      "travel": 12.50,
      "travel_notice_hours": 3
    },
    {
      "name": "Ben",
      "hourly_rate": 42.00,
      "notice": [{"under_hours": 48, "percent": 100}, {"under_hours": 336, "percent": 50}],
      "minimum_call_out_minutes": 120,
      "travel": 6.80
    }
  ],
  "events": [
    {"type": "book", "session": "AGM", "from": "2027-03-13 10:00", "to": "2027-03-13 16:00",
     "team": ["Ailsa", "Ben"]},
    {"type": "change", "session": "AGM", "told": "2027-03-01 09:00",
     "from": "2027-03-13 10:00", "to": "2027-03-13 14:00"},
    {"type": "other_work", "interpreter": "Ben", "from": "2027-03-13 15:00", "to": "2027-03-13 18:00"}
  ],
  "alternatives": [
    {"name": "Finish at noon", "events": [
      {"type": "change", "session": "AGM", "told": "2027-03-10 09:00",
       "from": "2027-03-13 10:00", "to": "2027-03-13 12:00"}
    ]},
    {"name": "Cancel", "events": [
      {"type": "cancel", "session": "AGM", "told": "2027-03-10 09:00"}
    ]},
    {"name": "Ailsa alone", "events": [
      {"type": "change", "session": "AGM", "told": "2027-03-10 09:00",
       "from": "2027-03-13 10:00", "to": "2027-03-13 14:00", "team": ["Ailsa"]}
    ]}
  ]
}
