{
  "start": "2027-01-11T00:00:00Z",
  "deadline": "2027-02-01T00:00:00Z",
  "gap": "36h",
  "waves": [
    {"name": "kernel", "duration": "90m"},
    {"name": "firmware", "duration": "3h"}
  ],
  "blackouts": {
    "payments": ["2027-01-17", "2027-01-29..2027-02-02"],
    "web": []
  },
  "hosts": [
    {"name": "db-1", "team": "payments", "offset": "+01:00", "windows": ["Sat 22:00-04:00"]},
    {"name": "db-2", "team": "payments", "offset": "+05:30", "windows": ["Sun 01:00-05:00"]},
    {"name": "web-1", "team": "web", "offset": "-08:00", "windows": ["Mon-Fri 02:00-05:00"]},
    {"name": "web-2", "team": "web", "offset": "Z", "windows": ["Tue 03:00-05:00", "Thu 03:00-05:00"]}
  ]
}
