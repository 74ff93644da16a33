{
  "start": "2027-01-11T00:00:00Z",
  "deadline": "2027-02-01T00:00:00Z",
  "gap": "36h",
  "waves": [{"name": "kernel", "duration": "90m"}, {"name": "firmware", "duration": "3h"}],
  "blackouts": {"ops": []},
  "limits": {"db": 1},
  "hosts": [
    {"name": "db-1", "team": "ops", "offset": "Z", "windows": ["Sat 22:00-04:00"], "groups": ["db"]},
    {"name": "db-2", "team": "ops", "offset": "Z", "windows": ["Sat 22:00-04:00"], "groups": ["db"]},
    {"name": "db-3", "team": "ops", "offset": "Z", "windows": ["Sat 22:00-04:00"], "groups": ["db"]}
  ]
}
