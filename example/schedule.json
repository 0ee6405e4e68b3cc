[
  {"id": "round-1", "category": "regular", "kickoff": "2026-09-05T20:00:00+01:00"},
  {"id": "round-2", "category": "regular", "kickoff": "2026-10-03T20:00:00+01:00"},
  {"id": "round-3", "category": "regular", "kickoff": "2026-11-07T20:00:00Z"},
  {"id": "round-4", "category": "regular", "kickoff": "2026-12-05T20:00:00Z"},
  {"id": "north-derby", "category": "derby", "kickoff": "2027-02-06T20:00:00Z"},
  {"id": "south-derby", "category": "derby", "kickoff": "2027-03-06T20:00:00Z"},
  {"id": "playoff-4", "category": "playoff", "kickoff": "2027-05-08T20:00:00+01:00"},
  {"id": "playoff-5", "category": "playoff", "kickoff": "2027-05-11T20:00:00+01:00",
   "if_series_reaches": {"series": "playoff", "game": 5}},
  {"id": "cup-final", "category": "final", "kickoff": "2027-05-22T20:00:00+01:00"}
]
