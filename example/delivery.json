{
  "as_of": "2027-06-01T00:00:00Z",
  "played": [
    {"id": "round-1"},
    {"id": "round-2", "is_exclusive": false},
    {"id": "north-derby"},
    {"id": "south-derby", "kickoff": "2027-03-07T12:30:00Z"},
    {"id": "playoff-4"}
  ],
  "canceled": ["round-3", "round-4", "cup-final"],
  "series_ended_after": {"playoff": 4},
  "replacements": [
    {"id": "cup-tie", "category": "regular", "kickoff": "2027-01-09T20:00:00Z",
     "accepted": "for_any"},
    {"id": "all-stars", "category": "all_stars", "kickoff": "2027-05-22T20:00:00+01:00",
     "accepted": {"for_one_of": ["cup-final"]}},
    {"id": "super-cup", "category": "super_cup", "kickoff": "2027-05-29T20:00:00+01:00",
     "accepted": "for_any"}
  ]
}
