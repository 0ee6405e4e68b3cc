{
  "fee": 12000000,
  "installments": [
    {"due": "2026-08-01", "amount": 6000000},
    {"due": "2027-06-15", "amount": 4000000},
    {"due": "2027-07-15", "amount": 2000000}
  ],
  "last_day": "2027-06-30",
  "time_zone": "Europe/London",
  "categories": {
    "regular": {"weight": 1, "is_final": false},
    "playoff": {"weight": 2, "is_final": false},
    "derby": {"weight": 3, "is_final": false},
    "final": {"weight": 6, "is_final": true, "equals": ["super_cup"]},
    "super_cup": {"weight": 5, "is_final": true},
    "all_stars": {"weight": 7, "is_final": false}
  },
  "slots": [
    {"name": "prime", "from": "19:00", "until": "22:00", "percent": 100},
    {"name": "weekend", "days": ["sat", "sun"], "from": "12:00", "until": "19:00", "percent": 80}
  ],
  "other_hours_percent": 40,
  "non_exclusive_percent": 50,
  "tolerance": {"deductible": 2.5},
  "minimums": [
    {"name": "matches", "count": 6},
    {"name": "prime-time derbies", "count": 2, "categories": ["derby"], "slots": ["prime"]},
    {"name": "prime-time final", "count": 1, "categories": ["final"], "slots": ["prime"]}
  ],
  "terminate_above_percent": 30
}
