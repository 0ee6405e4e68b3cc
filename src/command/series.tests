// Games that are owed only if their series lasts long enough.
import server/scenarios
import ./example { example, refused }

test "an abandoned series is owed in full, and can't also have ended" with scenarios {
  both = example().with_field("series_abandoned", `["playoff"]`)
  abandoned = both.with_open_series()
  found = each(abandoned, abandoned.canceling("playoff-5")).rows()
  expect found.has("Loss 3,060,000.00") and found.has("Rebate 2,760,000.00")

  expect both.run() == refused(`the series "playoff" is listed as both ended and abandoned`)
}

test "a canceled game of a series with no end on record is refused" with scenarios {
  expect example().with_open_series().canceling("playoff-5").run() == refused(
    `"playoff-5" wasn't played, and may not have been needed: `
      + "say when its series ended, or that it was abandoned"
  )
}

test "a game that's moved loses nothing until it's known to be needed" with scenarios {
  morning = "2027-05-11T10:00:00+01:00"
  moved = example().with_open_series().playing("playoff-5", morning)
  before = moved.valued_at("2027-05-09T00:00:00Z").rows()
  expect before.has("Loss 1,860,000.00") and before.has("Rebate 1,560,000.00")
  expect before.has("playoff-5 playoff, prime if needed 0.00")
  expect before.has("- matches: met (8 counted, 6 required)")

  at_kickoff = moved.valued_at(morning).rows()
  expect at_kickoff.has("playoff-5 playoff, prime playoff, other hours 720,000.00")
  expect at_kickoff.has("Rebate 2,280,000.00")
}

test "a game that's canceled loses nothing until it's known to be needed" with scenarios {
  canceled = example().canceling("playoff-5").valued_at("2027-05-09T00:00:00Z")
  open = canceled.in_delivery(`"playoff": 4`, "").rows()
  expect open.has("Rebate 1,560,000.00") and open.has("- matches: met (8 counted, 6 required)")
  expect open.has("playoff-5 playoff, prime if needed 0.00")

  ended = canceled.in_delivery(`"playoff": 4`, `"playoff": 5`).rows()
  expect ended.has("Rebate 2,760,000.00") and ended.has("- matches: met (7 counted, 6 required)")
}

test "a game is owed once a later game of its series has been played" with scenarios {
  game_6 = `{"id": "playoff-6", "category": "playoff", "kickoff": "2027-05-14T20:00:00+01:00", `
    + `"if_series_reaches": {"series": "playoff", "game": 6}},`
  found = example().in_schedule("[", "[{game_6}").with_open_series().playing("playoff-6").rows()
  expect found.has("Loss 2,781,818.18") and found.has("Rebate 2,481,818.18")
}
