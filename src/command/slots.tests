// Kickoffs that more than one slot covers.
import server/scenarios { CommandResult }
import ./example { example, statement }

// The south derby is moved to a Sunday at 20:00, and a slot for Sunday nights is listed first.
fn on_sunday_night(percent: Int) -> List<Text> {
  slot = `{"name": "sunday night", "days": ["sun"], "from": "19:00", "until": "22:00", "percent": `
    + "{percent}}"
  example().with_slot_before("prime", slot).moving("south-derby", "2027-03-07T20:00:00Z").rows()
}

test "a derby is in prime time though an earlier slot of the same worth covers it" with scenarios {
  found = on_sunday_night(100)
  expect found.has("south-derby derby, prime derby, sunday night 0.00")
  expect found.has("- prime-time derbies: met (2 counted, 2 required)")
  expect found.has("Rebate 1,200,000.00") and found.has("Right to terminate: no")
}

test "a derby isn't in prime time if an earlier slot values it for less" with scenarios {
  found = on_sunday_night(90)
  expect found.has("south-derby derby, prime derby, sunday night 180,000.00")
  expect found.has("- prime-time derbies: missed (1 counted, 2 required)")
  expect found.has("Rebate 1,380,000.00") and found.has("Right to terminate: yes")
}

test "a match that's moved within its slot is as promised, whatever other slots cover it"
    with scenarios {
  moved = example()
    .with_slot_before(
      "weekend",
      `{"name": "late", "from": "21:00", "until": "23:00", "percent": 60}`,
    )
    .in_delivery(`"round-1"`, `"round-1", "kickoff": "2026-09-05T21:30:00+01:00"`)
  expect moved.run() == CommandResult { stdout: statement }
}
