// A promised match that's listed as a replacement, under its own id.
import server/scenarios
import ./example {
  Files, april, example, final_totals, for_any, for_none, for_only, march, refused,
}

fn Files.offering_round_4(self, accepted: Str, kickoff: Str = april) -> Files {
  @offering("round-4", "regular", kickoff, accepted)
}

// A match that was called off

test "a match that was called off fills its own place, if the service accepted it" with scenarios {
  found = example().offering_round_4(for_only("round-4")).rows()
  expect found.has("round-4 regular, prime by round-4: regular, prime 0.00")
  expect found.has("Loss 1,260,000.00") and found.has("Rebate 960,000.00")

  declined = example().offering_round_4(for_none).rows()
  expect declined.has("Loss 1,860,000.00") and declined.has("Replacement not credited: round-4")
}

test "a match that was called off can fill another's place" with scenarios {
  found = example().offering_round_4(for_only("round-3")).rows()
  expect found.has("round-3 regular, prime by round-4: regular, prime 0.00")
  expect found.has("round-4 regular, prime by cup-tie: regular, prime 0.00")
  expect found.has("Loss 1,260,000.00")
}

test "a derby that's staged later meets its minimum, but isn't a final's equal" with scenarios {
  canceled = example().canceling_south_derby()
  found = canceled.offering("south-derby", "derby", april, for_any).rows()
  expect found.has("south-derby derby, prime by south-derby: derby, prime 0.00")
  expect found.has("Loss 1,500,000.00") and found.has("Rebate 1,200,000.00")
  expect found.has("Right to terminate: no")

  unequal = canceled.offering("south-derby", "derby", april, for_only("cup-final")).rows()
  expect unequal.has("Replacement not credited: south-derby")
  expect unequal.has("Loss 3,300,000.00") and unequal.has("Right to terminate: yes")
}

test "a match that was promised as shared is exclusive as a replacement, unless it says otherwise"
    with scenarios {
  (is_shared, rebate) = each((false, "1,300,000.00"), (true, "1,607,692.31"))
  cup_tie = `{"id": "cup-tie", "category": "regular", "kickoff": "2027-01-09T20:00:00Z",`
    + "\n     \"accepted\": \"for_any\"},"
  found = example()
    .in_schedule(`"round-4"`, `"round-4", "is_exclusive": false`)
    .in_delivery(cup_tie, "")
    .offering("round-4", "regular", april, for_only("round-3"), is_shared)
    .rows()
  expect found.has("Rebate {rebate}")
}

test "a promised match can't be offered in another category, or twice" with scenarios {
  expect example().offering("round-4", "derby", april, for_only("round-4")).run()
    == refused(`"round-4" has one category in the schedule, and another as a replacement`)

  staged = example().offering_round_4(for_only("round-4"))
  expect staged.offering_round_4(for_only("round-3")).run()
    == refused(`the event "round-4" is listed twice`)
}

test "a promised match counts in the final account only if it's staged by the end" with scenarios {
  late = march().offering_round_4(for_only("round-4")).rows()
  expect late.has("Loss 1,260,000.00")
  expect final_totals(late)
    == "Final loss 4,860,000.00; Final rebate 4,560,000.00; Handed back 2,400,000.00; "
      + "Earned 5,040,000.00; Paid 6,000,000.00; League pays 960,000.00"

  in_time = march().offering_round_4(for_only("round-4"), "2027-04-01T20:00:00+01:00").rows()
  expect final_totals(in_time)
    == "Final loss 4,260,000.00; Final rebate 3,960,000.00; Handed back 2,400,000.00; "
      + "Earned 5,640,000.00; Paid 6,000,000.00; League pays 360,000.00"
}

// A match that's also in `played`

// The final is put off beyond the last day, and is accepted for its own place at this kickoff.
fn late_final(kickoff: Str, is_shared: Bool = false) -> Files {
  example()
    .in_delivery(`"round-4", "cup-final"`, `"round-4"`)
    .playing("cup-final", "2027-07-03T20:00:00+01:00")
    .offering("cup-final", "final", kickoff, for_only("cup-final"), is_shared)
}

test "a match that's put off beyond the last day may stay in played" with scenarios {
  found = late_final("2027-07-03T19:00:00Z").rows()
  expect found.has("cup-final final, prime by cup-final: final, prime 0.00")
  expect found.count(row => row.starts_with("round-") and row.contains("by super-cup")) == 1
  expect found.count(row => row.starts_with("round-") and row.contains("by cup-tie")) == 1
  expect found.has("Loss 660,000.00") and found.has("Rebate 360,000.00")
}

test "a match's two entries have to agree on its kickoff and its exclusivity" with scenarios {
  shared = late_final("2027-07-03T19:00:00Z", is_shared: true)
  expect each(late_final("2027-07-03T20:00:00Z"), shared).run()
    == refused(`"cup-final" has one kickoff or exclusivity as played, and another as a replacement`)
}

test "a match that was delivered in its own place can't also fill another" with scenarios {
  expect example()
      .offering("round-1", "regular", "2026-09-05T20:00:00+01:00", for_only("round-4"))
      .run()
    == refused(`"round-1" still counts in its own place, so it can't be accepted for another`)
}

// A match that's still awaited

const early = "2027-03-09T20:00:00Z"
const game_4_kickoff = "2027-05-08T19:00:00Z"  // as promised, but written in UTC

test "a match that's still awaited can't be offered at another kickoff, or shared" with scenarios {
  (id, kickoff, accepted, is_shared) = each(
    ("playoff-4", early, for_only("playoff-4"), false),
    ("playoff-4", early, for_none, false),
    ("playoff-4", early, for_any, false),
    ("playoff-4", game_4_kickoff, for_only("playoff-4"), true),
    ("playoff-5", "2027-07-09T20:00:00+01:00", for_only("playoff-5"), false),
  )
  expect march().offering(id, "playoff", kickoff, accepted, is_shared).run() == refused(
    "\"{id}\" has one kickoff or exclusivity in the schedule, and another as a replacement: "
      + "list it in played or canceled"
  )
}

test "a match that's offered early fills its own place, once it's canceled" with scenarios {
  offered = march().offering("playoff-4", "playoff", early, for_only("playoff-4"))
  found = offered.canceling("playoff-4").rows()
  expect found.has("playoff-4 playoff, prime by playoff-4: playoff, prime 0.00")
  expect found.has("Handed back 1,200,000.00") and found.last() == "Service pays 240,000.00"
}

test "a match that's offered just as it was promised is still to come" with scenarios {
  found = march().offering("playoff-4", "playoff", game_4_kickoff, for_only("playoff-4")).rows()
  expect found.has("playoff-4 playoff, prime still to come 0.00")
  expect found.has("Replacement not credited: playoff-4")
  expect found.last() == "League pays 960,000.00"
}

test "an undecided game that was staged early counts only if it's in played" with scenarios {
  offered = march().offering("playoff-5", "playoff", early, for_only("playoff-5"))
  canceled = offered.canceling("playoff-5").rows()
  expect canceled.has("playoff-5 playoff, prime if needed 0.00")
  expect canceled.has("Handed back 2,400,000.00") and canceled.last() == "League pays 960,000.00"

  played = offered.playing("playoff-5", early).rows()
  expect played.has("Handed back 1,200,000.00") and played.last() == "Service pays 240,000.00"
  expect [canceled, played].all(found => found.has("Replacement not credited: playoff-5"))
}
