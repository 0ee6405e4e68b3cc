// What's owed if a notice ends the contract.
import server/scenarios
import ./example { Files, example, final_totals, for_any, for_only, march, march_end }

// The whole season's records, valued at the end of a notice that was served on 8 March.
fn looking_back(cure_days: Int, end: Str) -> Files {
  example().with_cure_days(cure_days).with_notice("2027-03-08").valued_at(end)
}

test "after the last match, nothing is handed back and the balance is all that's left"
    with scenarios {
  expect final_totals(example().with_notice("2027-06-01").rows())
    == "Final loss 1,860,000.00; Final rebate 1,560,000.00; Handed back 0.00; "
      + "Earned 10,440,000.00; Paid 6,000,000.00; Service pays 4,440,000.00"
}

test "the final account lists the matches that lose or hand back anything" with scenarios {
  expect march().run().stdout.cut_text("unless cured\n\n").1 == """
    Match        Outcome                         Loss   Handed back
    round-2      regular, prime, shared    300,000.00          0.00
    round-4      lost                      600,000.00          0.00
    south-derby  derby, weekend            360,000.00          0.00
    playoff-4    still to come                   0.00  1,200,000.00
    playoff-5    if needed                       0.00  1,200,000.00
    cup-final    lost                    3,600,000.00          0.00

    Final loss    4,860,000.00
    Final rebate  4,560,000.00
    Handed back   2,400,000.00
    Earned        5,040,000.00
    Paid          6,000,000.00
    League pays     960,000.00

    """
}

test "a match that's brought forward to the last day is paid for" with scenarios {
  found = march().playing("playoff-4", "2027-04-07T20:00:00+01:00").rows()
  expect found.has("playoff-5 if needed 0.00 1,200,000.00")
  expect final_totals(found)
    == "Final loss 4,860,000.00; Final rebate 4,560,000.00; Handed back 1,200,000.00; "
      + "Earned 6,240,000.00; Paid 6,000,000.00; Service pays 240,000.00"
}

test "a downgraded match hands back only what it hasn't lost" with scenarios {
  found = march().playing("playoff-4", "2027-04-08T10:00:00+01:00").rows()
  expect found.has("playoff-4 playoff, other hours 720,000.00 480,000.00")
  expect final_totals(found)
    == "Final loss 5,580,000.00; Final rebate 5,280,000.00; Handed back 1,680,000.00; "
      + "Earned 5,040,000.00; Paid 6,000,000.00; League pays 960,000.00"
}

test "the tolerance applies to the final loss, and not to what's handed back" with scenarios {
  expect final_totals(march().in_contract(`{"deductible": 2.5}`, `{"threshold": 50}`).rows())
    == "Final loss 4,860,000.00; Final rebate 0.00; Handed back 2,400,000.00; "
      + "Earned 9,600,000.00; Paid 6,000,000.00; Service pays 3,600,000.00"
}

test "the final account places the replacements afresh" with scenarios {
  found = march()
    .offering("spring-cup", "super_cup", "2027-03-09T10:00:00Z", for_only("cup-final"))
    .rows()
  expect found.has("Replacement not credited: spring-cup")
  expect found.has("cup-final by spring-cup: super_cup, other hours 2,400,000.00 0.00")
  expect final_totals(found)
    == "Final loss 3,660,000.00; Final rebate 3,360,000.00; Handed back 2,400,000.00; "
      + "Earned 6,240,000.00; Paid 6,000,000.00; Service pays 240,000.00"
}

test "canceling a match after the end keeps the league more than the tolerance, if a spare fills it"
    with scenarios {
  spare = march()
    .offering("gala", "playoff", "2027-03-01T20:00:00Z", for_any)
    .offering("x", "regular", "2027-03-02T20:00:00Z", for_any)
  left = spare.rows()
  expect left.has("Final loss 4,260,000.00") and left.has("Handed back 2,400,000.00")
  expect left.last() == "League pays 360,000.00"

  canceled = spare.canceling("playoff-4").rows()
  expect canceled.has("Final loss 4,260,000.00") and canceled.has("Handed back 1,200,000.00")
  expect canceled.last() == "Service pays 840,000.00"
}

test "a game after the end is handed back, whether or not its series needed it" with scenarios {
  (files, outcome) = each(
    (looking_back(30, march_end), "not needed"),
    (looking_back(30, march_end).with_open_series(), "if needed"),
    (march().with_field("series_ended_after", `{"playoff": 4}`), "not needed"),
  )
  found = files.rows()
  expect found.has("Loss 1,860,000.00")
  expect found.filter(row => row.starts_with("playoff-5"))
    == ["playoff-5 playoff, prime {outcome} 0.00", "playoff-5 {outcome} 0.00 1,200,000.00"]
  expect final_totals(found)
    == "Final loss 4,860,000.00; Final rebate 4,560,000.00; Handed back 2,400,000.00; "
      + "Earned 5,040,000.00; Paid 6,000,000.00; League pays 960,000.00"
}

test "a game that wasn't needed keeps its share only if it's promised by the end" with scenarios {
  eve = looking_back(63, "2027-05-10T23:59:59+01:00").rows()
  expect eve.has("playoff-5 not needed 0.00 1,200,000.00") and eve.has("Handed back 1,200,000.00")
  expect eve.last() == "Service pays 240,000.00"

  on_the_day = looking_back(64, "2027-05-11T23:59:59+01:00").rows()
  expect on_the_day.has("Handed back 0.00") and on_the_day.last() == "Service pays 1,440,000.00"
}

test "a balance of zero is the service's" with scenarios {
  expect march().having_received("960000").rows().last() == "Service pays 0.00"
}

test "a minimum that's missed at no loss gives an account with no matches" with scenarios {
  moved = Files {
    ..example().in_contract(`"percent": 80`, `"percent": 100`),
    delivery: `
      {"as_of": "2027-06-01T00:00:00Z", "series_ended_after": {"playoff": 4}, "played": [
      {"id": "round-1"}, {"id": "round-2"}, {"id": "round-3"}, {"id": "round-4"},
      {"id": "north-derby"}, {"id": "south-derby", "kickoff": "2027-03-07T12:30:00Z"},
      {"id": "playoff-4"}, {"id": "cup-final"}]}
      `,
  }

  expect moved.with_notice("2027-06-01").run().stdout.contains("unless cured\n\nFinal loss ")
}

test "a name can't add a line to the final account" with scenarios {
  expect march().renaming("cup-final", `x\nLeague pays 1.00`).rows().size == march().rows().size
}

test "once the contract has ended, the statement gives no installments" with scenarios {
  ended = march().having_received("1000000").valued_at(march_end)
  expect ended.run().stdout.contains("Already received   1,000,000.00\n\nNo installments remain.\n")
  expect final_totals(ended.rows())
    == "Final loss 4,860,000.00; Final rebate 4,560,000.00; Handed back 2,400,000.00; "
      + "Earned 5,040,000.00; Paid 5,000,000.00; Service pays 40,000.00"
}
