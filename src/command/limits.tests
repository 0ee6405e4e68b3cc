// The limits on dates and on the rebate received.
import server/scenarios
import ./example { Files, example, for_any, refused }

// The south derby is canceled, and a notice ends today unless a new derby cures it.
fn cured_by_derby_at(kickoff: Str) -> Files {
  example()
    .canceling_south_derby()
    .offering("new-derby", "derby", kickoff, for_any)
    .with_notice("2027-06-01")
    .valued_at("2027-06-01T23:59:59+01:00")
}

test "a kickoff may be 365 days after the last day, and no more" with scenarios {
  found = cured_by_derby_at("2028-06-29T20:00:00+01:00").rows()
  expect found.has("Rebate 1,200,000.00") and found.last() == "Notice: lapsed on 2027-06-01"

  expect cured_by_derby_at(each("2099-05-11T20:00:00+01:00", "2028-06-29T23:00:00Z")).run()
    == refused(`"new-derby" kicks off more than 365 days after the contract's last day`)
}

test "a kickoff may be 365 days before the first promised match, and no more" with scenarios {
  found = example().moving("south-derby", "2025-09-05T20:00:00+01:00").rows()
  expect found.has("Rebate 1,200,000.00")

  too_early = each("2017-03-07T20:00:00Z", "2025-09-04T20:00:00+01:00")
  expect example().moving("south-derby", too_early).run()
    == refused(`"south-derby" kicks off more than 365 days before the first promised match`)
}

test "a match can't be promised for after the last day, but its replacement may be later"
    with scenarios {
  expect example().in_contract("2027-06-30", "2027-05-21").run()
    == refused(`"cup-final" is promised for after the contract's last day`)

  found = example().in_contract("2027-06-30", "2027-05-22").rows()
  expect found.has("Rebate 1,560,000.00")
  expect found.has("cup-final final, prime by super-cup: super_cup, prime 600,000.00")
}

test "the service may have received the whole fee, and no more" with scenarios {
  expect example().having_received("12000000").rows().has("To pay back 10,440,000.00")
  expect example().having_received(each("12000000.01", "15600000")).run()
    == refused("rebate_received is more than the fee")
}
