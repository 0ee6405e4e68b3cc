// What the command prints for a season with no notice.
import server/scenarios { CommandResult }
import ./example { Files, example, statement }

test "the example prints its statement" with scenarios {
  expect example().run() == CommandResult { stdout: statement }
}

test "the statement shows what's to come, a refund and a clawback" with scenarios {
  unbegun = Files { ..example(), delivery: `{"as_of": "2026-07-01T00:00:00Z", "played": []}` }
  early = unbegun.run().stdout
  expect early.count("still to come") == 8 and early.count("if needed") == 1
  expect early.contains("Right to terminate: no\n")

  late = example().valued_at("2028-06-01T00:00:00Z").run().stdout
  expect late.contains("Refund in cash   1,560,000.00\n\nNo installments remain.\n")

  overpaid = example().having_received("1560001").run().stdout
  expect overpaid.contains("Already received   1,560,001.00\nTo pay back                1.00\n")
}

test "a loss over the limit is given as the ground to terminate" with scenarios {
  at_dawn = example()
    .in_contract(`"terminate_above_percent": 30`, `"terminate_above_percent": 1`)
    .in_delivery("2027-01-09T20", "2027-01-09T05")
    .in_delivery(`, "kickoff": "2027-03-07T12:30:00Z"`, "")
  printed = at_dawn.run().stdout
  expect printed.contains("by cup-tie: regular, other hours")
  expect printed.contains("Right to terminate: yes\n") and not printed.contains("missed")
  expect printed.ends_with("- the loss is over the limit of 120,000.00\n")
}

test "a name can't add a line to the statement" with scenarios {
  name = each("cup-tie", "all-stars", "prime-time final")
  printed = example().renaming(name, `x\nRight to terminate: no`).run().stdout
  expect printed.lines().size == statement.lines().size
}
