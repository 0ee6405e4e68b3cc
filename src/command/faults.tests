// The message and the exit code for faulty input.
import server/scenarios { CommandResult }
import ./example { Files, example, for_only, refused }

test "files that contradict each other exit with 1" with scenarios {
  expect example().in_delivery("round-1", "round-9").run()
    == refused(`there's no event called "round-9"`)
}

test "a file that's missing or malformed exits with 2" with scenarios {
  expect example().run("c x d")
    == CommandResult { exit_code: 2, stderr: "rebate: schedule: \"x\": no such file or folder\n" }

  misspelled = example().in_delivery("is_exclusive", "exclusive").run()
  expect misspelled.exit_code == 2 and misspelled.stderr.contains("exclusive isn't allowed here")

  expect example().in_contract("12000000", "-1").run()
    == CommandResult { exit_code: 2, stderr: "rebate: contract: \"fee\": can't be negative\n" }
}

test "files that are swapped or left out exit with 2" with scenarios {
  expect example().run("s c d")
    == CommandResult { exit_code: 2, stderr: "rebate: contract: must be an object\n" }
  expect example().run("c").exit_code == 2
}

test "of several faults, the one that's checked first gives the message" with scenarios {
  // Each adds a fault to those before it, and takes over the message.
  var files = example().moving("south-derby", "2017-03-07T20:00:00Z")
  expect files.run()
    == refused(`"south-derby" kicks off more than 365 days before the first promised match`)

  files = files.having_received("12000000.01")
  expect files.run() == refused("rebate_received is more than the fee")

  files = files.offering("round-1", "regular", "2026-09-05T20:00:00+01:00", for_only("round-4"))
  expect files.run()
    == refused(`"round-1" still counts in its own place, so it can't be accepted for another`)

  files = files.playing("round-1")
  expect files.run() == refused(`the event "round-1" is listed twice`)

  files = files.with_notice("2027-06-02")
  expect files.run() == refused("the notice is dated after the day of the valuation")
}

// For each list of names in a file: its first name, and the file with that name listed twice.
fn repeats(text: Str) -> List<(Text, Text)> {
  var found = List<(Text, Text)>()
  for at in 0..text.size {
    if not text[at..].starts_with(`["`) { continue }

    name = text[at + 2..].cut('"').0
    found.push((name, "{text[..=at]}\"{name}\", {text[at + 1..]}"))
  }

  found
}

// Finds the lists in the files themselves, so that it covers one that's added to the example.
test "a name that's repeated in any list is refused" with scenarios {
  plain = example()
  faulty = repeats(plain.contract).map(((name, contract)) => (name, Files { ..plain, contract }))
    + repeats(plain.schedule).map(((name, schedule)) => (name, Files { ..plain, schedule }))
    + repeats(plain.delivery).map(((name, delivery)) => (name, Files { ..plain, delivery }))
  expect not faulty.is_empty()
  for (name, files) in faulty {
    refusal = files.run()
    expect refusal.exit_code == 1 and refusal.stderr.ends_with("\"{name}\" is listed twice\n")
  }
}
