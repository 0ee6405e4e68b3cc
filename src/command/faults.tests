// The message and the exit code for faulty input.
import server/scenarios { CommandResult }
import ./example { Files, example, refused }

test "files that contradict each other exit with 1" with scenarios {
  expect example().in_delivery("round-1", "round-9").run()
    == refused(`there's no event called "round-9"`)
}

test "a file that's missing or malformed exits with 2" with scenarios {
  expect example().run("c x d")
    == CommandResult { exit_code: 2, stderr: "rebate: schedule: \"x\": no such file or folder\n" }

  misspelled = example().in_delivery("is_exclusive", "exclusive").run()
  expect misspelled.exit_code == 2 and misspelled.stderr.contains("exclusive isn't allowed here")

  expect example().in_contract("12000000", "-1").run()
    == CommandResult { exit_code: 2, stderr: "rebate: contract: \"fee\": can't be negative\n" }
}

// For each list of names in a file: its first name, and the file with that name listed twice.
fn repeats(text: Str) -> List<(Text, Text)> {
  var found = List<(Text, Text)>()
  for at in 0..text.size {
    if not text[at..].starts_with(`["`) { continue }

    name = text[at + 2..].cut('"').0
    found.push((name, "{text[..=at]}\"{name}\", {text[at + 1..]}"))
  }

  found
}

// Finds the lists in the files themselves, so that it covers one that's added to the example.
test "a name that's repeated in any list is refused" with scenarios {
  plain = example()
  faulty = repeats(plain.contract).map(((name, contract)) => (name, Files { ..plain, contract }))
    + repeats(plain.schedule).map(((name, schedule)) => (name, Files { ..plain, schedule }))
    + repeats(plain.delivery).map(((name, delivery)) => (name, Files { ..plain, delivery }))
  expect not faulty.is_empty()
  for (name, files) in faulty {
    refusal = files.run()
    expect refusal.exit_code == 1 and refusal.stderr.ends_with("\"{name}\" is listed twice\n")
  }
}
