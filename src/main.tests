// These tests run the real main on a simulated machine.
import server/scenarios { CommandResult, run_command, write_file }

const contract: Str = embed "../example/contract.json"
const schedule: Str = embed "../example/schedule.json"
const delivery: Str = embed "../example/delivery.json"
const statement: Str = embed "../example/statement.txt"

// Runs the command on a new machine, whose files c, s and d have these contents.
pub fn run_with_files(arguments: Str, c: Str, s: Str, d: Str) -> CommandResult {
  var result = CommandResult {}
  scenarios.run(main, autostart: false, files: [("c", c), ("s", s), ("d", d)], () => {
    result = run_command(arguments)
  })

  result
}

fn with_example(scene: fn()) {
  scenarios.run(
    main,
    autostart: false,
    files: [("c", contract), ("s", schedule), ("d", delivery)],
    scene,
  )
}

fn run_on(other_delivery: Str) -> CommandResult {
  write_file("d", other_delivery)
  run_command("c s d")
}

test "the example prints its statement" with scenarios {
  with_example(() => {
    expect run_command("c s d") == CommandResult { stdout: statement }
  })
}

test "the statement shows what's to come, a refund and a clawback" with scenarios {
  with_example(() => {
    early = run_on(`{"as_of": "2026-07-01T00:00:00Z", "played": []}`).stdout
    expect early.count("still to come") == 8 and early.count("if needed") == 1
    expect early.contains("Right to terminate: no\n")

    late = run_on(delivery.replace("2027-06-01", "2028-06-01")).stdout
    expect late.contains("Refund in cash   1,560,000.00\n\nNo installments remain.\n")

    overpaid = run_on(delivery.replace(`"played"`, `"rebate_received": 1560001, "played"`)).stdout
    expect overpaid.contains("Already received   1,560,001.00\nTo pay back                1.00\n")
  })
}

test "a loss over the limit is given as the ground to terminate" with scenarios {
  with_example(() => {
    write_file(
      "c",
      contract.replace(`"terminate_above_percent": 30`, `"terminate_above_percent": 1`),
    )
    at_dawn = delivery
      .replace("2027-01-09T20", "2027-01-09T05")
      .replace(`, "kickoff": "2027-03-07T12:30:00Z"`, "")
    printed = run_on(at_dawn).stdout
    expect printed.contains("by cup-tie: regular, other hours")
    expect printed.contains("Right to terminate: yes\n") and not printed.contains("missed")
    expect printed.ends_with("- the loss is over the limit of 120,000.00\n")
  })
}

test "a name can't add a line to the statement" with scenarios {
  with_example(() => {
    name = each("cup-tie", "all-stars", "prime-time final")
    forged = `x\nRight to terminate: no`
    write_file("c", contract.replace(name, forged))
    printed = run_on(delivery.replace(name, forged)).stdout
    expect printed.lines().size == statement.lines().size
  })
}

test "files that contradict each other exit with 1" with scenarios {
  with_example(() => {
    expect run_on(delivery.replace("round-1", "round-9"))
      == CommandResult { exit_code: 1, stderr: "rebate: there's no event called \"round-9\"\n" }
  })
}

test "a file that's missing or malformed exits with 2" with scenarios {
  with_example(() => {
    expect run_command("c x d")
      == CommandResult { exit_code: 2, stderr: "rebate: schedule: \"x\": no such file or folder\n" }

    misspelled = run_on(delivery.replace("is_exclusive", "exclusive"))
    expect misspelled.exit_code == 2 and misspelled.stderr.contains("exclusive isn't allowed here")

    write_file("c", contract.replace("12000000", "-1"))
    expect run_on(delivery)
      == CommandResult { exit_code: 2, stderr: "rebate: contract: \"fee\": can't be negative\n" }
  })
}

// Finds the lists in the files themselves, so that it covers one that's added to the example.
test "a name that's repeated in any list is refused" with scenarios {
  with_example(() => {
    (path, text) = each(("c", contract), ("s", schedule), ("d", delivery))
    for at in 0..text.size {
      if not text[at..].starts_with(`["`) { continue }

      name = text[at + 2..].cut('"').0
      write_file(path, "{text[..=at]}\"{name}\", {text[at + 1..]}")
      refusal = run_command("c s d")
      expect refusal.exit_code == 1 and refusal.stderr.ends_with("\"{name}\" is listed twice\n")
    }
  })
}
