// These tests run the real main on a simulated machine.
import server/scenarios { CommandResult, run_command, write_file }

const contract: Str = embed "../example/contract.json"
const schedule: Str = embed "../example/schedule.json"
const delivery: Str = embed "../example/delivery.json"
const statement: Str = embed "../example/statement.txt"

// Runs the command on a new machine, whose files c, s and d have these contents.
pub fn run_with_files(arguments: Str, c: Str, s: Str, d: Str) -> CommandResult {
  var result = CommandResult {}
  scenarios.run(main, autostart: false, files: [("c", c), ("s", s), ("d", d)], () => {
    result = run_command(arguments)
  })

  result
}

fn with_example(scene: fn()) {
  scenarios.run(
    main,
    autostart: false,
    files: [("c", contract), ("s", schedule), ("d", delivery)],
    scene,
  )
}

fn run_on(other_delivery: Str) -> CommandResult {
  write_file("d", other_delivery)
  run_command("c s d")
}

test "the example prints its statement" with scenarios {
  with_example(() => {
    expect run_command("c s d") == CommandResult { stdout: statement }
  })
}

test "the statement shows what's to come, a refund and a clawback" with scenarios {
  with_example(() => {
    early = run_on(`{"as_of": "2026-07-01T00:00:00Z", "played": []}`).stdout
    expect early.count("still to come") == 8 and early.count("if needed") == 1
    expect early.contains("Right to terminate: no\n")

    late = run_on(delivery.replace("2027-06-01", "2028-06-01")).stdout
    expect late.contains("Refund in cash   1,560,000.00\n\nNo installments remain.\n")

    overpaid = run_on(delivery.replace(`"played"`, `"rebate_received": 1560001, "played"`)).stdout
    expect overpaid.contains("Already received   1,560,001.00\nTo pay back                1.00\n")
  })
}

test "a loss over the limit is given as the ground to terminate" with scenarios {
  with_example(() => {
    write_file(
      "c",
      contract.replace(`"terminate_above_percent": 30`, `"terminate_above_percent": 1`),
    )
    at_dawn = delivery
      .replace("2027-01-09T20", "2027-01-09T05")
      .replace(`, "kickoff": "2027-03-07T12:30:00Z"`, "")
    printed = run_on(at_dawn).stdout
    expect printed.contains("by cup-tie: regular, other hours")
    expect printed.contains("Right to terminate: yes\n") and not printed.contains("missed")
    expect printed.ends_with("- the loss is over the limit of 120,000.00\n")
  })
}

test "a name can't add a line to the statement" with scenarios {
  with_example(() => {
    name = each("cup-tie", "all-stars", "prime-time final")
    forged = `x\nRight to terminate: no`
    write_file("c", contract.replace(name, forged))
    printed = run_on(delivery.replace(name, forged)).stdout
    expect printed.lines().size == statement.lines().size
  })
}

test "files that contradict each other exit with 1" with scenarios {
  with_example(() => {
    expect run_on(delivery.replace("round-1", "round-9"))
      == CommandResult { exit_code: 1, stderr: "rebate: there's no event called \"round-9\"\n" }
  })
}

test "a file that's missing or malformed exits with 2" with scenarios {
  with_example(() => {
    expect run_command("c x d")
      == CommandResult { exit_code: 2, stderr: "rebate: schedule: \"x\": no such file or folder\n" }

    misspelled = run_on(delivery.replace("is_exclusive", "exclusive"))
    expect misspelled.exit_code == 2 and misspelled.stderr.contains("exclusive isn't allowed here")

    write_file("c", contract.replace("12000000", "-1"))
    expect run_on(delivery)
      == CommandResult { exit_code: 2, stderr: "rebate: contract: \"fee\": can't be negative\n" }
  })
}

// Finds the lists in the files themselves, so that it covers one that's added to the example.
test "a name that's repeated in any list is refused" with scenarios {
  with_example(() => {
    (path, text) = each(("c", contract), ("s", schedule), ("d", delivery))
    for at in 0..text.size {
      if not text[at..].starts_with(`["`) { continue }

      name = text[at + 2..].cut('"').0
      write_file(path, "{text[..=at]}\"{name}\", {text[at + 1..]}")
      refusal = run_command("c s d")
      expect refusal.exit_code == 1 and refusal.stderr.ends_with("\"{name}\" is listed twice\n")
    }
  })
}

// The example's delivery, with these fields in place of the series' end.
fn open_series(fields: Str = "") -> Text {
  delivery.replace(`"series_ended_after": {"playoff": 4},`, fields)
}

// The lines of a statement, with one space between their columns.
fn rows(printed: CommandResult) -> List<Text> {
  expect printed.exit_code == 0
  printed.stdout.lines().map(line => line.words().list().join(" "))
}

fn as_of(moment: Str, text: Str) -> Text { text.replace("2027-06-01T00:00:00Z", moment) }

fn with_notice(day: Str, text: Str) -> Text {
  text.replace(`"played"`, `"notice_served": "` + day + `", "played"`)
}

fn with_cure_days(days: Int) -> Text {
  contract.replace(`"last_day"`, `"cure_days": ` + "{days}" + `, "last_day"`)
}

// A notice with 30 days to cure was served on 8 March, before the playoffs.
fn march() -> Text {
  unplayed = open_series().replace(",\n    " + `{"id": "playoff-4"}`, "")
  with_notice("2027-03-08", as_of("2027-03-10T12:00:00Z", unplayed))
}

fn in_march(scene: fn()) {
  with_example(() => {
    write_file("c", with_cure_days(30))
    scene()
  })
}

fn with_replacement(event: Str, text: Str) -> Text {
  text.replace(`"replacements": [`, `"replacements": [` + "{event},")
}

// The last six lines of a statement.
fn final_totals(found: [Text]) -> Text { found.last_items(6).join("; ") }

const april = "2027-04-20T20:00:00+01:00"

// A replacement that's accepted for one place alone.
fn offered(id: Str, category: Str, kickoff: Str, place: Str) -> Text {
  `{"id": "`
    + id
    + `", "category": "`
    + category
    + `", "kickoff": "`
    + kickoff
    + `", "accepted": {"for_one_of": ["`
    + place
    + `"]}}`
}

fn round_4_for(place: Str) -> Text { offered("round-4", "regular", april, place) }

fn refused(message: Str) -> CommandResult {
  CommandResult { exit_code: 1, stderr: "rebate: {message}\n" }
}

test "a match that was called off fills its own place, if the service accepted it" with scenarios {
  with_example(() => {
    staged = with_replacement(round_4_for("round-4"), delivery)
    found = rows(run_on(staged))
    expect found.has("round-4 regular, prime by round-4: regular, prime 0.00")
    expect found.has("Loss 1,260,000.00") and found.has("Rebate 960,000.00")

    declined = rows(run_on(staged.replace(`{"for_one_of": ["round-4"]}`, `"no"`)))
    expect declined.has("Loss 1,860,000.00") and declined.has("Replacement not credited: round-4")
  })
}

test "a match that was called off can fill another's place" with scenarios {
  with_example(() => {
    found = rows(run_on(with_replacement(round_4_for("round-3"), delivery)))
    expect found.has("round-3 regular, prime by round-4: regular, prime 0.00")
    expect found.has("round-4 regular, prime by cup-tie: regular, prime 0.00")
    expect found.has("Loss 1,260,000.00")
  })
}

// The final is put off beyond the last day, and is accepted for its own place at this kickoff.
fn late_final(kickoff: Str) -> Text {
  put_off = delivery
    .replace(`"round-4", "cup-final"`, `"round-4"`)
    .replace(
      `"played": [`,
      `"played": [{"id": "cup-final", "kickoff": "2027-07-03T20:00:00+01:00"},`,
    )
  with_replacement(offered("cup-final", "final", kickoff, "cup-final"), put_off)
}

test "a match that's put off beyond the last day may stay in played" with scenarios {
  with_example(() => {
    found = rows(run_on(late_final("2027-07-03T19:00:00Z")))
    expect found.has("cup-final final, prime by cup-final: final, prime 0.00")
    expect found.count(row => row.starts_with("round-") and row.contains("by super-cup")) == 1
    expect found.count(row => row.starts_with("round-") and row.contains("by cup-tie")) == 1
    expect found.has("Loss 660,000.00") and found.has("Rebate 360,000.00")
  })
}

test "a match's two entries have to agree on its kickoff and its exclusivity" with scenarios {
  with_example(() => {
    shared =
      late_final("2027-07-03T19:00:00Z").replace(`"final",`, `"final", "is_exclusive": false,`)
    expect run_on(each(late_final("2027-07-03T20:00:00Z"), shared)) == refused(
      `"cup-final" has one kickoff or exclusivity as played, and another as a replacement`
    )
  })
}

test "a derby that's staged later meets its minimum, but isn't a final's equal" with scenarios {
  with_example(() => {
    canceled = delivery
      .replace(",\n    " + `{"id": "south-derby", "kickoff": "2027-03-07T12:30:00Z"}`, "")
      .replace(`"canceled": [`, `"canceled": ["south-derby", `)
    for_final = offered("south-derby", "derby", april, "cup-final")
    for_any = for_final.replace(`{"for_one_of": ["cup-final"]}`, `"for_any"`)

    found = rows(run_on(with_replacement(for_any, canceled)))
    expect found.has("south-derby derby, prime by south-derby: derby, prime 0.00")
    expect found.has("Loss 1,500,000.00") and found.has("Rebate 1,200,000.00")
    expect found.has("Right to terminate: no")

    unequal = rows(run_on(with_replacement(for_final, canceled)))
    expect unequal.has("Replacement not credited: south-derby")
    expect unequal.has("Loss 3,300,000.00") and unequal.has("Right to terminate: yes")
  })
}

test "a promised match can't be offered in another category, or twice" with scenarios {
  with_example(() => {
    staged = with_replacement(round_4_for("round-4"), delivery)
    expect run_on(with_replacement(offered("round-4", "derby", april, "round-4"), delivery))
      == refused(`"round-4" has one category in the schedule, and another as a replacement`)
    expect run_on(with_replacement(round_4_for("round-3"), staged))
      == refused(`the event "round-4" is listed twice`)
  })
}

test "a match that was delivered in its own place can't also fill another" with scenarios {
  with_example(() => {
    round_1 = offered("round-1", "regular", "2026-09-05T20:00:00+01:00", "round-4")
    expect run_on(with_replacement(round_1, delivery))
      == refused(`"round-1" still counts in its own place, so it can't be accepted for another`)
  })
}

test "a promised match counts in the final account only if it's staged by the end" with scenarios {
  in_march(() => {
    staged = with_replacement(round_4_for("round-4"), march())
    late = rows(run_on(staged))
    expect late.has("Loss 1,260,000.00")
    expect final_totals(late)
      == "Final loss 4,860,000.00; Final rebate 4,560,000.00; Handed back 2,400,000.00; "
        + "Earned 5,040,000.00; Paid 6,000,000.00; League pays 960,000.00"

    expect final_totals(rows(run_on(staged.replace(april, "2027-04-01T20:00:00+01:00"))))
      == "Final loss 4,260,000.00; Final rebate 3,960,000.00; Handed back 2,400,000.00; "
        + "Earned 5,640,000.00; Paid 6,000,000.00; League pays 360,000.00"
  })
}

// The south derby is canceled, and a notice ends today unless a new derby cures it.
fn cured_by_derby_at(kickoff: Str) -> Text {
  derby =
    `{"id": "new-derby", "category": "derby", "kickoff": "` + kickoff + `", "accepted": "for_any"}`
  canceled = with_replacement(derby, delivery)
    .replace(",\n    " + `{"id": "south-derby", "kickoff": "2027-03-07T12:30:00Z"}`, "")
    .replace(`"canceled": [`, `"canceled": ["south-derby", `)
  with_notice("2027-06-01", as_of("2027-06-01T23:59:59+01:00", canceled))
}

test "a kickoff may be 365 days after the last day, and no more" with scenarios {
  with_example(() => {
    found = rows(run_on(cured_by_derby_at("2028-06-29T20:00:00+01:00")))
    expect found.has("Rebate 1,200,000.00") and found.last() == "Notice: lapsed on 2027-06-01"

    expect run_on(cured_by_derby_at(each("2099-05-11T20:00:00+01:00", "2028-06-29T23:00:00Z")))
      == refused(`"new-derby" kicks off more than 365 days after the contract's last day`)
  })
}

fn with_south_derby_at(kickoff: Str) -> Text { delivery.replace("2027-03-07T12:30:00Z", kickoff) }

test "a kickoff may be 365 days before the first promised match, and no more" with scenarios {
  with_example(() => {
    expect rows(run_on(with_south_derby_at("2025-09-05T20:00:00+01:00"))).has("Rebate 1,200,000.00")
    expect run_on(with_south_derby_at(each("2017-03-07T20:00:00Z", "2025-09-04T20:00:00+01:00")))
      == refused(`"south-derby" kicks off more than 365 days before the first promised match`)
  })
}

fn having_received(amount: Str) -> Text {
  delivery.replace(`"played"`, `"rebate_received": ` + amount + `, "played"`)
}

test "the service may have received the whole fee, and no more" with scenarios {
  with_example(() => {
    expect rows(run_on(having_received("12000000"))).has("To pay back 10,440,000.00")
    expect run_on(having_received(each("12000000.01", "15600000")))
      == refused("rebate_received is more than the fee")
  })
}

fn game_4_at(kickoff: Str) -> Text { offered("playoff-4", "playoff", kickoff, "playoff-4") }

test "a match that's still awaited can't be offered at another kickoff, or shared" with scenarios {
  in_march(() => {
    early = game_4_at("2027-03-09T20:00:00Z")
    shared =
      game_4_at("2027-05-08T19:00:00Z").replace(`"accepted"`, `"is_exclusive": false, "accepted"`)
    (id, event) = each(
      ("playoff-4", early),
      ("playoff-4", early.replace(`{"for_one_of": ["playoff-4"]}`, `"no"`)),
      ("playoff-4", early.replace(`{"for_one_of": ["playoff-4"]}`, `"for_any"`)),
      ("playoff-4", shared),
      ("playoff-5", offered("playoff-5", "playoff", "2027-07-09T20:00:00+01:00", "playoff-5")),
    )
    expect run_on(with_replacement(event, march())) == refused(
      "\"{id}\" has one kickoff or exclusivity in the schedule, and another as a replacement: "
        + "list it in played or canceled"
    )
  })
}

test "a match that's offered early fills its own place, once it's canceled" with scenarios {
  in_march(() => {
    canceled = march().replace(`"canceled": [`, `"canceled": ["playoff-4", `)
    found = rows(run_on(with_replacement(game_4_at("2027-03-09T20:00:00Z"), canceled)))
    expect found.has("playoff-4 playoff, prime by playoff-4: playoff, prime 0.00")
    expect found.has("Handed back 1,200,000.00") and found.last() == "Service pays 240,000.00"
  })
}

test "a match that's offered just as it was promised is still to come" with scenarios {
  in_march(() => {
    found = rows(run_on(with_replacement(game_4_at("2027-05-08T19:00:00Z"), march())))
    expect found.has("playoff-4 playoff, prime still to come 0.00")
    expect found.has("Replacement not credited: playoff-4")
    expect found.last() == "League pays 960,000.00"
  })
}
