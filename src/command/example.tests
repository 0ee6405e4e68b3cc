// The helpers for the command's tests, which start from the files in example/ and change them.
//
// The files stay as text, so that the tests also fix how each field is spelled. A change that
// doesn't find exactly one thing to replace fails its test.
import server/scenarios { CommandResult }
import ../main { run_with_files }

pub data Files { contract: Text, schedule: Text, delivery: Text }

const contract: Str = embed "../../example/contract.json"
const schedule: Str = embed "../../example/schedule.json"
const delivery: Str = embed "../../example/delivery.json"
pub const statement: Str = embed "../../example/statement.txt"

pub fn example() -> Files { Files { contract, schedule, delivery } }

// Running the command

pub fn Files.run(self, arguments: Str = "c s d") -> CommandResult {
  run_with_files(arguments, @contract, @schedule, @delivery)
}

// The lines of the statement, with one space between their columns.
pub fn Files.rows(self) -> List<Text> {
  printed = @run()
  expect printed.exit_code == 0
  printed.stdout.lines().map(line => line.words().list().join(" "))
}

pub fn refused(message: Str) -> CommandResult {
  CommandResult { exit_code: 1, stderr: "rebate: {message}\n" }
}

// Changing any text

fn replace_once(text: Str, before: Str, after: Str) -> Text {
  expect (before, text.count(before)) == (before, 1)
  text.replace(before, after)
}

pub fn Files.in_contract(self, before: Str, after: Str) -> Files {
  Files { ..self, contract: replace_once(@contract, before, after) }
}

pub fn Files.in_schedule(self, before: Str, after: Str) -> Files {
  Files { ..self, schedule: replace_once(@schedule, before, after) }
}

pub fn Files.in_delivery(self, before: Str, after: Str) -> Files {
  Files { ..self, delivery: replace_once(@delivery, before, after) }
}

// Changing the contract

pub fn Files.with_slot_before(self, next: Str, slot: Str) -> Files {
  start = "\{\"name\": \"{next}\","
  @in_contract(start, "{slot}, {start}")
}

// Changing the delivery

fn Files.adding_to(self, list: Str, item: Str) -> Files {
  @in_delivery("\"{list}\": [", "\"{list}\": [{item}, ")
}

pub fn Files.with_field(self, name: Str, value: Str) -> Files {
  @in_delivery(`"as_of"`, "\"{name}\": {value}, \"as_of\"")
}

pub fn Files.valued_at(self, moment: Str) -> Files {
  rest = @delivery.cut_text(`"as_of": "`).1 else panic("the delivery has no as_of")
  @in_delivery("\"as_of\": \"{rest.cut('"').0}\"", "\"as_of\": \"{moment}\"")
}

pub fn Files.with_open_series(self) -> Files {
  @in_delivery(`"series_ended_after": {"playoff": 4},`, "")
}

pub fn Files.playing(self, id: Str, kickoff: Str? = none) -> Files {
  moved = kickoff.map(moment => ", \"kickoff\": \"{moment}\"") else ""
  @adding_to("played", "\{\"id\": \"{id}\"{moved}}")
}

// Removes a match's entry from `played`, where it mustn't be the first.
pub fn Files.not_playing(self, id: Str) -> Files {
  start = ",\n    \{\"id\": \"{id}\""
  rest = @delivery.cut_text(start).1 else panic("the match isn't in played")
  @in_delivery("{start}{rest.cut('}').0}}", "")
}

pub fn Files.moving(self, id: Str, kickoff: Str) -> Files { @not_playing(id).playing(id, kickoff) }

pub fn Files.canceling(self, id: Str) -> Files { @adding_to("canceled", "\"{id}\"") }
