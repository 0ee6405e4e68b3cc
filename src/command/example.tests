// The helpers for the command's tests, which start from the files in example/ and change them.
//
// The files stay as text, so that the tests also fix how each field is spelled. A change that
// doesn't find exactly one thing to replace fails its test.
import server/scenarios { CommandResult }
import ../main { run_with_files }

pub data Files { contract: Text, schedule: Text, delivery: Text }

const contract: Str = embed "../../example/contract.json"
const schedule: Str = embed "../../example/schedule.json"
const delivery: Str = embed "../../example/delivery.json"
pub const statement: Str = embed "../../example/statement.txt"

pub fn example() -> Files { Files { contract, schedule, delivery } }

// A notice with 30 days to cure was served on 8 March, before the playoffs.
pub fn march() -> Files { march_without_notice().with_notice("2027-03-08") }

pub fn march_without_notice() -> Files {
  example().with_cure_days(30).with_open_series().not_playing("playoff-4").valued_at(mid_march)
}

pub const mid_march = "2027-03-10T12:00:00Z"
pub const march_end = "2027-04-07T23:59:59+01:00"  // the end of that notice
pub const april = "2027-04-20T20:00:00+01:00"      // a kickoff in prime time, after that end

// Running the command

pub fn Files.run(self, arguments: Str = "c s d") -> CommandResult {
  run_with_files(arguments, @contract, @schedule, @delivery)
}

// The lines of the statement, with one space between their columns.
pub fn Files.rows(self) -> List<Text> {
  printed = @run()
  expect printed.exit_code == 0
  printed.stdout.lines().map(line => line.words().list().join(" "))
}

// The final account's six figures, from a statement's rows.
pub fn final_totals(rows: [Text]) -> Text { rows.last_items(6).join("; ") }

pub fn refused(message: Str) -> CommandResult {
  CommandResult { exit_code: 1, stderr: "rebate: {message}\n" }
}

// Changing any text

fn replace_once(text: Str, before: Str, after: Str) -> Text {
  expect (before, text.count(before)) == (before, 1)
  text.replace(before, after)
}

pub fn Files.in_contract(self, before: Str, after: Str) -> Files {
  Files { ..self, contract: replace_once(@contract, before, after) }
}

pub fn Files.in_schedule(self, before: Str, after: Str) -> Files {
  Files { ..self, schedule: replace_once(@schedule, before, after) }
}

pub fn Files.in_delivery(self, before: Str, after: Str) -> Files {
  Files { ..self, delivery: replace_once(@delivery, before, after) }
}

// Changes a name wherever it's used.
pub fn Files.renaming(self, name: Str, new_name: Str) -> Files {
  renamed = Files {
    contract: @contract.replace(name, new_name),
    schedule: @schedule.replace(name, new_name),
    delivery: @delivery.replace(name, new_name),
  }

  expect renamed != self
  renamed
}

// Changing the contract

pub fn Files.with_cure_days(self, days: Int) -> Files {
  @in_contract(`"last_day"`, "\"cure_days\": {days}, \"last_day\"")
}

pub fn Files.with_slot_before(self, next: Str, slot: Str) -> Files {
  start = "\{\"name\": \"{next}\","
  @in_contract(start, "{slot}, {start}")
}

// Changing the delivery

fn Files.adding_to(self, list: Str, item: Str) -> Files {
  @in_delivery("\"{list}\": [", "\"{list}\": [{item}, ")
}

pub fn Files.with_field(self, name: Str, value: Str) -> Files {
  @in_delivery(`"as_of"`, "\"{name}\": {value}, \"as_of\"")
}

pub fn Files.with_notice(self, day: Str) -> Files { @with_field("notice_served", "\"{day}\"") }

pub fn Files.having_received(self, amount: Str) -> Files { @with_field("rebate_received", amount) }

pub fn Files.valued_at(self, moment: Str) -> Files {
  rest = @delivery.cut_text(`"as_of": "`).1 else panic("the delivery has no as_of")
  @in_delivery("\"as_of\": \"{rest.cut('"').0}\"", "\"as_of\": \"{moment}\"")
}

pub fn Files.with_open_series(self) -> Files {
  @in_delivery(`"series_ended_after": {"playoff": 4},`, "")
}

pub fn Files.playing(self, id: Str, kickoff: Str? = none) -> Files {
  moved = kickoff.map(moment => ", \"kickoff\": \"{moment}\"") else ""
  @adding_to("played", "\{\"id\": \"{id}\"{moved}}")
}

// Removes a match's entry from `played`, where it mustn't be the first.
pub fn Files.not_playing(self, id: Str) -> Files {
  start = ",\n    \{\"id\": \"{id}\""
  rest = @delivery.cut_text(start).1 else panic("the match isn't in played")
  @in_delivery("{start}{rest.cut('}').0}}", "")
}

pub fn Files.moving(self, id: Str, kickoff: Str) -> Files { @not_playing(id).playing(id, kickoff) }

pub fn Files.canceling(self, id: Str) -> Files { @adding_to("canceled", "\"{id}\"") }

pub fn Files.canceling_south_derby(self) -> Files {
  @not_playing("south-derby").canceling("south-derby")
}

// The values of a replacement's `accepted`.
pub const for_any = `"for_any"`
pub const for_none = `"no"`
pub fn for_only(place: Str) -> Text { "\{\"for_one_of\": [\"{place}\"]}" }

// Adds a replacement. Its entry has no `is_exclusive` unless it's shared.
pub fn Files.offering(
  self,
  id: Str,
  category: Str,
  kickoff: Str,
  accepted: Str,
  is_shared: Bool = false,
) -> Files {
  event = "\"id\": \"{id}\", \"category\": \"{category}\", \"kickoff\": \"{kickoff}\""
  rights = if is_shared { `, "is_exclusive": false` } else { "" }
  @adding_to("replacements", "\{{event}{rights}, \"accepted\": {accepted}}")
}
