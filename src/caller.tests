// Importing the library by name shows these tests only what its callers can see.
// test/readme.sh also runs them in a project that has added it.
import json
import time
import rebates {
  Acceptance, Airing, Amount, Category, Contract, Delivery, End, Fate, FinalAccount, Installment,
  Kind, Minimum, Money, Notice, Place, Played, Problem, Promise, Reduced, Replacement, SeriesGame,
  Settlement, Slot, Standing, Statement, Substitute, Tally, Tolerance, Verdict, Weekday, revalue,
}

const contract_file: Str = embed "../example/contract.json"
const schedule_file: Str = embed "../example/schedule.json"
const delivery_file: Str = embed "../example/delivery.json"

fn contract() -> Contract { json.decode_strict<Contract>(contract_file) }
fn schedule() -> List<Promise> { json.decode_strict<List<Promise>>(schedule_file) }
fn delivery() -> Delivery { json.decode_strict<Delivery>(delivery_file) }

fn clock(text: Str) -> time.TimeOfDay { time.TimeOfDay.read(text) else panic("not a time") }
fn date(text: Str) -> time.Date { time.Date.read(text) else panic("not a date") }
fn moment(text: Str) -> Moment { time.parse(text) else panic("not a timestamp") }

test "a caller can build every part of the input" {
  expect contract().installments.has(Installment { due: date("2027-06-15"), amount: 4_000_000 })
  expect contract().categories.get("derby") == Category { weight: 3, is_final: false }
  expect contract().tolerance == Tolerance.deductible(2.5)
  expect contract().minimums.has(Minimum { name: "matches", count: 6 })
  expect contract().slots.has(Slot {
    name: "weekend",
    days: [Weekday.sat, Weekday.sun],
    from: clock("12:00"),
    until: clock("19:00"),
    percent: 80,
  })

  expect schedule().has(Promise {
    id: "playoff-5",
    category: "playoff",
    kickoff: moment("2027-05-11T20:00:00+01:00"),
    if_series_reaches: SeriesGame { series: "playoff", game: 5 },
  })

  expect delivery().played.has(Played { id: "round-2", is_exclusive: false })
  expect delivery().replacements.has(Replacement {
    id: "cup-tie",
    category: "regular",
    kickoff: moment("2027-01-09T20:00:00Z"),
    accepted: Acceptance.for_any,
  })
}

test "a caller can read every part of a statement" {
  statement: Statement = revalue(contract(), schedule(), delivery())
  rebate: Money = statement.rebate
  expect rebate == 1_560_000

  settlement: Settlement = statement.settlement
  installments: List<Reduced> = settlement.installments
  expect installments.map(one => one.credit) == [1_040_000, 520_000]

  verdict: Verdict = statement.termination
  missed: List<Tally> = verdict.minimums.filter(tally => tally.is_missed())
  expect missed.map(tally => tally.name) == ["prime-time derbies"]

  place: Place = statement.places[2]
  fate: Fate = place.fate
  :replaced(Substitute { id, airing: Airing { category, .. } }) = fate else panic("not replaced")
  expect id == "cup-tie" and category == "regular"
}

test "a caller can read a notice and a final account" {
  as_of = moment("2027-04-07T23:59:59+01:00")
  statement = revalue(Contract { ..contract(), cure_days: 30 }, schedule(), Delivery {
    ..delivery(),
    as_of,
    notice_served: date("2027-03-08"),
  })

  expect statement.notice
    == Notice { end: End { day: date("2027-04-07"), moment: as_of }, standing: Standing.ended }

  account: FinalAccount = statement.final_account else panic("no account")
  balance: Amount = account.balance
  expect balance == -960_000
}

test "a caller can tell which refusal it got, and print it" {
  var twice = delivery()
  twice.played.push(Played { id: "round-1" })
  expect revalue(contract(), schedule(), twice) fails :repeated(:event, "round-1")
  expect "{Problem.repeated(Kind.event, "round-1")}" == `the event "round-1" is listed twice`
}
