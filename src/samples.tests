// Inputs that the tests share.
import time
import ./contracts { Category, Contract, Count, Minimum }
import ./payments { Installment }
import ./placing/budgets { default_effort }
import ../rebates { Statement, revalue }
import ./seasons { Acceptance, Delivery, Played, Promise, Replacement, SeriesGame }
import ./slots { Slot }

pub fn clock(text: Str) -> time.TimeOfDay { time.TimeOfDay.read(text) else panic("not a time") }
pub fn date(text: Str) -> time.Date { time.Date.read(text) else panic("not a date") }
pub fn moment(text: Str) -> Moment { time.parse(text) else panic("not a timestamp") }
pub fn may_day(at: Str) -> Moment { date("2027-05-01").at(clock(at)) }

// A gala weighs more than a final, but only a super cup is a final's equal.
pub fn contract() -> Contract {
  Contract {
    fee: 1000,
    installments: [
      Installment { due: date("2027-01-01"), amount: 600 },
      Installment { due: date("2027-07-01"), amount: 300 },
      Installment { due: date("2027-08-01"), amount: 100 },
    ],
    categories: Map.of_pairs([
      ("regular", Category { weight: 1, is_final: false }),
      ("derby", Category { weight: 3, is_final: false }),
      ("final", Category { weight: 5, is_final: true, equals: ["super_cup"] }),
      ("super_cup", Category { weight: 4, is_final: true, equals: ["gala"] }),
      ("gala", Category { weight: 9, is_final: false }),
    ]),
    last_day: date("2027-06-30"),
    time_zone: "UTC",
    slots: [
      Slot { name: "prime", from: clock("19:00"), until: clock("22:00"), percent: 100 },
      Slot { name: "day", from: clock("12:00"), until: clock("23:00"), percent: 80 },
    ],
    other_hours_percent: 25,
    non_exclusive_percent: 50,
    tolerance: :deductible(5),
  }
}

// An exclusive match in prime time.
pub fn promise(id: Str, category: Str) -> Promise {
  Promise { id, category, kickoff: may_day("20:00") }
}

pub fn playoff_game(game: Int) -> Promise {
  Promise {
    ..promise("game{game}", "final"),
    if_series_reaches: SeriesGame { series: "playoff", game },
  }
}

// A season that's over, in which these matches were played as promised.
pub fn played(ids: [Str]) -> Delivery {
  Delivery { as_of: moment("2027-06-01T00:00:00Z"), played: ids.map(id => Played { id }) }
}

// Under `contract`, these are worth 100, 100, 300 and 500.
pub fn schedule() -> List<Promise> {
  [promise("r1", "regular"), promise("r2", "regular"), promise("d", "derby"), promise("f", "final")]
}

pub fn in_prime_time(count: Count, category: Str) -> Minimum {
  Minimum { name: category, count, categories: [category], slots: ["prime"] }
}

pub fn offer(id: Str, category: Str, take accepted: Acceptance = :for_any) -> Replacement {
  Replacement { id, category, kickoff: may_day("20:00"), accepted }
}

// All three parts of the library's input.
pub data Season { contract: Contract, schedule: List<Promise>, delivery: Delivery }

pub fn Season.statement(self, effort: Size = default_effort) -> Statement {
  revalue(@contract, @schedule, @delivery, effort)
}

// Returns none if the search leaves a yes or a no open. A loss that's far above its floor still
// fails, so a test that expects better of the search notices.
pub fn Season.statement_unless_in_doubt(self, effort: Size) -> Statement? {
  @statement(effort) catch :loss_too_close_to_call | :replacements_too_entangled { none }
}

// Returns none for any of the search's three refusals.
pub fn Season.statement_if_settled(self, effort: Size) -> Statement? {
  @statement_unless_in_doubt(effort) catch :loss_far_above_floor(_, _) { none }
}
