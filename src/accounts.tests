import ../rebates { revalue }
import ./samples { date, may_day, moment, offer, played, playoff_game, promise, schedule }
import ./seasons { Played, Replacement }

const end = moment("2027-04-30T23:59:59Z")

// On the last day of April, when all of the sample's matches are still to come.
fn in_april() -> Delivery {
  Delivery { as_of: moment("2027-04-30T12:00:00Z"), played: [], notice_served: date("2027-04-30") }
}

fn account(
  promises: [Promise],
  delivery: Delivery,
  contract: Contract = samples.contract(),
) -> FinalAccount {
  draw_up(contract, contract.load_zone(), promises, delivery, end)
}

test "a season that hasn't begun is handed back whole, with no tolerance" {
  found = account(schedule(), in_april())
  expect found.returns == [100, 100, 300, 500] and found.handed_back == 1000
  expect found.earned == 0 and found.paid == 600 and found.balance == -600
}

// It can keep more if a spare replacement fills a canceled place: see command/final_account.tests.
test "with no replacements, canceling matches after the end keeps the league just the tolerance" {
  canceled: List<Text> = each(["r1"], ["r1", "r2", "d", "f"])
  found = account(schedule(), Delivery { ..in_april(), canceled })
  expect found.loss + found.handed_back == 1000 and found.earned == 50
}

test "a match is handed back by its new kickoff, if that's after the end" {
  derby = Promise {
    ..promise("a", "derby"),
    kickoff: each(may_day("20:00"), may_day("20:00") - 72h),
  }

  at_end = account([derby], Delivery { ..in_april(), played: [Played { id: "a", kickoff: end }] })
  expect at_end.loss == 750 and at_end.handed_back == 0

  later =
    account([derby], Delivery { ..in_april(), played: [Played { id: "a", kickoff: end + 1s }] })
  expect later.loss == 750 and later.handed_back == 250
}

test "a lost match isn't handed back, even if a replacement fills its place" {
  replacement = Replacement { ..offer("x", "derby"), kickoff: end }
  found = account(schedule(), Delivery {
    ..in_april(),
    canceled: ["r1", "d"],
    replacements: [replacement],
  })

  expect found.losses == [100, 0, 225, 0] and found.returns == [0, 100, 0, 500]
  expect found.rebate == 275 and found.earned == 125
}

test "a replacement that's a second after the end counts for nothing" {
  replacement = Replacement { ..offer("x", "derby"), kickoff: end + 1s }
  expect account(schedule(), Delivery {
    ..in_april(),
    canceled: ["d"],
    replacements: [replacement],
  }).loss == 300
}

test "an undecided game is handed back whole, even if it's canceled, shared or put off" {
  delivery = each(
    Delivery { ..in_april(), canceled: ["game5"] },
    Delivery { ..in_april(), played: [Played { id: "game5", is_exclusive: false }] },
    Delivery {
      ..in_april(),
      played: [Played { id: "game5", kickoff: moment("2028-01-01T00:00:00Z") }],
    },
  )
  found = account([playoff_game(5)], delivery)
  expect found.loss == 0 and found.handed_back == 1000
}

test "the loss and what's handed back are rounded together, so they never pass the fee" {
  installments = [payments.Installment { due: date("2027-07-01"), amount: 0.01 }]
  contract = Contract { ..samples.contract(), fee: 0.01, installments, tolerance: :threshold(0) }
  found = account(schedule(), Delivery { ..in_april(), canceled: ["f"] }, contract)
  expect found.rebate == 0.01 and found.handed_back == 0 and found.earned == 0
}

test "the service may have received more than it has paid, until the balance is too large to hold" {
  overpaid = account(schedule(), Delivery { ..in_april(), rebate_received: 700 })
  expect overpaid.paid == -100 and overpaid.balance == 100

  fee: Money = 90_000_000_000_000_000
  installments = [payments.Installment { due: date("2027-07-01"), amount: fee }]
  past = [Promise { ..promise("a", "derby"), kickoff: end }]
  expect account(
    past,
    Delivery { ..in_april(), rebate_received: fee },
    Contract { ..samples.contract(), fee, installments },
  ) fails :balance_too_large
}

test "a statement has a final account if it has a notice and a right to terminate" {
  contract = Contract { ..samples.contract(), terminate_above_percent: 20 }
  short = Delivery { ..in_april(), canceled: ["d"] }
  expect revalue(contract, schedule(), short).final_account == account(schedule(), short)
  expect revalue(contract, schedule(), in_april()).final_account is none
  expect revalue(contract, schedule(), Delivery { ..short, notice_served: none }).final_account
    is none
}

test "an installment, a refund or a sum to pay back stands until the contract has ended" {
  contract = Contract { ..samples.contract(), terminate_above_percent: 20 }
  rebate_received: Money = each(0, 900)
  short = Delivery { ..in_april(), canceled: ["d", "f"], rebate_received }
  before = revalue(contract, schedule(), Delivery { ..short, as_of: end - 1s }).settlement
  expect before.installments.size == 2
  expect (before.refund, before.clawback) == if rebate_received == 0 { (350, 0) } else { (0, 150) }

  ended = revalue(contract, schedule(), Delivery { ..short, as_of: end }).settlement
  expect ended.installments.is_empty() and ended.refund == 0 and ended.clawback == 0
}

test "a game that wasn't needed is handed back by its promised kickoff, even if it's canceled" {
  swept = Delivery {
    ..in_april(),
    canceled: each([], ["game5"]),
    series_ended_after: Map.of_pairs([("playoff", 4)]),
  }

  (kickoff, handed_back) = each((end, 0), (end + 1s, 100_000))
  found = account([Promise { ..playoff_game(5), kickoff }], swept)
  expect found.loss == 0 and found.handed_back.units == handed_back
}
