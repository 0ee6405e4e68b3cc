import ./src/samples { may_day, played, playoff_game, promise, schedule }
import ./src/seasons { Played }

test "a full season earns nothing" {
  statement = revalue(samples.contract(), schedule(), played(["r1", "r2", "d", "f"]))
  expect statement.loss == 0 and statement.rebate == 0
}

test "cancellations and downgrades add up, and the deductible comes off once" {
  var delivery = played(["r1", "f"])
  delivery.played.push(Played { id: "d", kickoff: may_day("15:00") })
  statement = revalue(samples.contract(), schedule(), delivery)
  expect statement.losses == [0, 100, 60, 0]
  expect statement.loss == 160 and statement.tolerance == 50 and statement.rebate == 110
}

test "a series that ends early doesn't raise the price of another loss" {
  games = [promise("d", "derby"), playoff_game(5)]
  swept = Delivery { ..played([]), series_ended_after: Map.of_pairs([("playoff", 4)]) }
  expect revalue(samples.contract(), games, swept).loss == 375
  expect revalue(samples.contract(), games, played(["game5"])).loss == 375
}

test "losing every match loses exactly the fee" {
  thirds = ["a", "b", "c"].map(id => promise(id, "regular"))
  expect revalue(samples.contract(), thirds, played([])).losses == [333.34, 333.33, 333.33]
}

test "a schedule that the fee can't be spread over is refused" {
  var contract = samples.contract()
  expect revalue(contract, [], played([])) fails :worthless_schedule

  contract.categories["huge"] = contracts.Category { weight: 100_000_000, is_final: false }
  huge = List.filled_by(10, n => promise("m{n}", "huge"))
  expect revalue(contract, huge[..9], played([])).loss == 1000
  expect revalue(contract, huge, played([])) fails :weights_too_large
}

test "the contract's zone says which installments remain" {
  delivery = Delivery { ..played([]), as_of: samples.moment("2027-06-30T23:30:00Z") }
  london = Contract { ..samples.contract(), time_zone: "Europe/London" }
  expect revalue(samples.contract(), schedule(), delivery).settlement.refund == 550
  expect revalue(london, schedule(), delivery).settlement.refund == 850
}
