import ./samples { date, may_day, moment, offer, played, playoff_game, promise }
import ./seasons { Played, Replacement }

fn check(schedule: [Promise], delivery: Delivery) -> Checked {
  check_input(samples.contract(), schedule, delivery)
}

test "an abandoned series that's unknown, repeated or also ended is refused" {
  schedule = [playoff_game(5)]
  var delivery = Delivery { ..played([]), series_abandoned: ["playof"] }
  expect check(schedule, delivery) fails :unknown(:series, "playof")
  delivery.series_abandoned = ["playoff", "playoff"]
  expect check(schedule, delivery) fails :repeated(:series, "playoff")
  delivery.series_abandoned = ["playoff"]
  delivery.series_ended_after["playoff"] = each(4, 5)
  expect check(schedule, delivery) fails :ended_and_abandoned("playoff")
}

test "records that contradict each other are refused" {
  derby = promise("a", "derby")
  expect check([derby, derby], played([])) fails :repeated(:event, "a")
  expect check([derby], played(["a", "a"])) fails :repeated(:event, "a")
  expect check([derby], played(["b"])) fails :unknown(:event, "b")
  expect check([derby], Delivery { ..played([]), canceled: ["b"] }) fails :unknown(:event, "b")
  expect check([derby], Delivery { ..played(["a"]), canceled: ["a"] }) fails :played_and_canceled(
    "a"
  )
  expect check([promise("a", "darby")], played([])) fails :unknown(:category, "darby")

  swept = Delivery { ..played(["game5"]), series_ended_after: Map.of_pairs([("playoff", 4)]) }
  expect check([playoff_game(5)], swept) fails :played_after_series_ended("game5")
  expect check([promise("game5", "final")], swept) fails :unknown(:series, "playoff")
}

test "a match that's canceled twice is refused" {
  schedule = [promise("a", "derby"), promise("b", "derby")]
  mistyped = Delivery { as_of: may_day("09:00"), played: [], canceled: ["a", "a"] }
  expect check(schedule, mistyped) fails :repeated(:event, "a")
}

test "the input is checked in a fixed order" {
  // Each change adds a fault that's checked before all of the earlier ones.
  var contract = samples.contract(), schedule = samples.schedule()
  var delivery = Delivery { as_of: may_day("09:00"), played: [], canceled: ["r1"] }
  delivery.rebate_received = 1001
  expect check_input(contract, schedule, delivery) fails :received_more_than_fee

  delivery.replacements.push(offer("r2", "regular"))
  expect check_input(contract, schedule, delivery) fails :counted_in_two_places("r2")

  delivery.replacements.push(Replacement { ..offer("d", "derby"), is_exclusive: false })
  expect check_input(contract, schedule, delivery) fails :replacement_differs_from_promise("d")

  delivery.replacements.push(offer("x", "darby"))
  expect check_input(contract, schedule, delivery) fails :unknown(:category, "darby")

  contract.slots[0].percent = 0
  expect check_input(contract, schedule, delivery) fails :worthless_schedule

  contract.minimums.push(samples.in_prime_time(2, "derby"))
  expect check_input(contract, schedule, delivery) fails :minimum_not_scheduled("derby")

  schedule[3].kickoff = moment("2027-07-01T20:00:00Z")
  expect check_input(contract, schedule, delivery) fails :promised_after_last_day("f")

  delivery.played.push(Played { id: "r1" })
  expect check_input(contract, schedule, delivery) fails :played_and_canceled("r1")

  delivery.replacements.push(offer("f", "gala"))
  expect check_input(contract, schedule, delivery) fails :replacement_of_other_category("f")

  delivery.canceled.push("r3")
  expect check_input(contract, schedule, delivery) fails :unknown(:event, "r3")

  delivery.notice_served = date("2027-05-02")
  expect check_input(contract, schedule, delivery) fails :notice_after_valuation

  contract.time_zone = "Nowhere"
  expect check_input(contract, schedule, delivery) fails :unknown_time_zone("Nowhere")

  contract.fee = 999
  expect check_input(contract, schedule, delivery) fails :installments_differ_from_fee
}

test "a loss may be exactly a tenth above its floor, and not a cent more" {
  expect not is_far_above(220, 200) and is_far_above(220.01, 200)
  expect not is_far_above(0, 0) and is_far_above(0.01, 0)
  expect is_far_above(90_000_000_000_000_000, 80_000_000_000_000_000)
}
