import ../rebates { revalue }
import ./samples { in_prime_time, may_day, played, playoff_game, promise }
import ./seasons { Delivery, Played, Promise }

fn verdict(minimum: Minimum, schedule: [Promise], delivery: Delivery) -> Verdict {
  revalue(Contract { ..samples.contract(), minimums: [minimum] }, schedule, delivery).termination
}

fn is_missed_by(minimum: Minimum, derby: Played) -> Bool {
  delivery = Delivery { ..played([]), played: [derby, Played { id: "r1" }] }
  verdict(minimum, samples.schedule(), delivery).may_terminate
}

test "a minimum counts only the matches that meet its terms" {
  prime = in_prime_time(1, "derby")
  moved = Played { id: "d", kickoff: may_day(each("15:00", "03:00")) }
  shared = Played { id: "d", is_exclusive: false }
  expect not is_missed_by(prime, Played { id: "d" })
  expect is_missed_by(prime, moved)
  expect not is_missed_by(Minimum { ..prime, slots: [] }, moved)
  expect not is_missed_by(prime, shared)
  expect is_missed_by(Minimum { ..prime, exclusive_only: true }, shared)
}

// At 20:00, the sample contract's "prime" values a match at 100%, and "day" (80%) covers it too.
test "a promise, a played match and a replacement are each in the hours of a lesser slot" {
  by_day = Minimum { name: "day", count: 3, slots: ["day"] }
  matinee = Promise { ..promise("moved", "derby"), kickoff: may_day("15:00") }
  schedule = [promise("to come", "derby"), matinee, promise("lost", "derby")]
  delivery = Delivery {
    as_of: may_day("09:00"),
    played: [Played { id: "moved", kickoff: may_day("20:00") }],
    canceled: ["lost"],
    replacements: [samples.offer("x", "derby")],
  }

  expect verdict(by_day, schedule, delivery).minimums
    == [Tally { name: "day", required: 3, counted: 3 }]
}

test "in mid-season, a minimum is missed only once too many matches are canceled" {
  derbies = [promise("a", "derby"), promise("b", "derby")]
  early = Delivery { as_of: may_day("09:00"), played: [], canceled: ["a"] }
  minimum = in_prime_time(1, "derby")
  expect not verdict(minimum, derbies, early).may_terminate
  expect verdict(minimum, derbies, Delivery { ..early, canceled: ["a", "b"] }).may_terminate
}

test "a short series misses no minimum, and doesn't hide a game that was lost" {
  games = [playoff_game(1), playoff_game(2), playoff_game(3)]
  minimum = in_prime_time(each(2, 3), "final")
  var delivery = played(["game1", "game2"])
  delivery.series_ended_after["playoff"] = 2
  expect verdict(minimum, games, delivery).minimums
    == [Tally { name: "final", required: 2, counted: 2 }]

  delivery.played.truncate(1)
  expect verdict(minimum, games, delivery).may_terminate
}

test "a loss has to pass the limit, and is measured before the tolerance" {
  var contract = samples.contract()
  no_derby = played(["r1", "r2", "f"])
  expect not revalue(contract, samples.schedule(), played([])).termination.may_terminate

  contract.terminate_above_percent = 30
  expect not revalue(contract, samples.schedule(), no_derby).termination.may_terminate
  contract.terminate_above_percent = 29.99
  expect revalue(contract, samples.schedule(), no_derby).termination.may_terminate
}

test "a minimum that could never be met is refused" {
  schedule = samples.schedule()
  expect verdict(in_prime_time(2, "derby"), schedule, played([])) fails :minimum_not_scheduled(
    "derby"
  )
  expect verdict(in_prime_time(1, "darby"), schedule, played([])) fails :unknown(:category, "darby")

  peak = Minimum { name: "peak", count: 1, slots: ["peak"] }
  expect verdict(peak, schedule, played([])) fails :unknown(:slot, "peak")
}
