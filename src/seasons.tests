import ./samples { may_day, moment, played, playoff_game, promise }

fn places(schedule: [Promise], delivery: Delivery, time_zone: Str = "UTC") -> List<Place> {
  contract = Contract { ..samples.contract(), time_zone }
  find_places(contract, contract.load_zone(), schedule, delivery)
}

fn percent_lost(promised: Promise, entry: Played, time_zone: Str = "UTC") -> Int {
  place = places([promised], Delivery { ..played([]), played: [entry] }, time_zone)[0]
  100 * place.lost_points() / place.promised.points
}

test "a worse hour and shared rights each cost their part" {
  derby = promise("a", "derby")
  expect percent_lost(derby, Played { id: "a" }) == 0
  expect percent_lost(derby, Played { id: "a", kickoff: may_day("21:00") }) == 0
  expect percent_lost(derby, Played { id: "a", kickoff: may_day("15:00") }) == 20
  expect percent_lost(derby, Played { id: "a", is_exclusive: false }) == 50
  expect percent_lost(derby, Played { id: "a", kickoff: may_day("15:00"), is_exclusive: false })
    == 60
}

test "a better hour earns nothing, but offsets the same match's shared rights" {
  matinee = Promise { ..promise("a", "derby"), kickoff: may_day("15:00") }
  expect percent_lost(matinee, Played { id: "a", kickoff: may_day("20:00") }) == 0
  expect percent_lost(matinee, Played { id: "a", kickoff: may_day("20:00"), is_exclusive: false })
    == 37
}

test "hours are those of the contract's zone, with its summer time" {
  winter = Promise { ..promise("a", "derby"), kickoff: moment("2027-03-27T21:30:00Z") }
  next_day = Played { id: "a", kickoff: moment("2027-03-28T21:30:00Z") }
  expect percent_lost(winter, next_day, "UTC") == 0
  expect percent_lost(winter, next_day, "Europe/London") == 20
}

test "a match that's put off beyond the last day is lost" {
  derby = promise("a", "derby")
  expect percent_lost(derby, Played { id: "a", kickoff: moment("2027-06-30T20:00:00Z") }) == 0

  late = moment(each("2027-07-01T00:00:00Z", "9999-12-31T23:59:59Z"))
  expect percent_lost(derby, Played { id: "a", kickoff: late }, each("UTC", "Asia/Tokyo")) == 100
  expect places([Promise { ..derby, kickoff: late }], played([])) fails :promised_after_last_day(
    "a"
  )
}

test "an unplayed match is lost once it's due or canceled" {
  schedule = [promise("a", "derby")]
  before = Delivery { as_of: may_day("19:59"), played: [] }
  expect places(schedule, before)[0].fate is :to_come
  expect places(schedule, Delivery { ..before, canceled: ["a"] })[0].fate is :lost
  expect places(schedule, Delivery { ..before, as_of: may_day("20:00") })[0].fate is :lost
}

test "only the games after a series' last one aren't needed, even if they're called canceled" {
  var delivery = played([])
  delivery.series_ended_after["playoff"] = 5
  delivery.canceled = ["game7"]
  found = places([playoff_game(5), playoff_game(6), playoff_game(7)], delivery)
  expect found.map(place => place.fate) == [:lost, :not_needed, :not_needed]
}

test "a conditional game of a series with no result has to be accounted for" {
  schedule = [playoff_game(5)]
  expect places(schedule, played([])) fails :series_result_missing("game5")
  expect places(schedule, played(["game5"]))[0].fate is :delivered(_)

  canceled = Delivery { ..played([]), canceled: ["game5"] }
  expect places(schedule, canceled) fails :series_result_missing("game5")
  expect places(schedule, Delivery { as_of: may_day("09:00"), played: [] })[0].fate is :if_needed
}

test "an undecided game that's put off is neither overdue nor lost, even beyond the last day" {
  kickoff = moment(each("2027-06-02T20:00:00Z", "9999-12-31T23:59:59Z"))
  delivery = Delivery { ..played([]), played: [Played { id: "game5", kickoff }] }
  expect places([playoff_game(5)], delivery)[0].fate is :if_needed
}

test "only a later game of the same series, once it's been played, shows that a game was needed" {
  game5 = playoff_game(5)
  other = Promise { ..playoff_game(6), id: "other" }
  expect places([game5, other], played(["other"]))[0].fate is :lost

  announced = Played { id: "other", kickoff: moment("2027-06-02T20:00:00Z") }
  expect places([game5, other], Delivery {
    ..played([]),
    played: [announced],
  }) fails :series_result_missing("game5")

  (series, game) = each(("playoff", 4), ("playoff", 5), ("cup", 6))
  unrelated = Promise { ..other, if_series_reaches: SeriesGame { series, game } }
  expect places([game5, unrelated], played(["other"])) fails :series_result_missing("game5")
}

test "an abandoned series' games are lost unless they're listed as played, even before they're due" {
  delivery = Delivery {
    ..played(["game5"]),
    as_of: may_day(each("09:00", "23:00")),
    series_abandoned: ["playoff"],
  }

  found = places([playoff_game(5), playoff_game(6)], delivery)
  expect found[0].fate is :delivered(_) and found[1].fate is :lost
}
