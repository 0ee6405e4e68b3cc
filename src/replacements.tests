import ../rebates { Statement, revalue }
import ./samples { may_day, moment, offer, played, playoff_game, promise, schedule }
import ./seasons { Delivery, Played }

fn with_offers(played_ids: [Str], replacements: [Replacement]) -> Statement {
  revalue(samples.contract(), schedule(), Delivery { ..played(played_ids), replacements })
}

test "a replacement is credited at its own value" {
  expect with_offers(["r1", "r2", "f"], [offer("x", "regular")]).loss == 200

  shared_matinee = Replacement {
    ..offer("x", "derby"),
    kickoff: may_day("15:00"),
    is_exclusive: false,
  }

  expect with_offers(["r1", "r2", "f"], [shared_matinee]).loss == 180
}

test "a replacement fills one place, however much it's worth" {
  expect with_offers(["f"], [offer("x", "gala")]).losses == [100, 100, 0, 0]
}

test "a place takes one replacement, however little it's worth" {
  statement = with_offers(["r1", "r2", "f"], [offer("x", "regular"), offer("y", "regular")])
  expect statement.loss == 200 and statement.unused_replacements == ["y"]
}

test "a replacement earns nothing where it wasn't accepted" {
  accepted: Acceptance = each(:no, :for_one_of([]), :for_one_of(["r1"]))
  statement = with_offers(["r1", "r2", "f"], [offer("x", "derby", accepted)])
  expect statement.loss == 300 and statement.unused_replacements == ["x"]
}

test "an offer may fill only a lost place that it was accepted for, and no final that it doesn't equal" {
  contract = samples.contract()
  local = contract.load_zone()
  places = seasons.find_places(contract, local, schedule(), played(["r1"]))
  offers = value_all(contract, local, [offer("x", "derby"), offer("y", "derby", :no)])
  expect places.map(place => offers[0].may_fill(place, contract)) == [false, true, true, false]
  expect not places.any(place => offers[1].may_fill(place, contract))
}

test "a final takes only an equal, even if the service accepted something else" {
  others = ["r1", "r2", "d"]
  expect with_offers(others, [offer("x", "gala", :for_one_of(["f"]))]).loss == 500
  expect with_offers(others, [offer("x", "super_cup")]).loss == 100
  expect with_offers(others, [offer("x", "final")]).loss == 0
}

test "a replacement leaves its best place to one that can go nowhere else" {
  offers = [offer("x", "derby"), offer("y", "derby", :for_one_of(["d"]))]
  expect with_offers(["r1", "f"], offers).loss == 0
}

test "a game that wasn't needed uses up no replacement" {
  var delivery = Delivery { ..played([]), replacements: [offer("x", "final")] }
  delivery.series_ended_after["playoff"] = 4
  expect revalue(samples.contract(), [playoff_game(5)], delivery).unused_replacements == ["x"]
}

test "a match can't be delivered twice, or be accepted for one that was never promised" {
  expect with_offers(["r1"], [offer("r1", "regular")]) fails :counted_in_two_places("r1")
  expect with_offers([], [offer("x", "derby"), offer("x", "gala")]) fails :repeated(:event, "x")
  expect with_offers([], [offer("x", "derby", :for_one_of(["z"]))]) fails :unknown(:event, "z")
}

const july = moment("2027-07-03T20:00:00Z")

test "a lost match is credited in one place, its own or another" {
  expect with_offers(["f"], [offer("d", "derby")]).losses == [100, 100, 0, 0]
  expect with_offers(["f"], [offer("d", "derby", :for_one_of(["r2"]))]).losses == [100, 0, 300, 0]
}

// One record of each kind that leaves game5 counting in its own place, in a season that's lost r1.
fn with_game_5_counted() -> (List<Promise>, Delivery) {
  before = Delivery { as_of: may_day("09:00"), played: [], canceled: ["r1"] }
  needed = Delivery { ..before, series_ended_after: Map.of_pairs([("playoff", 5)]) }
  delivery = each(
    played(["game5"]),
    Delivery { ..needed, played: [Played { id: "game5" }] },
    needed,
    before,
    Delivery { ..before, canceled: ["r1", "game5"] },
    Delivery { ..before, played: [Played { id: "game5", kickoff: july }] },
  )
  ([promise("r1", "regular"), playoff_game(5)], delivery)
}

fn with_game_5_offered(delivery: Delivery, take accepted: Acceptance) -> Delivery {
  kickoff = delivery.played.first()?.kickoff else may_day("20:00")
  Delivery {
    ..delivery,
    replacements: [Replacement { ..offer("game5", "final", accepted), kickoff }],
  }
}

test "a match that's delivered, still to come or undecided can't fill a second place" {
  (games, delivery) = with_game_5_counted()
  offered = with_game_5_offered(delivery, each(:for_any, :for_one_of(["r1"])))
  expect revalue(samples.contract(), games, offered) fails :counted_in_two_places("game5")
}

test "such a match just isn't credited, if there's no lost place that it could fill" {
  (games, delivery) = with_game_5_counted()
  offered = with_game_5_offered(delivery, each(:no, :for_one_of(["game5"])))
  expect revalue(samples.contract(), games, offered)
    == Statement { ..revalue(samples.contract(), games, delivery), unused_replacements: ["game5"] }
  expect with_offers(["r1", "r2", "d"], [offer("d", "derby")]).unused_replacements == ["d"]
}

test "a delivered match is refused where leaving it uncredited would earn the league more" {
  league = contracts.Minimum { name: "league", count: 3, categories: ["regular", "derby"] }
  contract = Contract { ..samples.contract(), minimums: [league] }
  games = schedule()[..3] + [promise("g", "gala")]
  var delivery = Delivery { ..played(["d"]), replacements: [offer("x", "derby")] }
  expect revalue(contract, games, delivery).loss == 571.43

  // A second derby brings the minimum within reach, which takes the first from the gala's place.
  delivery.replacements.push(offer("made-up", "derby"))
  expect revalue(contract, games, delivery).loss == 642.86
  delivery.replacements[1].id = "d"
  expect revalue(contract, games, delivery) fails :counted_in_two_places("d")
}

test "a game that wasn't needed may be staged in another match's place" {
  var delivery = Delivery { ..played([]), replacements: [offer("game5", "final")] }
  delivery.series_ended_after["playoff"] = 4
  statement = revalue(samples.contract(), [promise("d", "derby"), playoff_game(5)], delivery)
  expect statement.loss == 0 and statement.places[1].fate is :not_needed
}

test "offering a conditional game doesn't show that it was needed" {
  delivery = Delivery { ..played([]), replacements: [offer("game5", "final")] }
  expect revalue(samples.contract(), [playoff_game(5)], delivery) fails :series_result_missing(
    "game5"
  )
}

test "what a played match leaves out is as promised, but a replacement is exclusive by default" {
  shared = Promise { ..promise("d", "derby"), is_exclusive: false }
  event = Replacement { ..offer("d", "derby", each(:no, :for_any)), kickoff: july }
  var delivery = Delivery {
    ..played([]),
    played: [Played { id: "d", kickoff: july }],
    replacements: [event],
  }

  expect revalue(samples.contract(), [shared], delivery) fails :replacement_differs_from_played("d")
  delivery.replacements[0].is_exclusive = false
  expect (revalue(samples.contract(), [shared], delivery).loss == 0) == (event.accepted is :for_any)
  delivery.played[0].kickoff = none
  expect revalue(samples.contract(), [shared], delivery) fails :replacement_differs_from_played("d")
}
