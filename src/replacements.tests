import ./rebates { Statement, revalue }
import ./samples { may_day, offer, played, playoff_game, schedule }
import ./seasons { Delivery }

fn with_offers(played_ids: [Str], replacements: [Replacement]) -> Statement {
  revalue(samples.contract(), schedule(), Delivery { ..played(played_ids), replacements })
}

test "a replacement is credited at its own value" {
  expect with_offers(["r1", "r2", "f"], [offer("x", "regular")]).loss == 200

  shared_matinee = Replacement {
    ..offer("x", "derby"),
    kickoff: may_day("15:00"),
    is_exclusive: false,
  }

  expect with_offers(["r1", "r2", "f"], [shared_matinee]).loss == 180
}

test "a replacement fills one place, however much it's worth" {
  expect with_offers(["f"], [offer("x", "gala")]).losses == [100, 100, 0, 0]
}

test "a place takes one replacement, however little it's worth" {
  statement = with_offers(["r1", "r2", "f"], [offer("x", "regular"), offer("y", "regular")])
  expect statement.loss == 200 and statement.unused_replacements == ["y"]
}

test "a replacement earns nothing where it wasn't accepted" {
  accepted: Acceptance = each(:no, :for_one_of([]), :for_one_of(["r1"]))
  statement = with_offers(["r1", "r2", "f"], [offer("x", "derby", accepted)])
  expect statement.loss == 300 and statement.unused_replacements == ["x"]
}

// The search never proposes these, so only this test reaches the check that guards against it.
test "the check on a placing turns down a replacement that wasn't accepted, or a place that's taken" {
  contract = samples.contract()
  local = contract.load_zone()
  places = seasons.find_places(contract, local, schedule(), played(["r1"]))
  offers = value_all(contract, local, [offer("x", "derby"), offer("y", "derby", :no)])
  expect places.map(place => offers[0].may_fill(place, contract)) == [false, true, true, false]
  expect not places.any(place => offers[1].may_fill(place, contract))
}

test "a final takes only an equal, even if the service accepted something else" {
  others = ["r1", "r2", "d"]
  expect with_offers(others, [offer("x", "gala", :for_one_of(["f"]))]).loss == 500
  expect with_offers(others, [offer("x", "super_cup")]).loss == 100
  expect with_offers(others, [offer("x", "final")]).loss == 0
}

test "a replacement leaves its best place to one that can go nowhere else" {
  offers = [offer("x", "derby"), offer("y", "derby", :for_one_of(["d"]))]
  expect with_offers(["r1", "f"], offers).loss == 0
}

test "a game that wasn't needed uses up no replacement" {
  var delivery = Delivery { ..played([]), replacements: [offer("x", "final")] }
  delivery.series_ended_after["playoff"] = 4
  expect revalue(samples.contract(), [playoff_game(5)], delivery).unused_replacements == ["x"]
}

test "a match can't be delivered twice, or be accepted for one that was never promised" {
  expect with_offers(["r1"], [offer("r1", "regular")]) fails :repeated(:event, "r1")
  expect with_offers([], [offer("x", "derby"), offer("x", "gala")]) fails :repeated(:event, "x")
  expect with_offers([], [offer("x", "derby", :for_one_of(["z"]))]) fails :unknown(:event, "z")
}
