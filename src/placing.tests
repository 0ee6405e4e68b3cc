import random
import ../rebates { Statement, revalue }
import ./report
import ./samples { in_prime_time, may_day, offer, played, promise }
import ./seasons { Delivery, Promise, Replacement }

fn all_lost(schedule: [Promise], minimums: [Minimum], offers: [Replacement]) -> Statement {
  contract = Contract { ..samples.contract(), minimums }
  revalue(contract, schedule, Delivery { ..played([]), replacements: offers })
}

// Ten derbies are lost. Ten replacements are in prime time but shared, and are worth 50 each. Ten
// more are exclusive but in the afternoon, and are worth 80 each.
fn ten_derbies(contract: Contract, effort: Size) -> Statement {
  shared = List.filled_by(10, n => Replacement { ..offer("s{n}", "derby"), is_exclusive: false })
  early =
    List.filled_by(10, n => Replacement { ..offer("e{n}", "derby"), kickoff: may_day("15:00") })
  schedule = List.filled_by(10, n => promise("d{n}", "derby"))
  revalue(contract, schedule, Delivery { ..played([]), replacements: shared + early }, effort)
}

fn prime_or_exclusive(prime: Int, exclusive: Int) -> Statement {
  minimums = [
    Minimum { name: "all", count: 8 },
    in_prime_time(prime, "derby"),
    Minimum { name: "exclusive", count: exclusive, exclusive_only: true },
  ]
  ten_derbies(Contract { ..samples.contract(), minimums }, default_effort)
}

test "the minimums get as many replacements as they need, and the rest earn the most credit" {
  prime = each(0..=6)
  statement = prime_or_exclusive(prime, 4)
  expect statement.is_placing_optimal and not statement.termination.may_terminate
  expect statement.loss.units == 100 * (50 * prime + 20 * (10 - prime))
}

test "minimums that can't be met together leave every replacement to earn the most credit" {
  statement = prime_or_exclusive(6, 5)
  expect statement.termination.may_terminate and statement.loss == 200
}

test "a minimum is met in the place where that costs the least credit" {
  shared = ["s1", "s2"].map(id => Replacement { ..offer(id, "derby"), is_exclusive: false })
  early = ["e1", "e2"].map(id => Replacement { ..offer(id, "derby"), kickoff: may_day("15:00") })
  prime = Minimum { name: "prime", count: 1, slots: ["prime"] }
  statement = all_lost([promise("d", "derby"), promise("r", "regular")], [prime], shared + early)
  expect statement.losses == [150, 0] and statement.is_placing_optimal
  expect not statement.termination.may_terminate
}

// The first placing that the search finds loses 35% of the fee, and all it knows is that none loses
// less than 20%.
fn cut_short(contract: Contract) -> Statement {
  ten_derbies(Contract { ..contract, minimums: [in_prime_time(5, "derby")] }, 0)
}

test "a rebate isn't given on a loss that's far above the least that it could be" {
  contract = Contract { ..samples.contract(), terminate_above_percent: each(none, 25) }
  expect cut_short(contract) fails :loss_far_above_floor(350, 200)
  expect cut_short(Contract {
    ..contract,
    non_exclusive_percent: 75.99,
  }) fails :loss_far_above_floor(220.05, 200)

  expect "{Problem.loss_far_above_floor(15_955_541.83, 9_561_593.08)}"
    == "the best placing found loses 15,955,541.83, which is more than a tenth above the floor of "
      + "9,561,593.08: say what each replacement is for"
}

// Shared matches keep more under this, so the first placing loses 22%: exactly a tenth above 20%.
fn narrow_gap() -> Contract { Contract { ..samples.contract(), non_exclusive_percent: 76 } }

test "a statement says when the search was cut short" {
  statement = cut_short(narrow_gap())
  expect not statement.is_placing_optimal and statement.loss == 220 and statement.least_loss == 200
  expect report.text(statement)
    .contains("Too many placings to try them all: another may cut the loss, to 200.00 at best.\n")
}

test "a search that's cut short gives a verdict only if no placing could change it" {
  limited = Contract { ..narrow_gap(), terminate_above_percent: 19.99 }
  expect cut_short(limited).termination.may_terminate
  expect not cut_short(Contract {
    ..limited,
    terminate_above_percent: 22,
  }).termination.may_terminate

  between = Contract { ..limited, terminate_above_percent: each(20, 21.99) }
  expect cut_short(between) fails :loss_too_close_to_call
}

test "a search that's cut short gives a rebate only if every placing would" {
  expect cut_short(Contract { ..narrow_gap(), tolerance: :threshold(19.99) }).rebate == 220

  // Where there's no rebate, the loss may be any way above its floor.
  tolerant = Contract { ..samples.contract(), tolerance: :threshold(35) }
  expect cut_short(tolerant).rebate == 0 and cut_short(tolerant).loss == 350

  between = Contract { ..tolerant, tolerance: each(:threshold(20), :deductible(34.99)) }
  expect cut_short(between) fails :loss_too_close_to_call
}

test "one replacement can't rescue two places' minimums" {
  schedule = [promise("f", "final"), promise("s", "super_cup")]
  minimums = [in_prime_time(1, "final"), in_prime_time(1, "super_cup")]
  expect all_lost(schedule, minimums, [offer("x", "super_cup")]).termination.may_terminate
}

// Poses set cover as a season: some matches are lost, each event has a category of its own, and
// each group is a minimum that needs one of its events. Returns whether they were all met.
fn covers(groups: [List<Int>], events: Size, lost: Size, effort: Size = default_effort) -> Bool {
  var contract = samples.contract()
  for event in 0..events {
    contract.categories["c{event}"] = contracts.Category { weight: 1, is_final: false }
  }

  for at, group in groups {
    categories = group.map(event => "c{event}") + ["regular"]
    contract.minimums.push(Minimum { name: "m{at}", count: 1, categories })
  }

  local = contract.load_zone()
  schedule = List.filled_by(lost, at => promise("p{at}", "regular"))
  places = seasons.find_places(contract, local, schedule, played([]))
  offered = List.filled_by(events, event => offer("e{event}", "c{event}"))
  chosen = choose(contract, places, replacements.value_all(contract, local, offered), effort)
  groups.all(group => group.any(event => chosen.places[event] is not none))
}

test "the event that meets the most minimums is passed over if only the others meet them all" {
  expect covers([[0, 1], [0, 1], [1], [0, 2], [0, 2], [2]], 3, 2)
}

// Every two of the events make a group, so a cover needs all of them but one.
fn every_two(events: Size) -> List<List<Int>> {
  var groups = List<List<Int>>()
  for second in 0..events {
    for first in 0..second { groups.push([first, second]) }
  }

  groups
}

test "a search that can't settle the minimums in time refuses the season" {
  events = each(4, 6)
  expect covers(every_two(events), events, events - 1)
  expect not covers(every_two(events), events, events - 2)
  expect covers(every_two(6), 6, 4, effort: 0) fails :replacements_too_entangled
}

// If the effort ignored how many minimums each pair is weighed for, this would run out of time.
test "the effort limits the work, however many minimums there are" {
  var rng = random.new(1)
  groups = List<List<Int>>.filled_by(200, _ => List.filled_by(4, _ => rng.below(60)))
  expect covers(groups, 60, 20, effort: 10_000_000) fails :replacements_too_entangled
}

test "overlapping minimums are met whenever any choice of events meets them" (seed: u64) {
  var rng = random.new(seed)
  groups = List<List<Int>>.filled_by(8, _ => [rng.below(6), rng.below(6)])

  var is_possible = false
  for choice in 0..6 * 6 * 6 {
    three = [choice % 6, choice / 6 % 6, choice / 36]
    if groups.all(group => group.any(event => three.has(event))) { is_possible = true }
  }

  expect covers(groups, 6, 3) == is_possible
}

// Either place can take either of the two replacements that the minimums need.
test "the order of the minimums doesn't settle a tie" {
  schedule = [promise("r1", "regular"), promise("r2", "regular")]
  early = Replacement { ..offer("b", "derby"), kickoff: may_day("15:00") }
  offers = [
    Replacement { ..early, id: "a", is_exclusive: false },
    early,
    offer("c", "regular"),
    Replacement { ..offer("d", "derby"), is_exclusive: false },
  ]
  prime = Minimum { name: "prime", count: 1, slots: ["prime"] }
  exclusive = Minimum { name: "exclusive", count: 2, exclusive_only: true }
  expect all_lost(schedule, [prime, exclusive], offers).places
    == all_lost(schedule, [exclusive, prime], offers).places
}
