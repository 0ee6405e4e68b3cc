// Seasons of a real league's size, in which the minimums and the credit pull the replacements in
// different directions. There are far too many placings for a model to try.
import random
import ./contracts { Category, Contract, Minimum, Number }
import ./payments { Installment }
import ./placing/budgets { default_effort }
import ./samples { Season, may_day, offer, played, promise }
import ./seasons { Delivery, Played, Promise, Replacement }
import ./slots { Slot }

fn random_kickoff(edit rng: random.Rng) -> Moment {
  may_day(["20:00", "20:00", "15:00", "15:00", "03:00"][rng.below(5)])
}

// The last `lost` of 380 matches are canceled, and half as many again are accepted for any place.
fn shortened_season(seed: u64, lost: Size) -> Season {
  var rng = random.new(seed)
  schedule = List.filled_by(380, n => Promise {
    ..promise("m{n}", if rng.below(8) == 0 { "derby" } else { "regular" }),
    kickoff: random_kickoff(edit rng),
    is_exclusive: rng.below(5) > 0,
  })

  replacements = List.filled_by(lost * 3 / 2, n => Replacement {
    ..offer("x{n}", if rng.below(4) == 0 { "derby" } else { "regular" }),
    kickoff: random_kickoff(edit rng),
    is_exclusive: rng.below(2) == 0,
  })

  prime = schedule.filter(one => one.kickoff == may_day("20:00"))
  var minimums: List<Minimum> = [
    Minimum { name: "matches", count: schedule.size },
    Minimum { name: "prime", count: prime.size, slots: ["prime"] },
    Minimum {
      name: "exclusive",
      count: schedule.count(one => one.is_exclusive),
      exclusive_only: true,
    },
    Minimum {
      name: "derbies",
      count: schedule.count(one => one.category == "derby"),
      categories: ["derby"],
    },
    samples.in_prime_time(prime.count(one => one.category == "derby"), "derby"),
  ]
  for edit minimum in minimums { minimum.count = minimum.count * 98 / 100 }

  installments: List<Installment> = [
    Installment { due: samples.date("2027-07-01"), amount: 1_000_000_000 },
  ]
  Season {
    contract: Contract { ..samples.contract(), fee: 1_000_000_000, installments, minimums },
    schedule,
    delivery: Delivery { ..played(schedule[..380 - lost].map(one => one.id[..])), replacements },
  }
}

// The same season, with the replacements under each other's ids.
fn Season.renamed(self, seed: u64) -> Season {
  var rng = random.new(seed)
  var ids = @delivery.replacements.map(event => event.id)
  var renamed = copy self
  rng.shuffle(edit ids)
  for at, id in ids { renamed.delivery.replacements[at].id = id }
  renamed
}

// These three namings once gave losses of 10.4, 9.5 and 11.5 million, and so both verdicts.
test "the replacements' ids don't decide the right to terminate" {
  var season = shortened_season(302, 45)
  season.contract.terminate_above_percent = 1
  named = each(season, season.renamed(1), season.renamed(2))
  expect named.statement_unless_in_doubt(default_effort)?.termination.may_terminate == false
  expect named.statement_unless_in_doubt(0) is none
}

// One of these namings once gave a rebate of 157,331.66.
test "the replacements' ids don't decide whether a rebate is due" {
  var season = shortened_season(684, 30)
  season.contract.tolerance = :threshold(0.01)
  expect each(season, season.renamed(1)).statement_unless_in_doubt(default_effort)?.rebate == 0
}

// The losses are from a separate solver, which took each season as an integer program.
test "seasons that are hard to search get their exact loss" {
  (seed, cents) =
    each((302, 947_119_179), (84, 1_604_071_875), (381, 352_681_852), (498, 59_781_796))
  season = shortened_season(u64(seed), 45)
  finished = season.statement_unless_in_doubt(default_effort) else panic("refused")
  expect finished.is_placing_optimal and finished.loss.units == cents

  for effort in [0, 100_000, 1_000_000] {
    hurried = season.statement_unless_in_doubt(effort) else panic("refused")
    expect hurried.least_loss.units <= cents <= hurried.loss.units
  }
}

test "no naming or effort finds a loss below what another ruled out" (seed: u64) {
  season = shortened_season(seed, 30)
  statements = [0, 30_000, 300_000].filter_map(
    effort => season.renamed(u64(effort)).statement_unless_in_doubt(effort)
  )
  for one in statements {
    expect statements.all(other => other.loss >= one.least_loss)
    expect statements.all(other => other.termination.may_terminate == one.termination.may_terminate)
  }
}

test "replacements that the service turned down don't change the rebate" {
  var season = shortened_season(84, 45)
  season.delivery.replacements += List.filled_by(1_000, n => offer("no{n}", "regular", :no))
  expect season.statement_unless_in_doubt(5_000_000)?.loss
    == shortened_season(84, 45).statement_unless_in_doubt(5_000_000)?.loss
}

// Twenty clubs meet in 380 matches, and each pairing is a category with a weight of its own. The
// last 92 are canceled, and each club's minimum asks for half of those that it lost.
fn club_season(seed: u64) -> Season {
  var rng = random.new(seed), season = shortened_season(seed, 92)
  season.delivery.replacements.truncate(100)
  season.contract.minimums = List.filled_by(20, club => Minimum { name: "club {club}", count: 0 })

  pull = List.filled_by(20, _ => 50 + rng.below(250))
  var pairings = List<Text>()
  for home in 0..20 {
    for away in 0..home {
      name = "club {home} v club {away}"
      weight = Number.units(pull[home] + pull[away])
      pairings.push(name)
      season.contract.categories[name] = Category { weight, is_final: false }
      for club in [home, away] { season.contract.minimums[club].categories.push(name) }
    }
  }

  var fixtures = pairings + pairings
  rng.shuffle(edit fixtures)
  for at, pairing in fixtures { season.schedule[at].category = pairing }
  for at in 0..100 {
    season.delivery.replacements[at].category = fixtures[rng.below(380)]
  }

  for edit minimum in season.contract.minimums {
    minimum.count = (38 + fixtures[..380 - 92].count(name => minimum.categories.has(name))) / 2
  }

  season
}

// The same season, after 2,000 friendlies of no worth, and with each replacement accepted for
// every match by name.
fn Season.with_long_acceptances(self) -> Season {
  friendlies = List.filled_by(2_000, n => promise("f{n}", "friendly"))
  var season = Season { ..self, schedule: friendlies + @schedule }
  season.contract.categories["friendly"] = Category { weight: 0, is_final: false }
  season.delivery.played += friendlies.map(one => Played { id: one.id })
  ids = season.schedule.map(one => one.id)
  for edit event in season.delivery.replacements { event.accepted = :for_one_of(ids) }
  season
}

// This runs out of time if the search reads the lists whenever it weighs a pair.
test "naming every match that a replacement is accepted for doesn't slow the search" {
  season = club_season(8).with_long_acceptances()
  expect season.statement_unless_in_doubt(50_000_000)?.termination.may_terminate == false
}

type NameList = categories | equals | slots

// The same season, with 300 names that no match has at the start of each list of that kind.
fn Season.with_long(self, list: NameList) -> Season {
  var contract = @contract
  unused = List.filled_by(300, n => "unused {n}")
  for name in unused {
    contract.categories[name] = Category { weight: 1, is_final: false }
  }

  match list {
    :categories => for edit one in contract.minimums { one.categories = unused + one.categories }
    :equals => for name, terms in @contract.categories {
      contract.categories[name] = Category { ..terms, equals: unused + terms.equals }
    }
    :slots => {
      // The first of these is open all day, so it takes the place of the other hours.
      midnight = samples.clock("00:00")
      percent = contract.other_hours_percent
      contract.slots += unused.map(name => Slot { name, from: midnight, until: midnight, percent })
      for edit one in contract.minimums {
        one.slots = contract.slots.map(slot => slot.name).reversed()
      }
    }
  }

  Season { ..self, contract }
}

// With the acceptances, these are all the lists that say what a replacement does in a place.
test "no list of names in the contract slows the search" {
  season = club_season(8)
  long =
    season.with_long(each(NameList.all)).statement_unless_in_doubt(50_000_000) else panic("refused")
  expect long.loss == season.statement_unless_in_doubt(50_000_000)?.loss
}

// One placing that meets every minimum loses 21,005,038.68, so no more than that should be charged.
test "a minimum for each club doesn't inflate the loss" {
  expect club_season(8).statement_unless_in_doubt(50_000_000)?.loss is some(loss)
    and loss <= 21_005_038.68
}

// The search can't finish on most of those whose minimums can be met.
test "with a minimum for each club, the loss is within a tenth of the least that it could be" {
  statement =
    club_season(u64(each(0..24))).statement_unless_in_doubt(50_000_000) else panic("refused")
  expect 10 * statement.loss.units <= 11 * statement.least_loss.units
}
