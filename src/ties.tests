// Seasons of 380 matches with one minimum, and a hundred replacements of just four kinds. So many
// placings tie that a search can't tell them apart, but a model can try every mix of the kinds.
import random
import ../rebates { revalue }
import ./amounts
import ./contracts { Contract, Minimum }
import ./payments { Installment }
import ./samples { may_day, offer, played, promise }
import ./seasons { Delivery, Promise, Replacement }

// Under the sample contract, a regular match in prime time is worth 200, and a lost derby and a
// lost gala, which are both at night, are worth these.
const derby_place = 150
const gala_place = 450

table Kind     | category: Str | hour: Str | is_exclusive: Bool | worth: Int {
  prime_derby  | "derby"       | "20:00"   | true               | 600
  day_derby    | "derby"       | "15:00"   | true               | 480
  shared_derby | "derby"       | "20:00"   | false              | 300
  shared_gala  | "gala"        | "03:00"   | false              | 225
}

// `offers` has the number of each kind, and `count` is the minimum of derbies.
data Shape { derbies: Size, galas: Size, offers: List<Int>, count: Size }

fn random_shape(edit rng: random.Rng) -> Shape {
  derbies = rng.between(10, 30)
  var offers = List.filled_by(3, _ => rng.between(10, 30))
  offers.push(100 - offers.sum())
  Shape { derbies, galas: 92 - derbies, offers, count: rng.between(1, derbies) }
}

// The most credit, if `mix` says how many of the first few kinds fill the derbies' places. Returns
// none if the minimum is then missed.
fn Shape.best_credit(self, mix: [Int]) -> Int? {
  if mix.size < Kind.all.size {
    most = min(@offers[mix.size], @derbies - mix.sum())
    return List.filled_by(most + 1, n => n).filter_map(n => @best_credit(mix + [n])).max()
  }

  if mix[..3].sum() < @count { return none }

  // The kinds are in order of worth, so the best of the rest go to the galas' places.
  var credit = 0, room: Int = @galas
  for at, kind in Kind.all {
    placed = min(@offers[at] - mix[at], room)
    credit += mix[at] * min(kind.worth, derby_place) + placed * min(kind.worth, gala_place)
    room -= placed
  }

  credit
}

test "a minimum that costs credit gets the best placing, however many replacements are alike" {
  set_time_limit(120s)
  var rng = random.new(u64(each(0..12)))
  shape = random_shape(edit rng)

  var lost = List<Str>.filled(shape.derbies, "derby") + List<Str>.filled(shape.galas, "gala")
  var kinds = Kind.all.flat_map(kind => List.filled(shape.offers[Int(kind)], kind))
  rng.shuffle(edit lost)
  rng.shuffle(edit kinds)

  others = List.filled_by(288, n => promise("p{n}", "regular"))
  schedule = others
    + List.filled_by(92, n => Promise { ..promise("m{n}", lost[n]), kickoff: may_day("03:00") })
  replacements = List.filled_by(100, n => Replacement {
    ..offer("r{n}", kinds[n].category),
    kickoff: may_day(kinds[n].hour),
    is_exclusive: kinds[n].is_exclusive,
  })

  // With this fee, a cent of loss is a unit of worth.
  at_stake = shape.derbies * derby_place + shape.galas * gala_place
  fee = amounts.Amount.units(at_stake + 288 * 200)
  contract = Contract {
    ..samples.contract(),
    fee,
    installments: [Installment { due: samples.date("2027-07-01"), amount: fee }],
    minimums: [Minimum { name: "derbies", count: shape.count, categories: ["derby"] }],
  }

  delivery = Delivery { ..played(others.map(one => one.id[..])), replacements }
  statement = revalue(contract, schedule, delivery)
  expect statement.is_placing_optimal and not statement.termination.may_terminate
  expect shape.best_credit([]) == at_stake - statement.loss.units
}
