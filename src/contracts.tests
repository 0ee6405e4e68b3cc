import time
import ./samples

fn derby(at: Str, is_exclusive: Bool) -> Airing {
  date = time.Date { year: 2027, month: 5, day: 1 }
  samples.contract().value("derby", zone.LocalTime { date, time: samples.clock(at) }, is_exclusive)
}

test "the first slot that covers a kickoff applies" {
  expect derby("20:00", true).slot == "prime"
  expect derby("22:00", true).slot == "day"
  expect derby("03:00", true).slot is none
}

test "the discounts for the hour and for shared rights multiply" {
  full = derby("20:00", true).points
  expect full == 30_000_000_000
  expect derby("15:00", true).points * 100 == full * 80
  expect derby("03:00", true).points * 100 == full * 25
  expect derby("15:00", false).points * 100 == full * 40
}

test "a final allows only its own equals, whatever the others weigh" {
  contract = samples.contract()
  expect contract.allows_replacement("final", each("final", "super_cup"))
  expect not contract.allows_replacement("final", each("gala", "derby"))
  expect not contract.allows_replacement("super_cup", "final")
  expect contract.allows_replacement("derby", "regular")
}

test "a name that's misspelled or repeated is refused" {
  var contract = samples.contract()
  contract.validate()

  contract.time_zone = "Europe/Lundon"
  expect contract.load_zone() fails :unknown_time_zone("Europe/Lundon")
  contract.categories["cup"] = Category { weight: 1, is_final: true, equals: ["finale"] }
  expect contract.validate() fails :unknown(:category, "finale")
  contract.slots[1].name = "prime"
  expect contract.validate() fails :repeated(:slot, "prime")
}

test "a minimum that's listed twice is refused" {
  twice = [samples.in_prime_time(1, "derby"), samples.in_prime_time(0, "derby")]
  expect Contract { ..samples.contract(), minimums: twice }.validate() fails :repeated(
    :minimum,
    "derby",
  )
}

test "the installments have to add up to the fee" {
  var contract = samples.contract()
  contract.installments[0].amount = each(599.99, 600.01, 92_233_720_368_547_758.07)
  expect contract.validate() fails :installments_differ_from_fee
}
