import tzdata
import ./contracts { CureDays }
import ./samples { date, moment }

fn end_of(served: Str, cure_days: CureDays, as_of: Str, time_zone: Str = "UTC") -> End {
  contract = Contract { ..samples.contract(), cure_days, time_zone }
  delivery = Delivery { as_of: moment(as_of), played: [], notice_served: date(served) }
  find_end(contract, contract.load_zone(), delivery) else panic("no notice")
}

test "the time to cure is counted in the zone's days, across a change of its clocks" {
  expect end_of("2027-03-08", 30, "2027-03-10T12:00:00Z", "Europe/London")
    == End { day: date("2027-04-07"), moment: moment("2027-04-07T23:59:59+01:00") }
  expect end_of("2027-03-08", 365, "2027-03-10T12:00:00Z").day == date("2028-03-07")
}

test "a day whose last hour is repeated or skipped still ends at its last second" {
  (time_zone, day, last) = each(
    ("America/Santiago", "2027-04-03", "2027-04-03T23:59:59-04:00"),
    ("America/Nuuk", "2027-03-27", "2027-03-27T22:59:59-02:00"),
  )
  expect end_of(day, 0, last, time_zone).moment == moment(last)
  expect end_of(day, 0, "2027-05-01T00:00:00Z", time_zone) fails :valued_after_end(last)
}

test "in every zone, the second after the end is the first of the next day" {
  half_year = moment(each("2027-01-01T00:00:00Z", "2027-07-01T00:00:00Z"))
  for name in tzdata.names() {
    local = tzdata.load(name) else panic("no zone")
    change = local.next_change(half_year) else continue
    as_of = change - 72h
    notice_served = local.to_local(as_of).date
    for cure_days in 2..=4 {
      contract = Contract { ..samples.contract(), cure_days }
      end = find_end(contract, local, Delivery { as_of, played: [], notice_served })
        else panic("no notice")
      expect end.moment + 1s == local.start_of_day(end.day.plus_days(1) else panic("no day"))
    }
  }
}

test "a notice can't be dated after the day of the valuation, in the contract's zone" {
  expect end_of("2027-06-02", 0, "2027-06-01T23:00:00Z") fails :notice_after_valuation
  expect end_of("2027-06-02", 0, "2027-06-01T23:00:00Z", "Europe/London").day == date("2027-06-02")
}

test "a season can be valued at the end, and no later" {
  expect end_of("2027-06-01", 0, "2027-06-01T23:59:59Z").day == date("2027-06-01")

  late = each("2027-06-01T23:59:59.001Z", "2027-06-02T00:00:00Z", "9999-12-31T23:59:59Z")
  expect end_of("2027-06-01", 0, late) fails :valued_after_end("2027-06-01T23:59:59+00:00")
}

test "a notice can end on the calendar's last day, and not beyond it" {
  time_zone = each("UTC", "America/Los_Angeles", "Pacific/Auckland")
  noon = "9999-12-30T12:00:00Z"
  expect end_of("9999-12-30", 1, noon, time_zone).day == date("9999-12-31")
  expect end_of("9999-12-30", 2, noon, time_zone) fails :notice_ends_too_late
}
