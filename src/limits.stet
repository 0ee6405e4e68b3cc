// Limits on the delivery's figures, which catch a mistyped year or an extra digit.
import time
import zone
import ./contracts { Contract }
import ./problems { Problem }
import ./seasons { Delivery, Promise }

// How far outside the season a kickoff may be.
const leeway_days = 365

// Whether its day is within 365 days of the season, which starts at the earliest promised kickoff.
spec fn is_near_season(
  kickoff: Moment,
  contract: Contract,
  local: zone.Zone,
  schedule: [Promise],
) -> Bool {
  day = local.to_local(kickoff).date.day_number()
  day <= contract.last_day.day_number() + 365 and every first in schedule {
    if every other in schedule { first.kickoff <= other.kickoff } {
      day >= local.to_local(first.kickoff).date.day_number() - 365
    }
  }
}

pub spec fn are_kept(
  contract: Contract,
  local: zone.Zone,
  schedule: [Promise],
  delivery: Delivery,
) -> Bool {
  opaque

  delivery.rebate_received <= contract.fee
    and (every entry in delivery.played {
      if entry.kickoff is some(kickoff) { is_near_season(kickoff, contract, local, schedule) }
    })
    and every event in delivery.replacements {
      is_near_season(event.kickoff, contract, local, schedule)
    }
}

pub fn check(contract: Contract, local: zone.Zone, schedule: [Promise], delivery: Delivery) {
  require not schedule.is_empty()

  claim succeeds == are_kept(contract, local, schedule, delivery)

  if delivery.rebate_received > contract.fee { fail Problem.received_more_than_fee }

  start = schedule.map(promise => promise.kickoff).min() else panic("the schedule is empty")
  first_day = local.to_local(start).date
  for entry in delivery.played {
    kickoff = entry.kickoff else continue
    check_day(entry.id, local.to_local(kickoff).date, first_day, contract.last_day)
  }

  for event in delivery.replacements {
    check_day(event.id, local.to_local(event.kickoff).date, first_day, contract.last_day)
  }
}

fn check_day(id: Str, day: time.Date, first_day: time.Date, last_day: time.Date) {
  if day.day_number() > last_day.day_number() + leeway_days { fail Problem.kickoff_too_late(id) }
  if day.day_number() < first_day.day_number() - leeway_days { fail Problem.kickoff_too_early(id) }
}
