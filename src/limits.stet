// Limits on the delivery's figures, which catch a mistyped year or an extra digit.
import zone
import ./contracts { Contract }
import ./seasons { Delivery, Promise }

// Whether its day is within 365 days of the season, which starts at the earliest promised kickoff.
spec fn is_near_season(
  kickoff: Moment,
  contract: Contract,
  local: zone.Zone,
  schedule: [Promise],
) -> Bool {
  day = local.to_local(kickoff).date.day_number()
  day <= contract.last_day.day_number() + 365 and every first in schedule {
    if every other in schedule { first.kickoff <= other.kickoff } {
      day >= local.to_local(first.kickoff).date.day_number() - 365
    }
  }
}

pub spec fn are_kept(
  contract: Contract,
  local: zone.Zone,
  schedule: [Promise],
  delivery: Delivery,
) -> Bool {
  opaque

  delivery.rebate_received <= contract.fee
    and (every entry in delivery.played {
      if entry.kickoff is some(kickoff) { is_near_season(kickoff, contract, local, schedule) }
    })
    and every event in delivery.replacements {
      is_near_season(event.kickoff, contract, local, schedule)
    }
}
