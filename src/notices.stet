// A notice to terminate: when its time to cure ends, and whether it ends the contract.
import time
import zone
import ./contracts { Contract }
import ./problems { Problem }
import ./seasons { Delivery }

// The last day on which the league can cure, and that day's last second.
pub data End { day: time.Date, moment: Moment }

pub type Standing =
  | unless_cured  // There's a right to terminate, and still time to cure.
  | ended
  | no_ground  // There's no right to terminate, though one may yet arise by the end.
  | lapsed

pub data Notice { end: End, standing: Standing }

const last_second = time.TimeOfDay { hour: 23, minute: 59, second: 59, ms: 0 }

// Whether this is the end of the delivery's notice, and the valuation falls between the two.
pub spec fn End.follows(self, contract: Contract, local: zone.Zone, delivery: Delivery) -> Bool {
  opaque

  served = delivery.notice_served else return false
  served.plus_days(contract.cure_days) == @day
    and served <= local.to_local(delivery.as_of).date
    and delivery.as_of <= @moment
    and match local.to_moment(zone.LocalTime {
      date: @day,
      time: time.TimeOfDay { hour: 23, minute: 59, second: 59, ms: 0 },
    }) {
      :unique(last) | :ambiguous(_, last) | :skipped(last, _) => @moment == last
    }
}

// Returns none if no notice was served.
pub fn find_end(contract: Contract, local: zone.Zone, delivery: Delivery) -> End? {
  claim if delivery.notice_served is none { succeeds and result is none }
  claim if succeeds and delivery.notice_served is not none {
    result is some(end) and end.follows(contract, local, delivery) and delivery.as_of <= end.moment
  }

  served = try delivery.notice_served
  if served > local.to_local(delivery.as_of).date { fail Problem.notice_after_valuation }

  day = served.plus_days(contract.cure_days) else fail Problem.notice_ends_too_late
  moment = match local.to_moment(zone.LocalTime { date: day, time: last_second }) {
    :unique(only) => only

    // The clocks change at midnight, so the day's last hour comes twice, or not at all.
    :ambiguous(_, later) => later
    :skipped(earlier, _) => earlier
  }

  // Cancellations carry no dates, so later records can't show how the season stood at the end.
  if delivery.as_of > moment {
    fail Problem.valued_after_end(local.format("%FT%T%:z", moment))
  }

  End { day, moment }
}

pub fn judge(end: End, as_of: Moment, may_terminate: Bool) -> Notice {
  Notice { end, standing: standing_of(may_terminate, as_of == end.moment) }
}

table standing_of(may_terminate: Bool, is_at_end: Bool) -> Standing {
  true  | false => :unless_cured
  true  | true  => :ended
  false | false => :no_ground
  false | true  => :lapsed
}
