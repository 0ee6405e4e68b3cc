// Translates the model's seasons into the library's input.
import time
import ../amounts { Amount, Percentage }
import ../contracts { Category, Contract, Minimum, Number }
import ../payments { Installment }
import ../samples { Season }
import ../seasons { Acceptance, Delivery, Played, Promise, Replacement, SeriesGame }
import ../slots { Slot, Weekday }
import ./rules { Band, Class, Condition, Game, Guarantee, World, minutes_per_day }

fn at_minute(minute: Int) -> Moment { samples.moment("2027-03-22T00:00:00Z") + 1m * minute }
fn o_clock(hour: Int) -> time.TimeOfDay { samples.clock("{(hour % 24).zero_pad(2)}:00") }
pub fn on_day(day: Int) -> time.Date { time.date(at_minute(day * minutes_per_day)) }

pub fn season_of(world: World) -> Season {
  Season { contract: world.contract(), schedule: world.schedule(), delivery: world.delivery() }
}

fn World.contract(self) -> Contract {
  tolerance = Percentage.units(@tolerance)
  Contract {
    fee: Amount.units(@fee()),
    installments: @bills.map(bill => Installment {
      due: on_day(bill.day),
      amount: Amount.units(bill.cents),
    }),
    categories: Map.of_pairs(
      List.filled_by(@classes.size, at => ("c{at}", @classes[at].category()))
    ),
    last_day: on_day(@last_day),
    time_zone: @region.zone_name,
    slots: List.filled_by(@bands.size, at => slot_of(@bands[at], "b{at}")),
    other_hours_percent: Percentage.units(@other_percent),
    non_exclusive_percent: Percentage.units(@shared_percent),
    tolerance: if @is_threshold { :threshold(tolerance) } else { :deductible(tolerance) },
    minimums: List.filled_by(@guarantees.size, at => @guarantees[at].minimum("g{at}")),
    terminate_above_percent: @limit.map(limit => Percentage.units(limit)),
    cure_days: @notice?.cure_days else 0,
  }
}

fn Class.category(self) -> Category {
  Category {
    weight: Number.units(@weight),
    is_final: @is_final,
    equals: @equals.map(at => "c{at}"),
  }
}

pub fn slot_of(band: Band, name: Str) -> Slot {
  Slot {
    name,
    days: band.days.map(day => Weekday.all[day]),
    from: o_clock(band.from_hour),
    until: o_clock(band.from_hour + band.hours),
    percent: Percentage.units(band.percent),
  }
}

fn Guarantee.minimum(self, name: Str) -> Minimum {
  Minimum {
    name,
    count: @count,
    categories: @classes.map(at => "c{at}"),
    slots: @bands.map(at => "b{at}"),
    exclusive_only: @is_exclusive,
  }
}

fn World.schedule(self) -> List<Promise> {
  @fixtures.map(one => Promise {
    id: one.id,
    category: "c{one.promised.class}",
    kickoff: at_minute(one.promised.start),
    is_exclusive: one.promised.is_exclusive,
    if_series_reaches: one.condition.map(needs => SeriesGame {
      series: "s{needs.series}",
      game: needs.game,
    }),
  })
}

fn World.delivery(self) -> Delivery {
  var delivery = Delivery {
    as_of: at_minute(@now) + 1s * @seconds_past_now,
    played: [],
    rebate_received: Amount.units(@received),
    notice_served: @notice.map(served => on_day(served.day)),
  }

  for one in @fixtures {
    if one.is_canceled { delivery.canceled.push(one.id) }
    if one.condition is some(Condition { series, .. }) {
      match @series[series] {
        :open => {}
        :ended_after(length) => delivery.series_ended_after["s{series}"] = length
        :abandoned => delivery.series_abandoned.push_unique("s{series}")
      }
    }

    if one.played is some(Game { start, is_exclusive, .. }) {
      var entry = Played { id: one.id }
      if start != one.promised.start { entry.kickoff = at_minute(start) }
      if is_exclusive != one.promised.is_exclusive { entry.is_exclusive = is_exclusive }
      delivery.played.push(entry)
    }
  }

  for extra in @extras {
    var accepted = Acceptance.for_one_of(extra.accepted_for)
    if extra.accepted_for.is_empty() { accepted = :no }
    if extra.accepted_for.size == @fixtures.size { accepted = :for_any }
    delivery.replacements.push(Replacement {
      id: extra.id,
      category: "c{extra.game.class}",
      kickoff: at_minute(extra.game.start),
      is_exclusive: extra.game.is_exclusive,
      accepted,
    })
  }

  delivery
}
