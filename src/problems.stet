// The reasons that a season can't be valued, where a guess would move money. Most are a mistake or
// a gap in the input. Three are the search's, which can give up on input that has no fault.
// refusals.stet says in what order they're checked.
import ./amounts { Money, money }

pub type Kind = category | slot | day | minimum | event | series

pub type Problem =
  | repeated(Kind, name: Text)
  | unknown(Kind, name: Text)
  | unknown_time_zone(name: Text)
  | installments_differ_from_fee
  | minimum_not_scheduled(name: Text)
  | promised_after_last_day(id: Text)
  | kickoff_too_late(id: Text)
  | kickoff_too_early(id: Text)
  | received_more_than_fee
  | played_and_canceled(id: Text)
  | played_after_series_ended(id: Text)
  | replacement_of_other_category(id: Text)
  | replacement_differs_from_played(id: Text)
  | replacement_differs_from_promise(id: Text)
  | counted_in_two_places(id: Text)
  | ended_and_abandoned(series: Text)
  | series_result_missing(id: Text)
  | worthless_schedule
  | weights_too_large
  | replacements_too_entangled  // This and the next two are the search's.
  | loss_too_close_to_call
  | loss_far_above_floor(loss: Money, least_loss: Money)
  | notice_after_valuation
  | notice_ends_too_late
  | valued_after_end(timestamp: Text)  // the end, in RFC 3339 and the contract's zone
  | balance_too_large

pub Problem is Shown {
  fn text(self) -> Text {
    match self {
      :repeated(kind, name) => "the {kind.name} \"{name}\" is listed twice"
      :unknown(kind, name) => "there's no {kind.name} called \"{name}\""
      :unknown_time_zone(name) => "there's no time zone called \"{name}\""
      :installments_differ_from_fee => "the installments don't add up to the fee"
      :minimum_not_scheduled(name) =>
        "the schedule promises too few matches to meet the minimum \"{name}\""
      :promised_after_last_day(id) => "\"{id}\" is promised for after the contract's last day"
      :kickoff_too_late(id) => "\"{id}\" kicks off more than 365 days after the contract's last day"
      :kickoff_too_early(id) =>
        "\"{id}\" kicks off more than 365 days before the first promised match"
      :received_more_than_fee => "rebate_received is more than the fee"
      :played_and_canceled(id) => "\"{id}\" is listed as both played and canceled"
      :played_after_series_ended(id) =>
        "\"{id}\" is listed as played, but its series ended before it"
      :replacement_of_other_category(id) =>
        "\"{id}\" has one category in the schedule, and another as a replacement"
      :replacement_differs_from_played(id) =>
        "\"{id}\" has one kickoff or exclusivity as played, and another as a replacement"
      :replacement_differs_from_promise(id) =>
        "\"{id}\" has one kickoff or exclusivity in the schedule, and another as a replacement: "
          + "list it in played or canceled"
      :counted_in_two_places(id) =>
        "\"{id}\" still counts in its own place, so it can't be accepted for another"
      :ended_and_abandoned(series) =>
        "the series \"{series}\" is listed as both ended and abandoned"
      :series_result_missing(id) =>
        "\"{id}\" wasn't played, and may not have been needed: say when its series ended, "
          + "or that it was abandoned"
      :worthless_schedule => "the schedule has no match of any value to spread the fee over"
      :weights_too_large => "the schedule's weights are too large to add up: scale them all down"
      :replacements_too_entangled =>
        "there are too many ways to share the replacements among the minimums: say what each is for"
      :loss_too_close_to_call =>
        "there are too many ways to place the replacements to tell whether the loss passes the "
          + "tolerance or the limit: say what each is for"
      :loss_far_above_floor(loss, least_loss) =>
        "the best placing found loses {money(loss)}, which is more than a tenth above "
          + "the floor of {money(least_loss)}: say what each replacement is for"
      :notice_after_valuation => "the notice is dated after the day of the valuation"
      :notice_ends_too_late => "the notice's time to cure ends after the year 9999"
      :valued_after_end(timestamp) =>
        "as_of is after the notice's end, {timestamp}: value the season then, "
          + "or remove the notice if it lapsed"
      :balance_too_large => "the final account's balance is too large: check rebate_received"
    }
  }
}

pub fn check_distinct(kind: Kind, names: [Text]) {
  claim succeeds == every j in 0..names.size {
    every i in 0..j { names[i] != names[j] }
  }

  var seen = Set<Text>()
  for at, name in names {
    invariant every earlier: Text { seen.has(earlier) == names[..at].has(earlier) }

    if seen.has(name) { fail Problem.repeated(kind, name) }
    seen.add(name)
  }
}

// A name that's given twice may be a slip for another, which would then be missing from the list.
pub fn check_references(kind: Kind, names: [Text], is_known: fn(Str) -> Bool) {
  check_distinct(kind, names)
  for name in names {
    if not is_known(name) { fail Problem.unknown(kind, name) }
  }
}
