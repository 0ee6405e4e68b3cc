import ../rebates { Statement, revalue }
import ./samples { moment, offer, played, playoff_game, promise }
import ./seasons { Played, Replacement }

// The earliest promise is listed last. In Tokyo it's on 2 March, and the last day is 30 June.
fn in_tokyo(delivery: Delivery) -> Statement {
  earliest = Promise { ..promise("a", "derby"), kickoff: moment("2027-03-01T20:00:00Z") }
  schedule = [Promise { ..playoff_game(5), id: "x" }, earliest]
  revalue(Contract { ..samples.contract(), time_zone: "Asia/Tokyo" }, schedule, delivery)
}

// Each way to record a kickoff for "x", whether or not it then counts for anything.
fn recording(kickoff: Moment) -> Delivery {
  event = Replacement { ..offer("x", "final", each(:no, :for_any)), kickoff }
  each(
    Delivery { ..played([]), played: [Played { id: "x", kickoff }] },
    Delivery { ..played([]), replacements: [event], series_abandoned: ["playoff"] },
  )
}

test "the limits on a kickoff are whole days in the contract's zone, wherever it's recorded" {
  first = moment("2026-03-02T00:00:00+09:00")
  last = moment("2028-06-29T23:59:59.999+09:00")
  match each(0..3) {
    0 => expect in_tokyo(recording(each(first, last))) succeeds
    1 => expect in_tokyo(recording(first - 1ms)) fails :kickoff_too_early("x")
    else => expect in_tokyo(recording(last + 1ms)) fails :kickoff_too_late("x")
  }
}

test "the calendar's first and last years are refused, unless the season reaches them" {
  (text, is_late) = each(("0000-01-01T00:00:00Z", false), ("9999-12-31T23:59:59Z", true))
  kickoff = moment(text)
  delivery = Delivery { ..played([]), played: [Played { id: "a", kickoff }] }
  usual = [promise("a", "derby")]
  if is_late {
    expect revalue(samples.contract(), usual, delivery) fails :kickoff_too_late("a")
  } else {
    expect revalue(samples.contract(), usual, delivery) fails :kickoff_too_early("a")
  }

  endless = Contract { ..samples.contract(), last_day: samples.date("9999-12-31") }
  expect revalue(endless, [Promise { ..usual[0], kickoff }], delivery).loss == 0
}
