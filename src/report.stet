// A statement, written out for people.
import printf
import unicode { format_table }
import ./accounts { FinalAccount }
import ./amounts { money }
import ./contracts { Airing }
import ./notices { Notice }
import ./payments { Settlement }
import ../rebates { Statement }
import ./seasons { Place }
import ./termination { Verdict }

pub fn text(statement: Statement) -> Text {
  var sections: List<Text> = [
    matches(statement),
    totals(statement),
    installments(statement.settlement),
    verdict(statement.termination) + (statement.notice.map(notice_line) else ""),
  ]
  if statement.final_account is some(account) {
    if final_matches(account) is some(section) { sections.push(section) }
    sections.push(final_totals(account))
  }

  sections.join("\n")
}

fn matches(statement: Statement) -> Text {
  var rows: List<List<Text>> = [["Match", "Promised", "Outcome", "Loss"]]
  for at, place in statement.places {
    rows.push([place.id, describe(place.promised), outcome(place), money(statement.losses[at])])
  }

  var section = format_table(rows, [:left, :left, :left, :right])
  for id in statement.unused_replacements {
    section.add("Replacement not credited: {printf.replace_control_chars(id)}\n")
  }

  if not statement.is_placing_optimal {
    least = money(statement.least_loss)
    section.add(
      "Too many placings to try them all: another may cut the loss, to {least} at best.\n"
    )
  }

  section
}

fn outcome(place: Place) -> Text {
  match place.fate {
    :delivered(airing) => if has_same_terms(airing, place.promised) {
      "as promised"
    } else {
      describe(airing)
    }
    :replaced(substitute) => "by {substitute.id}: {describe(substitute.airing)}"
    :to_come => "still to come"
    :if_needed => "if needed"
    :not_needed => "not needed"
    :lost => "lost"
  }
}

// Other slots that cover the kickoff don't count here, since the statement doesn't name them.
fn has_same_terms(airing: Airing, promised: Airing) -> Bool {
  airing.slot == promised.slot and airing.is_exclusive == promised.is_exclusive
}

fn describe(airing: Airing) -> Text {
  rights = if airing.is_exclusive { "" } else { ", shared" }
  "{airing.category}, {airing.slot else "other hours"}{rights}"
}

fn totals(statement: Statement) -> Text {
  var rows: List<List<Text>> = [
    ["Fee", money(statement.fee)],
    ["Loss", money(statement.loss)],
    ["Tolerance", money(statement.tolerance)],
    ["Rebate", money(statement.rebate)],
  ]

  Settlement { received, refund, clawback, .. } = statement.settlement
  if received > 0 { rows.push(["Already received", money(received)]) }
  if refund > 0 { rows.push(["Refund in cash", money(refund)]) }
  if clawback > 0 { rows.push(["To pay back", money(clawback)]) }
  format_table(rows, [:left, :right])
}

fn installments(settlement: Settlement) -> Text {
  if settlement.installments.is_empty() { return "No installments remain.\n" }

  var rows: List<List<Text>> = [["Due", "Installment", "Credit", "Payable"]]
  for reduced in settlement.installments {
    rows.push([
      "{reduced.due}",
      money(reduced.amount),
      money(reduced.credit),
      money(reduced.payable),
    ])
  }

  format_table(rows, [:left, :right, :right, :right])
}

fn verdict(found: Verdict) -> Text {
  var section = "Right to terminate: {if found.may_terminate { "yes" } else { "no" }}\n"
  for tally in found.minimums {
    name = printf.replace_control_chars(tally.name)
    state = if tally.is_missed() { "missed" } else { "met" }
    section.add("- {name}: {state} ({tally.counted} counted, {tally.required} required)\n")
  }

  if found.loss_limit is some(limit) {
    side = if found.is_over_loss_limit { "over" } else { "within" }
    section.add("- the loss is {side} the limit of {money(limit)}\n")
  }

  section
}

fn notice_line(notice: Notice) -> Text {
  match notice.standing {
    :unless_cured => "Notice: the contract ends on {notice.end.day} unless cured\n"
    :ended => "Notice: the contract ended on {notice.end.day}\n"
    :no_ground => "Notice: no ground to terminate\n"
    :lapsed => "Notice: lapsed on {notice.end.day}\n"
  }
}

// Returns none if no match loses or hands back anything.
fn final_matches(account: FinalAccount) -> Text? {
  var rows = List<List<Text>>()
  for at, place in account.places {
    lost = account.losses[at]
    returned = account.returns[at]
    if lost > 0 or returned > 0 {
      rows.push([place.id, outcome(place), money(lost), money(returned)])
    }
  }

  if rows.is_empty() { return none }

  rows.insert(0, ["Match", "Outcome", "Loss", "Handed back"])
  format_table(rows, [:left, :left, :right, :right])
}

fn final_totals(account: FinalAccount) -> Text {
  rows: List<List<Text>> = [
    ["Final loss", money(account.loss)],
    ["Final rebate", money(account.rebate)],
    ["Handed back", money(account.handed_back)],
    ["Earned", money(account.earned)],
    ["Paid", money(account.paid)],
    [
      if account.balance < 0 { "League pays" } else { "Service pays" },
      money(account.balance.abs()),
    ],
  ]
  format_table(rows, [:left, :right])
}
