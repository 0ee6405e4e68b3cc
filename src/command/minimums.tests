// Minimums that take replacements away from where they'd earn the most credit.
import server/scenarios
import ./example { Files, example, for_any }

const evening = "2027-03-06T20:00:00Z"
const afternoon = "2027-03-06T15:00:00Z"

// Two matches are promised for prime time, which the only minimum asks for, and both are lost.
// There's no loss limit, and one replacement so far, which is in prime time but shared.
fn two_lost() -> Files {
  terms = example().contract.cut_text(`"minimums"`).0
  promised = "\"category\": \"regular\", \"kickoff\": \"{evening}\""
  Files {
    contract: terms + `"minimums": [{"name": "prime", "count": 2, "slots": ["prime"]}]}`,
    schedule: "[\{\"id\": \"m1\", {promised}}, \{\"id\": \"m2\", {promised}}]",
    delivery: `{"as_of": "2027-06-01T00:00:00Z", "played": [], "replacements": [`
      + "\{\"id\": \"shared-1\", {promised}, \"is_exclusive\": false, \"accepted\": {for_any}}]}",
  }
}

test "missing a minimum can lower the rebate" with scenarios {
  short = two_lost()
    .offering("early-1", "regular", afternoon, for_any)
    .offering("early-2", "regular", afternoon, for_any)
  met = short.offering("shared-2", "regular", evening, for_any, is_shared: true).rows()
  expect met.has("Rebate 5,700,000.00") and met.has("Right to terminate: no")

  missed = short.rows()
  expect missed.has("Rebate 2,100,000.00") and missed.has("Right to terminate: yes")
  expect missed.has("- prime: missed (0 counted, 2 required)")
}
