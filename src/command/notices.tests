// A notice to terminate, before its end and at it.
import server/scenarios { CommandResult }
import ./example {
  april, example, for_any, march, march_end, march_without_notice, mid_march, refused, statement,
}

test "a notice adds a line after the verdict, and can't be dated in the future" with scenarios {
  printed = example().with_notice("2027-06-01").run().stdout
  expect printed.starts_with(statement + "Notice: the contract ends on 2027-06-01 unless cured\n")

  expect example().with_notice("2027-06-02").run()
    == refused("the notice is dated after the day of the valuation")
}

test "the time to cure is from 0 to 365 days, and changes nothing without a notice" with scenarios {
  expect example().with_cure_days(each(0, 365)).run() == CommandResult { stdout: statement }
  expect example().with_cure_days(each(-1, 366)).run() == CommandResult {
    exit_code: 2,
    stderr: "rebate: contract: \"cure_days\": must be from 0 to 365\n",
  }
}

test "until the end, the season is valued and billed as it is without a notice" with scenarios {
  plain = march_without_notice()
  found = plain.rows()
  expect found.has("Loss 1,860,000.00") and found.has("Rebate 1,560,000.00")
  expect found.has("2027-06-15 4,000,000.00 1,040,000.00 2,960,000.00")
  expect found.has("2027-07-15 2,000,000.00 520,000.00 1,480,000.00")

  line = "Notice: the contract ends on 2027-04-07 unless cured\n"
  expect march().run().stdout.starts_with(plain.run().stdout + line)
}

test "a notice that isn't cured ends the contract, which can't be valued later" with scenarios {
  expect march().valued_at(march_end).rows().has("Notice: the contract ended on 2027-04-07")

  // By June a playoff game is overdue too, but its result is no longer needed.
  late = each("2027-04-08T00:00:00+01:00", "2027-06-01T00:00:00Z")
  expect march().valued_at(late).run() == refused(
    "as_of is after the notice's end, {march_end}: value the season then, "
      + "or remove the notice if it lapsed"
  )
}

test "a replacement after the end can cure, and the notice then lapses" with scenarios {
  cured = march().canceling_south_derby().offering("replay", "derby", april, for_any)
  (moment, line) =
    each((mid_march, "Notice: no ground to terminate"), (march_end, "Notice: lapsed on 2027-04-07"))
  found = cured.valued_at(moment).rows()
  expect found.has("Rebate 1,200,000.00") and found.last() == line
  expect found.has("2027-06-15 4,000,000.00 800,000.00 3,200,000.00")
  expect found.has("2027-07-15 2,000,000.00 400,000.00 1,600,000.00")
}
