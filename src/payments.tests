import ./samples

// The installments are 600 on 1 January, 300 on 1 July and 100 on 1 August.
fn settle_on(today: Str, rebate: Money, received: Money = 0) -> Settlement {
  settle(rebate, received, samples.contract().installments, samples.date(today))
}

fn Settlement.payable(self) -> List<Amount> { @installments.map(reduced => reduced.payable) }

test "the rebate is spread in proportion, to the cent" {
  expect settle_on("2027-06-01", 100).payable() == [225, 75]
  expect settle_on("2027-06-01", 0.01).payable() == [299.99, 100]
  expect settle_on("2027-06-01", 0).payable() == [300, 100]
}

test "an installment that's due today is past" {
  expect settle_on("2027-06-30", 40).payable() == [270, 90]
  expect settle_on("2027-07-01", 40).payable() == [60]
}

test "what the installments can't absorb is refunded" {
  large = settle_on("2027-06-01", 450)
  expect large.payable() == [0, 0] and large.refund == 50

  late = settle_on("9999-12-31", 450)
  expect late.installments.is_empty() and late.refund == 450
}

test "a rebate isn't given twice, and one that has shrunk is paid back" {
  expect settle_on("2027-06-01", 100, received: 60).payable() == [270, 90]

  shrunk = settle_on("2027-06-01", 100, received: 130)
  expect shrunk.payable() == [300, 100] and shrunk.refund == 0 and shrunk.clawback == 30
}
