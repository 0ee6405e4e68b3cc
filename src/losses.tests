test "a loss has to pass the tolerance, and not just reach it" {
  expect after_tolerance(50, 1000, each(:deductible(5), :threshold(5))) == 0
  expect after_tolerance(50.01, 1000, :deductible(5)) == 0.01
  expect after_tolerance(50.01, 1000, :threshold(5)) == 50.01
}
