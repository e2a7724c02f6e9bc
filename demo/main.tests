import system { FakeStdout }

test "the demo explains a rejection and scales a chart" {
  var stdout = FakeStdout.new()
  with Console = edit stdout { main() }
  expect stdout.out.utf8_lossy() == """
    Accepted Ann, aged 30.
    Rejected. Start with the age.
      The age is under 18.
      The password needs a digit.
    Rejected. Start with the name.
      The name is missing.
      The age is not a number.
      The password is too short and needs a digit.
    From -3 to 17:
       4 ########
      -3 #
       9 #############
      17 #####################
      12 ################

    """
}

test "a flat series is still drawn" {
  var stdout = FakeStdout.new()
  with Console = edit stdout { print_chart(NonEmpty(5)) }
  expect stdout.out.utf8_lossy() == "From 5 to 5:\n   5 #\n"
}
