type Thousandths = Int where 0 <= it <= 110_000

test "a pass rate is read exactly, or refused by a rule that it breaks" (written: Thousandths) {
  (is_in_range, has_two_places) = (10 <= written <= 100_000, written % 10 == 0)
  rate = pass_rate("{written / 1000}.{(written % 1000).zero_pad(3)}%") catch mistake {
    expect not (is_in_range and has_two_places)
    expect mistake.message.contains(
      if is_in_range { "two decimal places" } else { "0.01% to 100%" }
    )
    return
  }

  expect is_in_range and 10 * rate.units == written
}
