fn shown(numerator: i128, denominator: i128) -> Text {
  Fraction { numerator, denominator }.with_one_decimal()
}

test "halves go away from zero" {
  expect shown(1, 4) == "0.3" and shown(-1, 4) == "-0.3"
  expect shown(1, 20) == "0.1" and shown(-1, 20) == "-0.1"
  expect shown(199, 20) == "10.0" and shown(-199, 20) == "-10.0"
}

expect shown(0, 3) == "0.0" and shown(-1, 21) == "0.0" and shown(-7, 1) == "-7.0"

test "the exact value is rounded, however near it is to a half" {
  huge = i128(1) << 80
  expect shown(17_179_869_181 * huge - 1, 4 * huge) == "4294967295.2"
  expect shown(17_179_869_181 * huge, 4 * huge) == "4294967295.3"
}
