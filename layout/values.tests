test "an integer is a sign and all the digits after it" {
  expect measure(:int, "-42ms") == 3 and measure(:int, "007.5") == 3
  expect measure(:int, each("", "-", " 1", "x1")) is none
}

test "an integer has to fit in an Int" {
  expect measure(:int, "-9223372036854775808") == 20
  expect measure(:int, "9223372036854775808") is none
}

test "a float leaves a dot or an e that has no digits after it" {
  expect measure(:float, "1.5e-3s") == 6 and measure(:float, ".5") == 2
  expect measure(:float, each("12", "12. Done", "12entries", "12e+")) == 2
  expect measure(:float, each("", ".", "e5", "NaN", "1e999")) is none
}

test "a number that's too long is refused, and not cut short" {
  expect measure(:float, "-0." + "3".repeat(1074)) == 1077
  expect measure(each(FieldType.int, FieldType.float), "0".repeat(1078)) is none
}

test "the longest choice comes first, and then the shorter ones" {
  levels = FieldType.one_of(["WARN", "WARNING", "W"])
  expect measure(levels, "WARNING: x") == 7
  expect measure_shorter(levels, "WARNING") == 4
  expect measure_shorter(levels, "W") is none
  expect measure(levels, "warn") is none
}

test "a shorter number never ends between two digits" {
  expect measure_shorter(:float, "12.34") == 2
  expect measure_shorter(:int, "1234") is none
}
