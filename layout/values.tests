import ./field_types { FieldType }

fn longest(type: FieldType, text: Str) -> Size? { (try read(Field { name: "x", type }, text)).1 }

fn shorter(type: FieldType, value: Str) -> Size? {
  longest(type, try shortened(Field { name: "x", type }, value))
}

test "an integer is a sign and all the digits after it" {
  expect longest(:int, "-42ms") == 3 and longest(:int, "007.5") == 3
  expect longest(:int, each("", "-", " 1", "x1")) is none
}

test "an integer has to fit in an Int" {
  expect longest(:int, "-9223372036854775808") == 20
  expect longest(:int, "9223372036854775808") is none
}

test "a float leaves a dot or an e that has no digits after it" {
  expect longest(:float, "1.5e-3s") == 6 and longest(:float, ".5") == 2
  expect longest(:float, each("12", "12. Done", "12entries", "12e+")) == 2
  expect longest(:float, each("", ".", "e5", "NaN", "1e999")) is none
}

test "a number that's too long is refused, and not cut short" {
  expect longest(:float, "-0." + "3".repeat(1074)) == 1077
  expect longest(each(FieldType.int, FieldType.float), "0".repeat(1078)) is none
}

test "the longest choice comes first, and then the shorter ones" {
  levels = FieldType.one_of(["WARN", "WARNING", "W"])
  expect longest(levels, "WARNING: x") == 7
  expect shorter(levels, "WARNING") == 4
  expect shorter(levels, "W") is none
  expect longest(levels, "warn") is none
}

test "a shorter number never ends between two digits" {
  expect shorter(:float, "12.34") == 2
  expect shorter(:int, "1234") is none
}
