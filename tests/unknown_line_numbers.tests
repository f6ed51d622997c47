// A logger writes ? for a line number that it doesn't know.
import loglayout { FieldType }
import ./helpers { parsed, pasted, read_log }

const log = "INFO a.B:12 - up\nINFO a.B:? - down"

test "a line of ? is absent" {
  expect read_log(pasted("%p %c:%{each("L", "line")} - %m"), log)
    == ["1 level=INFO|logger=a.B|line=12|up", "2 level=INFO|logger=a.B|down"]
}

test "a line that was given a type can't be ?" {
  (word, name) = each(("L", "L"), ("L", "line"), ("line", "line"))
  expect read_log(pasted("%p %c:%{word} - %m", [(name, FieldType.int)]), log)
    == ["1 level=INFO|logger=a.B|{name}=12|up\nINFO a.B:? - down"]
}

test "no other number can be ?" {
  expect pasted("%{each("r", "pid", "tid")} %m").parse_line("? up") is none
}

test "a ? is padded like any value" {
  expect parsed(pasted("%p %-4L %m"), "INFO ?    down") == "level=INFO|down"
  expect parsed(pasted("%p %4L %m"), "INFO    ? down") == "level=INFO|down"
  expect pasted("%p %-4L %m").parse_line(each("INFO ? down", "INFO ??   down", "INFO ?1   down"))
    is none
}

test "a trailing line of ? counts as found" {
  expect parsed(pasted("%p %m (%F:%L)"), "INFO up (?:?)") == "level=INFO|file=?|up"
  expect read_log(pasted("%p %m (%L)"), "INFO up (?)\nError (5)\n\tat a.B (6)")
    == ["1 level=INFO|up\nError (5)\n\tat a.B (6)"]
}
