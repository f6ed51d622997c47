// A logger writes ? for a line number that it doesn't know.
import loglayout { FieldType }
import ./helpers { pasted, summaries, summary }

const log = "INFO a.B:12 - up\nINFO a.B:? - down"

test "a line of ? is absent" {
  expect summaries(pasted("%p %c:%{each("L", "line")} - %m").read(log))
    == ["1 level=INFO|logger=a.B|line=12|up", "2 level=INFO|logger=a.B|down"]
}

test "a line that was given a type can't be ?" {
  (word, name) = each(("L", "L"), ("L", "line"), ("line", "line"))
  expect summaries(pasted("%p %c:%{word} - %m", [(name, FieldType.int)]).read(log))
    == ["1 level=INFO|logger=a.B|{name}=12|up\nINFO a.B:? - down"]
}

test "no other number can be ?" {
  expect pasted("%{each("r", "pid", "tid")} %m").parse_line("? up") is none
}

test "a ? is padded like any value" {
  expect summary(try pasted("%p %-4L %m").parse_line("INFO ?    down")) == "level=INFO|down"
  expect summary(try pasted("%p %4L %m").parse_line("INFO    ? down")) == "level=INFO|down"
  expect pasted("%p %-4L %m").parse_line(each("INFO ? down", "INFO ??   down", "INFO ?1   down"))
    is none
}

test "a trailing line of ? counts as found" {
  expect summary(try pasted("%p %m (%F:%L)").parse_line("INFO up (?:?)")) == "level=INFO|file=?|up"
  expect summaries(pasted("%p %m (%L)").read("INFO up (?)\nError (5)\n\tat a.B (6)"))
    == ["1 level=INFO|up\nError (5)\n\tat a.B (6)"]
}
