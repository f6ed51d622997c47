import loglayout { Reader }
import ./helpers { layout, parsed, pushed, read_log, summaries }

test "lines that don't begin an entry join the previous message" {
  log = "ERROR 1: failed\n\tat main\n\nERROR x: isn't a number\nINFO 2: fine\n"
  expect read_log(layout("%level %pid: %msg"), log) == [
    "1 level=ERROR|pid=1|failed\n\tat main\n\nERROR x: isn't a number",
    "5 level=INFO|pid=2|fine",
  ]
}

test "an entry keeps its lines as they were written" {
  expect layout("%-5level %msg").read("INFO  a \n b\n\n") is [:entry(entry)]
    and entry.lines == ["INFO  a ", " b", ""]
}

test "lines before the first entry are unmatched" {
  expect read_log(layout("%level %msg"), "\tat main\n\nINFO up")
    == ["1 ? \tat main", "2 ? ", "3 level=INFO|up"]
}

test "with no message to join, a line that doesn't parse is unmatched" {
  expect read_log(layout("%name %pid"), "a 1\noops\nb 2")
    == ["1 name=a|pid=1|", "2 ? oops", "3 name=b|pid=2|"]
}

test "with no leading fields, every line is an entry" {
  expect read_log(layout("%msg%n"), "a\n\nb") == ["1 a", "2 ", "3 b"]
}

test "a byte order mark and CR LF aren't part of a line" {
  expect read_log(layout("%level %msg"), "\u{feff}INFO a\r\nb\rc\r\n") == ["1 level=INFO|a\nb\rc"]
}

test "byte order marks are dropped from the first line, however it's given" {
  first = each("\u{feff}INFO a", "\u{feff}\u{feff}INFO a")
  expected: List<Text> = ["1 level=INFO|a\n\u{feff}INFO b"]
  expect read_log(layout("%level %msg"), "{first}\n\u{feff}INFO b") == expected
  expect summaries(pushed(layout("%level %msg"), [first, "\u{feff}INFO b"])) == expected
  expect parsed(layout("%level %msg"), first) == "level=INFO|a"
}

test "an empty log has no items" { expect read_log(layout("%level %msg"), "") == [] }

test "a reader returns an entry when the next one begins, or when it's flushed" {
  var reader = Reader(layout("%level %msg"))
  expect reader.push("INFO a") is none and reader.push("b") is none
  items = [try reader.push("WARN c"), try reader.flush(), try reader.push("late")]
  expect summaries(items) == ["1 level=INFO|a\nb", "3 level=WARN|c", "4 ? late"]
  expect reader.flush() is none
}

test "line numbers go on after a flush" {
  var reader = Reader(layout("%level %msg"))
  expect reader.flush() is none and reader.push("INFO a") is none and reader.push("b") is none
  expect summaries([try reader.flush()]) == ["1 level=INFO|a\nb"]
  expect reader.push("WARN c") is none and reader.push("d") is none
  expect summaries([try reader.flush()]) == ["3 level=WARN|c\nd"]
}

test "a blank line that the layout writes joins the message" {
  expect read_log(layout("%level %msg%n%n"), "INFO a\n\nINFO b\n\n")
    == ["1 level=INFO|a\n", "3 level=INFO|b\n"]
}
