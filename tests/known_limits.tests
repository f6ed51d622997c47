// Logs that are known to be misread, each with the way round that README.md gives.
import ./helpers { layout, only_entry, pairs_of, parsed, pasted, read_log, summary }

test "a value that only just fails buries its entry, unless its field is text" {
  value = each("null", "18446744073709551615")
  log = "INFO [1] a\nINFO [{value}] b"
  expect read_log(pasted(`%p [%X{id}] %m`, [("id", :int)]), log)
    == ["1 level=INFO|id=1|a\nINFO [{value}] b"]
  expect read_log(pasted(`%p [%X{id}] %m`), log)
    == ["1 level=INFO|id=1|a", "2 level=INFO|id={value}|b"]
}

test "an object's text, SQL and a Windows path are taken for pairs, if those are split" {
  (message, kept, pairs) = each(
    (`saved Order{id=7, state=NEW}`, `saved Order{id=7,`, "|state:NEW}"),
    ("ran UPDATE t SET paid=1\nWHERE id > 5", "ran UPDATE t SET\nWHERE id > 5", "|paid:1"),
    (`read path="C:\temp\new.txt"`, "read", "|path:C:\temp\new.txt"),
  )

  entry = only_entry(pasted("%p %m"), "INFO {message}")
  expect entry.message == kept and pairs_of(entry) == pairs
  expect only_entry(layout("%p %m"), "INFO {message}").message == message
}

test "an exception with no frames gives the fields and pairs, unless the first line is read alone" {
  entry = only_entry(pasted("%p %m"), "ERROR failed order=7\njava.lang.Error: bad id=5")
  expect pairs_of(entry) == "|id:5"
  expect pairs_of(try pasted("%p %m").parse_line(entry.lines[0])) == "|order:7"

  threaded = only_entry(pasted("%p %m %t"), "ERROR failed main\njava.lang.Error: null")
  expect threaded.text("thread") == "null"
  expect parsed(pasted("%p %m %t"), threaded.lines[0]) == "level=ERROR|thread=main|failed"
}

test "an unset word key takes the next field's text, and a text key doesn't" {
  (text, line) = (`%p|%X{user}|%c|%m`, "INFO||shop.Api|GET /a|200")
  expect parsed(pasted(text, [("user", :word)]), line)
    == "level=INFO|user=|shop.Api|logger=GET /a|200"
  expect parsed(pasted(text), line) == "level=INFO|user=|logger=shop.Api|GET /a|200"
}

test "an optional text field takes the next field's text, and an optional choice doesn't" {
  (text, line) = (`%p %notEmpty{%marker }%c - %m`, "INFO a.B - paid - order 7")
  expect parsed(pasted(text), line) == "level=INFO|marker=a.B|logger=- paid|order 7"
  expect parsed(pasted(text, [("marker", :one_of(["AUDIT"]))]), line)
    == "level=INFO|logger=a.B|paid - order 7"
}

test "some English months and half days aren't times, but can be read as text" {
  (format, time) = each(("dd MMM", "01 June"), ("dd MMM", "01 Jun."), ("h:mm a", "9:30 a.m."))
  (text, line) = ("%d\{{format}} %p %m", "{time} INFO up")
  expect parsed(pasted(text), line) is none
  expect parsed(pasted(text, [("time", :text)]), line) == "time={time}|level=INFO|up"
}

test "a line that begins with a clock time begins an entry, unless the time has a format" {
  log = "2027-01-08 09:30:00,250 plan:\n10:00:00 backup"
  expect read_log(pasted("%d %m"), log)
    == ["1 time=2027-01-08T09:30:00.25|plan:", "2 time=10:00:00|backup"]
  expect summary(only_entry(pasted(`%d{DEFAULT} %m`), log))
    == "time=2027-01-08T09:30:00.25|plan:\n10:00:00 backup"
}
