import loglayout { Layout }
import ./helpers { layout, parsed }

test "each field comes back with its type" {
  entry = try layout("%pid [%thread] %level %took - %msg").parse_line("7 [pool 1] INFO 0.25 - up")
  expect entry.int("pid") == 7 and entry.float("took") == 0.25
  expect entry.text("thread") == "pool 1" and entry.text("level") == "INFO"
  expect entry.message == "up"
  expect entry.int("thread") is none and entry.get("user") is none
}

test "a name may appear twice, and a lookup finds the first" {
  entry = try layout("%pid %pid").parse_line("1 2")
  expect entry.int("pid") == 1 and entry.fields.size == 2
}

test "free text ends at the first place from which the rest parses" {
  expect parsed(layout("%user - %msg"), "ann - a - b") == "user=ann|a - b"
  expect parsed(layout("[%thread] %level %msg"), "[a[1] b] INFO [c] WARN d")
    == "thread=a[1] b|level=INFO|[c] WARN d"
  expect parsed(layout("%file:%line: %msg"), `C:\app.c:12: x`) == `file=C:\app.c|line=12|x`
  expect parsed(layout("%user→%msg"), "é←→ü") == "user=é←|ü"
}

test "text may be empty or have spaces, and a word may not" {
  expect parsed(layout("[%user]"), "[]") == "user=|"
  expect parsed(layout("[%name]"), each("[]", "[a b]", "[a\tb]")) is none
}

test "a typed field needs no fixed text beside it" {
  expect parsed(layout("%pid%level%msg"), "12WARNINGlow") == "pid=12|level=WARNING|low"
  expect parsed(layout("%name%pid %msg"), "worker12 up") == "name=worker|pid=12|up"
}

test "a typed field gives back what the rest of the layout needs" {
  expect parsed(layout(`%level{}ING %msg`), "WARNING x") == "level=WARN|x"
  expect parsed(layout("%took.%pid %msg"), "1.25 x") == "took=1|pid=25|x"
}

test "a choice may end between two digits" {
  versions = loglayout.compile("%api%pid", [("api", :one_of(["V1", "V12"])), ("pid", :int)])
  entry = try versions.parse_line("V12")
  expect entry.text("api") == "V1" and entry.int("pid") == 2
}

test "a line doesn't parse unless every leading field does" {
  line = each("x INFO a: b", "7 LOUD a: b", "7 INFO a b", "7 INFO", " 7 INFO a: b", "")
  expect parsed(layout("%pid %level %name: %msg"), line) is none
}

test "a layout with no message has to take the whole line" {
  expect parsed(layout("%pid %user"), "7 ann lee") == "pid=7|user=ann lee|"
  expect parsed(layout("%user %pid"), "ann 7 ") is none
}

test "many free-text fields don't multiply the work on a line that fails" {
  expect parsed(layout("%user:%name:%thread:%file:%user!"), ":".repeat(20_000)) is none
}

fn hex_id(text: Str, size: Size) -> Size? {
  if (try text.bytes.slice(0, size)).all(byte => byte.to_digit(16) is not none) {
    size
  } else {
    none
  }
}

test "a type of the caller's own says where its field ends" {
  traced = loglayout.compile("%trace%msg", [("trace", :custom(hex_id(_, 4)))])
  entry = try traced.parse_line("c0deadded")
  expect entry.text("trace") == "c0de" and entry.message == "added"
  expect traced.parse_line("cold start") is none
}

fn four_bytes(_text: Str) -> Size? { 4 }

test "a line doesn't parse if the caller's type can't end where it says" {
  traced = loglayout.compile("%trace%msg", [("trace", :custom(four_bytes))])
  expect traced.parse_line("abcd")?.text("trace") == "abcd"
  expect traced.parse_line(each("abc", "abcé")) is none
}

fn leading_digits(text: Str) -> Size? { text.skip(0, ascii_set("0123456789")) }

fn with_id(text: Str) -> Layout {
  loglayout.compile(text, [
    ("user", :text),
    ("id", :custom(leading_digits)),
    ("flag", :one_of(["", "*"])),
  ])
}

test "a caller's type can't be empty between two free-text fields" {
  expect parsed(with_id("%user%id%msg"), "ann42hello") == "user=ann|id=42|hello"
  expect parsed(with_id("%msg%id%user"), "hello42ann") == "id=42|user=ann|hello"

  text = each("%user%id%msg", "%user%.3id%msg", "%user%flag%id%msg", `%user%id%?{ - }%msg`)
  expect parsed(with_id(text), each("hello", "ann* - hello")) is none
  expect parsed(with_id("%user%id%id%msg"), "ann42hello") is none
}

test "a caller's type may be empty anywhere else, or if it's padded" {
  expect parsed(with_id("[%id] %msg"), "[] up") == "id=|up"
  expect parsed(with_id("%user%id %id%msg"), "ann up") == "user=ann|id=|id=|up"
  expect parsed(with_id("%user%3id%msg"), "ann   up") == "user=ann|id=|up"
}
