import ./helpers { parsed, read_log }

test "an optional part's fields are absent when it is" {
  text = each(`%level %?{[%user] }%msg`, `%level %notEmpty{[%user] }%msg`)
  expect parsed(text, "INFO [ann] up") == "level=INFO|user=ann|up"
  expect parsed(text, "INFO up") == "level=INFO|up"
}

test "an optional part is there whole or not at all" {
  expect parsed(`%level %?{[%user:%pid] }%msg`, "INFO [ann:x] up") == "level=INFO|[ann:x] up"
}

test "an optional part is given up if the rest doesn't parse after it" {
  expect parsed(`%?{%pid }%line %msg`, "7 up") == "line=7|up"
  expect parsed(`%?{%pid }%line %msg`, "7 8 up") == "pid=7|line=8|up"
}

test "optional parts nest" {
  text = `%name%?{[%pid%?{/%thread}]}: %msg`
  expect parsed(text, "sshd: up") == "name=sshd|up"
  expect parsed(text, "sshd[7]: up") == "name=sshd|pid=7|up"
  expect parsed(text, "sshd[7/io]: up") == "name=sshd|pid=7|thread=io|up"
}

test "the message may be optional" {
  expect parsed(`%level%?{ - %msg}`, "INFO - up") == "level=INFO|up"
  expect parsed(`%level%?{ - %msg}`, "INFO") == "level=INFO|"
  expect parsed(`%level%?{ - %msg}`, "INFO up") is none
}

test "many optional parts don't multiply the work on a line that fails" {
  expect parsed(`%?{a}`.repeat(60) + "!", "a".repeat(60)) is none
}

test "an optional part is given up if the fields after the message need its text" {
  expect parsed(`%level%notEmpty{ %msg} (%file:%line)`, "INFO (a.c:1)")
    == "level=INFO|file=a.c|line=1|"
  expect parsed(`%level %?{%pid }%msg %took{}ms`, "INFO 404 12ms") == "level=INFO|took=12|404"
  expect read_log(`%level %?{[%user] }%msg [%thread]`, "ERROR [lost] [main]\n\tat main")
    == ["1 level=ERROR|thread=main|[lost]\n\tat main"]
}

test "an optional part is given up if a padded message needs its text" {
  expect parsed(`%?{%pid }%-10msg`, "7 apples  ") == "7 apples"
}

test "an optional part is kept if the trailing fields come on a later line, or never" {
  text = `%level %?{[%user] }%msg [%thread]`
  expect read_log(text, "INFO [ann] [a]\nb [main]") == ["1 level=INFO|user=ann|thread=main|[a]\nb"]
  expect parsed(text, "INFO [ann] cut o") == "level=INFO|user=ann|cut o"
}
