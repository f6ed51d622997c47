import ./helpers { layout, parsed, read_log }

test "an optional part's fields are absent when it is" {
  text = each(`%level %?{[%user] }%msg`, `%level %notEmpty{[%user] }%msg`)
  expect parsed(layout(text), "INFO [ann] up") == "level=INFO|user=ann|up"
  expect parsed(layout(text), "INFO up") == "level=INFO|up"
}

test "an optional part is there whole or not at all" {
  expect parsed(layout(`%level %?{[%user:%pid] }%msg`), "INFO [ann:x] up")
    == "level=INFO|[ann:x] up"
}

test "an optional part is given up if the rest doesn't parse after it" {
  expect parsed(layout(`%?{%pid }%line %msg`), "7 up") == "line=7|up"
  expect parsed(layout(`%?{%pid }%line %msg`), "7 8 up") == "pid=7|line=8|up"
}

test "optional parts nest" {
  text = `%name%?{[%pid%?{/%thread}]}: %msg`
  expect parsed(layout(text), "sshd: up") == "name=sshd|up"
  expect parsed(layout(text), "sshd[7]: up") == "name=sshd|pid=7|up"
  expect parsed(layout(text), "sshd[7/io]: up") == "name=sshd|pid=7|thread=io|up"
}

test "the message may be optional" {
  expect parsed(layout(`%level%?{ - %msg}`), "INFO - up") == "level=INFO|up"
  expect parsed(layout(`%level%?{ - %msg}`), "INFO") == "level=INFO|"
  expect parsed(layout(`%level%?{ - %msg}`), "INFO up") is none
}

test "many optional parts don't multiply the work on a line that fails" {
  expect parsed(layout(`%?{a}`.repeat(60) + "!"), "a".repeat(60)) is none
}

test "an optional part is given up if the fields after the message need its text" {
  expect parsed(layout(`%level%notEmpty{ %msg} (%file:%line)`), "INFO (a.c:1)")
    == "level=INFO|file=a.c|line=1|"
  expect parsed(layout(`%level %?{%pid }%msg %took{}ms`), "INFO 404 12ms")
    == "level=INFO|took=12|404"
  expect read_log(layout(`%level %?{[%user] }%msg [%thread]`), "ERROR [lost] [main]\n\tat main")
    == ["1 level=ERROR|thread=main|[lost]\n\tat main"]
}

test "an optional part is given up if a padded message needs its text" {
  expect parsed(layout(`%?{%pid }%-10msg`), "7 apples  ") == "7 apples"
}

test "an optional part is kept if the trailing fields come on a later line, or never" {
  text = `%level %?{[%user] }%msg [%thread]`
  expect read_log(layout(text), "INFO [ann] [a]\nb [main]")
    == ["1 level=INFO|user=ann|thread=main|[a]\nb"]
  expect parsed(layout(text), "INFO [ann] cut o") == "level=INFO|user=ann|cut o"
}
