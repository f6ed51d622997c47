import ./helpers { layout, parsed, read_log }

test "fields may follow the message" {
  expect parsed(layout("%level %msg (%file:%line)%n"), "INFO up (app.c:12)")
    == "level=INFO|file=app.c|line=12|up"
}

test "a message may contain the fixed text that follows it" {
  expect parsed(layout("%msg [%thread]"), "got [é] here [pool 1]") == "thread=pool 1|got [é] here"
  expect parsed(layout("%msg [%user] [%thread]"), "x [1] [2] [3]") == "user=2|thread=3|x [1]"
}

test "a number that touches the message is read whole" {
  expect parsed(layout("%msg%took"), "took-12.5") == "took=-12.5|took"
}

test "a field that's left out doesn't move the end of the message" {
  text = `%msg%?{%pid} [%thread]`
  expect parsed(layout(text), "a [x] [y]") == "thread=y|a [x]"
  expect parsed(layout(text), "a125 [y]") == "pid=125|thread=y|a"
}

test "optional trailing fields are taken when they're there" {
  text = `%msg%?{ [%user]}%?{ <%pid>}`
  expect parsed(layout(text), "up [ann] <7>") == "user=ann|pid=7|up"
  expect parsed(layout(text), "up <7>") == "pid=7|up"
  expect parsed(layout(text), "up <x>") == "up <x>"
  expect parsed(layout(`%msg %?{pid %pid }line %line`), "up pid 7 line 8") == "pid=7|line=8|up"
}

test "trailing fields are on the message's last line" {
  expect read_log(layout("%level %msg (%file:%line)"), "INFO see (a.c:1)\nand more (b.c:2)")
    == ["1 level=INFO|file=b.c|line=2|see (a.c:1)\nand more"]
}

test "lines after the trailing fields still join the message" {
  text = each("%level %msg <%pid>", `%level %msg%?{ <%pid>}`)
  expect read_log(layout(text), "ERROR a\nb <7>\n\tin main\n\n")
    == ["1 level=ERROR|pid=7|a\nb\n\tin main\n"]
}

test "the line before a frame gives a trailing field only if it's required" {
  log = "ERROR a\nb <7>\n\tat main\n\n"
  expect read_log(layout("%level %msg <%pid>"), log) == ["1 level=ERROR|pid=7|a\nb\n\tat main\n"]
  expect read_log(layout(`%level %msg%?{ <%pid>}`), log) == ["1 level=ERROR|a\nb <7>\n\tat main\n"]
}

test "an entry that was cut off has no trailing fields" {
  expect read_log(layout("%level %msg <%pid>"), "INFO a <7\nINFO b <8>")
    == ["1 level=INFO|a <7", "2 level=INFO|pid=8|b"]
}

test "fields aren't read twice when the message was left out" {
  expect read_log(layout(`%level%?{: %msg} <%pid>`), "INFO <7>\nx <8>")
    == ["1 level=INFO|pid=7|\nx <8>"]
}

test "a message loses its padding" {
  expect parsed(layout("%-6msg <%pid>"), "up     <7>") == "pid=7|up"
  expect parsed(layout("%-2msg <%pid>"), "up  <7>") == "pid=7|up "
  expect read_log(layout("%level %6msg"), "INFO     up\n at main") == ["1 level=INFO|up\n at main"]
}

test "a message's width says where it ends" {
  expect parsed(layout("%-10.10msg %user"), "up         ann lee") == "user=ann lee|up"
  expect parsed(layout("%-10.10msg%pid"), "order 123489") == "pid=89|order 1234"
  expect parsed(layout("%.-5msg|%user"), "hello|a|b") == "user=a|b|hello"
  expect read_log(layout("%level %-6.6msg %user"), "INFO a\nb    ann lee\nat main")
    == ["1 level=INFO|user=ann lee|a\nb\nat main"]
}

test "Java counts an emoji in a padded message as two characters" {
  expect parsed(layout("%-6.6msg %user"), "😀😀   ann lee") == "user=ann lee|😀😀"
  expect parsed(layout("%-6.6msg %user"), "😀😀     ann lee") == "user=  ann lee|😀😀"
}

test "a message that doesn't fit its width keeps its trailing fields" {
  expect parsed(layout("%-20msg <%pid>"), "up <7>") == "pid=7|up"
  expect parsed(layout("%.-2msg <%pid>"), "hello <7>") == "pid=7|hello"
}
