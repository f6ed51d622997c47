// Entries and layouts in which several rules meet, so that their order decides the answer.
import ./helpers { only_entry, pairs_of, parsed, pasted, summary }

const written_time = "2027-01-08 09:30:00,250"
const whole_time = "time=2027-01-08T09:30:00.25"

test "a time keeps its date across a color code, and before a trace that ends with a time" {
  first = "ERROR failed order=7 \u{1b}[2m2027-01-08\u{1b}[m 09:30:00,250"
  trace = "java.io.IOException: due 2027-01-09 10:00:00\n\tat a.B.c(B.java:1)"
  entry = only_entry(pasted("%red(%p) %m %d"), "{first}\n{trace}")
  expect summary(entry) == "level=ERROR|{whole_time}|failed\n{trace}"
  expect pairs_of(entry) == "|order:7"
}

test "a time key that touches the message has its date, or is unset" {
  layout = pasted(`%p %m%X{at} [%t]`, [("at", :time)])
  expect parsed(layout, "INFO a [b] due {written_time} [main]")
    == "level=INFO|at=2027-01-08T09:30:00.25|thread=main|a [b] due "
  expect parsed(layout, "INFO a [b] due 2027-01-08 [main]")
    == "level=INFO|thread=main|a [b] due 2027-01-08"
}

test "a key that touches the message keeps its value when a later time gets its date back" {
  expect parsed(
    pasted(`%p %m%X{id} [%t] %d`, [("id", :int)]),
    "INFO a [b] c17 [main] {written_time}",
  ) == "level=INFO|id=17|thread=main|{whole_time}|a [b] c"
  expect parsed(pasted(`%p %m%X{id} %t %d`, [("id", :int)]), "INFO row5 main {written_time}")
    == "level=INFO|id=5|thread=main|{whole_time}|row"
}

test "a part that's left out and a line number of ? are both absent" {
  layout = pasted(`%p %notEmpty{[%X{id}] }%m (%F:%L)`, [("id", :int)])
  expect parsed(layout, "INFO [] up (?:?)") == "level=INFO|file=?|[] up"
  expect parsed(layout, "INFO [7] up (B.java:12)") == "level=INFO|id=7|file=B.java|line=12|up"
}

test "of two colors with types, only the one that's also a key has a group" {
  layout = pasted(`%red(%X{red}) %blue(%p) %m`, [("red", :int), ("blue", :int)])
  expect parsed(layout, each("7 8(INFO) up", "\u{1b}[31m7\u{1b}[m 8(INFO) up"))
    == "red=7|blue=8|level=INFO|up"
}

fn refusal(text: Str) -> Text? {
  _ = pasted(text, [("n", :int)]) catch e { return "{e}" }
  none
}

test "a refusal names the layout's first mistake" {
  expect refusal("%usr %5.4p") == "no type was given for the field usr"
  expect refusal("%5.4p %usr") == "the field at offset 0 has a width that no value can have"
  expect refusal(`%X{n} %m%n%p`) == "the layout goes on after a line break, at offset 10"
  expect refusal(`%p 50% %X{n}`) == "the % at offset 5 has no field name (write %% for a %)"
}
