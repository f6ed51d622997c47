// A time's date may be left out, so the text before a time could take it.
import loglayout { FieldType, Pair }
import ./helpers { pasted, summaries, summary }

const written_time = "2027-01-08 09:30:00,250"
const whole_time = "time=2027-01-08T09:30:00.25"

fn parsed(text: Str, line: Str, given: [(Str, FieldType)] = []) -> Text? {
  pasted(text, given).parse_line(line).map(entry => summary(entry))
}

test "a time after the message keeps its date" {
  entry = try pasted("%p %m %d%n").parse_line("INFO up port=80 {written_time}")
  expect summary(entry) == "level=INFO|{whole_time}|up"
  expect entry.pairs == [Pair { key: "port", value: "80" }]
  expect parsed("%p %m %d%n", "INFO due 2027-01-09 {written_time}")
    == "level=INFO|{whole_time}|due 2027-01-09"
  expect parsed("%p %m %t %d%n", "INFO up main {written_time}")
    == "level=INFO|thread=main|{whole_time}|up"
  expect summaries(pasted("%p %m %d%n").read("INFO a\nb {written_time}\nc\n\tat d"))
    == ["1 level=INFO|{whole_time}|a\nb\nc\n\tat d"]
}

test "a time after an optional field keeps its date" {
  text = `%notEmpty{%X{user} }%d %p %m%n`
  expect parsed(text, "{written_time} INFO up") == "{whole_time}|level=INFO|up"
  expect parsed(text, "ann {written_time} INFO up") == "user=ann|{whole_time}|level=INFO|up"
}

test "a time has no date if there's none straight before it" {
  expect parsed("%p %m %d%n", "INFO up 09:30:00") == "level=INFO|time=09:30:00|up"
  expect parsed("%p %m %d%n", "INFO due 2027-02-30 09:30:00")
    == "level=INFO|time=09:30:00|due 2027-02-30"
}

test "a time has no date if the line can't be read with it" {
  expect parsed("%day %d %p %m", "{written_time} INFO up", [("day", :word)])
    == "day=2027-01-08|time=09:30:00.25|level=INFO|up"
}
