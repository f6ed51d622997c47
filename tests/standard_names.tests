import loglayout { NamedValue, Pair, Time, Value }
import ./helpers { parsed, pasted, read_log }

test "a layout of standard names needs no types" {
  layout = pasted(`%d{HH:mm:ss.SSS} [%t] %-5p %c{36} -%kvp- %m%n`)
  entry = try layout.parse_line("09:30:00.250 [pool 2] FATAL a.B -- down order=7")
  expect entry.fields.map(field => (field.name, field.value)) == [
    ("time", :time(Time { hour: 9, minute: 30, second: 0, nanosecond: 250_000_000 })),
    ("thread", :text("pool 2")),
    ("level", :text("FATAL")),
    ("logger", :text("a.B")),
    ("kvp", :text("")),
  ]
  expect entry.message == "down" and entry.pairs == [Pair { key: "order", value: "7" }]
}

test "a standard level that the layout cuts comes back whole" {
  entry = try pasted("%.-1p %r %m").parse_line("W 12 up")
  expect entry.text("level") == "WARN" and entry.int("relative") == 12
}

// Each field's spellings, with its full name first, and then a value as it's written and read.
const standard_fields: List<(Str, Str, Value)> = [
  ("time d date", "09:30:00", :time(Time { hour: 9, minute: 30, second: 0 })),
  ("level p le", "INFO", :text("INFO")),
  ("thread t tn threadName", "a b", :text("a b")),
  ("logger c lo", "a b", :text("a b")),
  ("class C", "a b", :text("a b")),
  ("method M", "a b", :text("a b")),
  ("file F", "a b", :text("a b")),
  ("ndc x NDC", "a b", :text("a b")),
  ("marker", "a b", :text("a b")),
  ("kvp", "a b", :text("a b")),
  ("line L", "12", :int(12)),
  ("relative r", "12", :int(12)),
  ("pid processId", "12", :int(12)),
  ("tid T threadId", "12", :int(12)),
]

test "each spelling has its field's full name and type" {
  (spellings, written, value) = each(standard_fields)
  name = spellings.cut(' ').0
  for word in spellings.words() {
    expect pasted("[%{word}]").parse_line("[{written}]")?.fields == [NamedValue { name, value }]
  }
}

test "a type for the name as written comes first, and then one for the full name" {
  spellings = each(standard_fields).0
  name = spellings.cut(' ').0
  for word in spellings.words() {
    by_name = pasted("%{word}", [(name, :float)])
    expect by_name.parse_line("0.5")?.fields == [NamedValue { name, value: :float(0.5) }]
    if word == name { continue }
    by_both = pasted("%{word}", [(name, :float), (word, :word)])
    expect by_both.parse_line("0.5")?.fields == [NamedValue { name: word, value: :text("0.5") }]
  }
}

test "the standard levels are these six" {
  level = each("TRACE", "DEBUG", "INFO", "WARN", "ERROR", "FATAL")
  expect pasted("%p %m").parse_line("{level} up")?.text("level") == level
  expect pasted("%p %m").parse_line(each("NOTICE up", "WARNING up", "info up")) is none
}

test "the caller's levels replace the standard ones" {
  notices = pasted("%p %m", [("level", :one_of(["NOTICE"]))])
  expect read_log(notices, "INFO up\nNOTICE up") == ["1 ? INFO up", "2 level=NOTICE|up"]

  words = pasted("%p %m", [("level", :one_of(["NOTICE"])), ("p", :word)])
  expect parsed(words, "INFO up") == "p=INFO|up"
}

test "a type for one spelling isn't used for another" {
  expect parsed(pasted("%level %p", [("p", :int)]), "INFO 7") == "level=INFO|p=7|"
}

test "any other name still needs a type" {
  expect pasted("%name %m") fails :missing_type("name")
  expect pasted("%Level %m") fails :missing_type("Level")
}

test "a level with an option needs a type, unless the option is empty" {
  expect pasted(`%level{length=1} %m`) fails :missing_type("level")
  expect pasted(each(`%p{length=1} %m`, `%p{}{length=1} %m`)) fails :missing_type("p")
  expect parsed(pasted(`%p{}: %m`), "INFO: up") == "level=INFO|up"

  typed = pasted(`%p{length=1} %m`, [("level", :one_of(["I"]))])
  expect parsed(typed, "I up") == "level=I|up"
}

test "standard text is free text" {
  expect pasted("%t%m") fails :adjacent_free_text("thread", "m")
}

test "a key with no type is text, even if it's a standard name" {
  entry = try pasted(`[%X{user}] [%X{pid}] %m`).parse_line("[] [7] up")
  expect entry.text("user") == "" and entry.text("pid") == "7" and entry.message == "up"

  keys = pasted(`[%mdc{p:-none}] [%MDC{level}] %m`)
  expect parsed(keys, "[a] [b] up") == "p=a|level=b|up"
}

test "a key takes only a type that's given for it" {
  keys = pasted(`%X{pid} %X{processId}`, [("pid", :float)])
  expect (try keys.parse_line("7 7")).fields.map(field => field.value) == [:float(7.0), :text("7")]
}

test "the whole logging context still needs a type" {
  expect pasted(each("%X %m", `%X{} %m`)) fails :missing_type("X")
}

test "a key with no type is text, even if it has a message's name" {
  key = each("m", "msg", "message")
  expect read_log(pasted("%X\{{key}} %d", [("d", :time)]), "up 09:30:00\nmore")
    == ["1 {key}=up|d=09:30:00|", "2 ? more"]
  expect read_log(pasted("%p %X\{{key}}", [("p", :one_of(["INFO"]))]), "INFO up\nmore")
    == ["1 p=INFO|{key}=up|", "2 ? more"]
}

test "a key is the message if it's given that type" {
  expect read_log(pasted(`%p %X{msg}`, [("msg", :message)]), "INFO up\nmore")
    == ["1 level=INFO|up\nmore"]
}

test "a key with a message's name may stand beside the message, or another such key" {
  expect parsed(pasted(`[%X{msg}] %m`), "[a] b") == "msg=a|b"
  expect parsed(pasted(`%m [%X{m}]`), "a [b]") == "m=b|a"
  expect parsed(pasted(`%X{m} %X{msg}`), "a b") == "m=a|msg=b|"
  expect parsed(pasted(`%p %X{msg}`), "INFO a") == "level=INFO|msg=a|"
}
