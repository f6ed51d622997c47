// A key may have any name, including one that has a meaning of its own in a layout.
import loglayout { FieldType, Pair }
import random
import ./helpers { parsed, pasted, read_log, summaries }
import ./pieces { pick }

test "a type for the key n leaves the layout's end alone" {
  trace = "java.io.IOException: status 503\n\tat a.B.c(B.java:1)"
  items = pasted(each(`%p [%X{n}] %m%n`, `%p [%X{n}] %m%n%ex`), [("n", :int)])
    .read("INFO [] retry 3\nINFO [7] failed order=1093\nERROR [7] failed\n{trace}")
  expect summaries(items)
    == ["1 level=INFO|retry 3", "2 level=INFO|n=7|failed", "3 level=ERROR|n=7|failed\n{trace}"]
  expect items[1] is :entry(entry) and entry.pairs == [Pair { key: "order", value: "1093" }]
  expect parsed(pasted(`%p [%X{n}]%n`, [("n", :int)]), "INFO [7]") == "level=INFO|n=7|"
  expect parsed(pasted(`%p [%X{n}] %m%n`, [("n", :word)]), "INFO [a] b") == "level=INFO|n=a|b"
}

test "a key's type leaves a standard name and the message alone" {
  expect parsed(
    pasted(`%p %M [%X{method}] %m`, [("method", :one_of(["GET", "POST"]))]),
    "INFO handle [GET] a",
  ) == "level=INFO|method=handle|method=GET|a"
  expect parsed(pasted(`%p [%X{msg}] %msg%n`, [("msg", :int)]), "INFO [12] a b")
    == "level=INFO|msg=12|a b"
}

test "a level with an option still needs a type, if the one that's given is a key's" {
  text = `%p{length=1} [%X{level}] %m`
  expect pasted(text, [("level", :int)]) fails :missing_type("p")
  expect parsed(pasted(text, [("level", :int), ("p", :word)]), "I [7] a") == "p=I|level=7|a"
}

test "a key's type leaves a color alone, even from inside its group" {
  expect parsed(pasted(each(`%red([%X{red}]) %m`, `%red{[%X{red}]} %m`), [("red", :int)]), "[7] a")
    == "red=7|a"
}

test "a color that isn't a key hides the keys in its braces, however deep the groups go" {
  // Green has no key, so blue has none, and so red has none.
  text = `%red(%p) %blue{%X{red}} %green{%X{blue}}`
  given: List<(Str, FieldType)> = [("red", :int), ("blue", :int), ("green", :int)]
  expect parsed(pasted(text, given), "1(INFO) 2 3") == "red=1|level=INFO|blue=2|green=3|"
  expect parsed(pasted(text + ` %X{green}`, given), "INFO 1 2 3")
    == "level=INFO|red=1|blue=2|green=3|"
}

test "any other field of a key's name takes its type" {
  entry = try pasted(`%p %id [%X{id}] %m`, [("id", :int)]).parse_line("INFO 7 [8] a")
  expect entry.fields[1..].map(field => field.value) == [:int(7), :int(8)]
  expect parsed(pasted(`%red %X{red}`, [("red", :int)]), "07 08") == "red=7|red=8|"
  expect parsed(pasted(`%ex %X{ex}%n%ex`, [("ex", :int)]), "07 08") == "ex=7|ex=8|"
}

test "a type applies to any name if the layout has no such key" {
  expect parsed(pasted("%p %n %m", [("n", :int)]), "INFO 7 a") == "level=INFO|n=7|a"
  expect parsed(pasted(each(`%n %%X{n}`, `%n \%X{n}`), [("n", :int)]), `7 %X{n}`) == "n=7|"
  expect parsed(pasted(`%n %c{%X{n}}`, [("n", :int)]), "7 a") == "n=7|logger=a|"
  expect parsed(pasted(`%n %red{%X{n}}`, [("n", :int), ("red", :int)]), "7 8") == "n=7|red=8|"
  expect parsed(pasted(`%n %X{n}`, [("n", :int), ("X", :int)]), "7 8") == "n=7|X=8|"
}

// Parts of a layout that need no type, with the names that they go by and what they might write.
const parts: List<(Str, Str, Str)> = [
  ("%d", "d time", "09:30:00"),
  (`%date{HH:mm}`, "date time", "09:30"),
  ("%-5p", "p level", "INFO "),
  (`%level{length=1}`, "level", "I"),
  ("%t", "t thread", "main"),
  ("%method", "method", "run"),
  ("%M", "M method", "run"),
  ("%L", "L line", "?"),
  ("%pid", "pid", "12"),
  ("%m", "m", "retry 3"),
  ("%msg", "msg message", "retry 3"),
  ("%message", "message", "retry 3"),
  ("%red(%c)", "red c logger", "\u{1b}[31ma.B\u{1b}[0m"),
  (`%style{<KEY>}{bold}`, "style", "\u{1b}[1m<7>\u{1b}[0m"),
  (`%?{%highlight{KEY;}}`, "highlight", "7;"),
]

// Returns the entries, or why the layout is refused, with the key under this name.
fn with_key_named(name: Str, text: Str, type: FieldType, log: Str) -> Text {
  layout = pasted(text.replace("NAME", name), [(name, type)]) catch e { return "{e}" }
  read_log(layout, log).join("\n")
}

test "what a key is called changes nothing but its own name" (seed: u64) {
  var rng = random.new(seed)
  for _ in 0..20 {
    var used = List.filled_by(rng.below(4), _ => pick(edit rng, parts))
    used.insert(rng.below(used.size + 1), ("KEY", "n ex", pick(edit rng, ["7", "7", ""])))
    key = pick(edit rng, [`%X{NAME}`, `%mdc{NAME:-0}`, `%-1MDC{NAME}`])
    text =
      used.map(part => part.0.replace("KEY", key)).join("|") + pick(edit rng, ["", "%n", "%n%ex"])
    log = used.map(part => part.2).join("|") + "\nError: status 503\n\tat a.B"

    name = pick(edit rng, pick(edit rng, used).1.words().list())
    type = pick(edit rng, [FieldType.int, :word, :text, :one_of(["7"]), :time])
    expected = with_key_named("unheard_of", text, type, log).replace("unheard_of", name)
    expect (text, name, with_key_named(name, text, type, log)) == (text, name, expected)
  }
}
