import loglayout { Pair, Time }
import ./helpers { pasted, pushed, read_log, summaries }

// These tests write ␛ for the escape character.
fn escaped(text: Str) -> Text { text.replace("␛", "\u{1b}") }

fn read(layout: Str, log: Str) -> List<Text> {
  read_log(pasted(layout), escaped(log)).map(item => item.replace("\u{1b}", "␛"))
}

const spring_boot = `%clr(%d{yyyy-MM-dd HH:mm:ss.SSS}){faint} %clr(%5p) %clr(%pid){magenta} `
  + `%clr(---){faint} %clr([%8.8t]){faint} %clr(%-6.6logger{39}){cyan} %clr(:){faint} %m%n%wEx`

test "Spring Boot's log is read with or without its color" {
  line = escaped(
    each(
      "␛[2m2027-01-08 09:30:00.250␛[0;39m ␛[32m INFO␛[0;39m ␛[35m42␛[0;39m ␛[2m---␛[0;39m "
        + "␛[2m[    main]␛[0;39m ␛[36ma.B   ␛[0;39m ␛[2m:␛[0;39m up port=80",
      "2027-01-08 09:30:00.250  INFO 42 --- [    main] a.B    : up port=80",
    )
  )

  entry = try pasted(spring_boot).parse_line(line)
  expect entry.time("time") == Time {
    year: 2027,
    month: 1,
    day: 8,
    hour: 9,
    minute: 30,
    second: 0,
    nanosecond: 250_000_000,
  }

  expect entry.text("level") == "INFO" and entry.int("pid") == 42
  expect entry.text("thread") == "main" and entry.text("logger") == "a.B"
  expect entry.message == "up" and entry.pairs == [Pair { key: "port", value: "80" }]
  expect entry.lines == [line]
}

test "codes don't hide a stack trace or the next entry" {
  layout = pasted(`%highlight{%p %m [%t]%n}{STYLE=Logback}`)
  lines = [
    "␛[1;31mERROR failed order=7 [main]",
    "␛[mjava.io.IOException: row [5]",
    "␛[31m\tat a.B.c(B.java:1) [app.jar]",
    "␛[m␛[32mINFO up [main]",
  ].map(line => escaped(line))

  items = layout.read(lines.join("\n"))
  expect pushed(layout, lines.map(line => line[..])) == items
  expect summaries(items) == [
    "1 level=ERROR|thread=main|failed\njava.io.IOException: row [5]\n\tat a.B.c(B.java:1) [app.jar]",
    "4 level=INFO|thread=main|up",
  ]
  expect items[0] is :entry(entry) and entry.pair("order") == "7" and entry.lines == lines[..3]
}

test "an unmatched line keeps its codes" {
  expect read("%red(%p) %m", "␛[31mboot") == ["1 ? ␛[31mboot"]
}

test "any other escape is text" {
  other = each("a␛[2Kb", "␛", "␛[", "␛[1;", "␛m", "␛[1:2m", "␛[1M", "␛]1m", "␛[é", "\u{9b}1m")
  expect read("%red(%p) %m", "INFO {other}") == ["1 level=INFO|{other}"]
  expect read("%red(%p) %m", "INFO ␛[;m{other}␛[m") == ["1 level=INFO|{other}"]
}

test "codes are found once, in the line as written" {
  expect read("%red(%p) %m", "INFO ␛[␛[0m1mx") == ["1 level=INFO|␛[1mx"]
  expect read("%red(%p) %m", "␛[␛[0m1mINFO x") == ["1 ? ␛[␛[0m1mINFO x"]
  expect read("%red(%p) %m", "INFO ␛[\n1mx") == ["1 level=INFO|␛[\n1mx"]
}

test "under a layout with no color group, codes are text" {
  expect read("%p %m", "␛[32mINFO␛[m up") == ["1 ? ␛[32mINFO␛[m up"]
  expect read("%p %m", "INFO ␛[1mup") == ["1 level=INFO|␛[1mup"]

  typed = pasted("%red(%p) %m", [("red", :int)])
  expect typed.parse_line(escaped("7(INFO) ␛[1mup"))?.message == escaped("␛[1mup")
}

test "a group anywhere in the layout is enough" {
  layout = each("%p %m%n%red(%ex)", "%red()%p %m", `%p %?{%red{!}}%m`)
  expect read(layout, "␛[32mIN␛[mFO up") == ["1 level=INFO|up"]
}

test "a line of nothing but codes is blank, even if it's the last" {
  log = "␛[32mINFO a\nb k=1\n␛[m␛[1m" + each("", "\n")
  expect read(`%highlight{%p %m%n}`, log) == ["1 level=INFO|a\nb\n"]
}

test "a CR that a code parts from its LF is text" {
  expect read("%p %red(%m)%n", "INFO a\r␛[m\n") == ["1 level=INFO|a\r"]
}

test "a code in a colored layout's own fixed text is kept" {
  line = each("␛[1mINFO up", "INFO up")
  expect read(escaped("␛[1m%red(%p) %m"), line) == ["1 ? {line}"]
}

test "codes don't hide a byte order mark on the first line" {
  line = escaped("␛[m\u{feff}␛[m\u{feff}INFO a")
  expect pasted("%red(%p) %m").parse_line("\u{feff}{line}")?.lines == [line]
  expect read("%red(%p) %m", "{line}\n{line}") == ["1 level=INFO|a\n\u{feff}\u{feff}INFO a"]
}

test "README.md's pasted layout reads its line" {
  layout = loglayout.compile(`%d{HH:mm:ss.SSS} [%t] %highlight(%-5p) %cyan(%c{36}) - %m%n`, [])
  entry = layout.parse_line("09:30:00.250 [main] \u{1b}[31mERROR\u{1b}[0m shop.Checkout - down")
  expect entry?.text("level") == "ERROR" and entry?.text("logger") == "shop.Checkout"
}
