import loglayout { Pair }
import ./helpers { layout, only_entry, pairs_of, parsed }

// Writes what's left of the message, and then each pair.
fn split(message: Str) -> Text {
  entry = only_entry(layout("%level %msg", split_pairs: true), "INFO {message}")
  entry.message + pairs_of(entry)
}

test "pairs stay in the message unless they're asked for" {
  expect parsed(layout("%msg"), "paid id=7") == "paid id=7"
}

test "the pairs that end a message are split out" {
  expect split("paid  id=7\thttp.url=/a?b=c ") == "paid|id:7|http.url:/a?b=c"
  expect split("id=7 note= city=Zürich") == "|id:7|note:|city:Zürich"
  expect split("set x=1 for user=ann") == "set x=1 for|user:ann"
}

test "a quoted value may have spaces and escapes" {
  expect split(`no why="a \"b\" c=d\n" path="C:\é\\"`) == "no|why:a \"b\" c=d\n|path:C:\\é\\"
}

test "text that only resembles a pair is left alone" {
  message = each(
    "if a==b",
    "so 1=2",
    "x =1",
    `ran "set a=1"`,
    `a="b`,
    `a="b"c`,
    `a="b\`,
    "GET /p?q=1",
    "up ",
  )
  expect split(message) == message
}

test "pairs end the last line, or else the first" {
  expect split("where a=1\nand more ms=5\n\n") == "where a=1\nand more\n|ms:5"
  expect split("failed id=7\n\tat x=1\n\tat main") == "failed\n\tat x=1\n\tat main|id:7"
}

test "pairs come before the fields that follow the message" {
  entry = only_entry(
    layout("%level %msg <%pid>", split_pairs: true),
    "INFO paid id=7 id=8 <1>\nError: code=5",
  )
  expect entry.message == "paid\nError: code=5" and entry.int("pid") == 1
  expect entry.pair("id") == "7" and entry.pairs.size == 2 and entry.pair("code") is none
}

test "any values read back once they're quoted" (values: List<Text>) {
  var line = "INFO up"
  for value in values {
    escaped = value.replace(`\`, `\\`).replace(`"`, `\"`).replace("\n", `\n`)
    line.add(" key=\"{escaped}\"")
  }

  entry = only_entry(layout("%level %msg", split_pairs: true), line)
  expect entry.message == "up" and entry.pairs == values.map(value => Pair { key: "key", value })
}
