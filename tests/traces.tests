import ./helpers { layout, only_entry, pairs_of, summary }

const java_trace = "java.io.IOException: bad row [5]\n\tat a.B.c(B.java:1) [app.jar:1.0]"

// Writes the log's only entry, and then each of its pairs.
fn summary_with_pairs(text: Str, log: Str) -> Text {
  entry = only_entry(layout(text, split_pairs: true), log)
  summary(entry) + pairs_of(entry)
}

test "trailing fields and pairs come from before a stack trace" {
  text = "%level %msg [%thread]"
  expect summary_with_pairs(text, "ERROR failed order=7 [main]\n{java_trace}")
    == "level=ERROR|thread=main|failed\n{java_trace}|order:7"
  expect summary_with_pairs(text, "INFO got [1, 2]\ndone rows=2 [main]\n{java_trace}")
    == "level=INFO|thread=main|got [1, 2]\ndone\n{java_trace}|rows:2"
}

test "an entry is read whole if a required field isn't before its trace" {
  expect summary_with_pairs(
    "%level %msg [%thread]",
    "ERROR Error: boom\n    at run (pay.js:3) [main]",
  ) == "level=ERROR|thread=main|Error: boom\n    at run (pay.js:3)"
}

test "a trace isn't searched for an optional field, or for fixed text" {
  expect summary_with_pairs(
    each(`%level %msg%?{ [%thread]}`, "%level %msg]"),
    "ERROR failed\n{java_trace}",
  ) == "level=ERROR|failed\n{java_trace}"
}

test "leading fields give up their usual reading before a trace is searched" {
  expect summary_with_pairs(
    `%level %?{[%user] }%msg [%thread]`,
    "ERROR [lost] [main]\n{java_trace}",
  ) == "level=ERROR|thread=main|[lost]\n{java_trace}"
}

test "Python's heading begins a trace" {
  python_trace = "Traceback (most recent call last):\nKeyError: id=5"
  expect summary_with_pairs("%level %msg", "ERROR failed order=7\n{python_trace}")
    == "level=ERROR|failed\n{python_trace}|order:7"
  expect summary_with_pairs("%level %msg", "ERROR failed order=7\nKeyError: id=5")
    == "level=ERROR|failed order=7\nKeyError:|id:5"
}

test "an entry's first line is never a frame or part of a trace" {
  expect summary_with_pairs(" at %msg", " at last\ndone rows=2") == "last\ndone|rows:2"
  expect summary_with_pairs("Trace%msg", "Traceback (most recent call last):\nid=5")
    == "back (most recent call last):\n|id:5"
  expect summary_with_pairs("%level %msg", "ERROR failed order=7\n at id=5")
    == "level=ERROR|failed\n at id=5|order:7"
}
