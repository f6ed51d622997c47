import loglayout { FieldType, compile }

test "two free-text fields with nothing between them are refused" {
  first = each(FieldType.text, FieldType.word)
  second = each(FieldType.text, FieldType.word, FieldType.message)
  types = [("a", first), ("b", second)]
  expect compile("[%a%b]", types) fails :adjacent_free_text("a", "b")
  expect compile(`%b{}%a`, types) fails :adjacent_free_text("b", "a")
}

test "fixed text or a typed field is enough between two free-text fields" {
  _ = compile(each("%a %b", "%a%%%b", "%a%pid%b"), [("a", :text), ("b", :text), ("pid", :int)])
}

test "a refusal names both fields" {
  expect "{loglayout.LayoutError.adjacent_free_text("name", "msg")}"
    == "name and msg are both free text, and nothing has to come between them"
}

test "an optional part doesn't separate free text, whether it's there or not" {
  text = each(`%a%?{ - }%b`, `%a%?{%b!}`, `%?{ %a}%b`, `%a%?{%pid}%?{%?{x}%b}`, `%a%?{}%b`)
  expect compile(text, [("a", :text), ("b", :text), ("pid", :int)]) fails :adjacent_free_text(
    "a",
    "b",
  )
}

test "free text may be optional together with its separator" {
  _ = compile(each(`%a%?{ %b}`, `%?{%a }%b`, `%a%?{ %?{x}%b}`), [("a", :text), ("b", :text)])
}

test "a choice that can be empty doesn't separate free text" {
  types: List<(Str, FieldType)> = [("user", :text), ("flag", :one_of(["", "*"]))]
  expect compile(`%user%flag%msg`, types) fails :adjacent_free_text("user", "msg")
  _ = compile(each(`%user%1flag%msg`, `%user%flag %msg`), types)
}

test "a stack trace can't come straight after the message" {
  expect compile("%msg%ex%n", []) fails :missing_type("ex")
  expect compile("%msg%ex%n", [("ex", :text)]) fails :adjacent_free_text("msg", "ex")
}
