fn steps_of(layout: Str) -> List<Step> { parse(layout, [("user", :text), ("pid", :int)]).list }

fn field(name: Str, type: FieldType) -> Step { :field(Field { name, type }) }

test "a layout is fields and the fixed text between them" {
  expect steps_of("[%pid] → %msg")
    == [:literal("["), field("pid", :int), :literal("] → "), field("msg", :message)]
  expect steps_of("") == []
}

test "escapes are fixed text" {
  expect steps_of(`100%% \(\%\)\t\\ C:\x\`) == [:literal("100% (%)\t\\ C:\\x\\")]
}

test "options end a name, and are otherwise left out" {
  expect steps_of(`%pid{}ms`) == [field("pid", :int), :literal("ms")]
  expect steps_of(`%user{36}{short}`) == [field("user", :text)]
}

test "a value from the logging context is named by its key" {
  expect steps_of(each(`%X{user}`, `%mdc{user:-nobody}`)) == [field("user", :text)]
}

test "a layout may end with a line break, and then a stack trace" {
  expect steps_of(each("%m%n", "%m\r\n", `%m\n`, `%m%n%ex{full}`)) == [field("m", :message)]
}

test "the caller's types come before the built-in names" {
  expect parse("%n%m", [("n", :int), ("m", :word)]).list == [field("n", :int), field("m", :word)]
}

test "a mistake is refused, with its place or its field" {
  expect steps_of("50% off") fails :missing_name(2)
  expect steps_of("%pid %") fails :missing_name(5)
  expect steps_of(`%user{36`) fails :unclosed_brace(5)
  expect steps_of("%pid%n%m") fails :line_break_inside(6)
  expect steps_of("a\nb") fails :line_break_inside(2)
  expect steps_of("%usr") fails :missing_type("usr")
  expect steps_of("%m %msg") fails :second_message("msg")
  expect parse("%a", [("a", :int), ("a", :word)]) fails :typed_twice("a")
}

test "an optional part counts its steps, and keeps its fixed text to itself" {
  expect steps_of(`a%?{b%notEmpty{%pid}c}d`) == [
    :literal("a"),
    :optional(4),
    :literal("b"),
    :optional(1),
    field("pid", :int),
    :literal("c"),
    :literal("d"),
  ]
  expect steps_of(`a%?{b`) fails :unclosed_brace(3)
}

test "other braces are fixed text" {
  expect steps_of(`%?{{a}\}}}{`) == [:optional(1), :literal(`{a}}`), :literal(`}{`)]
}

test "a context key isn't taken for a time's format" {
  expect parse(`%X{started}`, [("started", :time)]).list
    == [:field(Field { name: "started", type: :time, absence: :unset_text("") })]
}

test "an option may have braces in it" {
  expect steps_of(`[%user{%X{id}}{JSON}]`) == [:literal("["), field("user", :text), :literal("]")]
}

type Option = letter | percent | space | braces(List<Option>)

fn written(options: [Option]) -> Text {
  options
    .map(option => match option {
      :letter => "é"
      :percent => "%"
      :space => " "
      :braces(inner) => "\{{written(inner)}}"
    })
    .join("")
}

test "a field's options add nothing to the layout, whatever is in them" (
  groups: List<List<Option>>,
) {
  options = written(groups.map(group => Option.braces(group)))
  expect steps_of("%?\{[%user{options}]}%pid") == steps_of(`%?{[%user]}%pid`)
}

test "a color group adds no step, and its options are left out" {
  name = each(color_names)
  group = each("%{name}(b%pid )", "%{name}\{b%pid }")
  expect steps_of("a{group}{each("", `{faint}`, `{a)b}{{}}`)}c") == steps_of("ab%pid c")
}

test "a group in parentheses ends at the first one that's its own" {
  expect steps_of(`%red((a)b)`) == [:literal("(ab)")]
  expect steps_of(`%red(a\)b)`) == [:literal("a)b")]
  expect steps_of(`%red(%user{)}b)`) == steps_of(`%user{}b`)
  expect steps_of(`%red(a%blue(b){)}c)d`) == [:literal("abcd")]
}

test "a group in braces may hold parentheses and other braces" {
  expect steps_of(`%red{(a){b}\}}c`) == [:literal(`(a){b}}c`)]
}

test "braces that are fixed text may cross a group's ends" {
  expect steps_of(each(`{%red(a})`, `%red({a)}`)) == [:literal(`{a}`)]
}

test "a group may hold the end of the layout" {
  expect steps_of(each(`%red(%m%n)`, `%red{%m%n%ex}{x}`, `%m%red(%n)%blue{%ex}`)) == steps_of("%m")
  expect steps_of("%m%n%red(a)") fails :line_break_inside(9)
}

test "a group that's never closed is refused" {
  expect steps_of(
    each(`a%red(b`, `a%red{b`, `a%red(b\)`, `a%red(%blue(b)`, `a%red{b)`)
  ) fails :unclosed_group(1)
  expect steps_of(`%?{%red(a}`) fails :unclosed_group(3)
  expect steps_of(`%red(%?{a)`) fails :unclosed_brace(7)
  expect steps_of(`%red(a){b`) fails :unclosed_brace(7)
}

test "a group that partly overlaps something is refused" {
  expect steps_of(
    each(`%red(%?{a)}`, `%red(%blue{a)}`, `%red(%?{(a)})`, `%red(%?{{a)}}`)
  ) fails :overlapping_group(0)
  expect steps_of(`%?{%red(a})`) fails :overlapping_group(3)
  expect steps_of(`%blue{%red(a})`) fails :overlapping_group(6)
}

test "a group with a width is refused" {
  expect steps_of("a%{each("8", "-8", ".8", "0")}red{each("(b)", `{b}`)}") fails :group_with_width(
    1
  )
}
