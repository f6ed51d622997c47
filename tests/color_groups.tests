import loglayout { LayoutError }
import ./helpers { parsed, pasted }

test "groups and optional parts may hold each other" {
  layout = pasted(`%p %?{%cyan(\(%boldRed(%t)\)) }%m%n%red(%ex)`)
  expect parsed(layout, "INFO (main) up") == "level=INFO|thread=main|up"
  expect parsed(layout, "INFO up") == "level=INFO|up"
  expect parsed(pasted(`%clr{%?{%pid }%p} %m`), "INFO up") == "level=INFO|up"
}

test "each color has a group, plain and bold" {
  color = each("Black", "Red", "Green", "Yellow", "Blue", "Magenta", "Cyan", "White", "Gray")
  for name in [color.lower_ascii(), "bold{color}", "highlight", "clr", "style"] {
    expect parsed(pasted("%{name}(%p) %m"), "INFO up") == "level=INFO|up"
  }
}

test "any other name, or a color with no contents, is a field that needs a type" {
  name = each("boldHighlight", "boldred", "Red", "bold", "grey")
  expect pasted("%{name}(%p) %m") fails :missing_type(_)
  expect pasted(each("%red %m", "%-8red %m")) fails :missing_type("red")
}

test "a color that the caller has typed is a field" {
  entry = try pasted("%red(%p) %m", [("red", :int)]).parse_line("7(INFO) up")
  expect entry.int("red") == 7 and entry.text("level") == "INFO"
}

test "a group doesn't separate free text" {
  expect pasted(each("%red(%t)%m", `%t%red{%m}`, "%t%red()%m")) fails :adjacent_free_text(
    "thread",
    "m",
  )
}

test "a group that can't be read is refused" {
  expect pasted("%red(%p %m") fails :unclosed_group(0)
  expect pasted(`%?{%red(a}) %m`) fails :overlapping_group(3)
  expect pasted("%-8red(%p) %m") fails :group_with_width(0)
  expect pasted("%-30(%d %t) %m") fails :missing_name(0)
}

test "a refusal says what's wrong with the group, and where it is" {
  expect "{LayoutError.unclosed_group(3)}" == "the color group at offset 3 is never closed"
  expect "{LayoutError.group_with_width(3)}" == "the color group at offset 3 has a width"
  expect "{LayoutError.overlapping_group(3)}"
    == "the color group at offset 3 partly overlaps another group or an optional part"
}
