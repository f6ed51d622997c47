// Parses a layout string, in the syntax of Logback and Log4j, into steps.
import scan
import ./errors { LayoutError }
import ./field_types { FieldType }
import ./steps { Field, Step }

const name_characters = ascii_set_where(c => c.is_letter() or c.is_digit() or c == '_')

// These names have a meaning of their own, unless the caller gives them a type.
const message_names = ["message", "msg", "m"]
const context_names = ["X", "mdc", "MDC"]
const stack_trace_names = ["ex", "exception", "throwable", "xEx", "xException", "xThrowable", "wEx"]

type Parser {
  input: scan.Scanner,
  types: Map<Text, FieldType>,
  steps: List<Step> = [],
  has_line_ended: Bool = false,
}

pub fn parse(layout: Str, types: [(Str, FieldType)]) -> List<Step> {
  var parser = Parser { input: scan.new(layout), types: types_by_name(types) }
  while not parser.input.is_at_end() { parser.parse_piece() }
  parser.steps
}

fn types_by_name(types: [(Str, FieldType)]) -> Map<Text, FieldType> {
  var by_name = Map<Text, FieldType>()
  for (name, type) in types {
    if by_name.has(name) { fail LayoutError.typed_twice(name) }
    by_name[name] = type
  }

  by_name
}

fn Parser.parse_piece(edit self) {
  start = @input.offset()
  if @input.eat("%%") {
    @add_literal('%', start)
  } else if @input.eat("%") {
    @parse_field(start)
  } else if @input.eat(`\`) {
    @add_literal(@parse_escape(), start)
  } else if @input.next() is some(character) {
    @add_literal(character, start)
  }
}

// A backslash that doesn't begin one of these escapes stands for itself.
fn Parser.parse_escape(edit self) -> Char {
  escaped = @input.peek() else return '\\'
  character: Char = match escaped {
    't' => '\t'
    'r' => '\r'
    'n' => '\n'
    '\\' | '%' | '(' | ')' | '{' | '}' => escaped
    else => return '\\'
  }

  _ = @input.next()
  character
}

// Parses what follows the % at `start`.
fn Parser.parse_field(edit self, start: Size) {
  word = @input.eat_while(name_characters)
  if word.is_empty() { fail LayoutError.missing_name(start) }
  option = @parse_options()

  var name = word
  if not @types.has(word) {
    if word == "n" { return @add_literal('\n', start) }

    // A stack trace on lines of its own joins the message, so it needs no step.
    if @has_line_ended and stack_trace_names.has(word) { return }

    // %X{user:-nobody} is the field "user".
    if context_names.has(word) and not option.is_empty() { name = option.cut_text(":-").0 }
  }

  @add_field(Field { name, type: @type_of(name) }, start)
}

// Parses any groups in braces after a field's name, and returns what the first one holds.
fn Parser.parse_options(edit self) -> Str {
  var first: Str? = none
  while @input.peek() == '{' {
    brace = @input.offset()
    _ = @input.next()
    option = @input.eat_until('}')
    if not @input.eat("}") { fail LayoutError.unclosed_brace(brace) }
    if first is none { first = option }
  }

  first else ""
}

fn Parser.type_of(self, name: Str) -> FieldType {
  if @types.get(name) is some(type) { return type }
  if not message_names.has(name) { fail LayoutError.missing_type(name) }
  :message
}

fn Parser.add_field(edit self, take field: Field, start: Size) {
  if field.type is :message and @steps.any(step => step.is_message()) {
    fail LayoutError.second_message(field.name)
  }

  @add_step(:field(field), start)
}

fn Parser.add_literal(edit self, character: Char, start: Size) {
  if character is '\r' | '\n' {
    @has_line_ended = true
  } else if not @has_line_ended and edit @steps.last() is some(:literal(text)) {
    text.push_char(character)
  } else {
    @add_step(:literal("{character}"), start)
  }
}

// One line decides whether an entry starts, so a layout can't go on after a line break.
fn Parser.add_step(edit self, take step: Step, start: Size) {
  if @has_line_ended { fail LayoutError.line_break_inside(start) }
  @steps.push(step)
}
