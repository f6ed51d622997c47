// Parses a layout string, in the syntax of Logback and Log4j, into steps.

must not panic

import scan
import ../times/formats
import ./errors { LayoutError }
import ./field_types { FieldType }
import ./standard_names { standard_field }
import ./steps {
  Absence, Field, Step, has_text_for_message, is_well_formed, reads_message, separators,
}
import ./widths { Width }

const digits = ascii_set("0123456789")
const name_characters = ascii_set_where(c => c.is_letter() or c.is_digit() or c == '_')

// These names have a meaning of their own, unless the caller gives them a type that isn't a key's.
const message_names = ["message", "msg", "m"]
const context_names = ["X", "mdc", "MDC"]
const stack_trace_names = ["ex", "exception", "throwable", "xEx", "xException", "xThrowable", "wEx"]

const color_names = [
  "highlight", "clr", "style",
  "black", "red", "green", "yellow", "blue", "magenta", "cyan", "white", "gray",
  "boldBlack", "boldRed", "boldGreen", "boldYellow", "boldBlue", "boldMagenta", "boldCyan",
  "boldWhite", "boldGray",
]

// A layout's steps. What the readers need of them is a claim here, and not a `proved require` on a
// `pub` function, which every program that imports this package would have to prove again.
pub type Steps {
  pub readonly list: List<Step>,
  // The same steps with text in place of the message, so that they have to take a whole line.
  pub readonly message_as_text: List<Step>,
  // Whether the layout has a color group anywhere in it.
  pub readonly has_color: Bool,
}
  claim is_well_formed(@list) and is_well_formed(@message_as_text)
  claim has_text_for_message(@list, @message_as_text)

type Parser {
  input: scan.Scanner,
  types: Map<Text, FieldType>,
  // The names of all the layout's keys, and of those that have been parsed so far.
  keys: Set<Text>,
  keys_seen: Set<Text> = Set(),
  steps: List<Step> = [],
  open_braces: List<Brace> = [],
  // The offsets of the open color groups that a parenthesis will close.
  open_parentheses: List<Size> = [],
  // The offset of the first of those groups that partly overlaps another, or an optional part.
  overlap: Size? = none,
  // Whether more fixed text belongs in the last step. It doesn't once an optional part has closed.
  is_in_literal: Bool = false,
  has_line_ended: Bool = false,
  has_color: Bool = false,
}
  claim is_well_formed(@steps)
  claim every brace in @open_braces {
    if brace.opens is :optional(step) { step < @steps.size }
  }

type Brace { offset: Size, opens: Opening, is_not_empty: Bool = false }

// A brace opens the optional part at a step, or the color group at an offset, or is fixed text.
type Opening = optional(step: Size) | group(start: Size) | nothing

pub fn parse(layout: Str, types: [(Str, FieldType)]) -> Steps {
  claim terminates

  by_name = types_by_name(types)
  var parser = Parser { input: scan.new(layout), keys: key_names(layout, by_name), types: by_name }
  while not parser.input.is_at_end() { parser.parse_piece() }
  parser.check_nesting()
  for at in separators(parser.steps) {
    if edit parser.steps.get(at) is some(:field(field)) { field.is_separator = true }
  }

  Steps {
    message_as_text: parser.steps.map(step => step.with_message_as_text()),
    list: parser.steps,
    has_color: parser.has_color,
  }
}

fn types_by_name(types: [(Str, FieldType)]) -> Map<Text, FieldType> {
  var by_name = Map<Text, FieldType>()
  for (name, type) in types {
    if by_name.has(name) { fail LayoutError.typed_twice(name) }
    by_name[name] = type
  }

  by_name
}

// Returns the names of the layout's keys. One may be inside a color group, as in %style{%X{style}},
// which is only a group if its name has no type or is a key's. So each color with a type is first
// taken for a key's, and those that aren't are dropped in later rounds.
fn key_names(layout: Str, types: Map<Text, FieldType>) -> Set<Text> {
  typed_colors = color_names.filter(name => types.has(name))
  var keys = keys_seen(layout, types, Set.of(typed_colors.map(name => "{name}")))
  for _ in typed_colors { keys = keys_seen(layout, types, keys) }
  keys
}

fn keys_seen(layout: Str, types: Map<Text, FieldType>, take keys: Set<Text>) -> Set<Text> {
  claim terminates

  var parser = Parser { input: scan.new(layout), types, keys }
  while not parser.input.is_at_end() {
    // What looks like a mistake may not be one once the keys are known.
    parser.parse_piece() catch _ {}
  }

  take parser.keys_seen
}

fn Parser.parse_piece(edit self) {
  claim if old @input.remaining() > 0 { @input.remaining() < old @input.remaining() }

  start = @input.offset()
  if @input.eat("%%") {
    @add_literal('%', start)
  } else if @input.eat(`%?{`) {
    @open_optional(start, @input.offset() - 1, is_not_empty: false)
  } else if @input.eat(`%notEmpty{`) {
    @open_optional(start, @input.offset() - 1, is_not_empty: true)
  } else if @input.eat("%") {
    @parse_field(start)
  } else if @input.eat(`\`) {
    @add_literal(@parse_escape(), start)
  } else if @input.eat(`{`) {
    @open_braces.push(Brace { offset: start, opens: :nothing })
    @add_literal('{', start)
  } else if @input.eat("}") {
    @close_brace(start)
  } else if @input.eat(")") {
    @close_parenthesis(start)
  } else if @input.next() is some(character) {
    @add_literal(character, start)
  }
}

// The part begins at `start`, and its brace is at `offset`.
fn Parser.open_optional(edit self, start: Size, offset: Size, is_not_empty: Bool) {
  brace = Brace { offset, opens: :optional(@steps.size), is_not_empty }
  @add_step(:optional(0), start)
  @open_braces.push(brace)
}

fn Parser.close_brace(edit self, start: Size) {
  claim @input.remaining() <= old @input.remaining()

  brace = @open_braces.pop() else return @add_literal('}', start)
  match brace.opens {
    :nothing => return @add_literal('}', start)
    :group(_) => _ = @parse_options()
    :optional(step) => {
      @steps[step] = :optional(@steps.size - step - 1)
      @is_in_literal = false
      if brace.is_not_empty { @mark_lone_key(step) }
    }
  }

  if @open_parentheses.last() is some(group) and group > brace.offset {
    @overlap = @overlap else group
  }
}

// The logger leaves out the %notEmpty part that has just closed if its only field would be empty.
fn Parser.mark_lone_key(edit self, part: Size) {
  proved require part < @steps.size

  if @steps[part..].count(step => step is :field(_)) != 1 { return }

  // With no fixed text, the part is written just as the key alone would be.
  if not @steps[part..].any(step => step is :literal(_)) { return }
  for at in part..@steps.size {
    if edit @steps[at] is :field(key) and key.is_nothing_when_unset() {
      key.absence = :part_left_out
    }
  }
}

fn Parser.close_parenthesis(edit self, start: Size) {
  claim @input.remaining() <= old @input.remaining()

  group = @open_parentheses.pop() else return @add_literal(')', start)
  _ = @parse_options()
  if @open_braces.any(brace => brace.offset > group and brace.opens is not :nothing) {
    @overlap = @overlap else group
  }
}

// An overlap is only reported here, since one of its sides may turn out never to be closed.
fn Parser.check_nesting(self) {
  for brace in @open_braces {
    match brace.opens {
      :optional(_) => fail LayoutError.unclosed_brace(brace.offset)
      :group(start) => fail LayoutError.unclosed_group(start)
      :nothing => {}
    }
  }

  if @open_parentheses.first() is some(group) { fail LayoutError.unclosed_group(group) }
  if @overlap is some(group) { fail LayoutError.overlapping_group(group) }
}

// A backslash that doesn't begin one of these escapes stands for itself.
fn Parser.parse_escape(edit self) -> Char {
  escaped = @input.peek() else return '\\'
  character: Char = match escaped {
    't' => '\t'
    'r' => '\r'
    'n' => '\n'
    '\\' | '%' | '(' | ')' | '{' | '}' => escaped
    else => return '\\'
  }

  _ = @input.next()
  character
}

// Parses what follows the % at `start`.
fn Parser.parse_field(edit self, start: Size) {
  claim @input.remaining() <= old @input.remaining()

  width = @parse_width() else fail LayoutError.bad_width(start)
  has_width = @input.offset() > start + 1
  word = @input.eat_while(name_characters)
  if word.is_empty() { fail LayoutError.missing_name(start) }
  keeps_meaning = @overriding_type(word) is none
  if color_names.has(word) and keeps_meaning and @input.peek() is some('(' | '{') {
    if has_width { fail LayoutError.group_with_width(start) }
    return @open_group(start)
  }

  options = @parse_options()
  var option = options.get(0) else "", key: Str? = none
  if keeps_meaning {
    if word == "n" { return @add_literal('\n', start) }

    // A stack trace on lines of its own joins the message, so it needs no step.
    if @has_line_ended and stack_trace_names.has(word) { return }
  }

  if context_names.has(word) and not @types.has(word) and not option.is_empty() {
    (key, option) = (option, "")
  }

  var field = if key is some(text) {
    @keyed_field(text, width)
  } else {
    @named_field(word, options)
  }

  field.width = width
  if width.max is not none { cut_choices(edit field) }
  if field.type is :time {
    field.time_format =
      formats.parse(option, options.get(1) else "") else fail LayoutError.bad_time_format(option)
  }

  @add_field(field, start)
}

// A color group reads as its contents alone would, so it needs no step.
fn Parser.open_group(edit self, start: Size) {
  @has_color = true
  offset = @input.offset()
  if @input.next() == '(' {
    @open_parentheses.push(start)
  } else {
    @open_braces.push(Brace { offset, opens: :group(start) })
  }
}

// Parses a width such as 5, -5, .30 or -15.-15, which may be left out.
fn Parser.parse_width(edit self) -> Width? {
  var width = Width {}
  if @input.eat("-") { width.padded_side = :right }
  if @input.peek() is some('0'..='9') { width.min = try @parse_size() }
  if @input.eat(".") {
    if @input.eat("-") { width.cut_side = :right }
    max = try @parse_size()
    if max < width.min { return none }
    width.max = max
  }

  width
}

fn Parser.parse_size(edit self) -> Size? { Size.of(try @input.eat_while(digits).to_int()) }

// %.-1level writes INFO as I, so the field has to look for I and return INFO.
fn cut_choices(edit field: Field) {
  :one_of(choices) = field.type else return
  for choice in choices {
    first = field.whole_choices.get_or_insert(field.width.cut(choice), choice)
    if first != choice { fail LayoutError.choices_cut_alike(first, choice) }
  }

  field.type = :one_of(field.whole_choices.keys())
}

// Parses any options in braces after a field's name or a color group, and returns what each one
// holds.
fn Parser.parse_options(edit self) -> List<Str> {
  claim @input.remaining() <= old @input.remaining()

  var options = List<Str>()
  while @input.peek() == '{' {
    brace = @input.offset()
    _ = @input.next()
    option = option_in(@input.rest) else fail LayoutError.unclosed_brace(brace)
    _ = @input.eat("{option}}")
    options.push(option)
  }

  options
}

// Returns the text up to the brace that closes an option, which may have other braces inside it.
fn option_in(text: Str) -> Str? {
  var depth = 0
  for at, byte in text.bytes {
    if byte == '}' and depth == 0 { return text[..at] }
    if byte == '{' { depth += 1 }
    if byte == '}' { depth -= 1 }
  }

  none
}

// %X{user:-nobody} is the field "user", which is written as "nobody" if it isn't set.
fn Parser.keyed_field(edit self, option: Str, width: Width) -> Field {
  (name, default_text) = option.cut_text(":-")
  @keys_seen.add(name)
  type = @types.get(name) else :text
  if type is :text | :message { return Field { name, type } }
  Field { name, type, absence: :unset_text(width.cut(default_text else "")) }
}

// Returns the type that takes the place of a name's own meaning. A key's type never does.
fn Parser.overriding_type(self, name: Str) -> read FieldType? {
  if @keys.has(name) { none } else { @types.get(name) }
}

fn Parser.named_field(self, word: Str, options: [Str]) -> Field {
  if @overriding_type(word) is some(type) { return Field { name: word, type } }
  if message_names.has(word) { return Field { name: word, type: :message } }
  standard = standard_field(word) else return Field {
    name: word,
    type: @types.get(word) else fail LayoutError.missing_type(word),
  }

  if @overriding_type(standard.name) is some(type) { return Field { name: standard.name, type } }

  // An option can respell the levels, and then every entry would be buried.
  if standard is :level and options.any(option => not option.is_empty()) {
    fail LayoutError.missing_type(word)
  }

  absence: Absence = if standard is :line { :question_mark } else { :impossible }
  Field { name: standard.name, type: standard.type(), absence }
}

fn Parser.add_field(edit self, take field: Field, start: Size) {
  if field.type is :message and @steps.any(step => step.is_message()) {
    fail LayoutError.second_message(field.name)
  }

  @add_step(:field(field), start)
}

fn Parser.add_literal(edit self, character: Char, start: Size) {
  if character is '\r' | '\n' {
    @has_line_ended = true
  } else if @is_in_literal and edit @steps.last() is some(:literal(text)) {
    text.push_char(character)
  } else {
    @add_step(:literal("{character}"), start)
  }

  @is_in_literal = not @has_line_ended
}

// One line decides whether an entry starts, so a layout can't go on after a line break.
fn Parser.add_step(edit self, take step: Step, start: Size) {
  proved require if step is :optional(size) { size == 0 }
  proved require if reads_message(step) {
    every other in @steps { not reads_message(other) }
  }

  if @has_line_ended { fail LayoutError.line_break_inside(start) }
  @steps.push(step)
  @is_in_literal = false
}
