// Parses a layout string, in the syntax of Logback and Log4j, into steps.

must not panic

import scan
import ../times/formats
import ./errors { LayoutError }
import ./field_types { FieldType }
import ./names { Names, color_names }
import ./steps { Field, Step, has_text_for_message, is_well_formed, reads_message, separators }
import ./widths { Width }

const digits = ascii_set("0123456789")
const name_characters = ascii_set_where(c => c.is_letter() or c.is_digit() or c == '_')

// A layout's steps. What the readers need of them is a claim here, and not a `proved require` on a
// `pub` function, which every program that imports this package would have to prove again.
pub type Steps {
  pub readonly list: List<Step>,
  // The same steps with text in place of the message, so that they have to take a whole line.
  pub readonly message_as_text: List<Step>,
  // Whether the layout has a color group anywhere in it.
  pub readonly has_color: Bool,
}
  claim is_well_formed(@list) and is_well_formed(@message_as_text)
  claim has_text_for_message(@list, @message_as_text)

type Parser {
  input: scan.Scanner,
  names: Names,
  // The names of the keys that have been parsed so far.
  keys_seen: Set<Text> = Set(),
  steps: List<Step> = [],
  open_braces: List<Brace> = [],
  // The offsets of the open color groups that a parenthesis will close.
  open_parentheses: List<Size> = [],
  // The offset of the first of those groups that partly overlaps another, or an optional part.
  overlap: Size? = none,
  // Whether more fixed text belongs in the last step. It doesn't once an optional part has closed.
  is_in_literal: Bool = false,
  has_line_ended: Bool = false,
  has_color: Bool = false,
}
  claim is_well_formed(@steps)
  claim every brace in @open_braces {
    if brace.opens is :optional(step) { step < @steps.size }
  }

type Brace { offset: Size, opens: Opening, is_not_empty: Bool = false }

// A brace opens the optional part at a step, or the color group at an offset, or is fixed text.
type Opening = optional(step: Size) | group(start: Size) | nothing

pub fn parse(layout: Str, types: [(Str, FieldType)]) -> Steps {
  claim terminates

  var parser = Parser { input: scan.new(layout), names: names_in(layout, types_by_name(types)) }
  while not parser.input.is_at_end() { parser.parse_piece() }
  parser.check_nesting()
  for at in separators(parser.steps) {
    if edit parser.steps.get(at) is some(:field(field)) { field.is_separator = true }
  }

  Steps {
    message_as_text: parser.steps.map(step => step.with_message_as_text()),
    list: parser.steps,
    has_color: parser.has_color,
  }
}

fn types_by_name(types: [(Str, FieldType)]) -> Map<Text, FieldType> {
  var by_name = Map<Text, FieldType>()
  for (name, type) in types {
    if by_name.has(name) { fail LayoutError.typed_twice(name) }
    by_name[name] = type
  }

  by_name
}

// Finds the layout's keys, which only the parser can do. But it needs them first: in
// %style{%X{style}} there's only a key if the braces are a color group, and if `style` has a type,
// they're only that if it's a key's.
//
// So the first round supposes that each color with a type is a key, and each later one supposes
// what the round before it found. Dropping a color makes its groups into options, which hides keys,
// so a round either drops another color or has the answer. One more round for each is enough.
//
// The exception is a key in braces after a group, as in %red(a){%X{red}}, which is hidden just when
// the color is kept. That may never settle, and the last round decides.
fn names_in(layout: Str, take types: Map<Text, FieldType>) -> Names {
  typed_colors = color_names.filter(name => types.has(name))
  var names = Names { types, keys: Set.of(typed_colors.map(name => "{name}")) }
  for _ in 0..=typed_colors.size { names = with_keys_found(layout, names) }
  names
}

// Parses the layout with these names, and replaces their keys with those that it came to.
fn with_keys_found(layout: Str, take names: Names) -> Names {
  claim terminates

  var parser = Parser { input: scan.new(layout), names }
  while not parser.input.is_at_end() {
    // What looks like a mistake may not be one once the keys are known, and a later key decides
    // what an earlier name means. So this goes on, and `parse` reports the first real mistake.
    parser.parse_piece() catch _ {}
  }

  Names { types: take parser.names.types, keys: take parser.keys_seen }
}

fn Parser.parse_piece(edit self) {
  claim if old @input.remaining() > 0 { @input.remaining() < old @input.remaining() }

  start = @input.offset()
  if @input.eat("%%") {
    @add_literal('%', start)
  } else if @input.eat(`%?{`) {
    @open_optional(start, @input.offset() - 1, is_not_empty: false)
  } else if @input.eat(`%notEmpty{`) {
    @open_optional(start, @input.offset() - 1, is_not_empty: true)
  } else if @input.eat("%") {
    @parse_conversion(start)
  } else if @input.eat(`\`) {
    @add_literal(@parse_escape(), start)
  } else if @input.eat(`{`) {
    @open_braces.push(Brace { offset: start, opens: :nothing })
    @add_literal('{', start)
  } else if @input.eat("}") {
    @close_brace(start)
  } else if @input.eat(")") {
    @close_parenthesis(start)
  } else if @input.next() is some(character) {
    @add_literal(character, start)
  }
}

// The part begins at `start`, and its brace is at `offset`.
fn Parser.open_optional(edit self, start: Size, offset: Size, is_not_empty: Bool) {
  brace = Brace { offset, opens: :optional(@steps.size), is_not_empty }
  @add_step(:optional(0), start)
  @open_braces.push(brace)
}

fn Parser.close_brace(edit self, start: Size) {
  claim @input.remaining() <= old @input.remaining()

  brace = @open_braces.pop() else return @add_literal('}', start)
  match brace.opens {
    :nothing => return @add_literal('}', start)
    :group(_) => _ = @parse_options()
    :optional(step) => {
      @steps[step] = :optional(@steps.size - step - 1)
      @is_in_literal = false
      if brace.is_not_empty { @mark_lone_key(step) }
    }
  }

  if @open_parentheses.last() is some(group) and group > brace.offset {
    @overlap = @overlap else group
  }
}

// The logger leaves out the %notEmpty part that has just closed if its only field would be empty.
fn Parser.mark_lone_key(edit self, part: Size) {
  proved require part < @steps.size

  if @steps[part..].count(step => step is :field(_)) != 1 { return }

  // With no fixed text, the part is written just as the key alone would be.
  if not @steps[part..].any(step => step is :literal(_)) { return }
  for at in part..@steps.size {
    if edit @steps[at] is :field(key) and key.is_nothing_when_unset() {
      key.absence = :part_left_out
    }
  }
}

fn Parser.close_parenthesis(edit self, start: Size) {
  claim @input.remaining() <= old @input.remaining()

  group = @open_parentheses.pop() else return @add_literal(')', start)
  _ = @parse_options()
  if @open_braces.any(brace => brace.offset > group and brace.opens is not :nothing) {
    @overlap = @overlap else group
  }
}

// An overlap is only reported here, since one of its sides may turn out never to be closed.
fn Parser.check_nesting(self) {
  for brace in @open_braces {
    match brace.opens {
      :optional(_) => fail LayoutError.unclosed_brace(brace.offset)
      :group(start) => fail LayoutError.unclosed_group(start)
      :nothing => {}
    }
  }

  if @open_parentheses.first() is some(group) { fail LayoutError.unclosed_group(group) }
  if @overlap is some(group) { fail LayoutError.overlapping_group(group) }
}

// A backslash that doesn't begin one of these escapes stands for itself.
fn Parser.parse_escape(edit self) -> Char {
  escaped = @input.peek() else return '\\'
  character: Char = match escaped {
    't' => '\t'
    'r' => '\r'
    'n' => '\n'
    '\\' | '%' | '(' | ')' | '{' | '}' => escaped
    else => return '\\'
  }

  _ = @input.next()
  character
}

// Parses what follows the % at `start`, which is a width, a word, and options or a group.
fn Parser.parse_conversion(edit self, start: Size) {
  claim @input.remaining() <= old @input.remaining()

  width = @parse_width() else fail LayoutError.bad_width(start)
  has_width = @input.offset() > start + 1
  word = @input.eat_while(name_characters)
  if word.is_empty() { fail LayoutError.missing_name(start) }
  if @input.peek() is some('(' | '{') and @names.is_color(word) {
    if has_width { fail LayoutError.group_with_width(start) }
    return @open_group(start)
  }

  options = @parse_options()
  (format, zone) = (options.get(0) else "", options.get(1) else "")
  match @names.meaning(word, options, @has_line_ended) {
    :line_break => @add_literal('\n', start)
    // A stack trace on lines of its own joins the message, so it needs no step.
    :stack_trace => {}
    :field(field) => @add_field(as_written(field, width, format, zone), start)
    // A key's name takes the place of a time's format.
    :key(key) => {
      @keys_seen.add(key.name)
      @add_field(as_written(key, width, "", zone), start)
    }
  }
}

// Gives a field its width, and its format and zone if it's a time.
fn as_written(take field: Field, width: Width, format: Str, zone: Str) -> Field {
  field.width = width
  if width.max is not none {
    cut_choices(edit field)
    if edit field.absence is :unset_text(text) { text = width.cut(text) }
  }

  if field.type is :time {
    field.time_format = formats.parse(format, zone) else fail LayoutError.bad_time_format(format)
  }

  field
}

// %.-1level writes INFO as I, so the field has to look for I and return INFO.
fn cut_choices(edit field: Field) {
  :one_of(choices) = field.type else return
  for choice in choices {
    first = field.whole_choices.get_or_insert(field.width.cut(choice), choice)
    if first != choice { fail LayoutError.choices_cut_alike(first, choice) }
  }

  field.type = :one_of(field.whole_choices.keys())
}

// A color group reads as its contents alone would, so it needs no step.
fn Parser.open_group(edit self, start: Size) {
  @has_color = true
  offset = @input.offset()
  if @input.next() == '(' {
    @open_parentheses.push(start)
  } else {
    @open_braces.push(Brace { offset, opens: :group(start) })
  }
}

// Parses a width such as 5, -5, .30 or -15.-15, which may be left out.
fn Parser.parse_width(edit self) -> Width? {
  var width = Width {}
  if @input.eat("-") { width.padded_side = :right }
  if @input.peek() is some('0'..='9') { width.min = try @parse_size() }
  if @input.eat(".") {
    if @input.eat("-") { width.cut_side = :right }
    max = try @parse_size()
    if max < width.min { return none }
    width.max = max
  }

  width
}

fn Parser.parse_size(edit self) -> Size? { Size.of(try @input.eat_while(digits).to_int()) }

// Parses any options in braces after a field's name or a color group, and returns what each one
// holds.
fn Parser.parse_options(edit self) -> List<Str> {
  claim @input.remaining() <= old @input.remaining()

  var options = List<Str>()
  while @input.peek() == '{' {
    brace = @input.offset()
    _ = @input.next()
    option = option_in(@input.rest) else fail LayoutError.unclosed_brace(brace)
    _ = @input.eat("{option}}")
    options.push(option)
  }

  options
}

// Returns the text up to the brace that closes an option, which may have other braces inside it.
fn option_in(text: Str) -> Str? {
  var depth = 0
  for at, byte in text.bytes {
    if byte == '}' and depth == 0 { return text[..at] }
    if byte == '{' { depth += 1 }
    if byte == '}' { depth -= 1 }
  }

  none
}

fn Parser.add_field(edit self, take field: Field, start: Size) {
  if field.type is :message and @steps.any(step => step.is_message()) {
    fail LayoutError.second_message(field.name)
  }

  @add_step(:field(field), start)
}

fn Parser.add_literal(edit self, character: Char, start: Size) {
  if character is '\r' | '\n' {
    @has_line_ended = true
  } else if @is_in_literal and edit @steps.last() is some(:literal(text)) {
    text.push_char(character)
  } else {
    @add_step(:literal("{character}"), start)
  }

  @is_in_literal = not @has_line_ended
}

// One line decides whether an entry starts, so a layout can't go on after a line break.
fn Parser.add_step(edit self, take step: Step, start: Size) {
  proved require if step is :optional(size) { size == 0 }
  proved require if reads_message(step) {
    every other in @steps { not reads_message(other) }
  }

  if @has_line_ended { fail LayoutError.line_break_inside(start) }
  @steps.push(step)
  @is_in_literal = false
}
