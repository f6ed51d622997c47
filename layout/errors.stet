// Why a layout was refused. An offset counts bytes from the start of the layout.
pub type LayoutError =
  | missing_name(offset: Size)
  | unclosed_brace(offset: Size)
  | bad_width(offset: Size)
  | line_break_inside(offset: Size)
  | unclosed_group(offset: Size)
  | overlapping_group(offset: Size)
  | group_with_width(offset: Size)
  | bad_time_format(format: Text)
  | missing_type(name: Text)
  | typed_twice(name: Text)
  | choices_cut_alike(first: Text, second: Text)
  | second_message(name: Text)
  | adjacent_free_text(first: Text, second: Text)

pub LayoutError is Shown {
  fn text(self) -> Text {
    match self {
      :missing_name(offset) => "the % at offset {offset} has no field name (write %% for a %)"
      :unclosed_brace(offset) => "the brace at offset {offset} is never closed"
      :bad_width(offset) => "the field at offset {offset} has a width that no value can have"
      :line_break_inside(offset) => "the layout goes on after a line break, at offset {offset}"
      :unclosed_group(offset) => "the color group at offset {offset} is never closed"
      :overlapping_group(offset) =>
        "the color group at offset {offset} partly overlaps another group or an optional part"
      :group_with_width(offset) => "the color group at offset {offset} has a width"
      :bad_time_format(format) => "{format} isn't a time format that can be read"
      :missing_type(name) => "no type was given for the field {name}"
      :typed_twice(name) => "more than one type was given for the field {name}"
      :choices_cut_alike(first, second) => "the layout cuts {first} and {second} to the same text"
      :second_message(name) => "the field {name} is a second message, and a layout can have one"
      :adjacent_free_text(first, second) =>
        "{first} and {second} are both free text, and nothing has to come between them"
    }
  }
}
