// What a log is read into.
import ../layout/values { Value }
import ./matching { NamedValue }

pub data Entry {
  // The fields other than the message, in the layout's order.
  fields: List<NamedValue>,
  message: Text,
}

// Returns the value of the first field that has this name.
pub fn Entry.get(self, name: Str) -> read Value? {
  from self

  (try @fields.first_where(field => field.name == name)).value
}

// Like the methods below, this returns none if the field is absent or has another type.
pub fn Entry.text(self, name: Str) -> Str? {
  from self

  if @get(name) is some(:text(text)) { text } else { none }
}

pub fn Entry.int(self, name: Str) -> Int? {
  if @get(name) is some(:int(number)) { number } else { none }
}

pub fn Entry.float(self, name: Str) -> F64? {
  if @get(name) is some(:float(number)) { number } else { none }
}
