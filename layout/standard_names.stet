// The fields that Logback and Log4j have in common, which need no type.
import ./field_types { FieldType }

pub type Standard =
  | time
  | level
  | thread
  | logger
  | class
  | method
  | file
  | ndc
  | marker
  | kvp
  | line
  | relative
  | pid
  | tid

// Returns the field that a layout means by this word.
pub table standard_field(word: Str) -> Standard? {
  "time" or "d" or "date"                 => :time
  "level" or "p" or "le"                  => :level
  "thread" or "t" or "tn" or "threadName" => :thread
  "logger" or "c" or "lo"                 => :logger
  "class" or "C"                          => :class
  "method" or "M"                         => :method
  "file" or "F"                           => :file
  "ndc" or "x" or "NDC"                   => :ndc
  "marker"                                => :marker
  "kvp"                                   => :kvp
  "line" or "L"                           => :line
  "relative" or "r"                       => :relative
  "pid" or "processId"                    => :pid
  "tid" or "T" or "threadId"              => :tid
  else                                    => none
}

pub fn Standard.type(self) -> FieldType {
  match self {
    :time => :time
    :level => :one_of(["TRACE", "DEBUG", "INFO", "WARN", "ERROR", "FATAL"])
    :thread | :logger | :class | :method | :file | :ndc | :marker | :kvp => :text
    :line | :relative | :pid | :tid => :int
  }
}
