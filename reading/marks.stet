// A field may be tried from every byte of a line, so it mustn't measure out a wide width each time.
// The line is measured once, and marked at even steps.

must not panic

import ../layout/columns { Reach, column }
import ../layout/steps { Step }
import ../layout/widths { is_spaces }

// The bytes from one mark to the next. A width up to this is as quick to count as to look up.
const spacing = 64

const blanks = ascii_set(" \t")

pub type Mark {
  column: Size = 0,
  // The spaces at the mark run from the first mark that's among them, to their end.
  spaces_start: Size = 0,
  spaces_end: Size = 0,
  // The next blank, or the end of the line.
  word_end: Size = 0,
}

// Marks the line, unless these steps would gain nothing by it.
internal fn of_line(line: [u8], steps: [Step]) -> List<Mark> {
  claim are_marks(result, line)

  if line.size <= spacing or not steps.any(step => is_wide(step)) { return [] }

  var marks = List<Mark>(), mark = Mark {}
  for index in 0..line.size / spacing + 1 {
    invariant marks.size == index and mark.is_at(line, max(index - 1, 0) * spacing)
    invariant every earlier, each in marks { each.is_at(line, earlier * spacing) }

    mark = mark.moved(line, max(index - 1, 0) * spacing, index * spacing)
    marks.push(mark)
  }

  marks
}

fn Mark.moved(self, line: [u8], from: Size, to: Size) -> Mark {
  proved require @is_at(line, from) and from <= to <= line.size
  claim result.is_at(line, to)

  in_word = max(@word_end, to)
  Mark {
    column: @column + columns.between(line, from, to),
    spaces_start: if @spaces_end >= to { @spaces_start } else { to },
    spaces_end: line.skip(max(@spaces_end, to), " "),
    word_end: in_word + line[in_word..].find_in_or_end(blanks),
  }
}

// A search stops at the message, and doesn't measure it.
fn is_wide(step: Step) -> Bool {
  step is :field(field)
    and (field.width.max else field.width.min) > spacing
    and not step.is_message()
}

// Like `columns.reach`, but counts from the last mark on the way.
internal fn reach(marks: [Mark], line: [u8], start: Size, count: Size) -> Reach {
  proved require are_marks(marks, line) and start <= line.size
  claim result == columns.reach(line, start, count)

  if count <= spacing or marks.is_empty() { return columns.reach(line, start, count) }
  first = start / spacing
  goal = marks[first].column + columns.between(line, first * spacing, start) + count
  last = marks.partition_point(mark => mark.column <= goal) - 1
  if last <= first { return columns.reach(line, start, count) }
  columns.reach(line, last * spacing, goal - marks[last].column)
}

// Returns the end of any spaces that the bytes from `start` to `end` begin with.
internal fn after_spaces(marks: [Mark], line: [u8], start: Size, end: Size) -> Size {
  proved require are_marks(marks, line) and start <= end <= line.size
  claim start <= result <= end and is_spaces(line, start, result)
  claim result == end or line[result] != ' '

  known = if marks.get(start / spacing) is some(mark) { mark.spaces_end } else { start }
  line[..end].skip(known.clamp(start, end), " ")
}

// Returns the start of any spaces that the bytes from `start` to `end` end with.
internal fn before_spaces(marks: [Mark], line: [u8], start: Size, end: Size) -> Size {
  proved require are_marks(marks, line) and start <= end <= line.size
  claim start <= result <= end and is_spaces(line, result, end)
  claim result == start or line[result - 1] != ' '

  known = if marks.get(end / spacing) is some(mark) and mark.spaces_end >= end {
    max(mark.spaces_start, start)
  } else {
    end
  }

  start + line[start..known].trim_end_chars(" ").size
}

internal fn has_blank(marks: [Mark], line: [u8], start: Size, end: Size) -> Bool {
  proved require are_marks(marks, line) and start <= end <= line.size
  claim result == not is_unbroken(line, start, end)

  known = if marks.get(start / spacing) is some(mark) { mark.word_end } else { start }
  line[known.clamp(start, end)..end].find_in(blanks) is not none
}

// The claims above are written in terms of these definitions.

pub spec fn are_marks(marks: [Mark], line: [u8]) -> Bool {
  (marks.size == 0 or marks.size == line.size / spacing + 1)
    and every index, mark in marks { mark.is_at(line, index * spacing) }
}

spec fn Mark.is_at(self, line: [u8], at: Int) -> Bool {
  @column == column(line, at)
    and @spaces_start <= at <= min(@spaces_end, @word_end)
    and is_spaces(line, @spaces_start, @spaces_end)
    and is_unbroken(line, at, @word_end)
}

spec fn is_unbroken(line: [u8], start: Int, end: Int) -> Bool {
  0 <= start and end <= line.size and every at in start..end { line[at] is not ' ' | '\t' }
}
