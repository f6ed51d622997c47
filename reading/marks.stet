// A field may be tried from every byte of a line, so it mustn't measure out a wide width each time.
// The line is measured once, and marked at even steps.

must not panic

import ../layout/columns { Reach, column }
import ../layout/steps { Step }

// The bytes from one mark to the next. A width up to this is as quick to count as to look up.
const spacing = 64

pub data Mark { column: Size }

// Marks the line, unless these steps would gain nothing by it.
internal fn of_line(line: [u8], steps: [Step]) -> List<Mark> {
  claim are_marks(result, line)

  if line.size <= spacing or not steps.any(step => is_wide(step)) { return [] }

  var mark = Mark { column: 0 }
  var marks: List<Mark> = [mark]
  for index in 1..line.size / spacing + 1 {
    invariant marks.size == index and mark == marks[index - 1]
    invariant every earlier, each in marks { each.is_at(line, earlier * spacing) }

    at = index * spacing
    mark.column += columns.between(line, at - spacing, at)
    marks.push(mark)
  }

  marks
}

// A search stops at the message, and doesn't measure it.
fn is_wide(step: Step) -> Bool {
  step is :field(field)
    and (field.width.max else field.width.min) > spacing
    and not step.is_message()
}

// Like `columns.reach`, but counts from the last mark on the way.
internal fn reach(marks: [Mark], line: [u8], start: Size, count: Size) -> Reach {
  proved require are_marks(marks, line) and start <= line.size
  claim result == columns.reach(line, start, count)

  if count <= spacing or marks.is_empty() { return columns.reach(line, start, count) }
  first = start / spacing
  goal = marks[first].column + columns.between(line, first * spacing, start) + count
  last = marks.partition_point(mark => mark.column <= goal) - 1
  if last <= first { return columns.reach(line, start, count) }
  columns.reach(line, last * spacing, goal - marks[last].column)
}

pub spec fn are_marks(marks: [Mark], line: [u8]) -> Bool {
  (marks.size == 0 or marks.size == line.size / spacing + 1)
    and every index, mark in marks { mark.is_at(line, index * spacing) }
}

spec fn Mark.is_at(self, line: [u8], at: Int) -> Bool { @column == column(line, at) }
