// Divides a staff's notes and rests into bars, at its bar lines.
import ./marks { Mark, Marks }
import ./problem { Place }
import ./staff { Cell, Staff, top_line }

pub data WrittenBar { place: Place, marks: List<Mark> }

spec fn is_undivided(bar: WrittenBar, bar_lines: [Int]) -> Bool {
  every line in bar_lines {
    (every mark in bar.marks { mark.cell.column < line })
      or (every mark in bar.marks { mark.cell.column > line })
  }
}

spec fn are_divided(first: [Mark], second: [Mark], bar_lines: [Int]) -> Bool {
  any line in bar_lines {
    (every mark in first { mark.cell.column < line })
      and (every mark in second { mark.cell.column > line })
  }
}

// The end of a staff ends a bar too. Bar lines that touch are a double bar, with no bar between.
pub fn split_into_bars(staff: Staff, found: Marks) -> List<WrittenBar> {
  proved require found.are_in_order()

  // Each note and rest is in just one bar, and they stay in order.
  claim if succeeds { result.flat_map(bar => bar.marks) == found.marks }

  // No bar reaches over a bar line, and only a bar line begins a new one.
  claim if succeeds {
    every bar in result { is_undivided(bar, found.bar_lines) }
  }

  claim if succeeds {
    every index in 1..result.size {
      are_divided(result[index - 1].marks, result[index].marks, found.bar_lines)
    }
  }

  var bars = List<WrittenBar>(), remaining: [Mark] = found.marks, left: Int? = none
  for done, right in found.bar_lines {
    invariant bars.flat_map(bar => bar.marks) + remaining == found.marks

    invariant every index in 0..done {
      every mark in remaining { mark.cell.column > found.bar_lines[index] }
    }

    invariant bars.size == 0
      or (done > 0 and every mark in bars[bars.size - 1].marks {
        mark.cell.column < found.bar_lines[done - 1]
      })

    count = remaining.partition_point(mark => mark.cell.column < right)
    if remaining.get(count) is some(mark) and mark.cell.column == right {
      fail staff.place(mark.cell).problem("this is in a bar line's column, so it's in neither bar")
    }

    if count > 0 or (left is some(column) and right - column > 1) {
      bars.push(WrittenBar { place: corner(staff, left), marks: remaining[..count] })
    }

    remaining = remaining[count..]
    left = right
  }

  if not remaining.is_empty() {
    bars.push(WrittenBar { place: corner(staff, left), marks: remaining })
  }

  bars
}

// Returns the top left corner of the bar that follows a bar line, or else of the staff.
fn corner(staff: Staff, bar_line: Int?) -> Place {
  staff.place(Cell { position: top_line, column: bar_line else 0 })
}
