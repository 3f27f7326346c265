// Follows a stem away from its head.
import ./staff { Cell, Staff }

pub table Direction | rows: Int {
  up                | 1
  down              | -1
}

pub data Stem { direction: Direction }

pub fn is_filled_head(symbol: u8) -> Bool { symbol is '@' | '*' }
pub fn is_head(symbol: u8) -> Bool { is_filled_head(symbol) or symbol is 'O' | 'o' }

fn read_stem(edit staff: Staff, head: Cell, direction: Direction) -> Stem? {
  var cell = head.up(direction.rows)
  if staff.at(cell) != '|' { return none }

  while staff.at(cell) == '|' {
    staff.mark_read(cell)
    cell = cell.up(direction.rows)
  }

  if is_head(staff.at(cell)) {
    fail staff.place(cell).problem("two heads can't share a stem")
  }

  Stem { direction }
}

// Returns a head's stems. One that has two is a note in each voice.
pub fn read_stems(edit staff: Staff, head: Cell) -> List<Stem> {
  var stems = List<Stem>()
  for direction in Direction.all {
    if read_stem(edit staff, head, direction) is some(stem) { stems.push(stem) }
  }

  stems
}
