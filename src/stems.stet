// Follows each stem away from its head, and counts its flags and beams.
import ./staff { Cell, Staff }

// `voice` is the index of the voice whose stems go this way, in a tune that has two.
pub table Direction | rows: Int | voice: Int {
  up                | 1         | 0
  down              | -1        | 1
}

pub fn Direction.of_voice(voice: Int) -> Direction {
  Direction.all.first_where(direction => direction.voice == voice)
    else panic("there are two voices")
}

// `flags` counts beams too, and `beamed_to` has the cells where they meet stems on the right.
pub data Stem { direction: Direction, length: Int, flags: Int, beamed_to: List<Cell> }

// Says whether this stem, which begins at `head`, runs through `cell`.
pub fn Stem.covers(self, head: Cell, cell: Cell) -> Bool {
  cell.column == head.column and 1 <= (cell.position - head.position) * @direction.rows <= @length
}

// A beam that joins no second stem may be this long. A longer one has probably missed its stem.
const longest_stub = 2

pub fn is_filled_head(symbol: u8) -> Bool { symbol is '@' | '*' }
pub fn is_head(symbol: u8) -> Bool { is_filled_head(symbol) or symbol is 'O' | 'o' }

// Returns the cells of a head's stem, if it has one that way. A beam may be drawn over its far end.
fn stem_cells(staff: Staff, head: Cell, direction: Direction) -> List<Cell> {
  var cells = List<Cell>(), cell = head.up(direction.rows)
  if staff.at(cell) != '|' { return cells }

  while staff.at(cell) is '|' | '=' {
    cells.push(cell)
    cell = cell.up(direction.rows)
  }

  if is_head(staff.at(cell)) {
    fail staff.place(cell).problem("two heads can't share a stem")
  }

  cells
}

// Reads the beam that leaves a stem's cell to one side, and returns where it meets a stem.
fn follow_beam(edit staff: Staff, stems: Set<Cell>, from: Cell, side: Int) -> Cell? {
  var cell = from.right(side), length = 0
  while staff.at(cell) == '=' and not stems.has(cell) {
    staff.mark_read(cell)
    cell = cell.right(side)
    length += 1
  }

  // Stems that stand side by side are joined if the beam is drawn over either.
  if stems.has(cell) and (length > 0 or staff.at(from) == '=' or staff.at(cell) == '=') {
    return cell
  }

  if length > longest_stub {
    fail staff.place(cell.right(-side)).problem("this beam doesn't reach a stem")
  }

  none
}

fn read_stem(edit staff: Staff, stems: Set<Cell>, cells: [Cell], direction: Direction) -> Stem {
  var stem = Stem { direction, length: cells.size, flags: 0, beamed_to: [] }
  for cell in cells {
    staff.mark_read(cell)
    has_flag = staff.at(cell.right(1)) is '\\' | '/'
    if has_flag { staff.mark_read(cell.right(1)) }
    if has_flag or [-1, 0, 1].any(side => staff.at(cell.right(side)) == '=') { stem.flags += 1 }

    _ = follow_beam(edit staff, stems, cell, -1)
    if follow_beam(edit staff, stems, cell, 1) is some(end) { stem.beamed_to.push(end) }
  }

  stem
}

// Returns the stems of each head. A head that has two is a note in each voice.
pub fn read_stems(edit staff: Staff, heads: [Cell]) -> List<List<Stem>> {
  var all_cells = Set<Cell>()
  for head in heads {
    for direction in Direction.all { all_cells.extend(stem_cells(staff, head, direction)) }
  }

  heads.map(head => {
    var stems = List<Stem>()
    for direction in Direction.all {
      cells = stem_cells(staff, head, direction)
      if not cells.is_empty() {
        stems.push(read_stem(edit staff, all_cells, cells, direction))
      }
    }

    stems
  })
}
