// Finds the findings that read a cell, which are the only ones that a change to it can affect.
import ./expression { Expression }
import ./figure { Cell }
import ./finding { Finding }

pub spec fn depends_on(finding: Finding, cell: Cell) -> Bool {
  finding.equation.left.reads(cell) or finding.equation.right.reads(cell)
}

// The findings, and for each cell, the positions of those that read it.
pub type Readers { pub readonly findings: [Finding], by_cell: Map<Cell, List<Size>> }
  claim every at in 0..@findings.size, cell: Cell {
    if depends_on(@findings[at], cell) { is_listed(@by_cell, cell, at) }
  }

spec fn is_listed(by_cell: Map<Cell, List<Size>>, cell: Cell, at: Int) -> Bool {
  by_cell.get(cell) is some(positions) and positions.any(each => each == at)
}

pub fn Readers.new(findings: [Finding]) -> Readers {
  claim result.findings == findings

  var by_cell = Map<Cell, List<Size>>()
  for at, finding in findings {
    // Each earlier finding is listed under every cell that it reads.
    invariant every done in 0..at, cell: Cell {
      if depends_on(findings[done], cell) { is_listed(by_cell, cell, done) }
    }

    list_reader(edit by_cell, finding.equation.left, at)
    list_reader(edit by_cell, finding.equation.right, at)
  }

  Readers { findings, by_cell }
}

fn list_reader(edit by_cell: Map<Cell, List<Size>>, side: Expression, at: Size) {
  claim every cell: Cell {
    if side.reads(cell) { is_listed(by_cell, cell, at) }
  }

  claim every cell: Cell, other: Int {
    if is_listed(old by_cell, cell, other) { is_listed(by_cell, cell, other) }
  }

  match side {
    :number(_) => {}
    :cell(cell, _) => {
      edit positions = by_cell.get_or_insert(cell, [])
      if positions.last() != at { positions.push(at) }
    }
    :unary(_, operand) => list_reader(edit by_cell, operand, at)
    :binary(_, left, right) => {
      list_reader(edit by_cell, left, at)
      list_reader(edit by_cell, right, at)
    }
  }
}

// Returns the positions of the findings that read the cell, in order.
pub fn Readers.of(self, cell: Cell) -> [Size] {
  if @by_cell.get(cell) is some(positions) { positions[..] } else { [] }
}

// Returns the positions of the findings that read any of the cells, in order.
pub fn Readers.of_any(self, cells: [Cell]) -> List<Size> {
  claim every at in 0..@findings.size, cell in cells {
    if depends_on(@findings[at], cell) { result.has(at) }
  }

  var positions = List<Size>()
  for done, cell in cells {
    invariant every at in 0..@findings.size, each in cells[..done] {
      if depends_on(@findings[at], each) { positions.has(at) }
    }

    positions.extend(@of(cell))
  }

  positions.sort()
  positions.dedup()
  positions
}
