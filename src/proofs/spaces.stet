// What follows from the definition of a green space.
part of spaces

proof fn Region.walk_connects(self, walk: Walk, from: Cell, to: Cell) {
  require @leads(walk, from, to)

  claim @connects(from, to)
}

pub proof fn Region.connects_itself(self, cell: Cell) {
  require @is_green(cell)

  claim @connects(cell, cell)

  @walk_connects(Walk { cells: [cell] }, cell, cell)
}

pub proof fn Region.connects_neighbors(self, a: Cell, b: Cell) {
  require @is_green(a), @is_green(b), are_neighbors(a, b)

  claim @connects(a, b)

  @walk_connects(Walk { cells: [a, b] }, a, b)
}

pub proof fn Region.connects_back(self, a: Cell, b: Cell) {
  require @connects(a, b)

  claim @connects(b, a)

  prove every walk: Walk {
    if @leads(walk, a, b) { @connects(b, a) }
  } by {
    @walk_connects(Walk { cells: walk.cells.reversed() }, b, a)
  }
}

pub proof fn Region.connects_through(self, a: Cell, b: Cell, c: Cell) {
  require @connects(a, b), @connects(b, c)

  claim @connects(a, c)

  unfold @connects(a, b)
  unfold @connects(b, c)
  prove every there: Walk {
    if @leads(there, a, b) { @connects(a, c) }
  } by {
    prove every onward: Walk {
      if @leads(onward, b, c) { @connects(a, c) }
    } by {
      @walk_connects(Walk { cells: there.cells + onward.cells[1..] }, a, c)
    }
  }
}

// Cells that are connected inside a tile are connected inside any tile that encloses it.
pub proof fn Region.connects_in_part(self, tile: Tile, a: Cell, b: Cell) {
  inner = Region { grid: @grid, tile }

  require @tile.encloses(tile), inner.connects(a, b)

  claim @connects(a, b)
}

// If green neighbors always have the same color, so do any two cells that are connected.
pub proof fn Region.color_spreads(self, color: fn(Cell) -> Int, from: Cell, to: Cell) {
  require @connects(from, to)
  require every a: Cell {
    every b: Cell {
      if @is_green(a) and @is_green(b) and are_neighbors(a, b) { color(a) == color(b) }
    }
  }

  claim color(from) == color(to)

  prove every walk: Walk {
    if @leads(walk, from, to) { color(from) == color(to) }
  } by {
    prove every step in 0..walk.cells.size { color(walk.cells[step]) == color(from) }
  }
}

pub proof fn counts_add(
  cells: [Cell],
  some_of: fn(Cell) -> Bool,
  rest: fn(Cell) -> Bool,
  both: fn(Cell) -> Bool,
) {
  require every cell in cells { Int(both(cell)) == Int(some_of(cell)) + Int(rest(cell)) }

  claim cells.count(both) == cells.count(some_of) + cells.count(rest)
}

// A run of green in one row is a single space.
pub proof fn Region.strip_is_one_space(self) {
  first = @tile.first_cell()

  require @tile.height() == 1
  require every cell: Cell {
    if @tile.holds(cell) { @grid.is_green(cell) }
  }

  claim @has_space(Shape { first, area: @tile.width() })
  claim every cell: Cell { @connects(first, cell) == @tile.holds(cell) }
  prove every cell: Cell {
    if @tile.holds(cell) { @connects(first, cell) }
  } by {
    @strip_reaches(cell)
  }

  @strip_counts(@tile.right)
  count_same(
    @grid.all_cells(),
    cell => @tile.holds(cell) and cell.column < @tile.right,
    cell => @connects(first, cell),
  )
}

proof fn Region.strip_reaches(self, to: Cell) {
  require @tile.height() == 1, @tile.holds(to)
  require every cell: Cell {
    if @tile.holds(cell) { @grid.is_green(cell) }
  }

  claim @connects(@tile.first_cell(), to)
  decreases to.column

  if to.column == @tile.left {
    @connects_itself(to)
  } else {
    previous = Cell { row: to.row, column: to.column - 1 }
    @strip_reaches(previous)
    @connects_neighbors(previous, to)
    @connects_through(@tile.first_cell(), previous, to)
  }
}

proof fn Region.strip_counts(self, end: Size) {
  cells = @grid.all_cells()

  require @tile.height() == 1, @tile.left <= end <= @tile.right
  require every cell: Cell {
    if @tile.holds(cell) { @grid.is_green(cell) }
  }

  claim cells.count(cell => @tile.holds(cell) and cell.column < end) == end - @tile.left

  decreases end

  if end > @tile.left {
    last = Cell { row: @tile.top, column: end - 1 }
    @strip_counts(end - 1)
    counts_add(
      cells,
      cell => @tile.holds(cell) and cell.column < end - 1,
      cell => cell == last,
      cell => @tile.holds(cell) and cell.column < end,
    )
  }
}

// Each green cell is in one of the spaces, and no cell is in two.
pub proof fn Region.spaces_are_apart(self, shapes: [Shape]) {
  require @has_spaces(shapes)

  claim every cell: Cell {
    if @is_green(cell) {
      any shape in shapes { @connects(shape.first, cell) }
    }
  }

  claim every later in 0..shapes.size {
    every at in 0..later {
      every cell: Cell {
        not (@connects(shapes[at].first, cell) and @connects(shapes[later].first, cell))
      }
    }
  }
}
