// Definitions and lemmas for the proof that the counts of bands and of keys add up.

part of counts

spec fn filled_with(grid: Grid, axis: Int, key: Int) -> Int {
  cells_at(grid.cells(), axis, key).count(cell => grid.is_filled(cell))
}

spec fn missing_with(grid: Grid, axis: Int, key: Int) -> Int {
  cells_at(grid.cells(), axis, key).count(cell => grid.is_missing(cell))
}

spec fn Tally.has_keys(self, size: Int) -> Bool { @required.size == size and @filled.size == size }

spec fn Tally.missing_at(self, key: Int) -> Int {
  (@required.get(key) else 0) - (@filled.get(key) else 0)
}

spec fn Tally.has_added(self, earlier: Tally, grid: Grid, axis: Int, key: Int) -> Bool {
  (@filled.get(key) else 0) == (earlier.filled.get(key) else 0) + filled_with(grid, axis, key)
    and @missing_at(key) == earlier.missing_at(key) + missing_with(grid, axis, key)
}

spec fn filled_to_come(bands: Bands, grid: Grid, axis: Int, key: Int) -> Int {
  cells_at(grid.cells(), axis, key).count(cell => grid.is_filled(cell) and bands.times_in(cell) > 0)
}

spec fn missing_to_come(bands: Bands, grid: Grid, axis: Int, key: Int) -> Int {
  cells_at(grid.cells(), axis, key)
    .count(cell => grid.is_missing(cell) and bands.times_in(cell) > 0)
}

spec fn are_all_to_come(bands: Bands, grid: Grid, axis: Int, key: Int) -> Bool {
  filled_to_come(bands, grid, axis, key) == filled_with(grid, axis, key)
    and missing_to_come(bands, grid, axis, key) == missing_with(grid, axis, key)
}

proof fn all_are_to_come(bands: Bands, grid: Grid, axis: Int, key: Int) {
  require every cell: Cell {
    if grid.requires(cell) { bands.times_in(cell) == 1 }
  }

  claim are_all_to_come(bands, grid, axis, key)

  cells = cells_at(grid.cells(), axis, key)
  count_same(
    cells,
    cell => grid.is_filled(cell) and bands.times_in(cell) > 0,
    cell => grid.is_filled(cell),
  )
  count_same(
    cells,
    cell => grid.is_missing(cell) and bands.times_in(cell) > 0,
    cell => grid.is_missing(cell),
  )
}

spec fn is_next_band(
  before: Bands,
  after: Bands,
  band: Grid,
  grid: Grid,
  axis: Int,
  key: Int,
) -> Bool {
  filled_to_come(before, grid, axis, key)
      == filled_to_come(after, grid, axis, key) + filled_with(band, axis, key)
    and missing_to_come(before, grid, axis, key)
      == missing_to_come(after, grid, axis, key) + missing_with(band, axis, key)
}

proof fn band_comes_next(before: Bands, after: Bands, band: Grid, grid: Grid, axis: Int, key: Int) {
  require is_subgrid(band, grid) and every cell: Cell {
    if grid.requires(cell) {
      before.times_in(cell) == after.times_in(cell) + Int(band.requires(cell))
        and before.times_in(cell) <= 1
    }
  }

  claim is_next_band(before, after, band, grid, axis, key)

  cells = cells_at(grid.cells(), axis, key)
  count_splits(
    cells,
    cell => grid.is_filled(cell) and before.times_in(cell) > 0,
    cell => grid.is_filled(cell) and after.times_in(cell) > 0,
    cell => band.is_filled(cell),
  )
  count_splits(
    cells,
    cell => grid.is_missing(cell) and before.times_in(cell) > 0,
    cell => grid.is_missing(cell) and after.times_in(cell) > 0,
    cell => band.is_missing(cell),
  )
}

proof fn keys_add_up(
  grid: Grid,
  axis: Int,
  by_key: [Counts],
  part: fn(Counts) -> Int,
  passes: fn(Cell) -> Bool,
) {
  require 0 <= axis < grid.sizes.size
  require every key, found in by_key {
    part(found) == cells_at(grid.cells(), axis, key).count(passes)
  }

  claim by_key.sum(part)
    == grid.cells().count(cell => key_on(cell, axis) < by_key.size and passes(cell))

  if by_key.size > 0 {
    keys_add_up(grid, axis, by_key[..by_key.size - 1], part, passes)
  }
}

// Each cell of a grid is just one of filled, missing and exempt.
proof fn statuses_add_up(grid: Grid, cells: [Cell]) {
  require every cell in cells { is_within(cell, grid.sizes) }
  claim cells.count(cell => grid.is_filled(cell))
      + cells.count(cell => grid.is_missing(cell))
      + cells.count(cell => grid.is_exempt(cell))
    == cells.size

  if cells.size > 0 { statuses_add_up(grid, cells[..cells.size - 1]) }
}
