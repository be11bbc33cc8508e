// Turns the slice of a table that a query is about into a grid, which has numbers in place of keys.

part of gaps

// What a query that answers with blocks starts from. `lists` turns the grid's numbers back into
// keys. Only proofs need the slice, so a query takes the other two out, which frees its memory.
type Query { slice: TableSlice, lists: List<SliceKeys>, grid: Grid }

fn Table.query(self, selected: Selection) -> Query fails Problem {
  claim succeeds == @can_answer(selected)
  claim if succeeds {
    result.grid.is_valid() and result.grid.has_no_cell_twice() and @is_query_of(selected, result)
  }

  slice = TableSlice(@lists, selected)
  lists = List.filled_by(@lists.size, axis => SliceKeys(@lists[axis], slice.ids(axis)))
  grid = @grid_of(slice)
  Query { slice, lists, grid }
}

fn Table.grid_of(self, slice: TableSlice) -> Grid {
  proved require slice.axis_count() == @lists.size
  claim result.is_valid() and result.has_no_cell_twice() and @is_grid_of(slice, result)

  Grid { sizes: slice.sizes(), exempt: @exempted.regions_in(slice), filled: @cells_in(slice) }
}

fn Table.cells_in(self, slice: TableSlice) -> List<Cell> {
  proved require slice.axis_count() == @lists.size
  claim has_no_repeats(result)

  claim every cell in result {
    any ids, _ in @values { slice.stands_for(cell, ids) }
  }

  claim every ids, _ in @values {
    every cell: Cell {
      if slice.stands_for(cell, ids) { result.has(cell) }
    }
  }

  var cells = List<Cell>()
  for at in 0..@values.size {
    invariant every cell in cells {
      any done in 0..at { slice.stands_for(cell, @values.key_at(done)) }
    }

    if slice.cell(@values.key_at(at)) is some(cell) {
      // No two values have the same ids, so this cell isn't listed yet.
      prove every done in 0..at { not slice.stands_for(cell, @values.key_at(done)) } by {
        prove @values.key_at(done) != @values.key_at(at)
      }

      cells.push(cell)
    }
  }

  cells
}
