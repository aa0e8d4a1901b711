test "a cell has four neighbors" {
  cells = List.filled_by(cell_count, cell => cell)
  expect cells.filter(cell => are_neighbors(cell, cell_at(10, 20)))
    == [cell_at(10, 19), cell_at(9, 20), cell_at(11, 20), cell_at(10, 21)]
}
