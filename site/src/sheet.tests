test "a cell has four neighbors" {
  cells = List.filled_by(cell_count, cell => cell)
  expect cells.filter(cell => are_neighbors(cell, cell_at(10, 20)))
    == [cell_at(10, 19), cell_at(9, 20), cell_at(11, 20), cell_at(10, 21)]
}

test "a signet goes to the nearest corner" {
  expect Corner.nearest(vec2(10.4, 20.6)) == Corner { x: 10, y: 21 }
  expect Corner.nearest(vec2(-0.7, 0.2)).place() == vec2(-1, 0)
}
