test "a picture has each column's own height and colors, and a margin of bare paper" {
  var pool = Pool.new()
  pool.melt(:gold, sheet.cell_at(50, 20), 1500)
  pool.melt(:plum, sheet.cell_at(50, 20), 500)
  pool.melt(:crimson, sheet.cell_at(52, 20), 250)
  Picture { patch, numbers, gold } = Picture.of(pool, Grain.new(), Gilding.new())
  expect patch == Patch { left: 48, top: 18, right: 55, bottom: 23 } and gold.is_empty()

  cells = numbers.chunks(slot_count).map(cell => cell.map(number => number))
  expect cells[2 * 7 + 2] == [4, 1, 0, 3, 0, 0, 0, 1, 0, 0]
  expect cells[2 * 7 + 4] == [0.5, 1, 0.5, 0, 0, 0, 0, 0, 0, 0]
  expect cells.size == 35 and cells.count(cell => cell[height_slot] > 0) == 2
}
