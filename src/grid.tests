import ./fixtures { at }

test "a step can't leave the slide" {
  expect at(0, 0).neighbors() == [at(1, 0), at(0, 1)]
  expect at(149, 49).neighbors() == [at(148, 49), at(149, 48)]
}

test "a link is the same from either end" (cell: Cell) {
  for neighbor in cell.neighbors() { expect Link(cell, neighbor) == Link(neighbor, cell) }
}

test "a path visits each corner once, even one that's repeated" {
  expect path_through([at(2, 0), at(2, 0), at(0, 1)]) == [at(2, 0), at(1, 0), at(0, 0), at(0, 1)]
  expect path_through([]).is_empty()
}

test "an area includes its edges, whichever corners it's given" {
  area = Area { from: at(5, 1), to: at(2, 3) }
  expect area.has(at(2, 1)) and area.has(at(5, 3))
  expect not area.has(each(at(1, 2), at(6, 2), at(3, 0), at(3, 4)))
}
