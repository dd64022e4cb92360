import ./fixtures { at, square }

fn cells_of(center: Cell, microns_across: Size) -> Set<Cell> {
  Set.of(Hole { center, radius: microns_across / 2 }.cells())
}

test "a hole takes up the cells that it reaches into, and not those that it only touches" {
  center = at(90, 25)
  expect cells_of(center, each(400, 500)) == Set.of([center])
  expect cells_of(center, each(600, 700)) == Set.of([center] + center.neighbors())
  expect cells_of(center, 100 * each(8..16)) == square(at(89, 24), at(91, 26))
}

test "a larger one misses its square's corners" {
  (microns, from, to, count) =
    each((1600, at(88, 23), at(92, 27), 21), (3000, at(87, 22), at(93, 28), 45))
  corners = Set.of([from, to, at(from.x, to.y), at(to.x, from.y)])
  cells = cells_of(at(90, 25), microns)
  expect cells.size == count and cells == square(from, to).difference(corners)
}

test "a hole may reach over the slide's edge" {
  expect cells_of(at(0, 0), 3000) == square(at(0, 0), at(3, 3)).difference(Set.of([at(3, 3)]))
  expect cells_of(at(149, 49), 600) == Set.of([at(149, 49), at(148, 49), at(149, 48)])
}

type Few = Int where 0 <= it <= 9
type Tenths = Int where 4 <= it <= 30

test "a hole comes within a distance just if one of its cells does" (
  center: (Few, Few),
  other: (Few, Few),
  tenths: Tenths,
) {
  (hole, cell) =
    (Hole { center: at(center.0, center.1), radius: 50 * tenths }, at(other.0, other.1))
  for distance in 0..10 {
    expect hole.comes_within(distance, cell)
      == hole.cells().any(taken => taken.distance(cell) <= distance)
  }
}
