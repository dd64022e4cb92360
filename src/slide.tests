import ./fixtures { at, draw, outlet, square, tee }
import ./grid { path_through }
import ./network { Network }

// This stands on the sample's arm, and reaches up to row 7 and down to row 12.
const two_teeth = Shape {
  start: Cell { x: 10, y: 10 },
  axis: :horizontal,
  pitch: 2,
  swings: [-3, 2],
}

test "a zigzag lengthens one channel, and unfolding undoes it" {
  design = tee().folded(two_teeth)
  channels = Network(design).channels
  expect channels.map(channel => channel.widths.size) == [36 + two_teeth.added_links(), 36, 10]
  expect channels[0].path
    == path_through([at(0, 10), at(10, 7), at(12, 12), at(14, 10), at(30, 16)])
  expect design.unfolded() == tee()
}

test "a channel may be exactly the gap away, whether it's drawn before or after" {
  // The last two are off the corner of a tooth, diagonally.
  (start, is_clear) =
    each((at(10, 5), true), (at(10, 6), false), (at(14, 6), true), (at(13, 6), false))
  other = [start, at(start.x + 3, start.y)]
  var before = tee(), after = tee().folded(two_teeth)
  draw(edit before, other)
  if is_clear {
    draw(edit after, other)
    expect before.folded(two_teeth) == after
  } else {
    expect draw(edit after, other) fails :near_zigzag
    expect before.folded(two_teeth) fails :no_room
  }
}

test "a zigzag doesn't swallow a channel that lies on its path" {
  var design = tee()
  draw(edit design, [at(10, 7), at(12, 7)])
  expect design.folded(two_teeth) fails :no_room
}

test "wells, branches and other zigzags are kept away too" {
  var design = tee().folded(two_teeth)
  expect design.set_well(at(15, 10), outlet()) fails :near_zigzag
  expect draw(edit design, [at(15, 10), at(15, 9)]) fails :near_zigzag
  expect design.folded(Shape { ..two_teeth, start: at(10, 22), swings: [1, -9] }) fails :no_room
  expect design.folded(Shape { ..two_teeth, start: at(10, 22), swings: [1, -8] }).zigzags.size == 2
  expect design.folded(Shape { ..two_teeth, start: at(16, 10) }).unfolded() == tee()
}

test "a zigzag can't stand on another's flat tooth" {
  design = tee().folded(Shape { ..two_teeth, pitch: 8, swings: [-3, 0] })
  expect design.folded(Shape { ..two_teeth, start: at(21, 10), swings: [2] }) fails :no_room
}

test "a zigzag needs a straight channel of one width, and has to stay on the slide" {
  var design = tee()
  expect design.folded(Shape { ..two_teeth, start: at(10, 30) }) fails :not_straight
  expect design.folded(Shape { ..two_teeth, start: at(25, 10) }) fails :not_straight
  expect design.folded(Shape { ..two_teeth, swings: [] }) fails :not_straight
  expect design.folded(Shape { ..two_teeth, swings: [-11] }) fails :no_room
  design.set_width([Link(at(11, 10), at(12, 10))], 200)
  expect design.folded(two_teeth) fails :not_straight
}

test "a lead can't be cut, since its loose end would be another channel inside the gap" {
  var design = tee().folded(two_teeth)
  expect design.erase([Link(at(14, 10), at(15, 10))]) fails :part_of_zigzag
}

test "wells take up their own cells and those around them, even where they overlap" {
  var design = Slide()
  for x in [10, 11] { design.set_well(at(x, 5), outlet()) }
  expect design.cells_in_wells() == Set.of([at(10, 5), at(11, 5)])
  design.set_well_diameter(1)
  expect design.cells_in_wells() == square(at(9, 4), at(12, 6))
}

test "all of a well keeps the gap, whether it's placed, enlarged or folded toward" {
  // A well of 1.6 mm reaches two cells, but not diagonally. The third is on the zigzag's channel.
  (cell, is_clear) = each(
    (at(11, 3), true),
    (at(11, 4), false),
    (at(18, 10), true),
    (at(17, 10), false),
    (at(7, 4), true),
    (at(8, 4), false),
  )
  var to_place = tee().folded(two_teeth), to_enlarge = tee().folded(two_teeth), to_fold = tee()
  to_place.set_well_diameter(1.6)
  to_enlarge.set_well(cell, outlet())
  to_fold.set_well_diameter(1.6)
  to_fold.set_well(cell, outlet())
  if is_clear {
    to_place.set_well(cell, outlet())
    to_enlarge.set_well_diameter(1.6)
    expect to_place == to_enlarge and to_fold.folded(two_teeth) == to_place
    expect to_place.with_gap(2) fails :no_room
  } else {
    expect to_place.set_well(cell, outlet()) fails :near_zigzag
    expect to_enlarge.set_well_diameter(1.6) fails :wells_too_large
    expect to_fold.folded(two_teeth) fails :no_room
  }
}

test "the gap can grow only as far as the zigzags keep it" {
  var design = tee().folded(two_teeth)
  draw(edit design, [at(0, 4), at(20, 4)])
  expect design.with_gap(2).gap == 2 and design.with_gap(2).links == design.links
  expect design.with_gap(3) fails :no_room
}
