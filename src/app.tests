import ./fixtures { at, tee }
import ./zigzag { Shape }

const tooth = Shape { start: at(2, 10), axis: :horizontal, pitch: 2, swings: [-3] }

test "a stroke is undone and redone as a whole" {
  var app = App(Slide())
  app.toggle_pen()
  app.move(:right, 3)
  app.move(:up, 5)
  drawn = app.current.design
  expect drawn.links.size == 5 and app.cursor == at(5, 0)
  app.undo()
  expect app.current.design == Slide() and app.pen is :up
  app.redo()
  expect app.current.design == drawn
}

test "the pen stops at a zigzag's gap, and says why" {
  var app = App(tee().folded(tooth))
  app.toggle_pen()
  app.move(:down, 5)
  expect app.cursor == at(2, 5) and app.message == :warning("That's too close to a zigzag.")
}

test "erasing takes a zigzag's folds or a well before it takes the channel" {
  var app = App(tee().folded(tooth))
  app.move(:down, 8)
  app.erase_cell()
  expect app.current.design == tee()
  app.move(:left, 2)
  app.erase_cell()
  expect app.current.design.wells.size == 2 and app.current.design.links == tee().links
  app.erase_cell()
  expect app.current.design.links.size == tee().links.size - 1
}

test "of two zigzags that share a lead, the one under the cursor is unfolded" {
  neighbor = Shape { ..tooth, start: at(6, 10) }
  var app = App(tee().folded(neighbor).folded(tooth))
  app.move(:down, 8)
  app.move(:right, 2)
  app.erase_cell()
  expect app.current.design == tee().folded(neighbor)
}

test "a whole channel is erased with its zigzags, up to the junction" {
  var app = App(tee().folded(tooth))
  app.move(:down, 6)
  app.erase_channel()
  expect app.current.design.links.size == 46 and app.current.design.zigzags.is_empty()
}
