import ./fixtures { at, outlet, tee }
import ./slide_file
import ./zigzag { Shape }

const tooth = Shape { start: at(2, 10), axis: :horizontal, pitch: 2, swings: [-3] }

test "a stroke is undone and redone as a whole" {
  var app = App(Slide())
  app.toggle_pen()
  app.move(:right, 3)
  app.move(:up, 5)
  drawn = app.current.design
  expect drawn.links.size == 5 and app.cursor == at(5, 0)
  app.undo()
  expect app.current.design == Slide() and app.pen is :up
  app.redo()
  expect app.current.design == drawn
}

test "a well that's placed partway through a stroke is undone by itself" {
  var app = App(Slide())
  app.toggle_pen()
  app.move(:right, 3)
  app.set_well(outlet())
  with_well = app.current.design
  app.move(:right, 3)
  app.undo()
  expect app.current.design == with_well
  app.undo()
  expect app.current.design.wells.is_empty() and app.current.design.links.size == 3
}

test "a line that would enter a zigzag's gap isn't drawn, even in part" {
  var app = App(tee().folded(tooth))
  app.toggle_pen()
  app.move(:down, 4)
  expect app.cursor == at(2, 2) and app.current.design == tee().folded(tooth)
  expect app.message == :warning("That's too close to a zigzag.")
  app.move(:down, 3)
  expect app.cursor == at(2, 5)
}

test "erasing takes a zigzag's folds or a well before it takes the channel" {
  var app = App(tee().folded(tooth))
  app.move(:down, 8)
  app.erase_cell()
  expect app.current.design == tee()
  app.move(:left, 2)
  app.erase_cell()
  expect app.current.design.wells.size == 2 and app.current.design.links == tee().links
  app.erase_cell()
  expect app.current.design.links.size == tee().links.size - 1
}

test "of two zigzags that share a lead, the one under the cursor is unfolded" {
  neighbor = Shape { ..tooth, start: at(6, 10) }
  var app = App(tee().folded(neighbor).folded(tooth))
  app.move(:down, 8)
  app.move(:right, 2)
  app.erase_cell()
  expect app.current.design == tee().folded(neighbor)
}

test "a whole channel is erased with its zigzags, up to the junction" {
  var app = App(tee().folded(tooth))
  app.move(:down, 6)
  app.erase_channel()
  expect app.current.design.links.size == 46 and app.current.design.zigzags.is_empty()
}

test "erasing a channel leaves another's zigzag with its gap" {
  var app = App(tee().folded(tooth))
  app.jump_to(at(5, 22))
  app.erase_channel()
  expect app.current.design.links.size == 52
  expect app.current.design.is_reserved(at(2, 6))
}

// These are on or near the sample's arm, where the zigzags are.
type NearX = Int where 0 <= it <= 32
type NearY = Int where 6 <= it <= 14
type Few = Int where 0 <= it <= 4

type Step =
  | draw(Direction, Few)
  | erase
  | erase_channel
  | widen
  | well(Well)
  | well_diameter(Diameter)
  | gap(Few)
  | sample(Sample)
  | fold
  | fold_to_mix
  | slow_to_mix
  | undo
  | redo

fn App.perform(edit self, cell: Cell, step: Step) {
  @message = none
  @jump_to(cell)
  match step {
    :draw(direction, cells) => {
      @toggle_pen()
      @move(direction, cells)
    }
    :erase => @erase_cell()
    :erase_channel => @erase_channel()
    :widen => {
      @pen_width = 150
      @apply_pen_width()
    }
    :well(well) => @set_well(well)
    :well_diameter(diameter) => @set_well_diameter(diameter)
    :gap(gap) => @set_gap(gap)
    :sample(sample) => @set_sample(sample)
    :fold => {
      @mark = :marked(Area { from: at(cell.x, 7), to: at(cell.x + 8, 25) })
      @fold()
    }
    :fold_to_mix => {
      @mark = :marked(Area { from: at(cell.x, 7), to: at(cell.x + 12, 25) })
      @jump_to(at(31, 16))
      @fold_to_mix()
    }
    :slow_to_mix => @slow_to_mix()
    :undo => @undo()
    :redo => @redo()
  }
}

test "any edits keep the gap and can be saved, and a refused one changes nothing" (
  steps: List<(NearX, NearY, Step)>,
) {
  var app = App(tee(10))
  app.set_sample(Sample { diffusivity: 2000 })
  app.perform(at(4, 10), :fold)
  app.perform(at(12, 10), :fold)
  expect app.current.design.zigzags.size == 2
  for (x, y, step) in steps {
    before = app.current.design
    app.perform(at(x, y), step)
    design = app.current.design
    if app.message is some(:warning(_)) { expect design == before }
    expect slide_file.decode(slide_file.encode(design)) == design
    if step is not :well_diameter(_) | :undo | :redo {
      expect design.well_diameter == before.well_diameter
    }

    // A bend that's still etched is still a zigzag's, unless an older slide was brought back.
    if step is not :undo | :redo {
      listed = Set.of(design.zigzags.flat_map(zigzag => zigzag.bends))
      for zigzag in before.zigzags {
        straight = links_along(zigzag.baseline)
        expect zigzag.bends.all(
          link => listed.has(link) or straight.has(link) or not design.links.has(link)
        )
      }
    }

    for zigzag in design.zigzags {
      expect zigzag.bends.all(link => design.links.has(link))
      near = app.current.flow.network.channels.count(channel => {
        channel.path.any(cell => zigzag.path.any(bend => bend.distance(cell) <= design.gap))
      })

      expect near == 1
      expect design.cells_in_wells()
        .all(cell => zigzag.path.all(bend => bend.distance(cell) > design.gap))
    }
  }
}

test "undo and redo go through the slides that there have been" (
  steps: List<(NearX, NearY, Step)>,
) {
  var app = App(tee(10)), history: List<Slide> = [tee(10)], now = 0
  ending: List<(NearX, NearY, Step)> = [(0, 6, :redo), (0, 6, :undo), (0, 6, :redo), (0, 6, :undo)]
  for (x, y, step) in steps.first_items(12) + ending {
    app.perform(at(x, y), step)
    if step is :undo {
      now = max(now - 1, 0)
    } else if step is :redo {
      now = min(now + 1, history.size - 1)
    } else if app.current.design != history[now] {
      now += 1
      history.truncate(now)
      history.push(app.current.design)
    }

    expect app.current.design == history[now]
  }
}
