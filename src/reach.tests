// These go through the e key, and check what it says.
import ./example
import ./export
import ./fixtures { Stroke, at, draw, inlet, long_tee, outlet, scribble }
import ./main as mixer { printed, put_slide_on_disk, text_on_disk, type_after }
import ./slide { Diameter, Tenths }
import ./version { version_of }

with mixer

const no_warning = "Exported to channels.svg."

fn warning_about(well: Str) -> Text {
  "Exported, but the well at {well} reaches another channel or well."
}

// Presses e with wells of this size, and returns what it says. It has to write the file regardless.
fn message_of_export(take design: Slide, diameter: Diameter) -> Text {
  design.set_well_diameter(diameter)
  put_slide_on_disk(design)
  type_after(1s, "e")
  type_after(2s, "q")
  expect mixer.main() == 0
  expect text_on_disk("channels.svg") == export.svg(version_of(design))
  before_quitting = printed().cut_text("Exported").1 else panic("it said nothing")
  "Exported{before_quitting.cut('\x1b').0.trim_end()}"
}

// A plain model, which looks at every link and every other well. Lengths are in µm.
fn reaches_something_else(design: Slide, well: Cell, diameter: Diameter) -> Bool {
  across = 100 * diameter.units
  taken = Set.of(design.links.keys().flat_map(link => [link.first, link.second]).filter(cell => {
    x = (500 * well.x + 250).clamp(500 * cell.x, 500 * cell.x + 500) - (500 * well.x + 250)
    y = (500 * well.y + 250).clamp(500 * cell.y, 500 * cell.y + 500) - (500 * well.y + 250)
    4 * (x * x + y * y) < across * across
  }))

  inside = design.links.keys().filter(link => taken.has(link.first) and taken.has(link.second))
  var joined = Set.of([well])
  for _ in inside {
    for link in inside {
      if joined.has(link.first) or joined.has(link.second) {
        joined.extend([link.first, link.second])
      }
    }
  }

  not joined.has_all(taken) or design.wells.any((other, _) => {
    (x, y) = (500 * (other.x - well.x), 500 * (other.y - well.y))
    other != well and x * x + y * y < across * across
  })
}

type Scale = Int where 1 <= it <= 3
type DiameterTenths = Int where 4 <= it <= 30

test "e doesn't warn of the largest wells on the tee or the example" {
  run_as_written()
  expect message_of_export(each(long_tee(), example.two_blends()), 3) == no_warning
}

test "e warns of a well that covers another channel, or overlaps another well" {
  run_as_written()
  var design = long_tee()
  draw(edit design, [at(91, 20), at(91, 30)])
  design.set_well(at(91, 20), inlet(50, 100))
  design.set_well(at(91, 30), outlet())
  tenths = each(5..=30)
  expect message_of_export(design, Tenths.units(tenths)) == match tenths {
    5 => no_warning
    6..=25 => warning_about("90,25")
    else => warning_about("91,20")
  }

  expect printed().contains("50.0%")
}

test "wells may touch, and a well may come right up to its own channel's way back" {
  run_as_written()
  straight: List<Cell> = [at(10, 10), at(14, 10)]
  hairpin: List<Cell> = [at(10, 10), at(20, 10), at(20, 12), at(2, 12)]
  (corners, largest_safe) = each((straight, 20), (hairpin, 15))
  var design = Slide()
  draw(edit design, corners)
  design.set_well(corners[0], inlet(20, 100))
  design.set_well(corners[corners.size - 1], outlet())
  (tenths, message) = each((largest_safe, no_warning), (largest_safe + 1, warning_about("10,10")))
  expect message_of_export(design, Tenths.units(tenths)) == message
}

test "e names the topmost and then leftmost well that reaches something else, if any does" (
  strokes: List<Stroke>,
  scale: Scale,
  tenths: DiameterTenths,
) {
  run_as_written()
  (design, diameter) = (scribble(strokes.first_items(8), scale), Tenths.units(tenths))
  first = design.wells.keys()
    .sorted_by(well => (well.y, well.x))
    .first_where(well => reaches_something_else(design, well, diameter))
  expect message_of_export(design, diameter)
    == if first is some(well) { warning_about("{well.x},{well.y}") } else { no_warning }
}
