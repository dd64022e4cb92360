import ./fixtures { Stroke, at, draw, scribble, tee }
import ./network { Network }
import ./slide { Diameter }

fn sites_in(design: Slide, from: Cell, to: Cell) -> List<Site> {
  sites(Traced(design), Area { from, to })
}

test "teeth fill the marked area on both sides" {
  [site] = sites_in(tee(), at(10, 7), at(16, 12)) else panic("only one arm is in the area")
  expect site.largest
    == Shape { start: at(10, 10), axis: :horizontal, pitch: 2, swings: [-3, 2, -3] }
  expect site.largest.cut_to(4).swings == [-3, 1]
}

test "teeth stop short of another channel, and a tooth with no depth isn't the first" {
  var design = Slide(gap: 2)
  draw(edit design, [at(0, 0), at(0, 15)])
  draw(edit design, [at(8, 0), at(8, 15)])
  [site] = sites_in(design, at(0, 0), at(7, 15)) else panic("only one channel is in the area")
  expect site.largest.cut_to(10)
    == Shape { start: at(0, 3), axis: :vertical, pitch: 3, swings: [5, 0, 5] }
  late = Shape { ..site.largest, swings: [0, 5] }
  expect late.cut_to(1) == Shape { ..site.largest, start: at(0, 6), swings: [1] }
}

test "teeth stop short of a large well, even on its own channel" {
  // The inlet at 0,10 reaches to column 3.
  var design = tee()
  design.set_well_diameter(3)
  [site] = sites_in(design, at(0, 7), at(9, 12)) else panic("only one arm is in the area")
  expect site.largest == Shape { start: at(5, 10), axis: :horizontal, pitch: 2, swings: [-3, 2] }
}

test "there's no room in an area that's empty, or as thin as its channel" {
  expect sites_in(tee(), at(0, 0), at(40, 9)).is_empty()
  expect sites_in(tee(), at(0, 10), at(29, 10)).is_empty()
}

test "the side of a tooth isn't a site for another zigzag" {
  design = tee().folded(Shape { start: at(10, 10), axis: :horizontal, pitch: 2, swings: [-10] })
  expect sites_in(design, at(0, 0), at(29, 9)).is_empty()
}

type SmallGap = Gap where it <= 3
type Near = Int where 0 <= it <= 25

test "every proposal is accepted, stays in its area and can be unfolded" (
  strokes: List<Stroke>,
  gap: SmallGap,
  margin: Near,
  picks: [(u8, u16); 5],
  diameter: Diameter,
) {
  var plain = scribble(strokes.first_items(8), scale: 9).with_gap(gap)
  plain.set_well_diameter(diameter)
  area = Area { from: at(margin / 4, margin / 3), to: at(49 - margin / 2, 49 - margin) }
  in_wells = plain.cells_in_wells()
  var design = copy plain
  for (which, size) in picks {
    found = sites(Traced(design), area)
    if found.is_empty() { break }
    site = found[which % found.size]
    steps = site.largest.steps() - size % site.largest.steps()
    folded = design.folded(site.largest.cut_to(steps))
    expect folded.links.size == design.links.size + 2 * steps
    expect Network(folded).channels.size == Network(plain).channels.size

    // This looks only at what's etched, and not at what the slide says about its zigzags.
    others = design.links.keys().flat_map(link => [link.first, link.second]) + design.wells.keys()
    for link, _ in folded.links {
      if design.links.has(link) { continue }
      for cell in [link.first, link.second] {
        expect area.has(cell)
        expect others.all(other => cell.distance(other) > gap or site.stretch.passes_through(other))
        expect in_wells.all(other => cell.distance(other) > gap)
      }
    }

    design = folded
  }

  expect design.with_gap(gap) == design
  while not design.zigzags.is_empty() { design.unfold(0) }
  expect design == plain
}
