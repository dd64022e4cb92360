// A slide as JSON. The file has the channels as they were before folding, and the zigzags' shapes.
// Reading it repeats those edits, so a file that was changed by hand is held to the same rules.
import json { Json }
import ./grid { Cell, links_along, path_through }
import ./network { Traced }
import ./room
import ./slide { Diameter, Sample, Slide, Well, Width, default_diameter }
import ./zigzag { Gap, Shape }

// A line runs across or down, and never at a slant.
data Line { from: Cell, to: Cell, width: Width }
  where from.x == to.x or from.y == to.y, "must be horizontal or vertical"

data PlacedWell { cell: Cell, well: Well }

data Saved {
  gap: Gap,
  lines: List<Line>,
  wells: List<PlacedWell>,
  zigzags: List<Shape>,
  sample: Sample = Sample {},
  well_diameter: Diameter = default_diameter,
}

Saved is Json { is_saved = true }

pub fn encode(design: Slide) -> Text {
  lines = room.stretches(Traced(design.unfolded())).map(stretch => Line {
    from: stretch.start,
    to: stretch.cell(stretch.length),
    width: stretch.width,
  })

  saved = Saved {
    gap: design.gap,
    lines,
    wells: design.wells.map((cell, well) => PlacedWell { cell, well }),
    zigzags: design.zigzags.map(zigzag => zigzag.shape),
    sample: design.sample,
    well_diameter: design.well_diameter,
  }

  json.encode(saved) + "\n"
}

pub fn decode(bytes: [u8]) -> Slide {
  saved = json.decode_saved<Saved>(bytes)
  var design = Slide(saved.gap)
  design.sample = saved.sample
  design.set_well_diameter(saved.well_diameter)
  for line in saved.lines {
    design.etch(links_along(path_through([line.from, line.to])), line.width)
  }

  for placed in saved.wells { design.set_well(placed.cell, placed.well) }
  for shape in saved.zigzags { design = design.folded(shape) }
  design
}
