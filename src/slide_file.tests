import ./fixtures { Stroke, at, scribble, tee }
import ./slide

test "a slide reads back the same" (
  strokes: List<Stroke>,
  gap: Gap,
  sample: Sample,
  diameter: Diameter,
) {
  var design = scribble(strokes).with_gap(gap)
  design.sample = sample
  design.set_well_diameter(diameter)
  expect decode(encode(design)) == design
}

test "a file from before there was a diffusivity opens with none" {
  line = `{"from":{"x":0,"y":5},"to":{"x":9,"y":5},"width":100}`
  zigzag = `{"start":{"x":3,"y":5},"axis":"horizontal","pitch":2,"swings":[-3]}`
  design = decode(`{"gap":1,"lines":[` + line + `],"wells":[],"zigzags":[` + zigzag + `]}`)
  expect design.links.size == 15 and design.sample == Sample { diffusivity: none, max_spread: 1 }
  expect not design.zigzags[0].shape.is_for_mixing
}

test "a file from before the wells had a size opens at 0.4" {
  expect decode(`{"gap":1,"lines":[],"wells":[],"zigzags":[]}`).well_diameter == 0.4
}

test "a file can't have wells so large that they're in a zigzag's gap" {
  design = tee().folded(Shape { start: at(3, 10), axis: :horizontal, pitch: 2, swings: [3] })
  saved = encode(design)
  expect decode(saved.replace(":0.4", ":1.5")).well_diameter == 1.5
  expect decode(saved.replace(":0.4", ":1.6")) fails slide.Refusal.no_room
}

test "a file can't get around the rules" {
  design = tee().folded(Shape { start: at(10, 10), axis: :horizontal, pitch: 2, swings: [10] })
  saved = encode(design)
  expect decode(saved) == design
  expect decode(saved.replace("[10]", "[11]")) fails slide.Refusal.no_room
  expect decode(saved.replace(`"width":100`, `"width":0`)) fails json.Error { .. }
  expect decode(saved.replace(`"max_spread":1.0`, `"max_spread":0`)) fails json.Error { .. }
  expect decode(saved.replace(`"well_diameter":0.4`, `"well_diameter":3.1`)) fails json.Error { .. }
  expect decode(saved.replace(`"x":40,"y":16`, `"x":40,"y":17`)) fails json.Error { .. }
}
