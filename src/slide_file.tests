import ./fixtures { Stroke, at, scribble, tee }
import ./slide

test "a slide reads back the same" (strokes: List<Stroke>, gap: Gap) {
  design = scribble(strokes).with_gap(gap)
  expect decode(encode(design)) == design
}

test "a file can't get around the rules" {
  design = tee().folded(Shape { start: at(10, 10), axis: :horizontal, pitch: 2, swings: [10] })
  saved = encode(design)
  expect decode(saved) == design
  expect decode(saved.replace("[10]", "[11]")) fails slide.Refusal.no_room
  expect decode(saved.replace(`"width":100`, `"width":0`)) fails json.Error { .. }
  expect decode(saved.replace(`"x":40,"y":16`, `"x":40,"y":17`)) fails json.Error { .. }
}
