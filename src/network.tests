import ./fixtures { Stroke, at, draw, is_near, scribble, tee }

test "channels end at wells and junctions, but not at corners" {
  network = Network(tee())
  expect network.nodes.map(node => node.cell) == [at(0, 10), at(0, 22), at(30, 16), at(40, 16)]
  expect network.channels.map(channel => (channel.from, channel.to, channel.widths.size))
    == [(0, 2, 36), (1, 2, 36), (2, 3, 10)]
  expect network.channels[2].volume == 25.0
}

test "a ring is one channel, and channels side by side aren't joined" {
  var design = Slide()
  draw(edit design, [at(0, 0), at(1, 1), at(0, 0)])
  draw(edit design, [at(2, 0), at(2, 1)])
  expect Network(design).channels.map(channel => (channel.from, channel.to)) == [(1, 2), (0, 0)]
}

test "each link is in exactly one channel" (strokes: List<Stroke>) {
  design = scribble(strokes)
  links = Network(design).channels.flat_map(channel => links_along(channel.path))
  expect links.size == design.links.size and Set.of(links) == Set.of(design.links.keys())
}

test "a channel holds its length times its width and depth" {
  // 2 mm by 0.05 mm by 1 µm is 0.1 nL.
  for width in 10..=400 {
    var design = Slide()
    draw(edit design, [at(0, 0), at(4, 0)], width)
    expect is_near(Network(design).channels[0].volume, F64(width) * 0.1, 1e-9)
  }
}

test "a narrower channel resists more" {
  for width in 10..400 { expect link_resistance(width) > link_resistance(width + 1) }
}

test "resistance matches the published friction factors of rectangular ducts" {
  // These are Shah and London's values of f·Re, for sides of 1:1, 1:2, 1:2 and 1:8.
  (width, friction) = each((50, 56.91), (100, 62.19), (25, 62.19), (400, 82.34))
  (w, h) = (F64(width) * 1e-6, 50e-6)
  diameter = 2.0 * w * h / (w + h)
  pascals_per_cubic_meter = friction * 0.001 * 0.0005 / (2.0 * diameter * diameter * w * h)
  expect is_near(link_resistance(width) / (pascals_per_cubic_meter * 1e-14), 1.0, 0.0002)
}
