// Areas, slides and helpers for the tests of z and f.
import random
import ./changes { Lever }
import ./fixtures { at, draw }
import ./flow { Flow }
import ./grid { Area }
import ./network { Network, Traced }
import ./room
import ./slide { Slide }
import ./to_mix { mix_channel }

// This is around a long tee's last channel.
pub const outlet_arm = Area { from: at(61, 0), to: at(89, 49) }

// This is clear of a long tee.
pub const spare_area = Area { from: at(94, 0), to: at(110, 30) }

// Adds loops and lines that have no well, one below the other, and folds zigzags in some of them.
pub fn with_bare_channels(take design: Slide, edit rng: random.Rng) -> Slide {
  var y = 1
  for _ in 0..2 + rng.below(2) {
    from = at(98 + rng.below(3), y)
    to = at(from.x + 1 + rng.below(7), y + rng.below(8))
    draw(edit design, [from, to, from], [100, 100, 10, 400][rng.below(4)])
    y = to.y + 2
  }

  for _ in 0..1 + rng.below(3) {
    sites = room.sites(Traced(design), spare_area)
    site = rng.choice(sites) else break
    design = design.folded(site.largest.cut_to(1 + rng.below(site.largest.steps())))
  }

  design
}

// Presses f with the cursor on the channel that leaves a long tee's junction.
pub fn with_outlet_mixed(design: Slide, area: Area) -> Slide {
  mix_channel(design, area, Network(design).channel_at(at(61, 25)) else panic("it has one"))
}

pub fn has_backflow(design: Slide) -> Bool {
  flow = Flow.of(design)
  List.filled_by(flow.network.nodes.size, node => flow.has_backflow(node)).has(true)
}

pub fn is_on_its_channel(lever: Lever, traced: Traced) -> Bool {
  shape = if lever.unfolds is some(index) {
    traced.design.zigzags[index].shape
  } else {
    lever.largest
  }

  traced.network.channels[lever.channel].path.has(shape.start)
}
