// A slow, plain model of the changes that z and f choose among. It draws every one of them, and
// shares with the program only the search for room.
import ./grid { Area }
import ./network { Traced }
import ./room
import ./slide { Slide }
import ./zigzag { Shape }

// Returns the shape with its last tooth a cell shallower, or none if that leaves no teeth.
pub fn shortened(take shape: Shape) -> Shape? {
  last = try shape.swings.pop()
  shape.swings.push(last - last.sign())
  while shape.swings.last() == 0 { _ = shape.swings.pop() }
  if shape.swings.is_empty() { none } else { shape }
}

// Draws each new zigzag that there's room for.
pub fn with_one_added(design: Slide, area: Area) -> List<Slide> {
  room.sites(Traced(design), area).flat_map(site => {
    List.filled_by(site.largest.steps(), steps => design.folded(site.largest.cut_to(steps + 1)))
  })
}

// Draws the slide without one of its zigzags, and with each other length of it.
fn with_one_changed(design: Slide, area: Area, index: Size) -> List<Slide> {
  shape = design.zigzags[index].shape
  var straight = copy design
  straight.unfold(index)
  var slides: List<Slide> = [straight]
  for site in room.sites(Traced(straight), area) {
    if not site.stretch.passes_through(shape.start) { continue }
    for steps in 1..=site.largest.steps() {
      slides.push(straight.folded(site.largest.cut_to(steps)))
    }
  }

  var next = shortened(shape)
  while next is some(shorter) {
    slides.push(straight.folded(shorter))
    next = shortened(shorter)
  }

  slides.filter(other => other.links.size != design.links.size)
}

pub fn one_change_away(design: Slide, area: Area) -> List<Slide> {
  var slides = with_one_added(design, area)
  for index, zigzag in design.zigzags {
    if area.has_all(zigzag.path) { slides += with_one_changed(design, area, index) }
  }

  slides
}
