// The design: what's etched into the slide, and where liquid enters and leaves it.
import ./grid { Cell, Link }

// In µm. The widest still leaves a wall between channels in neighboring cells.
pub type Width = Int where 10 <= it <= 400

pub type Tenths = Decimal(1)
pub type Millibars = Tenths where 0 <= it <= 10_000

// The share of sample in a liquid. The rest is water.
pub type Percent = Tenths where 0 <= it <= 100

pub data Inlet { pressure: Millibars, concentration: Percent }

// An outlet is open to the air, so its pressure is 0.
pub data Outlet { target: Percent? }

// A hole in the slide's lid.
pub type Well = inlet(Inlet) | outlet(Outlet)

pub type Slide {
  pub readonly links: Map<Link, Width> = Map(),
  pub readonly wells: Map<Cell, Well> = Map(),
}

pub fn Slide.new() -> Slide { Slide {} }

// Returns the neighbors that a channel leads to from this cell.
pub fn Slide.joined_to(self, cell: Cell) -> List<Cell> {
  cell.neighbors().filter(neighbor => @links.has(Link(cell, neighbor)))
}

pub fn Slide.etch(edit self, links: [Link], width: Width) {
  for link in links { @links[link] = width }
}

pub fn Slide.erase(edit self, links: [Link]) {
  for link in links { _ = @links.swap_remove(link) }
}

pub fn Slide.set_well(edit self, cell: Cell, well: Well) { @wells[cell] = well }

pub fn Slide.remove_well(edit self, cell: Cell) { _ = @wells.swap_remove(cell) }
