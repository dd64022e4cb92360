// The design: what's etched into the slide, and where liquid enters and leaves it.
import ./grid { Cell, Link, links_along }
import ./hole { Hole }
import ./zigzag {
  Gap, Shape, Zigzag, has_true_leads, keeps_gap, lay_out, leaves_room, leaves_room_for_hole,
}

// In µm. The widest still leaves a wall between channels in neighboring cells.
pub type Width = Int where 10 <= it <= 400

pub type Tenths = Decimal(1)
pub type Millibars = Tenths where 0 <= it <= 10_000

// The share of sample in a liquid. The rest is water.
pub type Percent = Tenths where 0 <= it <= 100

pub data Inlet { pressure: Millibars, concentration: Percent }

// An outlet is open to the air, so its pressure is 0.
pub data Outlet { target: Percent? }

// A hole in the slide's lid.
pub type Well = inlet(Inlet) | outlet(Outlet)

// A well's, in mm.
pub type Diameter = Tenths where 0.4 <= it <= 3

// This is as wide as the widest channel, so it never touches one in the next cell.
pub const default_diameter: Diameter = 0.4

// In µm.
pub fn radius_of(diameter: Diameter) -> Size { 50 * diameter.units }

// Returns the well as it is when the highest pressure comes down from `highest` to `lowered`.
pub fn Well.slowed(self, highest: Millibars, lowered: Millibars) -> Well {
  require 0 < highest and lowered <= highest
  claim if self is :inlet(was) {
    // The pressure keeps its proportion, to the nearest 0.1, and a half goes up.
    result is :inlet(now)
      and now.concentration == was.concentration
      and -highest.units
        < 2 * (now.pressure.units * highest.units - was.pressure.units * lowered.units)
        <= highest.units
  } else {
    result == self
  }

  :inlet(inlet) = self else return self
  units = (2 * inlet.pressure.units * lowered.units + highest.units) / (2 * highest.units)
  :inlet(Inlet { ..inlet, pressure: Tenths.units(units) })
}

// In µm²/s.
pub type Diffusivity = Int where 1 <= it <= 10_000

// In percentage points.
pub type SpreadLimit = Tenths where 0.1 <= it <= 50

// With no diffusivity, no spread is worked out.
pub data Sample { diffusivity: Diffusivity? = none, max_spread: SpreadLimit = 1 }

pub table Refusal | message: Str {
  near_zigzag     | "That's too close to a zigzag."
  part_of_zigzag  | "That's part of a zigzag."
  wells_too_large | "A well of that size would be too close to a zigzag."
  no_room         | "A zigzag would be too close to something else."
  not_straight    | "A zigzag would have too little straight channel to stand on."
}

pub type Slide {
  pub readonly links: Map<Link, Width> = Map(),
  pub readonly wells: Map<Cell, Well> = Map(),
  // These are etched like any channel, so their links are in `links` too.
  pub readonly zigzags: List<Zigzag> = [],
  pub readonly gap: Gap,
  pub sample: Sample = Sample {},
  pub readonly well_diameter: Diameter = default_diameter,
}
  claim every zigzag in @zigzags {
    every link, _ in @links { is_own_or_clear(zigzag, link, @gap) }
  }
  // Every cell that a well takes up keeps the gap too.
  claim every zigzag in @zigzags {
    every center, _ in @wells {
      leaves_room_for_hole(zigzag, Hole { center, radius: radius_of(@well_diameter) }, @gap)
    }
  }
  // What the gap lets off is really the zigzag's own channel, and it's all etched.
  claim every zigzag in @zigzags { has_true_leads(zigzag, @gap) }
  claim every zigzag in @zigzags {
    is_etched(zigzag.bends, @links) and is_etched(zigzag.leads, @links)
  }

spec fn is_etched(wanted: [Link], links: Map<Link, Width>) -> Bool {
  every link in wanted { links.has(link) }
}

spec fn is_own_or_clear(zigzag: Zigzag, link: Link, gap: Int) -> Bool {
  zigzag.bends.has(link)
    or zigzag.leads.has(link)
    or (keeps_gap(zigzag, link.first, gap) and keeps_gap(zigzag, link.second, gap))
}

pub fn Slide.new(gap: Gap = 1) -> Slide { Slide { gap } }

// Returns the neighbors that a channel leads to from this cell.
pub fn Slide.joined_to(self, cell: Cell) -> List<Cell> {
  cell.neighbors().filter(neighbor => @links.has(Link(cell, neighbor)))
}

// Returns the hole that a well at this cell makes.
pub fn Slide.hole_at(self, cell: Cell) -> Hole {
  Hole { center: cell, radius: radius_of(@well_diameter) }
}

// Returns every cell that a well takes up.
pub fn Slide.cells_in_wells(self) -> Set<Cell> {
  claim every cell: Cell {
    result.has(cell) == any center, _ in @wells { @hole_at(center).takes_up(cell) }
  }

  var cells = Set<Cell>()
  for center, _ in @wells {
    invariant every cell: Cell {
      cells.has(cell)
        == any done, _ in @wells { not _rest.has(done) and @hole_at(done).takes_up(cell) }
    }

    cells.extend(@hole_at(center).cells())
  }

  cells
}

spec fn Slide.is_free(self, cell: Cell) -> Bool {
  every zigzag in @zigzags { leaves_room(zigzag, cell, @gap) }
}

pub fn Slide.is_reserved(self, cell: Cell) -> Bool {
  claim result == not @is_free(cell)

  @zigzags.any(zigzag => zigzag.reserves(cell, @gap))
}

spec fn Slide.is_free_for(self, hole: Hole) -> Bool {
  every zigzag in @zigzags { leaves_room_for_hole(zigzag, hole, @gap) }
}

fn Slide.crowds_a_zigzag(self, hole: Hole) -> Bool {
  claim result == not @is_free_for(hole)

  @zigzags.any(zigzag => zigzag.is_crowded_by(hole, @gap))
}

pub fn Slide.etch(edit self, links: [Link], width: Width) {
  claim succeeds == every link in links {
    (old self).is_free(link.first) and (old self).is_free(link.second)
  }

  claim if fails { identical(self, old self) }
  claim if succeeds {
    every link: Link {
      @links.get(link) == if links.has(link) { width } else { (old @links).get(link) }
    }
  }

  if links.any(link => @is_reserved(link.first) or @is_reserved(link.second)) {
    fail Refusal.near_zigzag
  }

  for link in links { @links[link] = width }
}

// The links have to be etched already.
pub fn Slide.set_width(edit self, links: [Link], width: Width) {
  for link in links {
    edit etched = @links.get(link) else panic("only an etched link has a width")
    etched = width
  }
}

pub fn Slide.erase(edit self, links: [Link]) {
  claim fails == any zigzag in old @zigzags {
    any link in links { zigzag.bends.has(link) or zigzag.leads.has(link) }
  }

  claim if fails { identical(self, old self) }
  claim if succeeds {
    every link: Link {
      @links.get(link) == if links.has(link) { none } else { (old @links).get(link) }
    }
  }

  if @zigzag_with(links) is not none { fail Refusal.part_of_zigzag }
  erased = Set.of(links)
  @links.retain((link, _) => not erased.has(link))
}

// Erases the links of a whole channel, and so any zigzags in it.
pub fn Slide.erase_channel(edit self, links: [Link]) {
  // A zigzag leaves the list, and loses its gap, only if all of it is erased.
  claim every zigzag in old @zigzags {
    @zigzags.has(zigzag) or every link in zigzag.bends { not @links.has(link) }
  }

  @zigzags.retain(zigzag => not zigzag.bends.all(link => links.has(link)))
  @erase(links) catch _ { panic("a zigzag and its leads are all in one channel") }
}

pub fn Slide.set_well(edit self, cell: Cell, well: Well) {
  claim succeeds == (old self).is_free_for((old self).hole_at(cell))
  claim if fails { identical(self, old self) } else { @wells.get(cell) == well }

  if @crowds_a_zigzag(@hole_at(cell)) { fail Refusal.near_zigzag }
  @wells[cell] = well
}

pub fn Slide.remove_well(edit self, cell: Cell) { _ = @wells.swap_remove(cell) }

pub fn Slide.set_well_diameter(edit self, diameter: Diameter) {
  claim succeeds == every center, _ in old @wells {
    (old self).is_free_for(Hole { center, radius: radius_of(diameter) })
  }

  claim if fails { identical(self, old self) } else { @well_diameter == diameter }

  radius = radius_of(diameter)
  if @wells.any((center, _) => @crowds_a_zigzag(Hole { center, radius })) {
    fail Refusal.wells_too_large
  }

  @well_diameter = diameter
}

pub fn Slide.highest_pressure(self) -> Millibars? {
  @wells.filter_map((_, well) => if well is :inlet(inlet) { inlet.pressure } else { none }).max()
}

pub fn Slide.slow(edit self, highest: Millibars, lowered: Millibars) {
  require 0 < highest and lowered <= highest
  claim every cell: Cell {
    @wells.get(cell) == (old @wells).get(cell).map(well => well.slowed(highest, lowered))
  }

  for _, edit well in @wells { well = well.slowed(highest, lowered) }
}

// Returns the index of a zigzag that has any of these links in its path or its leads.
fn Slide.zigzag_with(self, links: [Link]) -> Size? {
  @zigzags.find_where(zigzag => links.any(link => zigzag.owns(link)))
}

// Returns the index of the zigzag that passes through a cell, or else of one whose lead does.
pub fn Slide.zigzag_at(self, cell: Cell) -> Size? {
  @zigzags.find_where(zigzag => zigzag.path.has(cell)) else @zigzag_with(cell.links())
}

// Whether nothing is in the zigzag's way, apart from the straight channel that it's folded from.
fn Slide.has_room_for(self, zigzag: Zigzag, straight: [Link]) -> Bool {
  @wells.all((cell, _) => not zigzag.is_crowded_by(@hole_at(cell), @gap))
    and @links.all(
      (link, _) => straight.has(link)
        or not (zigzag.reserves(link.first, @gap) or zigzag.reserves(link.second, @gap))
    )
    and not zigzag.baseline.any(cell => @is_reserved(cell))
}

// Returns the slide with a straight stretch of channel folded into this shape.
pub fn Slide.folded(take self, shape: Shape) -> Slide {
  // All that it adds is listed as a zigzag, so the gap applies to it.
  claim if succeeds {
    result.zigzags.last() is some(added)
      and added.shape == shape
      and result.zigzags == old @zigzags + [added]
      and every link, _ in result.links { (old @links).has(link) or added.bends.has(link) }
  }

  zigzag = lay_out(shape, @gap) else fail Refusal.no_room
  replaced = links_along(zigzag.baseline)
  straight = replaced + zigzag.leads
  if not straight.all(link => @links.has(link)) { fail Refusal.not_straight }
  [width] = Set.of(replaced.map(link => @links[link])).keys() else fail Refusal.not_straight
  if not @has_room_for(zigzag, straight) { fail Refusal.no_room }

  prove every link in zigzag.leads { not replaced.has(link) }
  @erase(replaced)
  prove is_etched(zigzag.leads, @links)
  prove every link, _ in @links { is_own_or_clear(zigzag, link, @gap) }
  @etch(zigzag.bends, width)
  @zigzags.push(zigzag)
  self
}

// Makes a zigzag straight again.
pub fn Slide.unfold(edit self, index: Size) {
  // No bend is left behind, outside the list of zigzags.
  claim @zigzags == (old @zigzags).without(index)
  claim every link in (old @zigzags)[index].bends {
    not @links.has(link) or links_along((old @zigzags)[index].baseline).has(link)
  }

  zigzag = @zigzags.remove(index)
  width = @links[zigzag.bends[0]]
  {
    @erase(zigzag.bends)
    @etch(links_along(zigzag.baseline), width)
  } catch _ {
    panic("zigzags are clear of each other's paths and baselines")
  }
}

pub fn Slide.unfolded(self) -> Slide {
  claim result.zigzags.is_empty()

  var design = self
  while not design.zigzags.is_empty() { design.unfold(design.zigzags.size - 1) }
  design
}

// Fails unless each zigzag could have been folded with the new gap.
pub fn Slide.with_gap(take self, gap: Gap) -> Slide {
  claim if succeeds {
    result.gap == gap
      and result.zigzags.size == old @zigzags.size
      and result.well_diameter == old @well_diameter
  }

  shapes = @zigzags.map(zigzag => zigzag.shape)
  var design = Slide { ..@unfolded(), gap }
  for shape in shapes { design = design.folded(shape) }
  design
}
