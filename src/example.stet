// A slide to start from. Sample and water each split in two, and meet again ahead of two outlets.
import ./grid { Cell, Column, Row, links_along, path_through }
import ./slide { Inlet, Outlet, Slide, Width }

fn draw(edit design: Slide, corners: [(Column, Row)], width: Width) {
  design.etch(links_along(path_through(corners.map(((x, y)) => Cell { x, y }))), width)
}

pub fn two_blends() -> Slide {
  var design = Slide()
  {
    draw(edit design, [(7, 2), (31, 10), (7, 2)], 100)
    draw(edit design, [(7, 6), (3, 6)], 200)
    draw(edit design, [(31, 6), (35, 6)], 200)
    design.set_well(Cell { x: 19, y: 2 }, :inlet(Inlet { pressure: 20, concentration: 100 }))
    design.set_well(Cell { x: 19, y: 10 }, :inlet(Inlet { pressure: 20, concentration: 0 }))
    design.set_well(Cell { x: 3, y: 6 }, :outlet(Outlet { target: 40 }))
    design.set_well(Cell { x: 35, y: 6 }, :outlet(Outlet { target: 68 }))
  } catch _ {
    panic("only a zigzag can be in an edit's way")
  }

  design
}
