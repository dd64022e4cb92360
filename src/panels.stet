// The parts of the screen that give figures: two panels under the slide, and the tables.
import extra/term_ui as ui
import ./drawing { alarm, faint, liquid_style, strongest_inlet }
import ./flow { Flow }
import ./grid { Cell }
import ./readout { node_names }
import ./slide { Slide }
import ./unmixed

// Inside the border.
const panel_rows = 5

pub fn summary(design: Slide, flow: Flow, cursor: Cell) {
  names = node_names(flow.network)

  // The panels grow if a long sum of flows has to wrap.
  ui.row(height: :at_most(2 * panel_rows), () => {
    ui.panel("At the cursor", width: :fill, () => {
      lines = readout.describe(flow, names, cursor)
      for line in lines { ui.text(line) }
      if lines.is_empty() {
        hint = if design.cells_in_wells().has(cursor) {
          "Inside a well. A channel joins it only at its middle."
        } else {
          "Bare plastic. Press Space, then draw with the arrows."
        }

        ui.text(hint, style: faint)
      }
    })

    ui.panel("Outlets and inlets", width: :fill, () => {
      ui.with_size(height: :fixed(panel_rows), (columns, _) => wells(flow, names, cursor, columns))
    })
  })
}

// The panel of wells lists them in this order, with what matters most first.
type Group = pushed_back | outlet | inlet

fn group_of(flow: Flow, well: Size) -> Group {
  if flow.has_backflow(well) { return :pushed_back }
  if flow.network.nodes[well].well is some(:outlet(_)) { :outlet } else { :inlet }
}

// Returns the indexes of the wells that get a row, in the order to show them, and then the rest.
fn listed_wells(flow: Flow, says_unmixed: [Bool], cursor: Cell) -> List<Size> {
  // The rows go to the well at the cursor, and then by group, with those that say UNMIXED first.
  nodes = flow.network.nodes
  by_need = List<Size>
    .filled_by(nodes.size, index => index)
    .filter(index => nodes[index].well is not none)
    .sorted_by(index => {
      (nodes[index].cell != cursor, Int(group_of(flow, index)), not says_unmixed[index])
    })

  // Neither the cursor nor UNMIXED moves a well up among those that are shown.
  shown = by_need.first_items(panel_rows).sorted_by(index => (Int(group_of(flow, index)), index))
  shown + by_need[shown.size..]
}

fn wells(flow: Flow, names: [Text], cursor: Cell, columns: Size) {
  says_unmixed = unmixed.says_unmixed(flow)
  strongest = strongest_inlet(flow.network)
  for index in listed_wells(flow, says_unmixed, cursor) {
    line = readout.well_summary(flow, names, says_unmixed, index, columns)
      else panic("only wells are listed")
    style = if flow.has_backflow(index) or says_unmixed[index] {
      alarm
    } else {
      liquid_style(flow.liquid_at(index), strongest)
    }

    ui.label(line, style: style)
  }

  if strongest is none { ui.label("Press i to add an inlet.", style: faint) }
  if not flow.network.nodes.any(node => node.well is some(:outlet(_))) {
    ui.label("Press o to add an outlet.", style: faint)
  }
}

pub data Tables { tab: Size = 0, row: Size = 0 }

// Lists the channels or the nodes. If the user picks a row, it returns a cell of that.
pub fn tables(flow: Flow, edit state: Tables) -> Cell? {
  names = node_names(flow.network)
  ui.tabs("tabs", ["Channels", "Junctions and wells"], edit state.tab, takes_focus: false)
  is_channels = state.tab == 0
  headings = if is_channels { readout.channel_headings(flow) } else { readout.node_headings(flow) }
  count = if is_channels { flow.network.channels.size } else { flow.network.nodes.size }
  columns = headings.map(heading => {
    ui.TableColumn {
      title: heading.title,
      width: :weighted(heading.most_characters),
      align: :right,
    }
  })

  state.row = ui.table_list("rows", columns, count, state.row, (row, column) => {
    texts = if is_channels {
      readout.channel_row(flow, names, row)
    } else {
      readout.node_row(flow, names, row)
    }

    ui.label(texts[column], align: :right)
  })

  ui.label("← → other table  Enter go there  Esc close", style: faint)

  if count == 0 or not ui.is_pressed(:enter) { return none }
  if not is_channels { return flow.network.nodes[state.row].cell }
  path = flow.network.channels[state.row].path
  path[path.size / 2]
}
