// The parts of the screen that give figures: two panels under the slide, and the tables.
import extra/term_ui as ui
import ./drawing { alarm, faint, liquid_style, strongest_inlet }
import ./flow { Flow }
import ./grid { Cell }
import ./readout { node_names }

pub fn summary(flow: Flow, cursor: Cell) {
  names = node_names(flow.network)
  ui.row(height: :fixed(7), () => {
    ui.panel("At the cursor", width: :fill, () => {
      lines = readout.describe(flow, names, cursor)
      for line in lines { ui.label(line) }
      if lines.is_empty() {
        ui.text("Bare plastic. Press Space, then draw with the arrows.", style: faint)
      }
    })

    ui.panel("Outlets and inlets", width: :fill, () => wells(flow, names))
  })
}

// The outlets come first, since the panel may not have room for every well.
fn wells(flow: Flow, names: [Text]) {
  strongest = strongest_inlet(flow.network)
  for wants_outlets in [true, false] {
    for index, node in flow.network.nodes {
      if (node.well is some(:outlet(_))) != wants_outlets { continue }
      line = readout.well_summary(flow, names, index) else continue
      style = if flow.has_backflow(index) {
        alarm
      } else {
        liquid_style(flow.liquid_at(index), strongest)
      }

      ui.label(line, style: style)
    }
  }

  if strongest is none { ui.label("Press i to add an inlet.", style: faint) }
  if not flow.network.nodes.any(node => node.well is some(:outlet(_))) {
    ui.label("Press o to add an outlet.", style: faint)
  }
}

pub data Tables { tab: Size = 0, row: Size = 0 }

// Lists the channels or the nodes. If the user picks a row, it returns a cell of that.
pub fn tables(flow: Flow, edit state: Tables) -> Cell? {
  names = node_names(flow.network)
  ui.tabs("tabs", ["Channels", "Junctions and wells"], edit state.tab, takes_focus: false)
  is_channels = state.tab == 0
  headings = if is_channels { readout.channel_headings } else { readout.node_headings }
  count = if is_channels { flow.network.channels.size } else { flow.network.nodes.size }
  columns = headings.map(title => ui.TableColumn { title, align: :right })
  state.row = ui.table_list("rows", columns, count, state.row, (row, column) => {
    texts = if is_channels {
      readout.channel_row(flow, names, row)
    } else {
      readout.node_row(flow, names, row)
    }

    ui.label(texts[column], align: :right)
  })

  ui.label("← → other table  Enter go there  Esc close", style: faint)

  if count == 0 or not ui.is_pressed(:enter) { return none }
  if not is_channels { return flow.network.nodes[state.row].cell }
  path = flow.network.channels[state.row].path
  path[path.size / 2]
}
