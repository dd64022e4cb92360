// The numbers that the editor asks for, and what each answer does.
import ./app { App }
import ./slide { Inlet, Millibars, Outlet, Percent, Tenths, Width }
import ./zigzag { Gap }

// An inlet takes two questions, and the second carries the answer to the first.
pub type Question = pressure | concentration(Millibars) | target | width | gap

pub data BadAnswer {}

const no_target = "none"
const new_inlet = Inlet { pressure: 20, concentration: 0 }

// A title, and the answers that are allowed.
pub table wording(question: Question) -> (Str, Str) {
  :pressure         => ("Inlet pressure", "0 to 10000 mbar, in steps of 0.1")
  :concentration(_) => ("Inlet concentration", "0 to 100% of sample, in steps of 0.1")
  :target           => ("Outlet's target blend", "0 to 100%, in steps of 0.1, or none")
  :width            => ("Width of the pen", "10 to 400 µm, as a whole number")
  :gap              => ("Gap around zigzags", "0 to 49 empty cells")
}

fn inlet_at_cursor(app: App) -> Inlet {
  if app.current.design.wells.get(app.cursor) is some(:inlet(inlet)) { inlet } else { new_inlet }
}

// Returns what an empty answer stands for.
pub fn Question.default_answer(self, app: App) -> Text {
  match self {
    :pressure => "{inlet_at_cursor(app).pressure}"
    :concentration(_) => "{inlet_at_cursor(app).concentration}"
    :target => match app.current.design.wells.get(app.cursor) {
      some(:outlet(Outlet { target: some(target) })) => "{target}"
      else => no_target
    }
    :width => "{app.pen_width}"
    :gap => "{app.current.design.gap}"
  }
}

fn tenths(answer: Str) -> Tenths { Tenths.read(answer) else fail BadAnswer {} }

fn percent(answer: Str) -> Percent {
  Percent.of(tenths(answer.trim_suffix("%"))) else fail BadAnswer {}
}

fn whole(answer: Str) -> Int { answer.to_int() else fail BadAnswer {} }

// Acts on what was typed, and returns the question that follows, if any.
pub fn Question.answer(self, edit app: App, typed: Str) -> Question? {
  answer: Text = if typed.is_blank() { @default_answer(app) } else { typed.trim() }
  match self {
    :pressure => return :concentration(Millibars.of(tenths(answer)) else fail BadAnswer {})
    :concentration(pressure) =>
      app.set_well(:inlet(Inlet { pressure, concentration: percent(answer) }))
    :target if answer == no_target => app.set_well(:outlet(Outlet { target: none }))
    :target => app.set_well(:outlet(Outlet { target: percent(answer) }))
    :width => app.pen_width = Width.of(whole(answer)) else fail BadAnswer {}
    :gap => app.set_gap(Gap.of(whole(answer)) else fail BadAnswer {})
  }

  none
}
