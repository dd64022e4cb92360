// The numbers that the editor asks for, and what each answer does.
import ./app { App }
import ./slide {
  Diameter, Diffusivity, Inlet, Millibars, Outlet, Percent, Sample, SpreadLimit, Tenths, Width,
}
import ./zigzag { Gap }

// An inlet and the sample each take two questions, and the second carries the answer to the first.
pub type Question =
  | pressure
  | concentration(Millibars)
  | target
  | well_diameter
  | width
  | gap
  | diffusivity
  | max_spread(Diffusivity)

pub data BadAnswer {}

const no_number = "none"
const new_inlet = Inlet { pressure: 20, concentration: 0 }

// A title, and the answers that are allowed.
pub table wording(question: Question) -> (Str, Str) {
  :pressure         => ("Inlet pressure", "0 to 10000 mbar, in steps of 0.1")
  :concentration(_) => ("Inlet concentration", "0 to 100% of sample, in steps of 0.1")
  :target           => ("Outlet's target blend", "0 to 100%, in steps of 0.1, or none")
  :well_diameter    => ("Diameter of the wells", "0.4 to 3.0 mm, in steps of 0.1")
  :width            => ("Width of the pen", "10 to 400 µm, as a whole number")
  :gap              => ("Gap around zigzags", "0 to 49 empty cells")
  :diffusivity      => ("Sample's diffusivity", "1 to 10000 µm²/s, as a whole number, or none")
  :max_spread(_)    => ("Largest spread allowed", "0.1 to 50 points, in steps of 0.1")
}

fn inlet_at_cursor(app: App) -> Inlet {
  if app.current.design.wells.get(app.cursor) is some(:inlet(inlet)) { inlet } else { new_inlet }
}

// Returns what an empty answer stands for.
pub fn Question.default_answer(self, app: App) -> Text {
  match self {
    :pressure => "{inlet_at_cursor(app).pressure}"
    :concentration(_) => "{inlet_at_cursor(app).concentration}"
    :target => match app.current.design.wells.get(app.cursor) {
      some(:outlet(Outlet { target: some(target) })) => "{target}"
      else => no_number
    }
    :well_diameter => "{app.current.design.well_diameter}"
    :width => "{app.pen_width}"
    :gap => "{app.current.design.gap}"
    :diffusivity => match app.current.design.sample.diffusivity {
      some(diffusivity) => "{diffusivity}"
      none => no_number
    }
    :max_spread(_) => "{app.current.design.sample.max_spread}"
  }
}

fn tenths(answer: Str) -> Tenths { Tenths.read(answer) else fail BadAnswer {} }

fn percent(answer: Str) -> Percent {
  Percent.of(tenths(answer.trim_suffix("%"))) else fail BadAnswer {}
}

fn whole(answer: Str) -> Int { answer.to_int() else fail BadAnswer {} }

// Acts on what was typed, and returns the question that follows, if any.
pub fn Question.answer(self, edit app: App, typed: Str) -> Question? {
  answer: Text = if typed.is_blank() { @default_answer(app) } else { typed.trim() }
  match self {
    :pressure => return :concentration(Millibars.of(tenths(answer)) else fail BadAnswer {})
    :concentration(pressure) =>
      app.set_well(:inlet(Inlet { pressure, concentration: percent(answer) }))
    :target if answer == no_number => app.set_well(:outlet(Outlet { target: none }))
    :target => app.set_well(:outlet(Outlet { target: percent(answer) }))
    :well_diameter => app.set_well_diameter(Diameter.of(tenths(answer)) else fail BadAnswer {})
    :width => app.pen_width = Width.of(whole(answer)) else fail BadAnswer {}
    :gap => app.set_gap(Gap.of(whole(answer)) else fail BadAnswer {})
    :diffusivity if answer == no_number =>
      app.set_sample(Sample { ..app.current.design.sample, diffusivity: none })
    :diffusivity => return :max_spread(Diffusivity.of(whole(answer)) else fail BadAnswer {})
    :max_spread(diffusivity) => {
      max_spread = SpreadLimit.of(tenths(answer)) else fail BadAnswer {}
      app.set_sample(Sample { diffusivity, max_spread })
    }
  }

  none
}
