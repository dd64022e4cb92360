// A slide, with the flow that was worked out for it.
import ./flow { Flow }
import ./slide { Slide }

pub type Version { pub readonly design: Slide, pub readonly flow: Flow }
  claim identical(@flow, Flow.of(@design))

pub fn version_of(take design: Slide) -> Frozen<Version> {
  claim identical(result.design, old design)

  Frozen.of(Version { flow: Flow.of(design), design })
}
