// A slide, with the flow that was worked out for it.
import ./flow { Flow }
import ./network { Network }
import ./slide { Slide }

pub type Version { pub readonly design: Slide, pub readonly flow: Flow }
  claim identical(@flow, Flow(Network(@design), @design.sample))

pub fn version_of(take design: Slide) -> Frozen<Version> {
  claim identical(result.design, old design)

  Frozen.of(Version { flow: Flow(Network(design), design.sample), design })
}
