import json { Json }
import ./consensus { Needed }
import ./distortion { Distortion }
import ./ledger { Decisions }
import ./plane { Point }

pub type SureSigmas = F64 where 1.0 <= it <= 5.0

// All that the scientist has decided about a field, which is what Undo goes back through. A pair
// within `sure_sigmas` is matched without asking, and `own_offset` overrides the estimate.
pub data Work {
  decisions: Decisions = Map(),
  sure_sigmas: SureSigmas = 3.0,
  own_offset: Point? = none,
  // The pairs near one offset may be all that show this, and trying another mustn't hide it.
  seen_distortion: Distortion? = none,
  volunteers_needed: Needed = 2,
  // Repeats still count in the offset and in joining groups, as they did when those were settled.
  keeps_old_groups: Bool = false,
}

Work is Json
