// Lets an assumed cap stand in for a limit that a type doesn't declare.

must only panic explicitly

import ./measures { Measure }
import ./rates
import ./refusals { Problem }

// The most bytes or items that a field is assumed to have, or the largest value of an integer.
// Inside a collection, it's for each item.
pub data Cap { field: Text, limit: Size }

// Each cap is for a different size, and that size has no limit.
spec fn are_needed(caps: [Cap], measures: [Measure]) -> Bool {
  every at, cap in caps {
    (any measure in measures { measure.name == cap.field })
      and (every measure in measures { measure.name != cap.field or measure.limit is none })
      and every earlier in caps[..at] { earlier.field != cap.field }
  }
}

// A cap on a size that has a limit is refused. A lower one would put the projection below the cost
// of values that the type allows.
pub fn with_caps(measures: [Measure], caps: [Cap]) -> List<Measure> fails Problem {
  claim if succeeds {
    result.size == measures.size and every at, measure in measures {
      result[at]
        == if measure.limit is none {
          Measure { ..measure, limit: caps.first_where(cap => cap.field == measure.name)?.limit }
        } else {
          measure
        }
    }
  }

  claim succeeds == are_needed(caps, measures)
  claim if caps.is_empty() { succeeds and result == measures }

  rates.check_names(measures, caps.map(cap => cap.field))
  var capped = List<Measure>()
  for measure in measures {
    assumed = caps.first_where(cap => cap.field == measure.name)?.limit
    if assumed is not none and measure.limit is not none { fail Problem.needless_cap(measure.name) }
    capped.push(Measure { ..measure, limit: measure.limit else assumed })
  }

  capped
}
