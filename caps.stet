// Lets an assumed cap stand in for a limit that a type doesn't declare.

must only panic explicitly

import ./measures { Measured }
import ./rates
import ./refusals { Problem }
import ./sizes { Measure }

// The most bytes or items that a field is assumed to have, or the largest value of an integer.
// Inside a collection, it's for each item.
pub data Cap { field: Text, limit: Size }

// `field` names a size of a command that's over its cap, such as "key" or "chunks[]".
pub data OverCap { command: Text, field: Text, cap: Size }

OverCap is Shown {
  fn text(self) -> Text { "{@command} has {@field} over its assumed cap of {@cap}" }
}

// Each cap is for a different size, and that size has no limit.
spec fn are_needed(caps: [Cap], measures: [Measure]) -> Bool {
  every at, cap in caps {
    (any measure in measures { measure.name == cap.field })
      and (every measure in measures { measure.name != cap.field or measure.limit is none })
      and every earlier in caps[..at] { earlier.field != cap.field }
  }
}

// A cap on a size that has a limit is refused. A lower one would put the projection below the cost
// of values that the type allows.
pub fn with_caps(measures: [Measure], caps: [Cap]) -> List<Measure> fails Problem {
  claim if succeeds {
    result.size == measures.size and every at, measure in measures {
      result[at]
        == if caps.first_where(cap => cap.field == measure.name) is some(cap) {
          Measure { ..measure, limit: cap.limit, is_capped: true }
        } else {
          measure
        }
    }
  }

  claim succeeds == are_needed(caps, measures)
  claim if caps.is_empty() { succeeds and result == measures }

  rates.check_names(measures, caps.map(cap => cap.field))
  var capped = List<Measure>()
  for measure in measures {
    if caps.first_where(cap => cap.field == measure.name) is some(cap) {
      if measure.limit is not none { fail Problem.needless_cap(measure.name) }
      capped.push(Measure { ..measure, limit: cap.limit, is_capped: true })
    } else {
      capped.push(measure)
    }
  }

  capped
}

// A size that's too large to count is over any cap.
pub spec fn is_over_cap<Command: Measured>(command: Command, measure: Measure) -> Bool {
  measure.is_capped
    and measure.limit is some(cap)
    and not (measures.largest_in(command, measure.route) is some(size) and size <= cap)
}

// Fails with the first size that's over its cap. The type itself keeps the others to their limits.
pub fn check_caps<Command: Measured>(command: Command, sizes: [Measure]) fails OverCap {
  claim succeeds == every measure in sizes { not is_over_cap(command, measure) }
  claim if fails OverCap(over) {
    any measure in sizes {
      is_over_cap(command, measure) and over.field == measure.name and over.cap == measure.limit
    }
  }

  for measure in sizes {
    if not measure.is_capped { continue }
    cap = measure.limit else panic("a capped size has a limit")
    if measures.largest_in(command, measure.route) is some(size) and size <= cap { continue }
    fail OverCap { command: measures.command_name<Command>, field: measure.name, cap }
  }
}
