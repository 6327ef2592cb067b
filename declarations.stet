// Lets the sizes that are declared for one command stand in for its type's limits.

must only panic explicitly

import ./sizes { Measure }
import ./tighter

// The most bytes or items that one command has in a field, or the value of an integer. Inside a
// collection, it's the most that any one item has.
pub data Declared { field: Text, size: Size }

// Why declared sizes were refused. Each Text is the name at fault.
pub type BadDeclaration =
  | unknown_field(Text)
  | repeated(Text)
  | over_limit(Text, limit: Size)
  | over_cap(Text, cap: Size)

BadDeclaration is Shown {
  fn text(self) -> Text {
    match self {
      :unknown_field(name) => "the command has no text, collection or integer named {name}"
      :repeated(name) => "{name} is declared more than once"
      :over_limit(name, limit) => "{name} is declared over its limit of {limit}"
      :over_cap(name, cap) => "{name} is declared over its assumed cap of {cap}"
    }
  }
}

// Each is for a different size of the type, and is within any limit or cap that it has.
pub spec fn are_allowed(declared: [Declared], measures: [Measure]) -> Bool {
  every at, entry in declared {
    (any measure in measures { measure.name == entry.field })
      and (every measure in measures {
        measure.name != entry.field or entry.size <= (measure.limit else entry.size)
      })
      and every earlier in declared[..at] { earlier.field != entry.field }
  }
}

// Whether the list really has this fault, at the name that it gives.
pub spec fn is_fault(fault: BadDeclaration, declared: [Declared], measures: [Measure]) -> Bool {
  any at, entry in declared {
    match fault {
      :unknown_field(name) => name == entry.field
        and every measure in measures { measure.name != name }
      :repeated(name) => name == entry.field
        and any earlier in declared[..at] { earlier.field == name }
      :over_limit(name, most) | :over_cap(name, most) => name == entry.field
        and entry.size > most
        and any measure in measures {
          measure.name == name
            and measure.limit == most
            and measure.is_capped == (fault is :over_cap(_, _))
        }
    }
  }
}

// Returns the sizes that the type would have with these as its limits. The others stay as they are.
pub fn with_declared(measures: [Measure], declared: [Declared]) -> List<Measure>
    fails BadDeclaration {
  claim succeeds == are_allowed(declared, measures)
  claim if fails BadDeclaration(fault) { is_fault(fault, declared, measures) }
  claim if succeeds { tighter.are_tighter(result, measures) }
  claim if succeeds {
    result.size == measures.size and every at, measure in measures {
      (every entry in declared {
        entry.field != measure.name or result[at] == Measure { ..measure, limit: entry.size }
      }) and (declared.any(entry => entry.field == measure.name) or result[at] == measure)
    }
  }

  for at, entry in declared {
    if declared[..at].any(earlier => earlier.field == entry.field) { fail :repeated(entry.field) }
    check_size(entry, measures)
  }

  measures.map(measure => {
    size = declared.first_where(entry => entry.field == measure.name)?.size
    Measure { ..measure, limit: size else measure.limit }
  })
}

fn check_size(entry: Declared, measures: [Measure]) fails BadDeclaration {
  name = entry.field
  if not measures.any(measure => measure.name == name) { fail :unknown_field(name) }
  for measure in measures {
    if measure.name == name and measure.limit is some(most) and entry.size > most {
      fail if measure.is_capped { :over_cap(name, most) } else { :over_limit(name, most) }
    }
  }
}
