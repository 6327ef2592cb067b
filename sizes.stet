// Says what a command's sizes are. measures.stet finds them.

// A number is measured by its value, which stands for the bytes or the items that it asks for.
pub type Unit = bytes | items | number

// Leads from a command to one of its sizes. Each step is the index of a field, a case or a case's
// value. In a collection it's 0 for the items or a Map's keys, and 1 for a Map's values.
pub type Route = List<Int>

// What can't be read, and might limit an integer whose author gave it no limit that counts.
pub type Doubt = condition | hidden_claim

// One case of a variant, which has a name such as "operation" or "steps[]".
pub data Case { variant: Text, index: Int }

// One size of a command, such as a text's length or a list's count. `cases` has those that it's in,
// from the outermost. `is_capped` says that its limit is only an assumed cap.
pub data Measure {
  name: Text,
  route: Route,
  cases: List<Case>,
  unit: Unit,
  limit: Size?,
  doubt: Doubt? = none,
  is_capped: Bool = false,
}

// The command's own field that this size is in.
pub fn Measure.field(self) -> Str {
  claim @name.starts_with(result) and not result.has('.') and not result.has('[')
  claim result.size == @name.size or @name[result.size] is '.' | '['

  @name.cut('.').0.cut('[').0
}

pub fn Measure.is_inside(self, collection: Measure) -> Bool {
  @name.starts_with("{collection.name}[]")
}
