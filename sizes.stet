// Says what a command's sizes are. measures.stet finds them.
//
// A size's name is what users give in rates, caps and declared sizes, and it's also the only record
// of what the size is inside. It starts with the command's own field. Then "." leads to a field, a
// case or a case's value, and "[]" to a collection's items, as in "steps[].put.0". No field or case
// can have "." or "[" in its own name, so a name can be taken apart again. positions.stet builds
// names, and the methods here take them apart. The spec functions `can_mix`, `worst_size` and
// `is_enclosed` read names by themselves, to stay apart from the code that they check.

// A number is measured by its value, which stands for the bytes or the items that it asks for.
pub type Unit = bytes | items | number

// Leads from a command to one of its sizes. Each step is the index of a field, a case or a case's
// value. In a collection it's 0 for the items or a Map's keys, and 1 for a Map's values.
pub type Route = List<Int>

// What can't be read, and might limit an integer whose author gave it no limit that counts.
pub type Doubt = condition | hidden_claim

// One case of a variant, which has a name such as "operation" or "steps[]".
pub data Case { variant: Text, index: Int }

// Only a collection's items add "[]" to a name, and whatever is inside them keeps it.
pub fn Case.is_in_collection(self) -> Bool { @variant.contains("[]") }

// One size of a command, such as a text's length or a list's count. `cases` has those that it's in,
// from the outermost. `is_capped` says that its limit is only an assumed cap.
pub data Measure {
  name: Text,
  route: Route,
  cases: List<Case>,
  unit: Unit,
  limit: Size?,
  doubt: Doubt? = none,
  is_capped: Bool = false,
}

// The command's own field that this size is in, which is the first step of its name.
pub fn Measure.field(self) -> Str {
  claim @name.starts_with(result) and not result.has('.') and not result.has('[')
  claim result.size == @name.size or @name[result.size] is '.' | '['

  @name.cut('.').0.cut('[').0
}

// Whether it's in that collection's items, at any depth, as "files[].name" is in "files".
pub fn Measure.is_inside(self, collection: Measure) -> Bool {
  @name.starts_with("{collection.name}[]")
}
