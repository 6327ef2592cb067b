// Reads the sizes that a command type has, and their limits, from the type's declaration.

import type_parts { Limit, Rule }

// A number is measured by its value, which stands for the bytes or the items that it asks for.
pub type Unit = bytes | items | number

// One size of a command, such as a text's length or a list's count.
pub data Measure { name: Text, unit: Unit, limit: Size? }

// Where the walk through a type has got to, and the tightest limit that it has met for that part.
data Position { name: Text = "", limit: Size? = none }

// The members are internal, so that no type can misreport its own limits.
pub trait Measured reads {
  internal const is_byte: Bool = false
  internal describe(at: Position, edit found: List<Measure>) uses nothing
}

pub fn measures_of<Command: Measured>() -> List<Measure> {
  var found = List<Measure>()
  Command.describe(Position {}, edit found)
  found
}

fn Position.measure(self, unit: Unit) -> Measure { Measure { name: @name, unit, limit: @limit } }

fn Position.field(self, name: Str) -> Position {
  Position { name: if @name.is_empty() { name } else { "{@name}.{name}" } }
}

fn Position.item(self) -> Position { Position { name: "{@name}[]" } }

// A negative number asks for nothing, so a limit below zero is the same as zero.
fn Position.at_most(self, limit: Int) -> Position {
  // No text or collection can be larger than a Size, so a limit past that limits nothing.
  size = Size.of(max(limit, 0)) else return self
  Position { ..self, limit: min(size, @limit else size) }
}

// Applies what a type's `where` says of one part. `rules` has the conditions that are only a range,
// and `limits` also has a size's limit that's joined to another test by `and`.
fn Position.limited_by(self, part: Str, rules: [Rule], limits: [Limit]) -> Position {
  var at = self
  for rule in rules {
    if upper_limit(rule, part) is some(limit) { at = at.at_most(limit) }
  }

  for limit in limits {
    if limit.part == part { at = at.at_most(limit.size) }
  }

  at
}

const max_bytes_per_character = 4

// An open end is read as a closed one, which errs on the high side.
fn upper_limit(rule: Rule, part: Str) -> Int? {
  range = try rule.range
  if range.part != part { return none }
  high = try (try range.high).whole
  if range.unit is :characters { high.checked_mul(max_bytes_per_character) } else { high }
}

every record of Measured is Measured {
  fn describe(at: Position, edit found: List<Measure>) {
    for part<F> in Self {
      field = at.field(part.name).limited_by(part.name, Self.facts.rules, Self.facts.limits)
      F.describe(field, edit found)
    }
  }
}

every wrapper of Measured is Measured {
  fn describe(at: Position, edit found: List<Measure>) {
    for _<F> in Self {
      F.describe(at.limited_by("", Self.facts.rules, Self.facts.limits), edit found)
    }
  }
}

Text is Measured {
  fn describe(at: Position, edit found: List<Measure>) { found.push(at.measure(:bytes)) }
}

List<T: Measured> is Measured {
  fn describe(at: Position, edit found: List<Measure>) {
    if T.is_byte {
      found.push(at.measure(:bytes))
    } else {
      found.push(at.measure(:items))
      T.describe(at.item(), edit found)
    }
  }
}

// `largest` is none for a type that's as wide as an Int, whose range is no limit in practice.
trait Whole { const largest: Int? }

u8 is Whole { largest = 0xff }
u16 is Whole { largest = 0xffff }
u32 is Whole { largest = 0xffff_ffff }
u64 is Whole { largest = none }
i8 is Whole { largest = 0x7f }
i16 is Whole { largest = 0x7fff }
i32 is Whole { largest = 0x7fff_ffff }
Int is Whole { largest = none }
i128 is Whole { largest = none }

every Whole is Measured {
  is_byte = Self.largest == 0xff

  fn describe(at: Position, edit found: List<Measure>) {
    limited = if Self.largest is some(largest) { at.at_most(largest) } else { at }
    found.push(limited.measure(:number))
  }
}
