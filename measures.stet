// Reads the sizes that a command type has, and their limits, from the type's declaration.

import type_parts { Array, Limit, Optional, Refused, Rule, Slice }
import ./refusals { Problem }

// A number is measured by its value, which stands for the bytes or the items that it asks for.
pub type Unit = bytes | items | number

// One size of a command, such as a text's length or a list's count.
pub data Measure { name: Text, unit: Unit, limit: Size? }

// The command's own field that this size is in.
pub fn Measure.field(self) -> Str { @name.cut('.').0.cut('[').0 }

// Whether it's the size of a collection's items, and not of a field.
pub fn Measure.is_item(self) -> Bool { @name.ends_with("[]") }

pub fn Measure.is_inside(self, collection: Measure) -> Bool {
  @name.starts_with("{collection.name}[]")
}

// Where the walk through a type has got to, and the tightest limit that it has met for that part.
data Position { name: Text = "", limit: Size? = none }

// A type that a command can hold. A record with private fields needs the line
// `Put is Measured { may read }`. The members are internal, so that no type can misreport its own
// limits.
pub trait Measured reads {
  internal const is_byte: Bool = false
  internal const record_name: Str? = none
  internal describe(at: Position, edit found: List<Measure>) fails Problem uses nothing
}

// Naming this stops the build unless Command is a record.
pub const command_name<Command: Measured>: Str = name_of_record<Command>()

fn name_of_record<Command: Measured>() -> Str {
  Command.record_name else fail Refused { message: "A command type has to be a record." }
}

pub fn measures_of<Command: Measured>() -> List<Measure> {
  var found = List<Measure>()
  Command.describe(Position {}, edit found)
  found
}

fn Position.measure(self, unit: Unit) -> Measure { Measure { name: @name, unit, limit: @limit } }

fn Position.field(self, name: Str) -> Position {
  Position { name: if @name.is_empty() { name } else { "{@name}.{name}" } }
}

fn Position.item(self) -> Position { Position { name: "{@name}[]" } }

// A tuple's parts, and a case's values, may have only a position.
fn part_name(name: Str, index: Int) -> Text {
  if name.is_empty() { "{index}" } else { name }
}

// A negative number asks for nothing, so a limit below zero is the same as zero.
fn Position.at_most(self, limit: Int) -> Position {
  // No text or collection can be larger than a Size, so a limit past that limits nothing.
  size = Size.of(max(limit, 0)) else return self
  Position { ..self, limit: min(size, @limit else size) }
}

// Applies what a type's `where` says of one part. `rules` has the conditions that are only a range,
// and `limits` also has a size's limit that's joined to another test by `and`.
fn Position.limited_by(self, part: Str, rules: [Rule], limits: [Limit]) -> Position {
  var at = self
  for rule in rules {
    if upper_limit(rule, part) is some(limit) { at = at.at_most(limit) }
  }

  for limit in limits {
    if limit.part == part { at = at.at_most(limit.size) }
  }

  at
}

// An open end is read as a closed one, which errs on the high side. A range of characters isn't
// trusted, since any method that's named char_count gives one, whatever it counts.
fn upper_limit(rule: Rule, part: Str) -> Int? {
  range = try rule.range
  if range.part != part or range.unit is :characters { return none }
  (try range.high).whole
}

every record of Measured is Measured {
  record_name = Self.facts.name

  fn describe(at: Position, edit found: List<Measure>) {
    if Self.facts.nests { fail Problem.recursive(at.name) }
    if Self.facts.skipped.first() is some(name) { fail Problem.skipped(at.field(name).name) }
    for part<F> in Self {
      name = part_name(part.name, part.index)
      field = at.field(name).limited_by(part.name, Self.facts.rules, Self.facts.limits)
      F.describe(field, edit found)
    }
  }
}

every wrapper of Measured is Measured {
  fn describe(at: Position, edit found: List<Measure>) {
    if Self.facts.nests { fail Problem.recursive(at.name) }
    for _<F> in Self {
      F.describe(at.limited_by("", Self.facts.rules, Self.facts.limits), edit found)
    }
  }
}

every variant of Measured is Measured {
  fn describe(at: Position, edit found: List<Measure>) {
    if Self.facts.nests { fail Problem.recursive(at.name) }
    for case in Self {
      for part<F> in case {
        F.describe(at.field(case.name).field(part_name(part.name, part.index)), edit found)
      }
    }
  }
}

Optional<T: Measured> is Measured {
  fn describe(at: Position, edit found: List<Measure>) { T.describe(at, edit found) }
}

Text is Measured {
  fn describe(at: Position, edit found: List<Measure>) { found.push(at.measure(:bytes)) }
}

Str is Measured {
  fn describe(at: Position, edit found: List<Measure>) { found.push(at.measure(:bytes)) }
}

fn describe_collection<Item: Measured>(at: Position, edit found: List<Measure>) {
  if Item.is_byte {
    found.push(at.measure(:bytes))
  } else {
    found.push(at.measure(:items))
    Item.describe(at.item(), edit found)
  }
}

List<T: Measured> is Measured {
  fn describe(at: Position, edit found: List<Measure>) { describe_collection<T>(at, edit found) }
}

Slice<T: Measured> is Measured {
  fn describe(at: Position, edit found: List<Measure>) { describe_collection<T>(at, edit found) }
}

Array<T: Measured, n> is Measured {
  fn describe(at: Position, edit found: List<Measure>) {
    describe_collection<T>(at.at_most(n), edit found)
  }
}

Set<T: Measured> is Measured {
  fn describe(at: Position, edit found: List<Measure>) { describe_collection<T>(at, edit found) }
}

Map<K: Measured, V: Measured> is Measured {
  fn describe(at: Position, edit found: List<Measure>) {
    found.push(at.measure(:items))
    K.describe(at.item().field("key"), edit found)
    V.describe(at.item().field("value"), edit found)
  }
}

// `largest` is none for a type that's as wide as an Int, whose range is no limit in practice.
trait Whole { const largest: Int? }

u8 is Whole { largest = 0xff }
u16 is Whole { largest = 0xffff }
u32 is Whole { largest = 0xffff_ffff }
u64 is Whole { largest = none }
i8 is Whole { largest = 0x7f }
i16 is Whole { largest = 0x7fff }
i32 is Whole { largest = 0x7fff_ffff }
Int is Whole { largest = none }
i128 is Whole { largest = none }

every Whole is Measured {
  is_byte = Self.largest == 0xff

  fn describe(at: Position, edit found: List<Measure>) {
    limited = if Self.largest is some(largest) { at.at_most(largest) } else { at }
    found.push(limited.measure(:number))
  }
}

// These take the same room whatever their value, and don't count anything.
trait Sizeless {}

Bool is Sizeless
Char is Sizeless
F32 is Sizeless
F64 is Sizeless
Duration is Sizeless
Moment is Sizeless

every Sizeless is Measured {
  fn describe(_at: Position, edit _found: List<Measure>) {}
}
