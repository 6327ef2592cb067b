// Walks each kind of type that a command can hold, to list its sizes and their limits, and to find
// what one of them comes to in a command.

import type_parts { Array, Optional, Refused, Slice }
import ./blocks { Tally }
import ./openness { Anything, Openness }
import ./positions { Position, part_name }
import ./refusals { Problem }
import ./sizes { Measure }
import ./widths { Whole }

// How many bytes a disk writes at once. It isn't in blocks.stet for the reason that's given in
// admission.stet.
pub type BlockSize = Int where it >= 1

// A type that a command can hold. A record with private fields needs the line
// `Put is Measured { may read }`. The members are internal, so that no type can misreport its own
// limits.
pub trait Measured: Openness + Anything reads {
  internal const is_byte: Bool = false
  internal const record_name: Str? = none
  internal describe(at: Position, edit found: List<Measure>) fails Problem uses nothing

  // Tallies the size that the route leads to, over every item of the collections on the way.
  // Returns none if that's too large for a Size.
  internal size_at(self, route: [Int], tally: Tally) -> Size? uses nothing
}

pub fn size_in(command: any Measured, route: [Int], block_size: BlockSize) -> Size? {
  command.size_at(route, :sum(block_size))
}

pub fn largest_in(command: any Measured, route: [Int]) -> Size? { command.size_at(route, :largest) }

// Naming this stops the build unless Command is a record.
pub const command_name<Command: Measured>: Str = name_of_record<Command>()

fn name_of_record<Command: Measured>() -> Str {
  Command.record_name else fail Refused { message: "A command type has to be a record." }
}

pub fn measures_of<Command: Measured>() -> List<Measure> {
  var found = List<Measure>()
  Command.describe(Position {}, edit found)
  found
}

every record of Measured is Measured {
  record_name = Self.facts.name

  fn describe(at: Position, edit found: List<Measure>) {
    if Self.facts.nests { fail Problem.recursive(at.name) }
    if Self.facts.skipped.first() is some(name) { fail Problem.skipped(at.name_of(name)) }
    var fields = List<Text>()
    for part in Self { fields.push(part_name(part.name, part.index)) }
    var whole = at.with_fields(fields)
    if Self.can_have_claim { whole.may_be_claimed = true }
    for part<F> in Self {
      field =
        whole.part(part.name, part.index).limited_by(part.name, Self.facts.rules, Self.facts.limits)
      F.describe(field, edit found)
    }
  }

  fn size_at(self, route: [Int], tally: Tally) -> Size? {
    for part in Self {
      if part.index == route[0] { return self[part].size_at(route[1..], tally) }
    }

    panic("a route leads to a field")
  }
}

every wrapper of Measured is Measured {
  fn describe(at: Position, edit found: List<Measure>) {
    if Self.facts.nests { fail Problem.recursive(at.name) }
    var inner = at.limited_by("", Self.facts.rules, Self.facts.limits)

    // With no `where`, this is a distinct type, which has none of the members of what it holds.
    if Self.facts.rules.is_empty() { inner = inner.through("value") }
    for _<F> in Self { F.describe(inner, edit found) }
  }

  fn size_at(self, route: [Int], tally: Tally) -> Size? {
    for part in Self { return self[part].size_at(route, tally) }
    panic("a wrapper has a part")
  }
}

every variant of Measured is Measured {
  fn describe(at: Position, edit found: List<Measure>) {
    if Self.facts.nests { fail Problem.recursive(at.name) }
    whole = at.with_fields([])
    for case in Self {
      for part<F> in case {
        F.describe(whole.in_case(case.name, case.index).part(part.name, part.index), edit found)
      }
    }
  }

  fn size_at(self, route: [Int], tally: Tally) -> Size? {
    match self {
      for case(values) => {
        for part in case {
          if case.index == route[0] and part.index == route[1] {
            return values[part].size_at(route[2..], tally)
          }
        }
      }
    }

    0  // The size is in another case.
  }
}

Optional<T: Measured> is Measured {
  fn describe(at: Position, edit found: List<Measure>) { T.describe(at.through("?"), edit found) }

  fn size_at(self, route: [Int], tally: Tally) -> Size? {
    if self is some(value) { value.size_at(route, tally) } else { 0 }
  }
}

Box<T: Measured> is Measured {
  fn describe(at: Position, edit found: List<Measure>) { T.describe(at.unboxed(), edit found) }

  fn size_at(self, route: [Int], tally: Tally) -> Size? { @value.size_at(route, tally) }
}

Frozen<T: Measured + Owned> is Measured {
  fn describe(at: Position, edit found: List<Measure>) { T.describe(at.unboxed(), edit found) }

  fn size_at(self, route: [Int], tally: Tally) -> Size? { @value.size_at(route, tally) }
}

Text is Measured {
  fn describe(at: Position, edit found: List<Measure>) { found.push(at.measure(:bytes)) }

  fn size_at(self, _route: [Int], tally: Tally) -> Size? { tally.of_one(@size) }
}

Str is Measured {
  fn describe(at: Position, edit found: List<Measure>) { found.push(at.measure(:bytes)) }

  fn size_at(self, _route: [Int], tally: Tally) -> Size? { tally.of_one(@size) }
}

fn describe_collection<Item: Measured>(at: Position, edit found: List<Measure>) {
  if Item.is_byte {
    found.push(at.measure(:bytes))
  } else {
    found.push(at.measure(:items))
    Item.describe(at.item(), edit found)
  }
}

fn size_in_items(items: [any Measured], route: [Int], tally: Tally) -> Size? {
  if route.is_empty() { return tally.of_one(items.size) }
  tally.of_items(items.size, at => items[at].size_at(route[1..], tally))
}

List<T: Measured> is Measured {
  fn describe(at: Position, edit found: List<Measure>) { describe_collection<T>(at, edit found) }

  fn size_at(self, route: [Int], tally: Tally) -> Size? { size_in_items(self, route, tally) }
}

Slice<T: Measured> is Measured {
  fn describe(at: Position, edit found: List<Measure>) { describe_collection<T>(at, edit found) }

  fn size_at(self, route: [Int], tally: Tally) -> Size? { size_in_items(self, route, tally) }
}

Array<T: Measured, n> is Measured {
  fn describe(at: Position, edit found: List<Measure>) {
    describe_collection<T>(at.at_most(n), edit found)
  }

  fn size_at(self, route: [Int], tally: Tally) -> Size? { size_in_items(self, route, tally) }
}

Set<T: Measured> is Measured {
  fn describe(at: Position, edit found: List<Measure>) { describe_collection<T>(at, edit found) }

  fn size_at(self, route: [Int], tally: Tally) -> Size? {
    if route.is_empty() { return tally.of_one(@size) }
    tally.of_items(@size, at => @key_at(at).size_at(route[1..], tally))
  }
}

Map<K: Measured, V: Measured> is Measured {
  fn describe(at: Position, edit found: List<Measure>) {
    found.push(at.measure(:items))
    K.describe(at.item(".key", 0), edit found)
    V.describe(at.item(".value", 1), edit found)
  }

  fn size_at(self, route: [Int], tally: Tally) -> Size? {
    step = route.first() else return tally.of_one(@size)
    if step == 0 {
      tally.of_items(@size, at => @key_at(at).size_at(route[1..], tally))
    } else {
      tally.of_items(@size, at => @value_at(at).size_at(route[1..], tally))
    }
  }
}

every Whole is Measured {
  is_byte = Self.largest == 0xff

  fn describe(at: Position, edit found: List<Measure>) { found.push(at.integer(Self.largest)) }

  fn size_at(self, _route: [Int], tally: Tally) -> Size? {
    tally.of_one(try Size.of(max(@widened(), 0)))
  }
}

// A command's author didn't write these types' ranges, so an Ascii's counts as a width, and a
// SafeInt is treated as an Int.
Ascii is Measured {
  fn describe(at: Position, edit found: List<Measure>) { found.push(at.integer(0x7f)) }

  fn size_at(self, _route: [Int], tally: Tally) -> Size? { tally.of_one(self) }
}

SafeInt is Measured {
  fn describe(at: Position, edit found: List<Measure>) { found.push(at.integer(none)) }

  fn size_at(self, _route: [Int], tally: Tally) -> Size? { tally.of_one(max(self, 0)) }
}

// These take the same room whatever their value, and don't count anything.
trait Sizeless {}

Bool is Sizeless
Char is Sizeless
F32 is Sizeless
F64 is Sizeless
Duration is Sizeless
Moment is Sizeless

every Sizeless is Measured {
  fn describe(_at: Position, edit _found: List<Measure>) {}

  fn size_at(self, _route: [Int], _tally: Tally) -> Size? {
    panic("no route leads to a sizeless part")
  }
}
