// Keeps the place of a walk through a command's type, and reads the limits that it meets there.
// Other code takes apart the names that are built here, as sizes.stet explains.

import type_parts { Limit, Rule }
import ./mentions { Mention }
import ./sizes { Case, Doubt, Measure, Route, Unit }

// A limit that rules out some size. Every size meets one of 2^56 or more, so that's no limit.
type RealLimit = Size where it < 1 << 56

// Where the walk through a type has got to, and the tightest limit that it has met for that part.
// `unread` has what's named, at or inside that part, by conditions that couldn't be read.
// `may_be_claimed` says whether a record around that part could have a claim.
pub data Position {
  name: Text = "",
  route: Route = [],
  cases: List<Case> = [],
  limit: RealLimit? = none,
  unread: List<Mention> = [],
  may_be_claimed: Bool = false,
}

pub fn Position.measure(self, unit: Unit) -> Measure {
  Measure { name: @name, route: @route, cases: @cases, unit, limit: @limit }
}

// `largest` is the most that the integer's width allows, if that limits it.
pub fn Position.integer(self, largest: Int?) -> Measure {
  limited = if largest is some(width) { @at_most(width) } else { self }
  Measure { ..limited.measure(:number), doubt: @doubt(largest) }
}

// A limit that's above the width rules out no value, so it doesn't settle a doubt.
//
// An integer that has no width to fall back on isn't doubted for a claim. It's refused as unbounded
// anyway, and a doubt would stop it from being given a cap.
fn Position.doubt(self, largest: Int?) -> Doubt? {
  if @limit is some(limit) and limit <= (largest else limit) { return none }
  if not @unread.is_empty() { return :condition }
  if @may_be_claimed and largest is not none { :hidden_claim } else { none }
}

pub fn Position.name_of(self, field: Str) -> Text {
  if @name.is_empty() { field } else { "{@name}.{field}" }
}

// A tuple's parts, and a case's values, may have only an index.
pub fn part_name(name: Str, index: Int) -> Text {
  if name.is_empty() { "{index}" } else { name }
}

pub fn Position.part(self, name: Str, index: Int) -> Position {
  step = part_name(name, index)
  Position {
    name: @name_of(step),
    route: @route + [index],
    cases: @cases,
    unread: mentions.inside(@unread, step),
    may_be_claimed: @may_be_claimed,
  }
}

pub fn Position.in_case(self, name: Str, index: Int) -> Position {
  Position { ..@part(name, index), cases: @cases + [Case { variant: @name, index }] }
}

pub fn Position.with_fields(self, fields: [Text]) -> Position {
  Position { ..self, unread: mentions.among(@unread, fields) }
}

pub fn Position.through(take self, step: Str) -> Position {
  Position { ..self, unread: mentions.through(@unread, step) }
}

// A dot reads through a Box or a Frozen, with or without `.value`.
pub fn Position.unboxed(self) -> Position {
  Position { ..self, unread: @unread.map(steps => mentions.after(steps, "value")) }
}

pub fn Position.item(self, suffix: Str = "", index: Int = 0) -> Position {
  Position {
    name: "{@name}[]{suffix}",
    route: @route + [index],
    cases: @cases,
    unread: mentions.of_items(@unread),
    may_be_claimed: @may_be_claimed,
  }
}

// A negative number asks for nothing, so a limit below zero is the same as zero.
pub fn Position.at_most(take self, limit: Int) -> Position {
  size = RealLimit.of(max(limit, 0)) else return self
  Position { ..self, limit: min(size, @limit else size) }
}

// Applies what a type's `where` says of one part. `rules` has the conditions that are only a range,
// and `limits` also has a size's limit that's joined to another test by `and`. It has none for an
// integer, so any condition but a number's range is kept as unread.
pub fn Position.limited_by(self, part: Str, rules: [Rule], limits: [Limit]) -> Position {
  var at = self
  for rule in rules {
    if upper_limit(rule, part) is some(limit) { at = at.at_most(limit) }
    if rule.range?.unit != :number {
      at.unread += mentions.mentions_of(if part.is_empty() { "it" } else { part }, rule.source)
    }
  }

  for limit in limits {
    if limit.part == part { at = at.at_most(limit.size) }
  }

  at
}

// An open end is read as a closed one, which errs on the high side. A range of characters isn't
// trusted, since any method that's named char_count gives one, whatever it counts.
fn upper_limit(rule: Rule, part: Str) -> Int? {
  range = try rule.range
  if range.part != part or range.unit is :characters { return none }
  (try range.high).whole
}
