// Finds which parts of a command a condition is about, from its source. It doesn't work out what
// the condition says of them, since a constant there is only a name.

// The steps from a value to a part of it that a condition names. With no steps, the condition uses
// the whole value, and so could limit anything in it. A step is a field's name, "?" for going into
// an optional, or a method's name with "(" after it, since a method may share a field's name.
pub type Mention = List<Text>

const between_paths =
  ascii_set_where(c => not (c.is_letter() or c.is_digit() or c is '_' | '.' | '?' | '('))

// In `range.length <= 8 and is_valid(range)`, the mentions of "range" are ["length"] and [].
pub fn mentions_of(name: Str, source: Str) -> List<Mention> {
  code = without_quoted(source)
    .replace("?.", ".?.")
    .replace("(", "( ")   // A call ends its path.
    .replace("..", " ")   // `a..b` isn't a step.
    .replace(" :", " .")  // `:a` is a case.
  paths = code.split_in(between_paths).map(path => steps_in(path.trim_prefix("self.")))
  inside(paths, name)
}

fn steps_in(path: Str) -> Mention { path.split('.').map(step => Text(step)) }

// Keeps the mentions that reach one part, with the steps that are left from there.
pub fn inside(mentions: [Mention], part: Str) -> List<Mention> {
  mentions.filter(steps => steps.is_empty() or steps[0] == part).map(steps => after(steps, part))
}

// Leaves out the first step, if it's this one.
pub fn after(steps: Mention, step: Str) -> Mention {
  if steps.first() == step { copy steps[1..] } else { steps }
}

// A step that isn't to one of these fields, such as a method's, uses the whole value.
pub fn among(mentions: [Mention], fields: [Text]) -> List<Mention> {
  mentions.map(steps => if steps.first() is some(step) and fields.has(step) { steps } else { [] })
}

// For a value that only one step leads into. Any other, such as a method's, uses all of it.
pub fn through(mentions: [Mention], step: Str) -> List<Mention> {
  inside(among(mentions, [Text(step)]), step)
}

// Whatever a condition does with a collection could limit its items, unless it only counts them.
pub fn of_items(mentions: [Mention]) -> List<Mention> {
  among(mentions.filter(steps => steps is not (["size", ..] | ["is_empty("])), [])
}

// Leaves out strings and characters. If a string could have code in it, has several lines or is in
// a run of backticks, the source is kept whole, so that no name is missed.
fn without_quoted(source: Str) -> Text {
  if source.contains("``") { return source }
  var code = "", quote: Char? = none, is_escaped = false
  for c in source.chars {
    if quote is none {
      if c is '"' | '\'' | '`' { quote = c } else { code.push_char(c) }
    } else if c is '{' | '\n' {
      return source
    } else if c == quote and not is_escaped {
      quote = none
    } else {
      is_escaped = c == '\\' and quote != '`' and not is_escaped
    }
  }

  code
}
