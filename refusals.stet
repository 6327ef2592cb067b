// Why a command type can't be registered.

// Each Text names a field, such as "payload", or something in one, such as "entries[].key".
pub type Problem =
  | unbounded(Text)
  | unreadable(Text)
  | may_be_claimed(Text)
  | recursive(Text)
  | skipped(Text)
  | missing_rate(Text)
  | unknown_field(Text)
  | repeated(Text)
  | wrong_unit(Text)
  | needless_cap(Text)
  | too_large
  | zero_rate(Text)

pub data Refusal { command: Text, problem: Problem }

const width_advice =
  "The limit only counts if the integer's type can hold it, so a u16's can be at most 65535"

Refusal is Shown {
  fn text(self) -> Text {
    reason = match @problem {
      :unbounded(name) => "{name} has no upper limit"
      :unreadable(name) =>
        "{name} has a condition that couldn't be read. Give the integer's own type"
          + " a condition that only compares it with a constant that's written out, and put other"
          + " tests after a comma, as in `type Length = u32 where it <= 65536, it % 4096 == 0`."
          + " {width_advice}"
      :may_be_claimed(name) =>
        "{name} is in a record with private or readonly fields, or with a field that's skipped for"
          + " a format or another trait, so it may have a claim that couldn't be read. Give the"
          + " integer a limit in a `where`, as in `length: u32 where it <= 65536`. {width_advice}"
      :recursive("") => "it holds itself, so it has no upper limit"
      :recursive(name) => "{name} holds itself, so it has no upper limit"
      :skipped(name) => "{name} is skipped, so its limit can't be read"
      :missing_rate(name) => "{name} has no rate, and isn't marked as free"
      :unknown_field(name) => "it has no text, collection or integer named {name}"
      :repeated(name) => "{name} is listed more than once"
      :wrong_unit(name) => "the rate for {name} mixes up bytes and items"
      :needless_cap(name) => "{name} has a limit of its own, so it can't be given a cap"
      :too_large => "its worst case is too large to count"
      :zero_rate(name) =>
        "{name} has a rate of zero time. Mark it as free, or if you divided the time, give the"
          + " divisor separately, as in `divided_by: 1 << 20`, since times are whole microseconds"
    }

    "{@command} can't be registered: {reason}"
  }
}
