#!/usr/bin/env bash
# A limit on an integer is counted if it's written as README.md says, and is refused as unreadable
# if it's written in any other `where`. It's never passed over for the integer's width, or reported
# as missing. A limit that's only in a claim is refused too, and so is an integer of over 32 bits
# that has no limit. A refusal for a possible claim gives a reason that's true of the record.
#
# A test can't generate types, so this writes a command type for each wording of "at most 100" in
# each place that a condition can go, with each kind of integer.

set -euo pipefail

integers=(u16 i32 Int Size SafeInt Ascii)

# X is the integer. A limit is read if it has a plain wording and is in a plain place.
plain_wordings=(
  'X <= 100'
  'X < 101'
  '100 >= X'
  '1 <= X <= 100'
  'X == 100'
  'X <= 4 * quarter'
)

other_wordings=(
  'X < 101 and X % 4 == 0'
  'X % 4 == 0 and 100 >= X'
  'X == 0 or X == 100'
  'not (X > 100)'
  'X is 0..=100'
  'X <= computed'
  'is_small(X)'
)

# Each has the integer's name in a rate, how the condition names it, and the declarations. N is its
# type, W is the condition, # numbers the command and "; " ends a line. A collection holds one item.
plain_places=(
  'n|it|data C# { n: N where W }'
  'n|it|type T# = N where W; type U# = T# where it >= 1; data C# { n: U#? }'
  'n|n|data C# { n: N } where W'
  'n|@n|data C# { n: N } where W'
  'n|self.n|data C# { n: N } where W'
  'n|n|data C# { on: Bool, n: N } where on, W, n != 7'
  'n|it|type T# = N where W; data C# { n: Frozen<T#> }'
  'r.n|n|data T# { n: N } where W; data C# { r: Box<T#> }'
  'r.1|it|type T# = N where W; data C# { r: (Bool, T#) }'
  'r.scan.0|it|type T# = N where W; data C# { r: Operation<T#> }'
  'r[]|it|type T# = N where W; data C# { r: [T#;1] }'
  'r[].value|it|type T# = N where W; data C# { r: Map<Bool, T#> where it.size <= 1 }'
)

other_places=(
  'n|n|data C# { on: Bool, n: N } where on and (W)'
  'n|(n else 0)|data C# { n: N? } where W'
  'n|n.value|data C# { n: Box<N> } where W'
  'r.n|r.n|data C# { r: Inner<N> } where W'
  'r.n|it.n|data C# { r: Inner<N> where W }'
  'r.n|(r?.n else 0)|data C# { r: Inner<N>? } where W'
  'r.n|r.n|data C# { r: Frozen<Inner<N>> } where W'
  'r.n|r.value.n|type T# = distinct Valued<N>; data C# { r: T# } where W'
  'r.size|r.size|data C# { r: Sized<N> } where W'
  'r.1|r.1|data C# { r: (Bool, N) } where W'
  'r.scan.0|n|data C# { r: Operation<N> } where r is :scan(n) and (W)'
  'r[]|n|data C# { r: List<N> where it.size <= 1 and it.all(n => W) }'
  'r[]|r[0]|data C# { r: [N;1] } where W'
  'r[].n|x.n|data C# { r: List<Inner<N>> } where r.size <= 1, r.all(x => W)'
  'r[].value|n|data C# { r: Map<Bool, N> where it.size <= 1 and it.all((_, n) => W) }'
)

# Which integer a condition is about mustn't depend on what things are called. In these places, ID
# is each of the names that a Box, an optional or a collection has a member by, and one other.
names=(value map size is_empty length)

# ID is a field on the way to the integer, or beside it.
field_places=(
  'r.ID.n|r.ID.n|data T# { ID: Inner<N>, n: Bool }; data C# { r: T# } where W'
  'r.ID.n|(r?.ID.n else 0)|data T# { ID: Inner<N>, n: Bool }; data C# { r: Box<T#?> } where W'
  'r.ID.n|(r?.ID.n else 0)|data T# { ID: Inner<N>, n: Bool }; data C# { r: Frozen<T#?> } where W'
  'r.ID.n|r.value.ID.n|data T# { ID: Inner<N>, n: Bool }; data C# { r: Own<T#> } where W'
  'r.n|(r.map(x => x.n) else 0)|data T# { ID: Bool, n: N }; data C# { r: T#? } where W'
  'r.n|r.ID()|type T# { ID: Bool, n: N }; T# is Measured { may read };
    fn T#.ID(self) -> N { @n }; data C# { r: T# } where W'
)

# ID is a distinct type's method. It can't be named value, which that type already has.
record_with_method='data S# { ID: Bool, n: N }; type T# = distinct S#;
    fn T#.ID(self) -> N { @value.n }'

method_places=(
  "r.n|r.ID()|$record_with_method; data C# { r: T# } where W"
  "r.n|r.ID()|$record_with_method; data C# { r: Box<T#> } where W"
  "r.n|(r?.ID() else 0)|$record_with_method; data C# { r: T#? } where W"
  'r[]|r.ID()|type T# = distinct [N;1]; fn T#.ID(self) -> N { @value[0] };
    data C# { r: T# } where W'
)

# " ^" begins a claim's line.
claim_places=(
  'n|@n|type C# { pub readonly n: N } ^claim W'
  'n|@n|type C# { n: N } ^claim W; C# is Measured { may read }'
  'n|@n|type C# { pub on: Bool, pub readonly n: N where it >= 1 } ^claim W'
  'r.n|@n|type T# { pub readonly n: N } ^claim W; data C# { r: Box<T#>? }'
  'r.n|@r.n|type C# { pub readonly r: Inner<N> } ^claim W'
  'r.scan.0|n|type C# { pub readonly r: Operation<N> } ^claim @r is :scan(n) and W'
  'r[]|n|type C# { pub readonly r: [N;1] } ^claim every n in @r { W }'
  'r[].n|@n|type T# { pub readonly n: N } ^claim W; data C# { r: [T#;1] }'
)

# These have no claim, and no private or readonly field, but look the same to the package.
skipping_places=(
  'n||data C# { n: N, on: Bool = false }; C# is Json { skip on }; C# is Measured { may read }'
  'n||data C# { n: N, on: Bool = false }; C# is Audited { skip on }; C# is Measured { may read }'
  'r.n||data C# { r: Inner<N>, on: Bool = false }; C# is Audited { skip on };
    C# is Measured { may read }'
  'r.n||data T# { n: N, on: Bool = false }; T# is Json { skip on }; T# is Measured { may read };
    data C# { r: T#? }'
)

types='' checks='' count=0

# Given a place, a wording and an Outcome, adds a command type for each of the integers that follow.
add_types() {
  IFS='|' read -r field name declarations <<< "${1//$'\n   '/}"
  for integer in "${@:4}"; do
    count=$((count + 1))
    text=${declarations//W/${2//X/$name}}
    text=${text//N/$integer}
    text=${text//#/$count}
    lines=${text// ^/$'\n  '}
    types+=${lines//; /$'\n'}$'\n'
    checks+="  wrong += check<C$count>(\"$field\", $3, \`$text\`)"$'\n'
  done
}

for place in "${plain_places[@]}"; do
  for wording in "${plain_wordings[@]}"; do
    add_types "$place" "$wording" ':counted(100)' "${integers[@]}"
  done

  for wording in "${other_wordings[@]}"; do
    add_types "$place" "$wording" :unreadable "${integers[@]}"
  done

  # An integer isn't limited by a range that the prelude gave it.
  if [[ $place == *'n != 7' ]]; then continue; fi
  add_types "$place" 'X >= 1' :unbounded Int u64 i128 Size SafeInt WideInt
done

for place in "${other_places[@]}"; do
  for wording in "${plain_wordings[0]}" "${other_wordings[@]}"; do
    add_types "$place" "$wording" :unreadable "${integers[@]}"
  done
done

for id in "${names[@]}"; do
  for place in "${field_places[@]}"; do
    add_types "${place//ID/$id}" 'X <= 100' :unreadable u16 Int
  done

  if [[ $id == value ]]; then continue; fi
  for place in "${method_places[@]}"; do
    add_types "${place//ID/$id}" 'X <= 100' :unreadable u16 Int
  done
done

for place in "${claim_places[@]}" "${skipping_places[@]}"; do
  add_types "$place" 'X <= 100' :may_be_claimed u16 u32 i32 Ascii
  add_types "$place" 'X <= 100' :unbounded Int Size SafeInt
done

# Each has a limit that may not be read, beside the condition W, which is about the width.
unreadable_places=(
  'n|it|type T# = N where W, it <= 100 and it % 4 == 0; data C# { n: T# }'
  'n|it|type T# = N where W; data C# { n: T#? } where (n else 0) <= 100'
  'n|n|data C# { n: N where it <= computed } where W'
  'r[]|it|type T# = N where W; data C# { r: [T#;1] } where r[0] <= 100'
)

claimed_places=(
  'n|it|type C# { pub readonly n: N where W } ^claim @n <= 100'
  'r.n|it|type T# = N where W; type C# { pub readonly r: Inner<T#> } ^claim @r.n <= 100'
)

# A limit counts up to the width. Above that, the type is refused as it would be without the limit.
for width in u8:255 u16:65535 u32:4294967295 i8:127 i16:32767 i32:2147483647 Ascii:127; do
  narrow=${width%:*} largest=${width#*:}
  for place in "${unreadable_places[@]}" "${claimed_places[@]}"; do
    refused=:unreadable
    if [[ $place == *^claim* ]]; then refused=:may_be_claimed; fi
    add_types "$place" "X <= $largest" ":counted($largest)" "$narrow"
    add_types "$place" "X < $((largest + 1))" ":counted($largest)" "$narrow"
    add_types "$place" "X <= $((largest + 1))" "$refused" "$narrow"
    add_types "$place" 'X <= 1 << 40' "$refused" "$narrow"
  done
done

mkdir -p tmp/limits
trap 'rm -r tmp/limits' EXIT
cat > tmp/limits/main.stet <<END
import admission { Measured, Rate, free, per_item, register }
import json { Json }

const quarter = 25
const computed = u8(10.pow(2))
fn is_small(n: i128) -> Bool { n <= 100 }

data Inner<N> { n: N }
data Valued<N> { value: Bool, n: N }
data Sized<N> { size: N }
type Own<T> = distinct T
type Operation<N> = scan(N) | flush

// A trait that goes through a record's fields, but isn't a format.
trait Audited reads {}
every record of Measured is Audited {}

type Outcome = counted(Int) | unreadable | may_be_claimed | unbounded

$types
fn outcome<Command: Measured>(rate: Rate) -> Text {
  rates: List<Rate> = if rate.field.contains("[]") { [free("r"), rate] } else { [rate] }
  command_type = register<Command>(1us, rates) catch refusal { return "{refusal}" }
  "{command_type.projection.cost.micros()}us"
}

// The words for what these declarations really have, which a refusal has to give as a reason.
fn true_reason(declarations: Str) -> Str {
  if declarations.contains("Json \{ skip") { return "skipped for a format" }
  if declarations.contains("skip") { return "skipped for a format or another trait" }
  if declarations.contains("readonly") { "readonly" } else { "private" }
}

// Returns 1 if the type is handled wrongly.
fn check<Command: Measured>(field: Str, expected: Outcome, declarations: Str) -> Int {
  charged = outcome<Command>(per_item(field, 1us))
  uncharged = outcome<Command>(free(field))
  is_right = match expected {
    :counted(limit) => charged == "{limit + 1}us"
    :unreadable => charged.contains(": {field} has a condition that couldn't be read")
    :may_be_claimed => charged.contains(": {field} is in a record with private or readonly fields")
      and charged.contains(true_reason(declarations))
    :unbounded => charged.ends_with(": {field} has no upper limit")
  }

  if is_right and uncharged == "1us" { return 0 }
  Console.print("{declarations}\n  charged: {charged}\n  free: {uncharged}")
  1
}

fn main() -> u8 {
  var wrong = 0
$checks
  Console.print("{wrong} of $count command types were handled wrongly")
  if wrong == 0 { 0 } else { 1 }
}
END

stet run tmp/limits/main.stet
