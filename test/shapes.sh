#!/usr/bin/env bash
# However a size is nested, a type's largest command costs exactly its projection, and has the same
# one of its own. The type is refused if any one of its rates is left out. Generic code that
# puts the outermost holder round any measured type gets the same projection.
#
# A test can't generate types, so this puts each kind of size in each stack of up to two holders,
# and a text in each stack of three. It writes out the largest value of each, and works out that
# value's cost by itself.

set -euo pipefail

# Each has a type, its largest value, that value's cost and the rates. "%" is the field's name.
sizes=(
  'Text where it.size <= 5|"abcde"|5|per_byte("%", 1us)'
  'List<u8> where it.size <= 3|[1, 2, 3]|3|per_byte("%", 1us)'
  'Int where it <= 11|11|11|per_item("%", 1us)'
  'Text where it.size <= 5|"abcde"|8|per_byte("%", 1us, block_size: 4)'
  'Int where it <= 11|11|14|per_byte("%", 1us, block_size: 7)'
  'i8|127|127|per_item("%", 1us)'
  'Set<Word> where it.size <= 2|Set.of(words())|22|per_item("%", 7us), per_byte("%[]", 1us)'
  'Map<Word, Bool> where it.size <= 2|Map.of(words(), word => (word, true))|8|free("%"),
    per_byte("%[].key", 1us)'
)

# Each has a type that holds T, its largest value given T's as V, and what it adds to a name. A
# collection also has its count, and the price of an item in microseconds. A variant may have the
# rates of cheaper cases.
holders=(
  'List<T> where it.size <= 3|[V, V, V]|[]|3|1000'
  '[T; 2]|[V, V]|[]|2|100000'
  'Map<Bool, T> where it.size <= 2|Map.of_pairs([(false, V), (true, V)])|[].value|2|10000000'
  'Box<T?>|Box.of(some(V))|'
  '(Bool, T)|(true, V)|.1'
  'Holder<T>|Holder { is_set: true, inner: V }|.inner'
  'Operation<T>|:put(true, V)|.put.1'
  'Choice<T>|:chosen(V)|.chosen.0|||per_byte("%.before.0", 1us), per_byte("%.after.0", 1us)'
)

types='' checks='' count=0

for at in "${!holders[@]}"; do
  types+="data Generic$at<T> { r: ${holders[at]%%|*} }
fn project_$at<T: Measured>(rates: [Rate]) -> Projection {
  register<Generic$at<T>>(0s, rates).projection
}
"
done

# Takes a type, its largest value, that value's cost, the rates, and how many holders may go round.
add_commands() {
  local id=$((++count)) at type value step items price others
  types+="type T$id = $1"$'\n'"fn largest_$id() -> T$id { $2 }"$'\n'"data C$id { r: T$id }"$'\n'
  checks+="  wrong += check(C$id { r: largest_$id() }, [${4//%/r}], $3)"$'\n'
  if (($5 == 0)); then return; fi

  for at in "${!holders[@]}"; do
    IFS='|' read -r type value step items price others <<< "${holders[at]}"
    local cost=$3 rates=${4//%/%$step}${others:+, $others}
    if [[ $items ]]; then
      cost=$((items * (price + $3)))
      rates="per_item(\"%\", ${price}us), $rates"
    fi

    checks+="  wrong += check_generic(project_$at<T$id>([${rates//%/r}]), $cost)"$'\n'
    add_commands "${type//T/T$id}" "${value//V/largest_$id()}" $cost "$rates" $(($5 - 1))
  done
}

depth=3
for size in "${sizes[@]}"; do
  IFS='|' read -r type value cost rates <<< "${size//$'\n   '/}"
  add_commands "$type" "$value" "$cost" "$rates" $depth
  depth=2
done

mkdir -p tmp/shapes
trap 'rm -r tmp/shapes' EXIT
cat > tmp/shapes/main.stet <<END
import admission { Measured, Projection, Rate, Share, free, per_byte, per_item, register }

type Word = Text where it.size <= 4
fn words() -> List<Word> { ["left", "last"] }

data Holder<T> { is_set: Bool, inner: T }
type Operation<T> = flush | put(Bool, T)
type Short = Text where it.size <= 2
type Choice<T> = before(Short) | chosen(T) | after(Short)

$types
fn is_needed<Command: Measured>(rate: Rate, rates: [Rate]) -> Bool {
  _ = register<Command>(0s, rates.filter(other => other != rate)) catch refusal {
    return refusal.problem == :missing_rate(rate.field)
  }

  false
}

// Returns 1 if the type is handled wrongly.
fn check<Command: Measured>(largest: Command, rates: [Rate], micros: Int) -> Int {
  if rates.first_where(rate => not is_needed<Command>(rate, rates)) is some(rate) {
    Console.print("{rate.field} should need a rate")
    return 1
  }

  command_type = register<Command>(0s, rates)
  projection = command_type.projection
  cost = command_type.cost_of(largest) else 0s
  is_right = projection.cost.micros() == micros and cost == projection.cost
  own = command_type.projection_of(largest)
  is_same = own.cost == projection.cost and own.heaviest == projection.heaviest
  if is_right and is_same and projection.heaviest == Share { field: "r", cost } { return 0 }
  Console.print("{rates.map(rate => rate.field)} should cost {micros}us")
  Console.print("  projected: {projection.cost.micros()}us\n  largest: {cost.micros()}us")
  Console.print("  its own projection: {own.cost.micros()}us")
  1
}

fn check_generic(projection: Projection, micros: Int) -> Int {
  cost = projection.cost
  if cost.micros() == micros and projection.heaviest == Share { field: "r", cost } { return 0 }
  Console.print("{projection.command} should cost {micros}us, and not {cost.micros()}us")
  1
}

fn main() -> u8 {
  var wrong = 0
$checks
  Console.print("{wrong} of $count command types were handled wrongly")
  if wrong == 0 { 0 } else { 1 }
}
END

stet run tmp/shapes/main.stet
