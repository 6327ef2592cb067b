// Prices a command's sizes, and works out the most that they can come to. Nothing here knows a
// command's type.

must only panic explicitly

import ./measures { BlockSize }
import ./sizes { Case, Route }

// Half of a Duration's range, which is about 18,000 years, so that adding two is always exact.
pub const longest_time = 576_460_752_303_423_488us

pub type Time = Duration where 0s <= it <= longest_time
pub type Divisor = Int where it >= 1

// One byte or item costs time / divided_by, which may be far less than a microsecond. Bytes are
// rounded up to whole blocks as they're counted, so every size that's priced here already has been.
pub data Price { time: Time, divided_by: Divisor, block_size: BlockSize = 1 }

// A size that's charged for. `field` is the command's own field that it's in. `quantity` is how
// many bytes or items a projection counts: the worst case that the limits allow, or in a command's
// own projection, what that command really has.
pub data Charge { field: Text, route: Route, cases: List<Case>, price: Price, quantity: Size }

// A field, and the most that it can add to a command's cost.
pub data Share { field: Text, cost: Time }

// In microseconds, rounded up.
pub spec fn price_of(price: Price, size: Int) -> Int {
  (size * price.time.micros() + price.divided_by - 1) / price.divided_by
}

// Whether it's in another case of the variant that's at this depth.
pub spec fn is_rival(charge: Charge, case: Case, depth: Int) -> Bool {
  charge.cases.get(depth) is some(other) and other.variant == case.variant and other != case
}

// Whether one command can have several cases of this one's variant. That takes a collection around
// the variant, whose items put "[]" in its name (see sizes.stet).
pub spec fn can_mix(case: Case) -> Bool { case.variant.contains("[]") }

pub spec fn can_round(charge: Charge) -> Bool {
  charge.quantity > 0 and charge.price.time.micros() % charge.price.divided_by != 0
}

// How many charges at the start are in the case.
pub spec fn case_end(charges: [Charge], case: Case, depth: Int) -> Int {
  charges.find_where(charge => charge.cases.get(depth) != case) else charges.size
}

// How many charges at the start are in the case, or follow it in its variant's other cases.
pub spec fn variant_end(charges: [Charge], case: Case, depth: Int) -> Int {
  split = case_end(charges, case, depth)
  later = charges[split..]
  split + (later.find_where(charge => not is_rival(charge, case, depth)) else later.size)
}

// The charges at their worst, in microseconds. A variant counts as its dearest case. Where a
// collection's items first have a choice of cases, each rate there that can round adds one more.
pub spec fn worst_of(charges: [Charge], depth: Int, is_in_mix: Bool) -> Int {
  decreases (charges.size, (charges.first()?.cases.size else 0) - depth)
  claim result >= 0

  first = charges.first() else return 0
  case = first.cases.get(depth)
    else return price_of(first.price, first.quantity) + worst_of(charges[1..], depth, is_in_mix)

  split = case_end(charges, case, depth)
  end = variant_end(charges, case, depth)
  is_mix = not is_in_mix and split < end and can_mix(case)
  rounding = if is_mix { charges[..end].count(charge => can_round(charge)) } else { 0 }
  this_case = worst_of(charges[..split], depth + 1, is_in_mix or is_mix)
  other_cases = worst_of(charges[split..end], depth, is_in_mix or is_mix)
  max(this_case, other_cases) + rounding + worst_of(charges[end..], depth, is_in_mix)
}

pub spec fn worst_cost(fixed: Time, charges: [Charge]) -> Int {
  fixed.micros() + worst_of(charges, 0, false)
}

// Returns `so_far` plus the price of `size` bytes or items, or none if that's too long for a Time.
pub fn add_price(so_far: Time, price: Price, size: Int) -> Time? {
  require size >= 0

  spec exact = so_far.micros() + price_of(price, size)
  claim if result is some(time) { time.micros() == exact } else { exact > longest_time.micros() }

  scaled = i128(size) * price.time.micros()
  total = (scaled + price.divided_by - 1) / price.divided_by + so_far.micros()
  if total > longest_time.micros() { return none }
  Time(Int(total) * 1us)
}

// The most that the charges can come to, with each variant as its dearest case, or none if that's
// too long for a Time. They're in the type's order, and share their first `depth` cases.
// allow(deep-input): The depth comes from a type's declaration, and never from a command.
pub fn dearest(charges: [Charge], depth: Size = 0, is_in_mix: Bool = false) -> Time? {
  decreases (charges.size, (charges.first()?.cases.size else 0) - depth)
  spec exact = worst_of(charges, depth, is_in_mix)
  claim if result is some(time) { time.micros() == exact } else { exact > longest_time.micros() }

  first = charges.first() else return 0s
  case = first.cases.get(depth)
    else return add_price(try dearest(charges[1..], depth, is_in_mix), first.price, first.quantity)

  // The first case's charges end at `split`, and those of its variant's other cases at `end`.
  split = charges.find_where(charge => charge.cases.get(depth) != case) else charges.size
  later = charges[split..]
  end = split + (later.find_where(charge => not charge.rivals(case, depth)) else later.size)

  // A collection's items can be a mix of cases, in which every rate rounds up. That's allowed for
  // once, at the outermost variant that has a choice.
  is_mix = not is_in_mix and split < end and case.is_in_collection()
  rounding = if is_mix { charges[..end].count(charge => charge.rounds()) * 1us } else { 0s }

  this_case = try dearest(charges[..split], depth + 1, is_in_mix or is_mix)
  other_cases = try dearest(charges[split..end], depth, is_in_mix or is_mix)
  variant = try Time.of(max(this_case, other_cases) + rounding)
  Time.of(variant + try dearest(charges[end..], depth, is_in_mix))
}

fn Charge.rivals(self, case: Case, depth: Size) -> Bool {
  @cases.get(depth) is some(own) and own.variant == case.variant and own.index != case.index
}

// Whether some size within its limit may cost a fraction of a microsecond.
fn Charge.rounds(self) -> Bool {
  @quantity > 0 and @price.time.micros() % @price.divided_by != 0
}
