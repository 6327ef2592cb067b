// Works out what a command costs from its sizes. Nothing here knows a command's type.

must only panic explicitly

import ./blocks { BlockSize }
import ./mixes
import ./sizes { Case, Route }

// Half of a Duration's range, which is about 18,000 years, so that adding two is always exact.
pub const longest_time = 576_460_752_303_423_488us

pub type Time = Duration where 0s <= it <= longest_time
pub type Divisor = Int where it >= 1

// One byte or item costs time / divided_by, which may be far less than a microsecond. Bytes are
// rounded up to whole blocks as they're counted, so every size that's priced here already has been.
pub data Price { time: Time, divided_by: Divisor, block_size: BlockSize = 1 }

// A size that's charged for. `field` is the command's own field that it's in.
pub data Charge { field: Text, route: Route, cases: List<Case>, price: Price, max_size: Size }

// A field, and the most that it can add to a command's cost.
pub data Share { field: Text, cost: Time }

// The worst case of a command type, or of one command. The fields are readonly, so that no caller
// can make up a cheaper one.
pub type Projection {
  pub readonly command: Text,
  pub readonly cost: Time,
  pub readonly heaviest: Share?,
  fixed: Time,
  internal readonly charges: List<Charge>,
}
  claim @cost.micros() == worst_cost(@fixed, @charges)
  claim is_heaviest(@heaviest, @charges)
  claim wins_ties(@heaviest, @charges)

// In microseconds, rounded up.
pub spec fn price_of(price: Price, size: Int) -> Int {
  (size * price.time.micros() + price.divided_by - 1) / price.divided_by
}

// Whether it's in another case of the variant that's at this depth.
pub spec fn is_rival(charge: Charge, case: Case, depth: Int) -> Bool {
  charge.cases.get(depth) is some(other) and other.variant == case.variant and other != case
}

pub spec fn can_round(charge: Charge) -> Bool {
  charge.max_size > 0 and charge.price.time.micros() % charge.price.divided_by != 0
}

// How many charges at the start are in the case.
pub spec fn case_end(charges: [Charge], case: Case, depth: Int) -> Int {
  charges.find_where(charge => charge.cases.get(depth) != case) else charges.size
}

// How many charges at the start are in the case, or follow it in its variant's other cases.
pub spec fn variant_end(charges: [Charge], case: Case, depth: Int) -> Int {
  split = case_end(charges, case, depth)
  later = charges[split..]
  split + (later.find_where(charge => not is_rival(charge, case, depth)) else later.size)
}

// The charges at their worst, in microseconds. A variant counts as its dearest case. Where a
// collection's items first have a choice of cases, each rate there that can round adds one more.
pub spec fn worst_of(charges: [Charge], depth: Int, is_in_mix: Bool) -> Int {
  decreases (charges.size, (charges.first()?.cases.size else 0) - depth)
  claim result >= 0

  first = charges.first() else return 0
  case = first.cases.get(depth)
    else return price_of(first.price, first.max_size) + worst_of(charges[1..], depth, is_in_mix)

  split = case_end(charges, case, depth)
  end = variant_end(charges, case, depth)
  is_mix = not is_in_mix and split < end and case.variant.contains("[]")
  rounding = if is_mix { charges[..end].count(charge => can_round(charge)) } else { 0 }
  this_case = worst_of(charges[..split], depth + 1, is_in_mix or is_mix)
  other_cases = worst_of(charges[split..end], depth, is_in_mix or is_mix)
  max(this_case, other_cases) + rounding + worst_of(charges[end..], depth, is_in_mix)
}

pub spec fn worst_cost(fixed: Time, charges: [Charge]) -> Int {
  fixed.micros() + worst_of(charges, 0, false)
}

pub spec fn worst_share(field: Str, charges: [Charge]) -> Int {
  worst_of(charges.filter(charge => charge.field == field), 0, false)
}

// What a field adds to one command, which has these sizes.
pub spec fn share_at(field: Str, charges: [Charge], sizes: [Size]) -> Int {
  require sizes.size == charges.size

  range_list(0, sizes.size)
    .sum(at => if charges[at].field == field { price_of(charges[at].price, sizes[at]) } else { 0 })
}

// No field adds more to that command than this one, and none that adds as much comes before it. If
// there's none, no field adds anything.
pub spec fn is_heaviest_at(heaviest: Share?, charges: [Charge], sizes: [Size]) -> Bool {
  require sizes.size == charges.size

  share = heaviest
    else return every charge in charges { share_at(charge.field, charges, sizes) == 0 }
  most = share.cost.micros()
  most > 0
    and most == share_at(share.field, charges, sizes)
    and (every charge in charges { share_at(charge.field, charges, sizes) <= most })
    and any at, charge in charges {
      charge.field == share.field
        and every earlier in charges[..at] { share_at(earlier.field, charges, sizes) < most }
    }
}

// No field can add more than this one does. If there's none, no field can add anything.
pub spec fn is_heaviest(heaviest: Share?, charges: [Charge]) -> Bool {
  if heaviest is some(share) {
    share.cost > 0s
      and share.cost.micros() == worst_share(share.field, charges)
      and every charge in charges { worst_share(charge.field, charges) <= share.cost.micros() }
  } else {
    every charge in charges { worst_share(charge.field, charges) == 0 }
  }
}

// No field that adds as much comes before this one.
pub spec fn wins_ties(heaviest: Share?, charges: [Charge]) -> Bool {
  share = heaviest else return true
  any at, charge in charges {
    charge.field == share.field and every earlier in charges[..at] {
      worst_share(earlier.field, charges) < share.cost.micros()
    }
  }
}

// Returns `so_far` plus the price of `size` bytes or items, or none if that's too long for a Time.
fn add_price(so_far: Time, price: Price, size: Int) -> Time? {
  require size >= 0

  spec exact = so_far.micros() + price_of(price, size)
  claim if result is some(time) { time.micros() == exact } else { exact > longest_time.micros() }

  scaled = i128(size) * price.time.micros()
  total = (scaled + price.divided_by - 1) / price.divided_by + so_far.micros()
  if total > longest_time.micros() { return none }
  Time(Int(total) * 1us)
}

// The most that the charges can come to, with each variant as its dearest case, or none if that's
// too long for a Time. They're in the type's order, and share their first `depth` cases.
// allow(deep-input): The depth comes from a type's declaration, and never from a command.
fn dearest(charges: [Charge], depth: Size = 0, is_in_mix: Bool = false) -> Time? {
  decreases (charges.size, (charges.first()?.cases.size else 0) - depth)
  spec exact = worst_of(charges, depth, is_in_mix)
  claim if result is some(time) { time.micros() == exact } else { exact > longest_time.micros() }

  first = charges.first() else return 0s
  case = first.cases.get(depth)
    else return add_price(try dearest(charges[1..], depth, is_in_mix), first.price, first.max_size)

  // The first case's charges end at `split`, and those of its variant's other cases at `end`.
  split = charges.find_where(charge => charge.cases.get(depth) != case) else charges.size
  later = charges[split..]
  end = split + (later.find_where(charge => not charge.rivals(case, depth)) else later.size)

  // A collection's items can be a mix of cases, in which every rate rounds up. That's allowed for
  // once, at the outermost variant that has a choice.
  is_mix = not is_in_mix and split < end and case.variant.contains("[]")
  rounding = if is_mix { charges[..end].count(charge => charge.rounds()) * 1us } else { 0s }

  this_case = try dearest(charges[..split], depth + 1, is_in_mix or is_mix)
  other_cases = try dearest(charges[split..end], depth, is_in_mix or is_mix)
  variant = try Time.of(max(this_case, other_cases) + rounding)
  Time.of(variant + try dearest(charges[end..], depth, is_in_mix))
}

fn Charge.rivals(self, case: Case, depth: Size) -> Bool {
  @cases.get(depth) is some(own) and own.variant == case.variant and own.index != case.index
}

// Whether some size within its limit may cost a fraction of a microsecond.
fn Charge.rounds(self) -> Bool {
  @max_size > 0 and @price.time.micros() % @price.divided_by != 0
}

// Returns none if the worst case is too long for a Time.
pub fn project(command: Str, fixed: Time, charges: [Charge]) -> Projection? {
  claim (result is none) == (worst_cost(fixed, charges) > longest_time.micros())
  claim if result is some(projection) {
    projection.command == command and projection.fixed == fixed and projection.charges == charges
  }

  cost = try Time.of(fixed + try dearest(charges))
  Projection { command, cost, heaviest: heaviest_field(charges), fixed, charges }
}

// Returns what a command costs, given its size for each charge, or none if that's too long for a
// Time.
internal fn Projection.cost_at(self, sizes: [Size]) -> Time? {
  require sizes.size == @charges.size

  claim if mixes.can_fit(@charges, sizes) { result is some(cost) and cost <= @cost }
  claim if result is some(cost) {
    cost.micros()
      == @fixed.micros()
        + range_list(0, sizes.size).sum(at => price_of(@charges[at].price, sizes[at]))
  }

  proof mixes.worst_covers(@charges, sizes)
  var total: Time = @fixed
  for at, charge in @charges {
    invariant total.micros() == @fixed.micros() + mixes.cost_between(@charges, sizes, 0, at)

    proof mixes.sums_split(@charges, sizes, 0, at + 1, sizes.size)
    total = try add_price(total, charge.price, sizes[at])
  }

  total
}

// Returns the projection of one command, given its size for each charge, or none if that's too long
// for a Time.
internal fn Projection.at_sizes(self, sizes: [Size]) -> Projection? {
  require sizes.size == @charges.size

  spec cost = @fixed.micros() + mixes.cost_between(@charges, sizes, 0, sizes.size)
  claim if result is some(own) {
    own.command == @command
      and own.cost.micros() == cost
      and is_heaviest_at(own.heaviest, @charges, sizes)
  } else {
    cost > longest_time.micros()
  }

  claim if mixes.can_fit(@charges, sizes) { result is some(own) and own.cost <= @cost }

  // The command has made its choice of cases, and a collection may have several, so all are added.
  exact =
    List.filled_by(sizes.size, at => Charge { ..@charges[at], cases: [], max_size: sizes[at] })
  proof mixes.worst_covers(@charges, sizes)
  proof plain_worst(exact)
  prove worst_of(exact, 0, false) == mixes.cost_between(@charges, sizes, 0, sizes.size)
  prove every charge in @charges {
    worst_share(charge.field, exact) == share_at(charge.field, @charges, sizes)
  } by {
    plain_worst(exact.filter(other => other.field == charge.field))
  }

  project(@command, @fixed, exact)
}

// With no variants, the worst case is a plain sum.
proof fn plain_worst(charges: [Charge]) {
  require every charge in charges { charge.cases.is_empty() }
  claim worst_of(charges, 0, false)
    == charges.sum(charge => price_of(charge.price, charge.max_size))

  if charges.size > 0 { plain_worst(charges[1..]) }
}

fn share_of(field: Str, charges: [Charge]) -> Share {
  claim result.field == field and result.cost.micros() == worst_share(field, charges)

  own = charges.filter(charge => charge.field == field)
  Share { field, cost: dearest(own) else panic("a share is within the total") }
}

// The first field wins a tie. Returns none if no field costs anything.
fn heaviest_field(charges: [Charge]) -> Share? {
  claim is_heaviest(result, charges)
  claim wins_ties(result, charges)

  var heaviest: Share? = none
  for at, charge in charges {
    if at > 0 and charges[at - 1].field == charge.field { continue }
    share = share_of(charge.field, charges)
    if share.cost > (heaviest?.cost else 0s) { heaviest = share }
  }

  heaviest
}
