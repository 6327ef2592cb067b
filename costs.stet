// Works out what a command costs from its sizes. Nothing here knows a command's type.

must only panic explicitly

import ./measures { Route }

// Half of a Duration's range, which is about 18,000 years, so that adding two is always exact.
pub const longest_time = 576_460_752_303_423_488us

pub type Time = Duration where 0s <= it <= longest_time
pub type Divisor = Int where it >= 1

// One byte or item costs time / divided_by, which may be far less than a microsecond.
pub data Price { time: Time, divided_by: Divisor }

// A size that's charged for. `field` is the command's own field that it's in.
pub data Charge { field: Text, route: Route, price: Price, max_size: Size }

// A field, and the most that it can add to a command's cost.
pub data Share { field: Text, cost: Time }

// A command type's worst case. The fields are readonly, so that no caller can make up a cheaper
// one.
pub type Projection {
  pub readonly command: Text,
  pub readonly cost: Time,
  pub readonly heaviest: Share?,
  fixed: Time,
  internal readonly charges: List<Charge>,
}
  claim @cost.micros() == worst_cost(@fixed, @charges)
  claim is_heaviest(@heaviest, @charges)
  claim wins_ties(@heaviest, @charges)

// In microseconds, rounded up.
pub spec fn price_of(price: Price, size: Int) -> Int {
  (size * price.time.micros() + price.divided_by - 1) / price.divided_by
}

pub spec fn worst_cost(fixed: Time, charges: [Charge]) -> Int {
  fixed.micros() + charges.sum(charge => price_of(charge.price, charge.max_size))
}

pub spec fn worst_share(field: Str, charges: [Charge]) -> Int {
  charges.sum(charge => if charge.field == field {
    price_of(charge.price, charge.max_size)
  } else {
    0
  })
}

// No field can add more than this one does. If there's none, no field can add anything.
pub spec fn is_heaviest(heaviest: Share?, charges: [Charge]) -> Bool {
  if heaviest is some(share) {
    share.cost > 0s
      and share.cost.micros() == worst_share(share.field, charges)
      and every charge in charges { worst_share(charge.field, charges) <= share.cost.micros() }
  } else {
    every charge in charges { worst_share(charge.field, charges) == 0 }
  }
}

// No field that adds as much comes before this one.
pub spec fn wins_ties(heaviest: Share?, charges: [Charge]) -> Bool {
  share = heaviest else return true
  any at, charge in charges {
    charge.field == share.field and every earlier in charges[..at] {
      worst_share(earlier.field, charges) < share.cost.micros()
    }
  }
}

// Returns `so_far` plus the price of `size` bytes or items, or none if that's too long for a Time.
fn add_price(so_far: Time, price: Price, size: Int) -> Time? {
  require size >= 0

  spec exact = so_far.micros() + price_of(price, size)
  claim if result is some(time) { time.micros() == exact } else { exact > longest_time.micros() }

  scaled = i128(size) * price.time.micros()
  total = (scaled + price.divided_by - 1) / price.divided_by + so_far.micros()
  if total > longest_time.micros() { return none }
  Time(Int(total) * 1us)
}

// Returns none if the worst case is too long for a Time.
pub fn project(command: Str, fixed: Time, charges: [Charge]) -> Projection? {
  claim (result is none) == (worst_cost(fixed, charges) > longest_time.micros())
  claim if result is some(projection) {
    projection.command == command and projection.fixed == fixed and projection.charges == charges
  }

  var cost: Time = fixed
  for done, charge in charges {
    invariant cost.micros() == worst_cost(fixed, charges[..done])

    cost = try add_price(cost, charge.price, charge.max_size)
  }

  Projection { command, cost, heaviest: heaviest_field(charges), fixed, charges }
}

// Returns what a command costs, given its size for each charge, or none if that's too long for a
// Time.
internal fn Projection.cost_at(self, sizes: [Size]) -> Time? {
  require sizes.size == @charges.size

  spec fits = every at, charge in @charges { sizes[at] <= charge.max_size }

  claim if fits { result is some(cost) and cost <= @cost }
  claim if result is some(cost) {
    cost.micros()
      == @fixed.micros()
        + range_list(0, sizes.size).sum(at => price_of(@charges[at].price, sizes[at]))
  }

  var total: Time = @fixed
  for at, charge in @charges {
    invariant if fits { total.micros() <= worst_cost(@fixed, @charges[..at]) }

    proof more_never_costs_less(charge.price, sizes[at], charge.max_size)
    total = try add_price(total, charge.price, sizes[at])
  }

  total
}

proof fn more_never_costs_less(price: Price, size: Int, larger: Int) {
  claim if 0 <= size <= larger { price_of(price, size) <= price_of(price, larger) }
}

fn share_of(field: Str, charges: [Charge]) -> Share {
  claim result.field == field and result.cost.micros() == worst_share(field, charges)

  var cost: Time = 0s
  for charge in charges {
    if charge.field != field { continue }
    cost = add_price(cost, charge.price, charge.max_size) else panic("a share is within the total")
  }

  Share { field, cost }
}

// The first field wins a tie. Returns none if no field costs anything.
fn heaviest_field(charges: [Charge]) -> Share? {
  claim is_heaviest(result, charges)
  claim wins_ties(result, charges)

  var heaviest: Share? = none
  for charge in charges {
    share = share_of(charge.field, charges)
    if share.cost > (heaviest?.cost else 0s) { heaviest = share }
  }

  heaviest
}
