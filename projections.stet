// Makes projections, and names the field that adds most to each.

must only panic explicitly

import ./costs {
  Charge, Share, Time, add_price, dearest, longest_time, price_of, worst_cost, worst_of,
}
import ./mixes
import ./rates { Rate }
import ./refusals { Problem }
import ./sizes { Measure }

// The worst case of a command type, or of one command. The fields are readonly, so that no caller
// can make up a cheaper one.
pub type Projection {
  pub readonly command: Text,
  pub readonly cost: Time,
  pub readonly heaviest: Share?,
  fixed: Time,
  internal readonly charges: List<Charge>,
}
  claim @cost.micros() == worst_cost(@fixed, @charges)
  claim is_heaviest(@heaviest, @charges)
  claim wins_ties(@heaviest, @charges)

pub spec fn worst_share(field: Str, charges: [Charge]) -> Int {
  worst_of(charges.filter(charge => charge.field == field), 0, false)
}

// What a field adds to one command, which has these sizes.
pub spec fn share_at(field: Str, charges: [Charge], sizes: [Size]) -> Int {
  require sizes.size == charges.size

  range_list(0, sizes.size)
    .sum(at => if charges[at].field == field { price_of(charges[at].price, sizes[at]) } else { 0 })
}

// No field adds more to that command than this one, and none that adds as much comes before it. If
// there's none, no field adds anything.
pub spec fn is_heaviest_at(heaviest: Share?, charges: [Charge], sizes: [Size]) -> Bool {
  require sizes.size == charges.size

  share = heaviest
    else return every charge in charges { share_at(charge.field, charges, sizes) == 0 }
  most = share.cost.micros()
  most > 0
    and most == share_at(share.field, charges, sizes)
    and (every charge in charges { share_at(charge.field, charges, sizes) <= most })
    and any at, charge in charges {
      charge.field == share.field
        and every earlier in charges[..at] { share_at(earlier.field, charges, sizes) < most }
    }
}

// No field can add more than this one does. If there's none, no field can add anything.
pub spec fn is_heaviest(heaviest: Share?, charges: [Charge]) -> Bool {
  if heaviest is some(share) {
    share.cost > 0s
      and share.cost.micros() == worst_share(share.field, charges)
      and every charge in charges { worst_share(charge.field, charges) <= share.cost.micros() }
  } else {
    every charge in charges { worst_share(charge.field, charges) == 0 }
  }
}

// No field that adds as much comes before this one.
pub spec fn wins_ties(heaviest: Share?, charges: [Charge]) -> Bool {
  share = heaviest else return true
  any at, charge in charges {
    charge.field == share.field and every earlier in charges[..at] {
      worst_share(earlier.field, charges) < share.cost.micros()
    }
  }
}

// The limits and the rates are sound, and their worst case isn't too long for a Time.
pub spec fn can_project(fixed: Time, measures: [Measure], field_rates: [Rate]) -> Bool {
  rates.is_acceptable(measures, field_rates)
    and rates.charges_for(measures, field_rates) returns charges
    and worst_cost(fixed, charges) <= longest_time.micros()
}

// It has the charges that these sizes and rates give, and costs their worst case.
pub spec fn is_projection_of(
  projection: Projection,
  fixed: Time,
  measures: [Measure],
  field_rates: [Rate],
) -> Bool {
  projection.cost.micros() == worst_cost(fixed, projection.charges)
    and rates.are_charges_for(projection.charges, measures, field_rates)
}

// Matches the rates to the sizes, and projects the charges that they give. The sizes have a type's
// limits and caps, or the lower ones that were declared for a command.
pub fn projection_for(
  command: Str,
  fixed: Time,
  measures: [Measure],
  field_rates: [Rate],
) -> Projection fails Problem {
  claim succeeds == can_project(fixed, measures, field_rates)
  claim if succeeds { rates.are_limited(measures, field_rates) }
  claim if succeeds {
    result.command == command and is_projection_of(result, fixed, measures, field_rates)
  }

  project(command, fixed, rates.charges_for(measures, field_rates)) else fail Problem.too_large
}

// Returns none if the worst case is too long for a Time.
pub fn project(command: Str, fixed: Time, charges: [Charge]) -> Projection? {
  claim (result is none) == (worst_cost(fixed, charges) > longest_time.micros())
  claim if result is some(projection) {
    projection.command == command and projection.fixed == fixed and projection.charges == charges
  }

  cost = try Time.of(fixed + try dearest(charges))
  Projection { command, cost, heaviest: heaviest_field(charges), fixed, charges }
}

// Returns what a command costs, given its size for each charge, or none if that's too long for a
// Time.
internal fn Projection.own_cost(self, sizes: [Size]) -> Time? {
  require sizes.size == @charges.size

  claim if mixes.can_fit(@charges, sizes) { result is some(cost) and cost <= @cost }
  claim if result is some(cost) {
    cost.micros()
      == @fixed.micros()
        + range_list(0, sizes.size).sum(at => price_of(@charges[at].price, sizes[at]))
  }

  proof mixes.worst_covers(@charges, sizes)
  var total: Time = @fixed
  for at, charge in @charges {
    invariant total.micros() == @fixed.micros() + mixes.cost_between(@charges, sizes, 0, at)

    proof mixes.sums_split(@charges, sizes, 0, at + 1, sizes.size)
    total = try add_price(total, charge.price, sizes[at])
  }

  total
}

// Returns the projection of one command, given its size for each charge, or none if that's too long
// for a Time.
internal fn Projection.own_projection(self, sizes: [Size]) -> Projection? {
  require sizes.size == @charges.size

  spec cost = @fixed.micros() + mixes.cost_between(@charges, sizes, 0, sizes.size)
  claim if result is some(own) {
    own.command == @command
      and own.cost.micros() == cost
      and is_heaviest_at(own.heaviest, @charges, sizes)
  } else {
    cost > longest_time.micros()
  }

  claim if mixes.can_fit(@charges, sizes) { result is some(own) and own.cost <= @cost }

  // The command has made its choice of cases, and a collection may have several, so all are added.
  exact =
    List.filled_by(sizes.size, at => Charge { ..@charges[at], cases: [], quantity: sizes[at] })
  proof mixes.worst_covers(@charges, sizes)
  proof plain_worst(exact)
  prove worst_of(exact, 0, false) == mixes.cost_between(@charges, sizes, 0, sizes.size)
  prove every charge in @charges {
    worst_share(charge.field, exact) == share_at(charge.field, @charges, sizes)
  } by {
    plain_worst(exact.filter(other => other.field == charge.field))
  }

  project(@command, @fixed, exact)
}

// With no variants, the worst case is a plain sum.
proof fn plain_worst(charges: [Charge]) {
  require every charge in charges { charge.cases.is_empty() }
  claim worst_of(charges, 0, false)
    == charges.sum(charge => price_of(charge.price, charge.quantity))

  if charges.size > 0 { plain_worst(charges[1..]) }
}

fn share_of(field: Str, charges: [Charge]) -> Share {
  claim result.field == field and result.cost.micros() == worst_share(field, charges)

  own = charges.filter(charge => charge.field == field)
  Share { field, cost: dearest(own) else panic("a share is within the total") }
}

// The first field wins a tie. Returns none if no field costs anything.
fn heaviest_field(charges: [Charge]) -> Share? {
  claim is_heaviest(result, charges)
  claim wins_ties(result, charges)

  var heaviest: Share? = none
  for at, charge in charges {
    if at > 0 and charges[at - 1].field == charge.field { continue }
    share = share_of(charge.field, charges)
    if share.cost > (heaviest?.cost else 0s) { heaviest = share }
  }

  heaviest
}
