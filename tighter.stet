// Proves that lower limits never give a higher projection. None of this is built.

import ./costs { Charge }
import ./measures { BlockSize }
import ./rates { Rate }
import ./sizes { Measure }

// The same sizes, and no limit is higher or has gone.
pub spec fn are_tighter(lowered: [Measure], measures: [Measure]) -> Bool {
  lowered.size == measures.size and every at, measure in measures {
    lowered[at] == Measure { ..measure, limit: lowered[at].limit }
      and if measure.limit is some(before) { lowered[at].limit is some(after) and after <= before }
  }
}

// The same charges, and no worst case is larger.
pub spec fn are_within(lowered: [Charge], charges: [Charge]) -> Bool {
  lowered.size == charges.size and every at, charge in charges {
    lowered[at].route == charge.route
      and lowered[at].cases == charge.cases
      and lowered[at].price == charge.price
      and lowered[at].quantity <= charge.quantity
  }
}

// With the same rates, tighter limits give charges that are within the others, and cost no more.
pub proof fn charges_fall(
  low: [Charge],
  high: [Charge],
  lowered: [Measure],
  measures: [Measure],
  field_rates: [Rate],
) {
  require are_tighter(lowered, measures)
  require rates.are_charges_for(low, lowered, field_rates)
  require rates.are_charges_for(high, measures, field_rates)
  require rates.are_limited(measures, field_rates)
  claim are_within(low, high) and costs.worst_of(low, 0, false) <= costs.worst_of(high, 0, false)

  charged = measures.filter(measure => rates.is_charged(measure, field_rates))
  charged_low = lowered.filter(measure => rates.is_charged(measure, field_rates))
  same_are_charged(lowered, measures, field_rates)
  prove every at, measure in charged { low[at].quantity <= high[at].quantity } by {
    size_falls(charged_low[at], measure, high[at].price.block_size, lowered, measures)
  }

  worst_falls(low, high, 0, false)
}

proof fn same_are_charged(lowered: [Measure], measures: [Measure], field_rates: [Rate]) {
  require are_tighter(lowered, measures)
  claim are_tighter(
    lowered.filter(measure => rates.is_charged(measure, field_rates)),
    measures.filter(measure => rates.is_charged(measure, field_rates)),
  )

  if measures.size > 0 {
    same_are_charged(lowered[..measures.size - 1], measures[..measures.size - 1], field_rates)
  }
}

proof fn worst_falls(lowered: [Charge], charges: [Charge], depth: Int, is_in_mix: Bool) {
  require are_within(lowered, charges), depth >= 0
  decreases (charges.size, (charges.first()?.cases.size else 0) - depth)
  claim costs.worst_of(lowered, depth, is_in_mix) <= costs.worst_of(charges, depth, is_in_mix)

  first = charges.first() else return
  case = first.cases.get(depth) else {
    price_falls(first.price, lowered[0].quantity, first.quantity)
    worst_falls(lowered[1..], charges[1..], depth, is_in_mix)
    return
  }

  split = costs.case_end(charges, case, depth)
  end = costs.variant_end(charges, case, depth)
  prove costs.case_end(lowered, case, depth) == split
  prove costs.variant_end(lowered, case, depth) == end
  is_mix = not is_in_mix and split < end and costs.can_mix(case)
  rounding_falls(lowered[..end], charges[..end])
  worst_falls(lowered[..split], charges[..split], depth + 1, is_in_mix or is_mix)
  worst_falls(lowered[split..end], charges[split..end], depth, is_in_mix or is_mix)
  worst_falls(lowered[end..], charges[end..], depth, is_in_mix)
}

proof fn price_falls(price: costs.Price, low: Int, high: Int) {
  require 0 <= low <= high
  claim costs.price_of(price, low) <= costs.price_of(price, high)
}

proof fn rounding_falls(lowered: [Charge], charges: [Charge]) {
  require are_within(lowered, charges)
  claim lowered.count(charge => costs.can_round(charge))
    <= charges.count(charge => costs.can_round(charge))

  if charges.size > 0 {
    rounding_falls(lowered[..charges.size - 1], charges[..charges.size - 1])
  }
}

proof fn size_falls(
  low: Measure,
  high: Measure,
  block_size: BlockSize,
  lowered: [Measure],
  measures: [Measure],
) {
  require are_tighter(lowered, measures), low.name == high.name
  require high.limit is some(before) and low.limit is some(after) and after <= before
  require rates.is_enclosed(high, measures)
  claim 0
    <= rates.worst_size(low, block_size, lowered)
    <= rates.worst_size(high, block_size, measures)

  if measures.size > 0 {
    size_falls(low, high, block_size, lowered[..measures.size - 1], measures[..measures.size - 1])
  }
}
