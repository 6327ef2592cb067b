// Matches an operator's rates to a command type's sizes.

must only panic explicitly

import ./blocks { in_blocks, whole_blocks }
import ./costs { Charge, Price, price_of }
import ./measures { BlockSize }
import ./refusals { Problem }
import ./sizes { Doubt, Measure }

pub type Basis = per_byte(Price) | per_item(Price) | free

// What one size of a command costs.
pub data Rate { field: Text, basis: Basis }

pub spec fn is_charged(measure: Measure, rates: [Rate]) -> Bool {
  any rate in rates { rate.field == measure.name and rate.basis is not :free }
}

// A text or a collection always needs a limit. A number takes the same room whatever its value, so
// it only needs one if it's charged for.
pub spec fn lacks_limit(measure: Measure, rates: [Rate]) -> Bool {
  measure.limit is none and (measure.unit is not :number or is_charged(measure, rates))
}

pub spec fn needs_rewording(measure: Measure, rates: [Rate]) -> Bool {
  measure.doubt is not none and is_charged(measure, rates)
}

spec fn is_doubted(name: Str, doubt: Doubt, measures: [Measure], rates: [Rate]) -> Bool {
  any measure in measures {
    measure.name == name and measure.doubt == doubt and is_charged(measure, rates)
  }
}

// A size's own limit in whole blocks, times the limit of each collection whose items it's named as
// being in.
pub spec fn worst_size(measure: Measure, block_size: BlockSize, measures: [Measure]) -> Int {
  last = measures.last() else return in_blocks(measure.limit else 0, block_size)
  so_far = worst_size(measure, block_size, measures[..measures.size - 1])
  if measure.name.starts_with(last.name + "[]") { so_far * (last.limit else 0) } else { so_far }
}

// Each collection whose items it's named as being in has a limit.
pub spec fn is_enclosed(measure: Measure, measures: [Measure]) -> Bool {
  every outer in measures {
    outer.limit is not none or not measure.name.starts_with(outer.name + "[]")
  }
}

// Each size that's charged for has a limit, and so has every collection around it.
pub spec fn are_limited(measures: [Measure], rates: [Rate]) -> Bool {
  every measure in measures {
    if is_charged(measure, rates) { measure.limit is not none and is_enclosed(measure, measures) }
  }
}

spec fn are_distinct(rates: [Rate]) -> Bool {
  every i in 0..rates.size {
    every j in 0..i { rates[j].field != rates[i].field }
  }
}

spec fn has_price(rate: Rate, price: Price) -> Bool {
  rate.basis is :per_byte(given) | :per_item(given) and given == price
}

spec fn is_charge_for(
  charge: Charge,
  measure: Measure,
  measures: [Measure],
  rates: [Rate],
) -> Bool {
  charge.field == measure.field()
    and charge.route == measure.route
    and charge.cases == measure.cases
    and charge.quantity == worst_size(measure, charge.price.block_size, measures)
    and every rate in rates { rate.field != measure.name or has_price(rate, charge.price) }
}

// One charge for each size that's charged for, in the same order, and no others.
pub spec fn are_charges_for(charges: [Charge], measures: [Measure], rates: [Rate]) -> Bool {
  charged = measures.filter(measure => is_charged(measure, rates))
  charges.size == charged.size
    and every at, measure in charged { is_charge_for(charges[at], measure, measures, rates) }
}

pub spec fn has_zero_rate(measure: Measure, rates: [Rate]) -> Bool {
  any rate in rates {
    rate.field == measure.name
      and rate.basis is :per_byte(price) | :per_item(price)
      and price.time == 0s
  }
}

// Each size is marked as free, or else even one byte or item of it costs something.
pub spec fn is_free_only_if_marked(charges: [Charge], measures: [Measure], rates: [Rate]) -> Bool {
  every measure in measures {
    (any rate in rates { rate.field == measure.name and rate.basis is :free })
      or any charge in charges {
        charge.route == measure.route and price_of(charge.price, 1) > 0
      }
  }
}

pub proof fn nothing_else_is_free(charges: [Charge], measures: [Measure], rates: [Rate]) {
  require are_charges_for(charges, measures, rates)
  require every measure in measures {
    is_rated(measure, rates) and not has_zero_rate(measure, rates)
  }

  claim is_free_only_if_marked(charges, measures, rates)
}

spec fn is_in_unit(rate: Rate, measure: Measure) -> Bool {
  not (rate.basis is :per_byte(_) and measure.unit is :items)
    and not (rate.basis is :per_item(_) and measure.unit is :bytes)
    and not (rate.basis is :per_item(price) and price.block_size != 1)
}

// It has a rate, and that's in the right unit.
spec fn is_rated(measure: Measure, rates: [Rate]) -> Bool {
  (any rate in rates { rate.field == measure.name })
    and every rate in rates { rate.field != measure.name or is_in_unit(rate, measure) }
}

spec fn can_be_counted(measure: Measure, measures: [Measure], rates: [Rate]) -> Bool {
  every rate in rates {
    if rate.field == measure.name and rate.basis is :per_byte(price) | :per_item(price) {
      worst_size(measure, price.block_size, measures) <= 1 << 56
    }
  }
}

// Nothing is wrong with the limits or the rates.
pub spec fn is_acceptable(measures: [Measure], rates: [Rate]) -> Bool {
  are_distinct(rates)
    and (every rate in rates {
      any measure in measures { measure.name == rate.field }
    })
    and every measure in measures {
      not lacks_limit(measure, rates)
        and not needs_rewording(measure, rates)
        and is_rated(measure, rates)
        and can_be_counted(measure, measures, rates)
    }
}

// A size with no limit is named first, and then one that may have a limit that can't be read. Each
// really has that problem, and any other problem means that nothing is wrong with the limits.
spec fn is_right_about_limits(problem: Problem, measures: [Measure], rates: [Rate]) -> Bool {
  is_unbounded = any measure in measures {
    lacks_limit(measure, rates) and not needs_rewording(measure, rates)
  }

  match problem {
    :unbounded(name) => is_unbounded
      and any measure in measures { measure.name == name and lacks_limit(measure, rates) }
    :unreadable(name) => not is_unbounded and is_doubted(name, :condition, measures, rates)
    :may_be_claimed(name) => not is_unbounded and is_doubted(name, :hidden_claim, measures, rates)
    else => not is_unbounded and every measure in measures { not needs_rewording(measure, rates) }
  }
}

// Returns a charge for each size that isn't marked as free, in the order of the type's fields. It
// accepts a rate of zero time, which is left to `check_no_zero_rates`.
pub fn charges_for(measures: [Measure], rates: [Rate]) -> List<Charge> fails Problem {
  claim succeeds == is_acceptable(measures, rates)
  claim if succeeds {
    are_charges_for(result, measures, rates) and are_limited(measures, rates)
  }

  claim if fails Problem(problem) { is_right_about_limits(problem, measures, rates) }

  check_limits(measures, rates)
  check_names(measures, rates.map(rate => rate.field))
  var charges = List<Charge>()
  for at, measure in measures {
    invariant charges.size == measures[..at].filter(done => is_charged(done, rates)).size
    invariant every i, done in measures[..at].filter(each_one => is_charged(each_one, rates)) {
      is_charge_for(charges[i], done, measures, rates)
    }

    price = price_for(measure, rates) else continue
    quantity = total_limit(measure, price.block_size, measures) else fail Problem.too_large
    charges.push(Charge {
      field: measure.field(),
      route: measure.route,
      cases: measure.cases,
      price,
      quantity,
    })
  }

  charges
}

// Fails with the first size that has no limit, or else the first whose limit is in doubt.
fn check_limits(measures: [Measure], rates: [Rate]) {
  var first_doubt: Problem? = none
  for at, measure in measures {
    invariant (first_doubt is none)
      == every done in measures[..at] { not needs_rewording(done, rates) }

    is_priced = rates.any(rate => rate.field == measure.name and rate.basis is not :free)
    if measure.doubt is some(doubt) and is_priced {
      first_doubt = first_doubt else match doubt {
        :condition => :unreadable(measure.name)
        :hidden_claim => :may_be_claimed(measure.name)
      }
    } else if measure.limit is none and (measure.unit is not :number or is_priced) {
      fail Problem.unbounded(measure.name)
    }
  }

  if first_doubt is some(problem) { fail problem }
}

// Each name has to be a size's, and be listed once.
pub fn check_names(measures: [Measure], names: [Text]) {
  claim succeeds == every at, name in names {
    (any measure in measures { measure.name == name }) and not names[..at].has(name)
  }

  for at, name in names {
    if not measures.any(measure => measure.name == name) { fail Problem.unknown_field(name) }
    if names[..at].has(name) { fail Problem.repeated(name) }
  }
}

// A time of zero is most likely one that was divided, as `2ms / mib` is, and not meant to be free.
pub fn check_no_zero_rates(measures: [Measure], rates: [Rate]) fails Problem {
  claim match measures.first_where(measure => has_zero_rate(measure, rates)) {
    some(first) => fails :zero_rate(name) and name == first.name
    none => succeeds
  }

  zeros =
    rates.filter(rate => rate.basis is :per_byte(price) | :per_item(price) and price.time == 0s)
  for measure in measures {
    if zeros.any(rate => rate.field == measure.name) { fail :zero_rate(measure.name) }
  }
}

// Returns none if the size is free. One that was forgotten mustn't be.
fn price_for(measure: Measure, rates: [Rate]) -> Price? {
  proved require are_distinct(rates)

  claim succeeds == is_rated(measure, rates)
  claim if succeeds { (result is not none) == is_charged(measure, rates) }
  claim if succeeds and result is some(price) {
    every rate in rates { rate.field != measure.name or has_price(rate, price) }
  }

  rate = rates.first_where(each_rate => each_rate.field == measure.name)
    else fail Problem.missing_rate(measure.name)

  match (rate.basis, measure.unit) {
    (:free, _) => none
    (:per_item(price), _) if price.block_size != 1 => fail Problem.wrong_unit(measure.name)
    (:per_byte(price), :bytes | :number) | (:per_item(price), :items | :number) => price
    (:per_byte(_), :items) | (:per_item(_), :bytes) => fail Problem.wrong_unit(measure.name)
  }
}

// The most that a size can come to over a whole command, with every collection around it full and
// each item in blocks of its own. Returns none if that's too large for a Size.
fn total_limit(measure: Measure, block_size: BlockSize, measures: [Measure]) -> Size? {
  spec exact = worst_size(measure, block_size, measures)
  claim if result is some(size) { size == exact } else { exact > 1 << 56 }
  claim is_enclosed(measure, measures)

  own_limit = measure.limit else panic("a charged size has a limit")
  var total = whole_blocks(own_limit, block_size)
  for collection in measures {
    if not measure.is_inside(collection) { continue }
    count = collection.limit else panic("a collection has a limit")
    total = times(total, count)
  }

  total
}

// None stands for a size that's too large, and a collection that's always empty holds none of it.
fn times(size: Size?, count: Size) -> Size? {
  if count == 0 { return 0 }
  Size.of(try (try size).checked_mul(count))
}
