// Says which sizes one command can have together, given that each value of a variant is in just one
// case, and proves that those never cost more than the worst case. None of this is built.

import ./costs { Charge }
import ./sizes { Case }

// Sort a collection's items by their cases, and lay them along a line that a full collection would
// just fill. A charge's span is the stretch of the items that are in all of its cases. Outside a
// collection, the case that the command has takes the whole line, and the others take none of it.
pub spec data Span { start: Int, end: Int }

pub spec data Layout { length: Int, spans: [Span] }

// No size is over its span's part of its worst case, and no two cases of a variant overlap.
pub spec fn fits(charges: [Charge], sizes: [Size], layout: Layout) -> Bool {
  layout.length >= 1
    and sizes.size == charges.size
    and layout.spans.size == charges.size
    and (every at, span in layout.spans {
      0 <= span.start <= span.end <= layout.length
        and sizes[at] * layout.length <= charges[at].quantity * (span.end - span.start)
    })
    and every at, charge in charges {
      every depth, case in charge.cases {
        every later in at + 1..charges.size {
          if costs.is_rival(charges[later], case, depth) {
            layout.spans[at].end <= layout.spans[later].start
              and (costs.can_mix(case) or sizes[at] == 0 or sizes[later] == 0)
          }
        }
      }
    }
}

// proved.stet shows that ordinary commands meet this.
pub spec fn can_fit(charges: [Charge], sizes: [Size]) -> Bool {
  any layout: Layout { fits(charges, sizes, layout) }
}

// What some of the charges come to at these sizes, in microseconds.
pub spec fn cost_between(charges: [Charge], sizes: [Size], from: Int, to: Int) -> Int {
  require 0 <= from <= to <= charges.size, sizes.size == charges.size

  range_list(from, to).sum(at => costs.price_of(charges[at].price, sizes[at]))
}

// No mix of cases costs more than the worst case that a projection counts.
pub proof fn worst_covers(charges: [Charge], sizes: [Size]) {
  claim if can_fit(charges, sizes) {
    cost_between(charges, sizes, 0, charges.size) <= costs.worst_of(charges, 0, false)
  }

  prove every layout: Layout {
    if fits(charges, sizes, layout) {
      cost_between(charges, sizes, 0, charges.size) <= costs.worst_of(charges, 0, false)
    }
  } by {
    if fits(charges, sizes, layout) { outside_mix(charges, sizes, layout, 0, charges.size, 0) }
  }
}

// This and `inside_mix` take the charges apart as `worst_of` does. Outside a mix, only one case of
// a variant has any size.
proof fn outside_mix(
  charges: [Charge],
  sizes: [Size],
  layout: Layout,
  from: Int,
  to: Int,
  depth: Int,
) {
  require fits(charges, sizes, layout), 0 <= from <= to <= charges.size, depth >= 0
  decreases (to - from, (charges.get(from)?.cases.size else 0) - depth)
  claim cost_between(charges, sizes, from, to) <= costs.worst_of(charges[from..to], depth, false)

  if from == to { return }
  run = charges[from..to]
  first = charges[from]
  case = first.cases.get(depth) else {
    span = layout.spans[from]
    within_worst(first, sizes[from], span.end - span.start, layout.length)
    sums_split(charges, sizes, from, from + 1, to)
    prove run[1..] == charges[from + 1..to]
    outside_mix(charges, sizes, layout, from + 1, to, depth)
    return
  }

  split = from + costs.case_end(run, case, depth)
  end = from + costs.variant_end(run, case, depth)
  sums_split(charges, sizes, from, split, end)
  rivals_are_apart(charges, sizes, layout, from, split, end, case, depth)
  outside_mix(charges, sizes, layout, end, to, depth)
  if split < end and costs.can_mix(case) {
    middle = last_end(layout.spans, from, split, 0)
    inside_mix(charges, sizes, layout, from, split, depth + 1, 0, middle)
    inside_mix(charges, sizes, layout, split, end, depth, middle, layout.length)
    this_case = costs.worst_of(charges[from..split], depth + 1, true)
    other_cases = costs.worst_of(charges[split..end], depth, true)
    dearer_covers_both(this_case, other_cases, 0, middle, layout.length)
    unrounded = cost_between(charges, sizes, from, end) - roundings(charges, from, end)
    cancel(unrounded, max(this_case, other_cases), layout.length)
  } else {
    unused_is_free(charges, sizes, from, split)  // Either this case has no sizes,
    unused_is_free(charges, sizes, split, end)   // or none of the others has.
    outside_mix(charges, sizes, layout, from, split, depth + 1)
    outside_mix(charges, sizes, layout, split, end, depth)
  }
}

// Rounding aside, the items from `low` to `high` cost at most their part of the dearest case.
proof fn inside_mix(
  charges: [Charge],
  sizes: [Size],
  layout: Layout,
  from: Int,
  to: Int,
  depth: Int,
  low: Int,
  high: Int,
) {
  require fits(charges, sizes, layout), 0 <= from <= to <= charges.size, depth >= 0, low <= high
  require every at in from..to {
    low <= layout.spans[at].start and layout.spans[at].end <= high
  }

  decreases (to - from, (charges.get(from)?.cases.size else 0) - depth)
  claim (cost_between(charges, sizes, from, to) - roundings(charges, from, to)) * layout.length
    <= (high - low) * costs.worst_of(charges[from..to], depth, true)

  if from == to { return }
  run = charges[from..to]
  first = charges[from]
  case = first.cases.get(depth) else {
    span = layout.spans[from]
    within_part(first, sizes[from], span.end - span.start, high - low, layout.length)
    sums_split(charges, sizes, from, from + 1, to)
    prove run[1..] == charges[from + 1..to]
    inside_mix(charges, sizes, layout, from + 1, to, depth, low, high)
    return
  }

  split = from + costs.case_end(run, case, depth)
  end = from + costs.variant_end(run, case, depth)
  variant_splits(charges, from, to, case, depth)
  sums_split(charges, sizes, from, split, end)
  sums_split(charges, sizes, from, end, to)
  middle = last_end(layout.spans, from, split, low)
  inside_mix(charges, sizes, layout, from, split, depth + 1, low, middle)
  inside_mix(charges, sizes, layout, split, end, depth, middle, high)
  inside_mix(charges, sizes, layout, end, to, depth, low, high)
  this_case = costs.worst_of(charges[from..split], depth + 1, true)
  other_cases = costs.worst_of(charges[split..end], depth, true)
  dearer_covers_both(this_case, other_cases, low, middle, high)
}

proof fn dearer_covers_both(a: Int, b: Int, low: Int, middle: Int, high: Int) {
  require low <= middle <= high
  claim (middle - low) * a + (high - middle) * b <= (high - low) * max(a, b)
}

proof fn cancel(a: Int, b: Int, factor: Int) {
  claim if factor > 0 and a * factor <= factor * b { a <= b }
}

spec fn roundings(charges: [Charge], from: Int, to: Int) -> Int {
  require 0 <= from <= to <= charges.size

  charges[from..to].count(charge => costs.can_round(charge))
}

// Where the last of these spans ends, or `low` if that's later.
spec fn last_end(spans: [Span], from: Int, to: Int, low: Int) -> Int {
  require 0 <= from <= to <= spans.size
  decreases to - from
  claim low <= result and every at in from..to { spans[at].end <= result }
  claim result == low or any at in from..to { spans[at].end == result }

  if from == to { low } else { max(last_end(spans, from, to - 1, low), spans[to - 1].end) }
}

proof fn variant_splits(charges: [Charge], from: Int, to: Int, case: Case, depth: Int) {
  require 0 <= from < to <= charges.size, charges[from].cases.get(depth) == case

  spec run = charges[from..to]
  spec split = from + costs.case_end(run, case, depth)
  spec end = from + costs.variant_end(run, case, depth)
  claim from < split <= end <= to
  claim every at in from..split { charges[at].cases.get(depth) == case }
  claim every at in split..end { costs.is_rival(charges[at], case, depth) }
  claim run[..split - from] == charges[from..split]
    and run[split - from..end - from] == charges[split..end]
  claim run[end - from..] == charges[end..to] and run[..end - from] == charges[from..end]
}

proof fn rivals_are_apart(
  charges: [Charge],
  sizes: [Size],
  layout: Layout,
  from: Int,
  split: Int,
  end: Int,
  case: Case,
  depth: Int,
) {
  require fits(charges, sizes, layout), 0 <= from <= split <= end <= charges.size
  require every at in from..split { charges[at].cases.get(depth) == case }
  require every at in split..end { costs.is_rival(charges[at], case, depth) }
  claim every at in from..split {
    every later in split..end {
      layout.spans[at].end <= layout.spans[later].start
        and (costs.can_mix(case) or sizes[at] == 0 or sizes[later] == 0)
    }
  }
}

pub proof fn sums_split(charges: [Charge], sizes: [Size], from: Int, at: Int, to: Int) {
  require 0 <= from <= at <= to <= charges.size, sizes.size == charges.size
  claim cost_between(charges, sizes, from, to)
    == cost_between(charges, sizes, from, at) + cost_between(charges, sizes, at, to)
  claim cost_between(charges, sizes, at, to) >= 0
  claim roundings(charges, from, to) == roundings(charges, from, at) + roundings(charges, at, to)
}

proof fn unused_is_free(charges: [Charge], sizes: [Size], from: Int, to: Int) {
  require 0 <= from <= to <= charges.size, sizes.size == charges.size
  claim if every at in from..to { sizes[at] == 0 } { cost_between(charges, sizes, from, to) == 0 }
}

proof fn within_worst(charge: Charge, size: Int, part: Int, length: Int) {
  require size >= 0, 0 <= part <= length, length >= 1, size * length <= charge.quantity * part
  claim costs.price_of(charge.price, size) <= costs.price_of(charge.price, charge.quantity)
}

// A price that's rounded up is less than 1us over the exact one.
proof fn within_part(charge: Charge, size: Int, part: Int, room: Int, length: Int) {
  require size >= 0, 0 <= part <= room, length >= 1, size * length <= charge.quantity * part

  spec rounding = if costs.can_round(charge) { 1 } else { 0 }
  spec cost = costs.price_of(charge.price, size) - rounding
  spec worst = costs.price_of(charge.price, charge.quantity)
  claim cost * length <= room * worst

  time = charge.price.time.micros()
  divisor = charge.price.divided_by
  prove cost * divisor <= size * time
  prove cost * divisor * length <= size * time * length
  prove charge.quantity * time * part <= worst * divisor * part
}
