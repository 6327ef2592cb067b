// Laws that README.md's list of proofs rests on. No code or other proof calls them, so nothing
// would fail if one were deleted, but README.md would then promise more than is proved.

import ./costs { Charge }
import ./mixes { Layout, Span }
import ./tighter

// `cost_of` and `projection_of` only claim to be within the type's projection if `mixes.can_fit`
// holds of a command's sizes. That would be no promise if nothing could fit, so the next two show
// that ordinary commands do.

// With no variants, it's enough that each size is within its worst case.
pub proof fn plain_sizes_fit(charges: [Charge], sizes: [Size]) {
  require sizes.size == charges.size
  require every at, charge in charges { charge.cases.is_empty() and sizes[at] <= charge.quantity }
  claim mixes.can_fit(charges, sizes)

  whole = Span { start: 0, end: 1 }
  prove mixes.fits(charges, sizes, Layout { length: 1, spans: charges.map(_ => whole) })
}

// Two cases fit however they share a collection's items.
pub proof fn shared_items_fit(a: Charge, b: Charge, sizes: [Size], items: Int, in_a: Int) {
  require items >= 1, 0 <= in_a <= items, sizes.size == 2
  require every case in a.cases { costs.can_mix(case) }
  require sizes[0] * items <= a.quantity * in_a, sizes[1] * items <= b.quantity * (items - in_a)
  claim mixes.can_fit([a, b], sizes)

  spans = [Span { start: 0, end: in_a }, Span { start: in_a, end: items }]
  prove mixes.fits([a, b], sizes, Layout { length: items, spans })
}

// `projection_from_declared_sizes` claims that its charges are within the type's. This takes that
// on to README.md's promise that it covers a command that keeps to the declared sizes.

// A command's sizes cost the same by either's charges. So if it keeps to the tighter ones, as it
// does to sizes that were truly declared, it costs no more than their worst case.
pub proof fn tighter_covers(lowered: [Charge], charges: [Charge], sizes: [Size]) {
  require tighter.are_within(lowered, charges),
    sizes.size == charges.size,
    mixes.can_fit(lowered, sizes)
  claim mixes.cost_between(charges, sizes, 0, sizes.size) <= costs.worst_of(lowered, 0, false)

  mixes.worst_covers(lowered, sizes)
}
