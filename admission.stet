// Keeps a storage service's queue within its latency bound, by rejecting the commands that could
// finish too late.

pub module

import ./caps
import ./costs
import ./declarations
import ./gate
import ./measures
import ./mixes
import ./projections
import ./rates
import ./refusals
import ./sizes { Measure }
import ./tighter

pub trait Measured = measures.Measured

// An importer that saves one of these, such as a Rate, records which module declares each type in
// it. So moving a declaration stops that importer's release until it has run `stet accept` again.
pub type Time = costs.Time
pub type Divisor = costs.Divisor
pub type BlockSize = measures.BlockSize
pub type Price = costs.Price
pub type Share = costs.Share
pub type Projection = projections.Projection
pub type Basis = rates.Basis
pub type Rate = rates.Rate
pub type Cap = caps.Cap
pub type OverCap = caps.OverCap
pub type Declared = declarations.Declared
pub type BadDeclaration = declarations.BadDeclaration
pub type Problem = refusals.Problem
pub type Refusal = refusals.Refusal
pub type Gate<Id> = gate.Gate<Id>
pub type Late = gate.Late
pub type Rejection = gate.Rejection
pub type CostsMore = gate.CostsMore
pub type NotOutstanding = gate.NotOutstanding

// Charges time / divided_by for each byte of a text or a list of bytes, or for each one that an
// integer asks for. So `per_byte("value", 2ms, divided_by: 1 << 20)` is 2 ms a MiB. The size is
// first rounded up to whole blocks, and inside a collection, each item's is by itself.
pub fn per_byte(
  field: Str,
  time: Time,
  divided_by: Divisor = 1,
  block_size: BlockSize = 1,
) -> Rate {
  Rate { field, basis: :per_byte(Price { time, divided_by, block_size }) }
}

// Charges time / divided_by for each item of a collection, or for each one that an integer asks
// for.
pub fn per_item(field: Str, time: Time, divided_by: Divisor = 1) -> Rate {
  Rate { field, basis: :per_item(Price { time, divided_by }) }
}

// Says that a field's size adds nothing to the cost.
pub fn free(field: Str) -> Rate { Rate { field, basis: :free } }

// A command type that has been registered, and the worst case of any command of that type.
pub type CommandType<Command> {
  pub readonly projection: Projection,
  fixed: Time,
  sizes: List<Measure>,
  field_rates: List<Rate>,
}
  claim rates.are_limited(@sizes, @field_rates)
  claim projections.is_projection_of(@projection, @fixed, @sizes, @field_rates)
  claim rates.is_free_only_if_marked(@projection.charges, @sizes, @field_rates)

// Registering asks one thing more than projecting does, which is that no rate has a time of zero.
// Such a rate can still be projected, so it's looked for once, and not again for declared sizes.
spec fn can_register<Command: Measured>(fixed: Time, field_rates: [Rate], assumed: [Cap]) -> Bool {
  measures.measures_of<Command>() returns found
    and caps.with_caps(found, assumed) returns capped
    and projections.can_project(fixed, capped, field_rates)
    and every size in capped { not rates.has_zero_rate(size, field_rates) }
}

// It keeps what it was given, and is projected from Command's sizes with the caps as their limits.
spec fn is_registered<Command: Measured>(
  registered: CommandType<Command>,
  fixed: Time,
  field_rates: [Rate],
  assumed: [Cap],
) -> Bool {
  measures.measures_of<Command>() returns found
    and caps.with_caps(found, assumed) returns capped
    and registered.fixed == fixed
    and registered.field_rates == field_rates
    and registered.sizes == capped
    and projections.is_projection_of(registered.projection, fixed, capped, field_rates)
}

// Reads the limits on Command's fields, and works out its worst case: the fixed cost, plus each
// rate at its field's limit in whole blocks, with a variant as its dearest case. Every text,
// collection and integer needs a rate, which may be `free`, but can't have a time of zero.
pub fn register<Command: Measured>(fixed: Time, field_rates: [Rate]) -> CommandType<Command>
    fails Refusal {
  claim succeeds == can_register<Command>(fixed, field_rates, [])
  claim if succeeds { is_registered(result, fixed, field_rates, []) }

  command_type<Command>(fixed, field_rates, [])
}

// Like `register`, but each cap stands in for the limit of a field that has none.
pub restricted fn register_with_assumed_caps<Command: Measured>(
  fixed: Time,
  field_rates: [Rate],
  assumed: [Cap],
) -> CommandType<Command> fails Refusal {
  weakens "Only `projection_of` checks a command against the caps, so one that's over a cap can cost more than its type's projection."

  claim succeeds == can_register<Command>(fixed, field_rates, assumed)
  claim if succeeds { is_registered(result, fixed, field_rates, assumed) }

  command_type<Command>(fixed, field_rates, assumed)
}

// Registers a type: lists its sizes, puts in the caps, and projects those sizes at the rates.
fn command_type<Command: Measured>(
  fixed: Time,
  field_rates: [Rate],
  assumed: [Cap],
) -> CommandType<Command> {
  claim succeeds == can_register<Command>(fixed, field_rates, assumed)
  claim if succeeds { is_registered(result, fixed, field_rates, assumed) }

  name = measures.command_name<Command>
  {
    sizes = caps.with_caps(measures.measures_of<Command>(), assumed)
    projection = projections.projection_for(name, fixed, sizes, field_rates)

    // This is last, so any other problem is named first.
    rates.check_no_zero_rates(sizes, field_rates)
    proof rates.nothing_else_is_free(projection.charges, sizes, field_rates)
    CommandType { projection, fixed, sizes, field_rates }
  } catch problem {
    fail Refusal { command: name, problem }
  }
}

// How many bytes or items the command is charged for, in whole blocks.
fn charged_size(command: any Measured, charge: costs.Charge) -> Size? {
  measures.size_in(command, charge.route, charge.price.block_size)
}

// Returns what one command costs by the same rates, for comparing them with the times that you
// measure. It's none if that's too much to count, which takes a field that's over its assumed cap.
pub fn CommandType.cost_of<Command: Measured>(self, command: Command) -> Time? {
  spec found = @projection.charges.filter_map(charge => charged_size(command, charge))
  spec is_within_limits = mixes.can_fit(@projection.charges, found)

  claim if is_within_limits { result is some(cost) and cost <= @projection.cost }

  var sizes = List<Size>()
  for charge in @projection.charges { sizes.push(try charged_size(command, charge)) }
  @projection.own_cost(sizes)
}

// Returns a projection for this command alone, which is exactly what it costs. It fails if any size
// is over its assumed cap. It looks at a collection's items, but never at bytes.
pub fn CommandType.projection_of<Command: Measured>(self, command: Command) -> Projection
    fails OverCap {
  spec found = @projection.charges.filter_map(charge => charged_size(command, charge))

  claim succeeds == every size in @sizes { not caps.is_over_cap(command, size) }
  claim if succeeds {
    found.size == @projection.charges.size
      and result.cost.micros()
        == @fixed.micros() + mixes.cost_between(@projection.charges, found, 0, found.size)
      and projections.is_heaviest_at(result.heaviest, @projection.charges, found)
  }

  claim if succeeds and mixes.can_fit(@projection.charges, found) {
    result.cost <= @projection.cost
  }

  caps.check_caps(command, @sizes)
  sizes = @projection.charges.map(charge => {
    charged_size(command, charge) else panic("a size is within its type's worst case")
  })

  @projection.own_projection(sizes) else panic("a cost is within its type's worst case")
}

// Returns the projection that the type would have with these sizes as its limits, for deciding on a
// command before its body is read. A size that's left out stays at its limit or cap.
pub restricted fn CommandType.projection_from_declared_sizes(
  self,
  declared: [Declared],
) -> Projection fails BadDeclaration {
  weakens "Declared sizes are taken on trust, so a command that's over one can cost more than its projection."

  claim succeeds == declarations.are_allowed(declared, @sizes)
  claim if fails BadDeclaration(fault) { declarations.is_fault(fault, declared, @sizes) }
  claim if succeeds {
    projections.is_projection_of(
      result,
      @fixed,
      declarations.with_declared(@sizes, declared),
      @field_rates,
    )
  }

  // Whatever is declared, it's never above the type's.
  claim if succeeds {
    result.cost <= @projection.cost and tighter.are_within(result.charges, @projection.charges)
  }

  lowered = declarations.with_declared(@sizes, declared)
  projection = projections.projection_for(
    @projection.command, @fixed, lowered, @field_rates,
  ) catch _ {
    panic("lower limits can be projected too")
  }

  proof tighter.charges_fall(projection.charges, @projection.charges, lowered, @sizes, @field_rates)
  projection
}
