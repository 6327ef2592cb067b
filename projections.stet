// Joins the steps from a command type's sizes to its projection, and says what they come to.

must only panic explicitly

import ./costs { Projection, Time, longest_time }
import ./rates { Rate }
import ./refusals { Problem }
import ./sizes { Measure }

pub spec fn can_project(fixed: Time, measures: [Measure], field_rates: [Rate]) -> Bool {
  rates.is_acceptable(measures, field_rates)
    and rates.charges_for(measures, field_rates) returns charges
    and costs.worst_cost(fixed, charges) <= longest_time.micros()
}

pub spec fn can_register(fixed: Time, measures: [Measure], field_rates: [Rate]) -> Bool {
  can_project(fixed, measures, field_rates)
    and every measure in measures { not rates.has_zero_rate(measure, field_rates) }
}

pub spec fn is_projection_of(
  projection: Projection,
  fixed: Time,
  measures: [Measure],
  field_rates: [Rate],
) -> Bool {
  projection.cost.micros() == costs.worst_cost(fixed, projection.charges)
    and rates.are_charges_for(projection.charges, measures, field_rates)
}

pub fn projection_for(
  command: Str,
  fixed: Time,
  measures: [Measure],
  field_rates: [Rate],
) -> Projection fails Problem {
  claim succeeds == can_project(fixed, measures, field_rates)
  claim if succeeds { rates.are_limited(measures, field_rates) }
  claim if succeeds {
    result.command == command and is_projection_of(result, fixed, measures, field_rates)
  }

  costs.project(command, fixed, rates.charges_for(measures, field_rates))
    else fail Problem.too_large
}
