// What comes of registering a type. These only go through `register_with_assumed_caps` if they're
// given a list of caps, which may be empty.

import admission { Cap, Measured, Problem, Rate, Refusal, Time }

// Returns the cost of the type's projection.
pub fn cost<Command: Measured>(fixed: Time, rates: [Rate], caps: List<Cap>? = none) -> Duration
    fails Refusal {
  assumed = caps else return admission.register<Command>(fixed, rates).projection.cost
  admission.register_with_assumed_caps<Command>(fixed, rates, assumed).projection.cost
}

// Returns why the type is refused, or none if it isn't.
pub fn problem<Command: Measured>(rates: [Rate], caps: List<Cap>? = none) -> Problem? {
  _ = cost<Command>(200us, rates, caps) catch refusal { return refusal.problem }
  none
}
