// The ways of declaring how much a read asks for.

import admission { Cap, Measured, Rate, Refusal, free, per_byte, per_item }
import ./commands { mib }

const charged = [free("offset"), per_byte("length", 2ms, divided_by: mib)]
const uncharged = [free("offset"), free("length")]
const length_cap = Cap { field: "length", limit: mib }

fn cost<Command: Measured>(rates: [Rate], caps: [Cap] = []) -> Duration {
  if caps.is_empty() {
    return admission.register<Command>(200us, rates).projection.cost
  }

  admission.register_with_assumed_caps<Command>(200us, rates, caps).projection.cost
}

data Read { offset: u64, length: Size }
data LimitedRead { offset: u64, length: Size where it <= mib }

test "a Size with no limit is refused, unless it's free or has a cap" {
  expect cost<Read>(charged) fails Refusal { command: "Read", problem: :unbounded("length") }
  expect cost<Read>(uncharged) == 200us
  expect cost<Read>(charged, [length_cap]) == 2200us
}

test "a Size with a limit can't be given a cap" {
  expect cost<LimitedRead>(charged) == 2200us
  expect cost<LimitedRead>(charged, [length_cap]) fails Refusal {
    problem: :needless_cap("length"),
    ..,
  }
}

data Gather { lengths: List<Size> where it.size <= 8 }

test "a Size in a list needs a limit too" {
  each_item = per_item("lengths", 10us)
  rates = [each_item, per_byte("lengths[]", 2ms, divided_by: mib)]
  expect cost<Gather>(rates) fails Refusal { problem: :unbounded("lengths[]"), .. }
  expect cost<Gather>(rates, [Cap { field: "lengths[]", limit: mib }]) == 16_280us
  expect cost<Gather>([each_item]) == 280us
}
