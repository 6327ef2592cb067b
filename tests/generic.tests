// An importer's generic code can register a type of its own that holds any measured type.

import admission { CommandType, Measured, Rate, Refusal, Share, free, register }
import ./commands { Put, bytes }

data Envelope<T> { body: T }

fn register_envelope<T: Measured>(rates: [Rate]) -> CommandType<Envelope<T>> {
  register<Envelope<T>>(200us, rates)
}

test "an envelope is projected as it is when it's registered directly" {
  rates = [free("body.key"), bytes("body.payload")]
  for envelopes in [register_envelope<Put>(rates), register<Envelope<Put>>(200us, rates)] {
    expect envelopes.projection.command == "Envelope" and envelopes.projection.cost == 8200us
    expect envelopes.projection.heaviest == Share { field: "body", cost: 8ms }
  }
}

type Read { pub readonly length: u32 }

test "an envelope is refused for what it holds" {
  expect register_envelope<Text>([bytes("body")]) fails Refusal { problem: :unbounded("body"), .. }

  expect register_envelope<Read>([bytes("body.length")]) fails Refusal {
    problem: :may_be_claimed("body.length"),
    ..,
  }
}
