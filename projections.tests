import ./costs { Divisor, Price }

fn charge(field: Str, quantity: Size, time: Time, divided_by: Divisor = 1) -> Charge {
  Charge { field, route: [], cases: [], price: Price { time, divided_by }, quantity }
}

test "the worst case is the fixed cost plus each size at its limit" {
  projection =
    project("Put", 100us, [charge("keys", 500, 10us), charge("value", 4 << 20, 2ms, 1 << 20)])
  expect projection?.cost == 13_100us
  expect projection?.heaviest == Share { field: "value", cost: 8ms }
}

test "a fraction of a microsecond is rounded up" {
  expect project("Put", 0s, [charge("key", 1, 1us, 1000)])?.cost == 1us
  expect project("Put", 0s, [charge("key", 1000, 1us, 1000)])?.cost == 1us
  expect project("Put", 0s, [charge("key", 1001, 1us, 1000)])?.cost == 2us
}

fn heaviest(charges: [Charge]) -> Text? { (try (try project("Put", 1s, charges)).heaviest).field }

test "a field's share is all of its charges together" {
  expect heaviest([charge("keys", 3, 1ms), charge("value", 4, 1ms), charge("keys", 3, 1ms)])
    == "keys"
}

expect heaviest([charge("first", 2, 1ms), charge("second", 1, 2ms)]) == "first"
expect heaviest([]) is none
expect heaviest([charge("empty", 0, 1ms)]) is none

test "a cost that's too long for a Time isn't cut short" {
  expect project("Put", longest_time, [])?.cost == longest_time
  expect project("Put", longest_time, [charge("key", 1, 1us)]) is none
  expect project("Put", 0s, [charge("value", 1 << 56, longest_time)]) is none
  expect project("Put", 0s, [charge("value", 1 << 56, longest_time, 1 << 56)])?.cost == longest_time
}
