import admission { Cap, Price, Rate, Refusal, free, per_byte, per_item, register_with_assumed_caps }
import ./commands { Append, OpenScan, Put, PutMany, bytes, mib }
import ./outcomes { cost, problem }

test "a time that's divided down to zero doesn't make the payload free" {
  slip = per_byte("payload", 2ms / mib, block_size: each(1, 4096))
  expect problem<Put>([free("key"), slip]) == :zero_rate("payload")
}

test "a rate of zero is refused by the item too, or if it's built by hand" {
  each_byte = bytes("payloads[]")
  expect problem<PutMany>([per_item("payloads", 0s), each_byte]) == :zero_rate("payloads")

  by_hand = Rate { field: "payloads[]", basis: :per_byte(Price { time: 0s, divided_by: mib }) }
  expect problem<PutMany>([free("payloads"), by_hand]) == :zero_rate("payloads[]")
}

test "the first rate of zero in the type's order is named" {
  expect problem<Put>([per_byte("payload", 0s), per_byte("key", 0s)]) == :zero_rate("key")
}

test "a rate of zero is refused for a size that has an assumed cap" {
  cap = Cap { field: "payload", limit: mib }
  expect register_with_assumed_caps<Append>(200us, [per_byte("payload", 0s)], [cap]) fails Refusal {
    command: "Append",
    problem: :zero_rate("payload"),
  }
}

expect "{Refusal { command: "Put", problem: :zero_rate("payload") }}"
  == "Put can't be registered: payload has a rate of zero time. Mark it as free, or if you divided"
    + " the time, give the divisor separately, as in `divided_by: 1 << 20`, since times are whole"
    + " microseconds"

data Odd { rows: u32 where it % 2 == 1 }
type Claimable { pub readonly rows: u32 }
data Vast { key: Text where it.size <= 256, blob: List<u8> where it.size <= 1 << 55 }

test "any other problem comes before a rate of zero" {
  key = per_byte("key", 0s)
  expect problem<Put>([key]) == :missing_rate("payload")
  expect problem<Put>([key, free("paylode")]) == :unknown_field("paylode")
  expect problem<Put>([key, key, free("payload")]) == :repeated("key")
  expect problem<Put>([key, per_item("payload", 0s)]) == :wrong_unit("payload")
  expect problem<Vast>([key, per_byte("blob", 1h)]) == :too_large
  expect problem<Vast>([key, per_byte("blob", 0s, block_size: 1 << 57)]) == :too_large
  expect problem<OpenScan>([per_item("rows", 0s)]) == :unbounded("rows")
  expect problem<Odd>([per_item("rows", 0s)]) == :unreadable("rows")
  expect problem<Claimable>([per_item("rows", 0s)]) == :may_be_claimed("rows")
  expect problem<Put>([key, free("payload")], [Cap { field: "key", limit: 1 }])
    == :needless_cap("key")
}

test "a tiny rate, a free size and a fixed cost of zero are all accepted" {
  expect cost<Put>(200us, [free("key"), per_byte("payload", 1us, divided_by: mib)]) == 204us
  expect cost<Put>(200us, [free("key"), free("payload")]) == 200us
  expect cost<Put>(0s, [free("key"), bytes("payload")]) == 8ms
}
