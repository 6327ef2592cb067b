// A limit that's written as a claim below a record, which type_parts doesn't show. These claims
// are only here to be refused, so it doesn't matter that `stet test` lists them as not tested.

import admission { Cap, Measured, Refusal, free, per_item, register }
import json { Json }
import ./commands
import ./outcomes { cost }

const charged = [per_item("a", 1us)]

type Visible { pub readonly a: u32 }
  claim @a <= 10

type Hidden { a: u32 }
  claim @a <= 10

Hidden is Measured { may read }

test "an integer with only a claim isn't projected from its width" {
  expect cost<Visible>(0s, charged) fails Refusal { problem: :may_be_claimed("a"), .. }
  expect cost<Hidden>(0s, charged) fails Refusal { problem: :may_be_claimed("a"), .. }
  expect "{Refusal { command: "Hidden", problem: :may_be_claimed("a") }}"
    == "Hidden can't be registered: a is in a record with private or readonly fields, or with a"
      + " field that's skipped for a format or another trait, so it may have a claim that couldn't"
      + " be read. Give the integer a limit in a `where`, as in"
      + " `length: u32 where it <= 65536`."
      + " The limit only counts if the integer's type can hold it, so a u16's can be at most 65535"
}

test "a free integer's claim needn't be read" {
  expect register<Visible>(1us, [free("a")]).cost_of(Visible { a: 10 }) == 1us
  expect register<Hidden>(1us, [free("a")]).cost_of(Hidden { a: 10 }) == 1us
}

type Limited { pub readonly a: u32 where it <= 10 }
type WholeWidth { pub readonly a: u16 where it <= 0xffff }

test "a limit in a where is enough, even if it's the whole width" {
  expect cost<Limited>(0s, charged) == 10us
  expect cost<WholeWidth>(0s, charged) == 65_535us
}

type OverWidth { pub readonly a: u16 where it <= 0x1_0000 }

test "a limit that's above the width isn't enough" {
  expect cost<OverWidth>(0s, charged) fails Refusal { problem: :may_be_claimed("a"), .. }
}

// This wouldn't build if its field were only `pub`.
unique type Once { pub readonly a: u8 where it <= 10 }

expect cost<Once>(0s, charged) == 10us

unique type UniquePut { pub readonly payload: commands.Blob }

expect cost<UniquePut>(0s, [commands.bytes("payload")]) == 8ms

type Wide { pub readonly a: Int }

test "an integer with no width is still unbounded, and can be given a cap" {
  expect cost<Wide>(0s, charged) fails Refusal { problem: :unbounded("a"), .. }
  cap = Cap { field: "a", limit: 10 }
  expect cost<Wide>(0s, charged, [cap]) == 10us
}

data Beside { a: u8, inner: Visible }
data Borrowing { a: u8, name: Str } where name.size <= 8
type Open { pub a: u8 }

test "an integer that no claim can reach is still limited by its width" {
  expect cost<Beside>(0s, [charged[0], free("inner.a")]) == 255us
  expect cost<Borrowing>(0s, [charged[0], free("name")]) == 255us
  expect cost<Open>(0s, charged) == 255us
  expect cost<commands.Wrapped>(0s, [per_item("inner.a", 1us)]) == 255us
}

// type_parts does show the claims of a type that a format can build.
type Sent { pub readonly a: u32 }
  claim @a <= 10

Sent is Json

test "a claim that's shown is a condition that can't be read" {
  expect cost<Sent>(0s, charged) fails Refusal { problem: :unreadable("a"), .. }
  expect register<Sent>(1us, [free("a")]).cost_of(Sent { a: 10 }) == 1us
}

// Skipping a field for a format hides a record's shape, just as a private field does.
data Cached { a: u8, is_warm: Bool = false }
Cached is Json { skip is_warm }
Cached is Measured { may read }

expect cost<Cached>(0s, charged) fails Refusal { problem: :may_be_claimed("a"), .. }

test "the refusal gives a skipped field as a possible reason" {
  refusal = Refusal { command: "Cached", problem: :may_be_claimed("a") }
  expect "{refusal}".contains("or with a field that's skipped for a format")
}

data CachedAndLimited { a: u8 where it <= 100, is_warm: Bool = false }
CachedAndLimited is Json { skip is_warm }
CachedAndLimited is Measured { may read }

expect cost<CachedAndLimited>(200us, charged) == 300us
