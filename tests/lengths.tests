// The ways of declaring how much a read asks for.

import admission { Cap, Measured, Rate, Refusal, free, per_item }
import ./commands { bytes, mib }
import ./outcomes { cost }

const charged = [free("offset"), bytes("length")]
const uncharged = [free("offset"), free("length")]
const length_cap = Cap { field: "length", limit: mib }

data Read { offset: u64, length: Size }
data LimitedRead { offset: u64, length: Size where it <= mib }

test "a Size with no limit is refused, unless it's free or has a cap" {
  expect cost<Read>(200us, charged) fails Refusal { command: "Read", problem: :unbounded("length") }
  expect cost<Read>(200us, uncharged) == 200us
  expect cost<Read>(200us, charged, [length_cap]) == 2200us
}

test "a Size with a limit can't be given a cap" {
  expect cost<LimitedRead>(200us, charged) == 2200us
  expect cost<LimitedRead>(200us, charged, [length_cap]) fails Refusal {
    problem: :needless_cap("length"),
    ..,
  }
}

data SafeScan { rows: SafeInt }
data LimitedSafeScan { rows: SafeInt where it <= 1000 }

test "a SafeInt's own range is no limit" {
  each_row = [per_item("rows", 1us)]
  expect refusal<SafeScan>(each_row) == "SafeScan can't be registered: rows has no upper limit"
  expect cost<SafeScan>(200us, each_row, [Cap { field: "rows", limit: 1000 }]) == 1200us
  expect cost<LimitedSafeScan>(200us, each_row) == 1200us
  expect cost<SafeScan>(200us, [free("rows")]) == 200us
}

data Gather { lengths: List<Size> where it.size <= 8 }

test "a Size in a list needs a limit too" {
  each_item = per_item("lengths", 10us)
  rates = [each_item, bytes("lengths[]")]
  expect cost<Gather>(200us, rates) fails Refusal { problem: :unbounded("lengths[]"), .. }
  expect cost<Gather>(200us, rates, [Cap { field: "lengths[]", limit: mib }]) == 16_280us
  expect cost<Gather>(200us, [each_item]) fails Refusal { problem: :missing_rate("lengths[]"), .. }
  expect cost<Gather>(200us, [each_item, free("lengths[]")]) == 280us
}

fn refusal<Command: Measured>(rates: [Rate]) -> Text {
  registered = cost<Command>(200us, rates) catch refused { return "{refused}" }
  "it projects {registered}"
}

data BlockRead { offset: u64, length: u32 where it <= mib and it % 4096 == 0 }
data IntBlockRead { offset: u64, length: Int where it <= mib and it % 4096 == 0 }
data SizeBlockRead { offset: u64, length: Size where it <= mib and it % 4096 == 0 }

test "a limit that's joined to another test is refused as unreadable" {
  unreadable = "length has a condition that couldn't be read"
  expect refusal<BlockRead>(charged)
    == "BlockRead can't be registered: {unreadable}. Give the integer's own type a condition"
      + " that only compares it with a constant that's written out, and put other tests after a"
      + " comma, as in `type Length = u32 where it <= 65536, it % 4096 == 0`."
      + " The limit only counts if the integer's type can hold it, so a u16's can be at most 65535"

  expect refusal<IntBlockRead>(charged).contains(unreadable)
  expect refusal<SizeBlockRead>(charged).contains(unreadable)
}

test "a cap can't hide a limit that couldn't be read" {
  low_cap = Cap { field: "length", limit: 4096 }
  expect cost<IntBlockRead>(200us, charged, [low_cap]) fails Refusal {
    problem: :unreadable("length"),
    ..,
  }

  expect cost<BlockRead>(200us, charged, [low_cap]) fails Refusal {
    problem: :needless_cap("length"),
    ..,
  }
}

test "a free integer's condition needn't be read" {
  expect cost<BlockRead>(200us, uncharged) == 200us
  expect cost<IntBlockRead>(200us, uncharged) == 200us
  expect cost<SizeBlockRead>(200us, uncharged) == 200us
}

data JoinedScan { rows: Int, bytes: Int } where rows <= 1000 and bytes <= mib
data CommaScan { rows: Int, bytes: Int } where rows <= 1000, bytes <= mib

test "a record's limits are read if a comma is between them" {
  rates = [per_item("rows", 4us), bytes("bytes")]
  scan = admission.register<CommaScan>(1ms, rates).projection
  expect scan.cost == 7ms and scan.heaviest == admission.Share { field: "rows", cost: 4ms }
  expect refusal<JoinedScan>(rates).contains(": rows has a condition that couldn't be read")
}

type Length = u32 where it <= mib, it % 4096 == 0
data WholeBlocks { offset: u64, length: Length }
data ShortRead { offset: u64, length: u16 }

expect cost<WholeBlocks>(200us, charged) == 2200us
expect cost<ShortRead>(200us, charged) == 325us

data ReadOf<Number> { offset: u64, length: Number }

type Excused = u16 where it <= mib, it <= 4096 and it % 512 == 0
type Sectors = u16 where it <= 4096, it % 512 == 0
type AnySectors = u16 where it <= 65535, it % 512 == 0
type Roomy = u16 where it <= mib

test "a limit that's above the width doesn't excuse one that can't be read" {
  expect cost<ReadOf<Excused>>(200us, charged) fails Refusal { problem: :unreadable("length"), .. }
  expect cost<ReadOf<Excused>>(200us, uncharged) == 200us
  expect cost<ReadOf<Sectors>>(200us, charged) == 208us
  expect cost<ReadOf<AnySectors>>(200us, charged) == 325us
  expect cost<ReadOf<Roomy>>(200us, charged) == 325us
}

data Span { length: u32, padding: u32 }
type Extent = distinct Span
fn Extent.length(self) -> Int { Int(@value.length) + @value.padding }
data ExtentRead { extent: Extent } where extent.length() <= mib

type Lengths = distinct [u32; 1]
fn Lengths.size(self) -> u32 { @value[0] }
data GatherRead { lengths: Lengths } where lengths.size() <= mib

data Mapped { map: Bool, bytes: u32 }
data MappedRead { region: Mapped? } where (region.map(found => found.bytes) else 0) <= mib

fn is_unreadable<Command: Measured>(field: Str, other_rates: [Rate] = []) -> Bool {
  refusal<Command>(other_rates + [bytes(field)])
    .contains(": {field} has a condition that couldn't be read")
}

test "a method isn't taken for a field or a count that has its name" {
  expect is_unreadable<ExtentRead>("extent.padding", [free("extent.length")])
  expect is_unreadable<GatherRead>("lengths[]", [free("lengths")])
  expect is_unreadable<MappedRead>("region.bytes")
}

data Slot { value: ShortRead, length: Bool }
data SlotRead { slot: Box<Slot?> } where (slot?.value.length else 0) <= 512

test "a field named value isn't taken for what a Box holds" {
  expect is_unreadable<SlotRead>("slot.value.length", [free("slot.value.offset")])
}

data NamedRead { name: Text where it.size <= 8, length: u32 }
  where name != ``it's`` and length <= mib

test "a raw string doesn't hide the limit that follows it" {
  expect is_unreadable<NamedRead>("length", [free("name")])
}
