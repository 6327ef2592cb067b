import admission { Gate, Rate, Refusal, Share, free, per_byte, per_item, register }
import ./commands { Blob, mib }

fn bytes(field: Str, time: admission.Time = 2ms) -> Rate { per_byte(field, time, divided_by: mib) }

type Op = put(Blob) | append(Blob) | patch(Blob)
data Write { op: Op, journal: List<u8> where it.size <= 6 * mib }

fn op_rates(field: Str) -> List<Rate> {
  ["put", "append", "patch"].map(case => bytes("{field}.{case}.0"))
}

test "a variant is projected as its dearest case, and isn't blamed for more" {
  projection = register<Write>(200us, op_rates("op") + [bytes("journal")]).projection
  expect projection.cost == 20_200us

  var roomy = Gate<Int>.new(25ms), tight = Gate<Int>.new(20ms)
  expect roomy.admit(1, projection) == 20_200us
  expect tight.admit(1, projection) fails :late(admission.Late {
    heaviest: some(Share { field: "journal", cost: 12ms }),
    ..,
  })
}

test "every case still needs its rates" {
  rates = [bytes("op.put.0"), bytes("op.append.0"), bytes("journal")]
  expect register<Write>(200us, rates) fails Refusal { problem: :missing_rate("op.patch.0"), .. }
}

type Rows = Int where it <= 1000
type Job = write(Op) | scan(Rows)
data Pair { first: Job, second: Job }

test "a variant in a variant has a dearest case too, and separate variants add up" {
  scans = [per_item("first.scan.0", 4us), per_item("second.scan.0", 9us)]
  pair = register<Pair>(200us, op_rates("first.write.0") + op_rates("second.write.0") + scans)
  expect pair.projection.cost == 17_200us
  expect pair.projection.heaviest == Share { field: "second", cost: 9ms }
}

type Step = copy(from: Blob, to: Blob) | put(Blob) | sync
data Batch { steps: List<Step> where it.size <= 10 }

fn batch_cost(put_time: admission.Time) -> Duration {
  register<Batch>(200us, [
    per_item("steps", 10us),
    bytes("steps[].copy.from"),
    bytes("steps[].copy.to"),
    bytes("steps[].put.0", put_time),
  ]).projection.cost
}

test "each item of a collection counts as the dearest case, whose values add up" {
  expect 160_300us <= batch_cost(3ms) <= 160_303us
  expect 200_300us <= batch_cost(5ms) <= 200_303us
}

type Key = Text where it.size <= 16
type Touch = read(Key) | drop(Key)
data Touches { all: List<Touch> where it.size <= 2 }

test "a mix of cases can round up more than one case does" {
  touches = register<Touches>(200us, [free("all"), bytes("all[].read.0"), bytes("all[].drop.0")])
  expect touches.cost_of(Touches { all: [:read("a"), :drop("b")] }) == 202us
  expect 202us <= touches.projection.cost <= 203us
}
