import admission { Gate, Rate, Refusal, Share, free, per_byte, per_item, register }
import ./commands { Blob, Op, Write, bytes, mib }

fn op_rates(field: Str) -> List<Rate> {
  ["put", "append", "patch"].map(case => bytes("{field}.{case}.0"))
}

test "a variant is projected as its dearest case, and isn't blamed for more" {
  projection = register<Write>(200us, op_rates("op") + [bytes("journal")]).projection
  expect projection.cost == 20_200us

  var roomy = Gate<Int>.new(25ms), tight = Gate<Int>.new(20ms)
  expect roomy.admit(1, projection) == 20_200us
  expect tight.admit(1, projection) fails :late(admission.Late {
    heaviest: some(Share { field: "journal", cost: 12ms }),
    ..,
  })
}

test "every case still needs its rates" {
  rates = [bytes("op.put.0"), bytes("op.append.0"), bytes("journal")]
  expect register<Write>(200us, rates) fails Refusal { problem: :missing_rate("op.patch.0"), .. }
}

type Rows = Int where it <= 1000
type Job = write(Op) | scan(Rows)
data Pair { first: Job, second: Job }

test "a variant in a variant has a dearest case too, and separate variants add up" {
  scans = [per_item("first.scan.0", 4us), per_item("second.scan.0", 9us)]
  pair = register<Pair>(200us, op_rates("first.write.0") + op_rates("second.write.0") + scans)
  expect pair.projection.cost == 17_200us
  expect pair.projection.heaviest == Share { field: "second", cost: 9ms }
}

type Step = copy(from: Blob, to: Blob) | put(Blob) | sync
data Batch { steps: List<Step> where it.size <= 10 }

fn batch_cost(put_time: admission.Time) -> Duration {
  register<Batch>(200us, [
    per_item("steps", 10us),
    bytes("steps[].copy.from"),
    bytes("steps[].copy.to"),
    bytes("steps[].put.0", put_time),
  ]).projection.cost
}

test "each item of a collection counts as the dearest case, whose values add up" {
  expect 160_300us <= batch_cost(3ms) <= 160_303us
  expect 200_300us <= batch_cost(5ms) <= 200_303us
}

type ShortKey = Text where it.size <= 16
type Touch = read(ShortKey) | drop(ShortKey)
data Touches { all: List<Touch> where it.size <= 2 }

test "a mix of cases can round up more than one case does" {
  touches = register<Touches>(200us, [free("all"), bytes("all[].read.0"), bytes("all[].drop.0")])
  expect touches.cost_of(Touches { all: [:read("a"), :drop("b")] }) == 202us
  expect 202us <= touches.projection.cost <= 203us
}

type Log = line(ShortKey) | flush
data Logs { all: List<Log> where it.size <= 2 }
data NoTouches { all: List<Touch> where it.size <= 0 }

test "nothing is added where a mix can't round up more" {
  read = bytes("all[].read.0")
  expect register<Logs>(0s, [free("all"), bytes("all[].line.0")]).projection.cost == 1us
  expect register<Touches>(0s, [free("all"), read, free("all[].drop.0")]).projection.cost == 1us
  expect register<NoTouches>(0s, [free("all"), read, bytes("all[].drop.0")]).projection.cost == 0s

  whole = [free("all"), per_byte("all[].read.0", 2us), per_byte("all[].drop.0", 3us)]
  expect register<Touches>(0s, whole).projection.cost == 96us
}

type Upload = whole(Blob) | streamed(List<u8>)
data Store { upload: Upload }

test "every case still needs its limits, and a cap counts toward its own case" {
  rates = [bytes("upload.whole.0"), bytes("upload.streamed.0")]
  expect register<Store>(0s, rates) fails Refusal { problem: :unbounded("upload.streamed.0"), .. }
  cap = admission.Cap { field: "upload.streamed.0", limit: 5 * mib }
  expect admission.register_with_assumed_caps<Store>(0s, rates, [cap]).projection.cost == 10ms
}

type Vast = Int where it <= 1 << 55
type Ages = past(Vast) | future(Vast)
data Survey { ages: Ages }

test "a worst case is only too large to count if one case is" {
  past = per_item("ages.past.0", 16us)
  survey = register<Survey>(0s, [past, per_item("ages.future.0", 16us)])
  expect survey.projection.cost.micros() == 1 << 59
  expect register<Survey>(0s, [past, per_item("ages.future.0", 17us)]) fails Refusal {
    problem: :too_large,
    ..,
  }
}
