import admission { Cap, Gate, Late, OverCap, Share, free, per_byte, per_item }
import ./commands { AppendChunks, OpenScan, Put, PutMany, Write, mib, zeros }

test "a gate holds as many small commands as fit" {
  put = commands.put_type()
  projection = put.projection_of(Put { key: "k", payload: zeros(4096) })
  expect projection.command == "Put" and projection.cost == 208us
  expect projection.heaviest == Share { field: "payload", cost: 8us }

  var gate = Gate<Int>.new(50ms)
  for id in 0..240 { _ = gate.admit(id, projection) }
  expect gate.admit(240, projection) fails :late(Late { completion: 50_128us, .. })
  expect put.projection.cost == 8200us
}

test "a command has no heaviest field if none costs anything" {
  projection = commands.put_type().projection_of(Put { key: "k", payload: [] })
  expect projection.cost == 200us and projection.heaviest is none
}

test "a collection's share is its items and what's in them" {
  batch = PutMany { payloads: List.filled(20, commands.Blob(zeros(4096))) }
  projection = commands.put_many_type().projection_of(batch)
  expect projection.cost == 557us
  expect projection.heaviest == Share { field: "payloads", cost: 357us }
}

test "a rejection names the command's heaviest field, and not its type's" {
  write = commands.write_type()
  expect write.projection.heaviest?.field == "journal"

  var gate = Gate<Int>.new(8ms)
  projection = write.projection_of(Write { op: :put(zeros(3 * mib)), journal: zeros(mib) })
  expect gate.admit(1, projection) fails :late(Late {
    cost: 8200us,
    heaviest: some(Share { field: "op", cost: 6ms }),
    ..,
  })
}

test "the first field wins a tie" {
  tied = Write { op: :put(zeros(2 * mib)), journal: zeros(2 * mib) }
  projection = commands.write_type().projection_of(tied)
  expect projection.cost == 8200us and projection.heaviest == Share { field: "op", cost: 4ms }
}

test "a cap inside a collection is for each item, and not for their sum" {
  append = commands.append_chunks_type()
  expect append.projection_of(AppendChunks { key: "k", chunks: List.filled(3, zeros(mib)) }).cost
    == 6230us

  uneven = AppendChunks { key: "k", chunks: [[], zeros(mib + 1)] }
  expect append.projection_of(uneven) fails OverCap {
    command: "AppendChunks",
    field: "chunks[]",
    cap: 1_048_576,
  }

  expect append.cost_of(uneven) == 2221us
}

test "a free size's cap is enforced, and the type's first size that's over is named" {
  append = commands.append_chunks_type()
  expect append.projection_of(AppendChunks { key: "k".repeat(256), chunks: [] }).cost == 200us

  long = AppendChunks { key: "k".repeat(257), chunks: each([], [zeros(mib + 1)]) }
  expect append.projection_of(long) fails OverCap { field: "key", cap: 256, .. }
}

test "an integer's cap is enforced, however far over it is" {
  scan = commands.open_scan_type()
  expect scan.projection_of(OpenScan { rows: 1000 }).cost == 1200us
  expect scan.projection_of(OpenScan { rows: -1 }).cost == 200us
  expect scan.projection_of(OpenScan { rows: each(1001, 1 << 60) }) fails OverCap {
    field: "rows",
    cap: 1000,
    ..,
  }
}

expect "{OverCap { command: "Scan", field: "rows", cap: 1000 }}"
  == "Scan has rows over its assumed cap of 1000"

data Seeks { id: u64, offsets: List<u64> }

test "free numbers are only held to their caps, even where their sum is too large to count" {
  seeks = admission.register_with_assumed_caps<Seeks>(
    0s,
    [free("id"), per_item("offsets", 1us), free("offsets[]")],
    [Cap { field: "offsets", limit: 2 }, Cap { field: "offsets[]", limit: 1 << 56 }],
  )

  id = u64.max_value()
  expect seeks.projection_of(Seeks { id, offsets: [1 << 56, 1 << 56] }).cost == 2us
  expect seeks.projection_of(Seeks { id, offsets: [0, id] }) fails OverCap {
    field: "offsets[]",
    ..,
  }

  expect seeks.projection_of(Seeks { id, offsets: [0, 0, 0] }) fails OverCap {
    field: "offsets",
    ..,
  }
}

type Word = Text where it.size <= 4
type Touch = read(Word) | drop(Word)
data Touches { note: Word, all: List<Touch> where it.size <= 2 }

test "a field's share is all of the cases that its items are in" {
  rates = [
    per_byte("note", 1us),
    free("all"),
    per_byte("all[].read.0", 1us),
    per_byte("all[].drop.0", 1us),
  ]
  mixed = Touches { note: "four", all: [:read("two"), :drop("ten")] }
  projection = admission.register<Touches>(0s, rates).projection_of(mixed)
  expect projection.cost == 10us and projection.heaviest == Share { field: "all", cost: 6us }
}
