// Every fixed cost here is 200us, and bytes cost 2ms a MiB.

import admission {
  BlockSize, CommandType, Declared, Gate, Late, OverCap, Price, Rate, Refusal, Share, free,
  per_byte, per_item, register,
}
import ./commands {
  AppendChunks, Blob, Put, PutMany, append_chunks_type, bytes, mib, put_many_type, put_type, zeros,
}

const block = 4096

test "a payload is charged for the whole blocks that it uses" {
  put = put_type(block)
  one_block = Put { key: "k", payload: zeros(each(1, 4096)) }
  expect put.cost_of(one_block) == 208us and put.projection_of(one_block).cost == 208us
  expect put.projection_of(one_block).heaviest == Share { field: "payload", cost: 8us }
  expect put.cost_of(Put { key: "k", payload: zeros(4097) }) == 216us
  expect put.projection.cost == 8200us
}

test "an empty payload uses no block" {
  expect put_type(block).cost_of(Put { key: "k", payload: [] }) == 200us
  expect put_type(block).projection_of(Put { key: "k", payload: [] }).heaviest is none
}

test "with no block size, or one of 1, a byte is charged as a byte" {
  rate = each(per_byte("payload", 2ms, divided_by: mib), bytes("payload", block_size: 1))
  expect register<Put>(200us, [free("key"), rate]).cost_of(Put { key: "k", payload: [7] }) == 201us
}

test "a gate admits only as many batches of small values as the disk can write" {
  batch = PutMany { payloads: List.filled(500, Blob(zeros(100))) }
  projection = put_many_type(block).projection_of(batch)
  expect projection.cost == 9107us
  expect projection.heaviest == Share { field: "payloads", cost: 8907us }

  var gate = Gate<Int>.new(50ms)
  for id in 0..5 { _ = gate.admit(id, projection) }
  expect gate.admit(5, projection) fails :late(Late { completion: 54_642us, .. })
}

test "items never share a block, and their blocks are priced together" {
  expect put_many_type(block).cost_of(PutMany { payloads: [[], zeros(1), zeros(4097)] }) == 254us
}

data Journaled { value: Blob, journal: Blob }

test "each rate has its own block size, and the heaviest field goes by the rounded sizes" {
  journaled = register<Journaled>(200us, [bytes("value"), bytes("journal", block_size: block)])
  projection = journaled.projection_of(Journaled { value: zeros(1000), journal: zeros(10) })
  expect projection.cost == 210us and projection.heaviest == Share { field: "journal", cost: 8us }
}

data Read { length: Int where it <= mib }

test "an integer that's charged by the byte is rounded up too" {
  reads = register<Read>(200us, [bytes("length", block_size: 65_536)])
  expect reads.cost_of(Read { length: each(1, 65_536) }) == 325us
  expect reads.cost_of(Read { length: 65_537 }) == 450us
  expect reads.cost_of(Read { length: each(0, -1) }) == 200us
}

test "a command that's over its cap still costs whole blocks" {
  append = append_chunks_type(mib, block)
  expect append.projection_of(AppendChunks { key: "k", chunks: [zeros(mib)] }).cost == 2210us

  over = AppendChunks { key: "k", chunks: [zeros(mib + 1)] }
  expect append.projection_of(over) fails OverCap { field: "chunks[]", cap: 1_048_576, .. }
  expect append.cost_of(over) == 2218us
}

test "a command is admitted by its declared size, and lowered to its own blocks" {
  put = put_type(block)
  var gate = Gate<Int>.new(50ms)
  declared = put.projection_from_declared_sizes([Declared { field: "payload", size: 8192 }])
  expect gate.admit(1, declared) == 216us

  gate.lower(1, put.projection_of(Put { key: "k", payload: zeros(100) }))
  expect gate.queued == 208us
}

test "a block size is at least 1" {
  expect BlockSize.of(each(0, -1, -4096)) is none
  expect BlockSize.of(1) == 1
}

test "a rate by the item can't be given a block size by building it by hand" {
  price = Price { time: 1us, divided_by: 1, block_size: 2 }
  expect register<Read>(200us, [Rate { field: "length", basis: :per_item(price) }]) fails Refusal {
    problem: :wrong_unit("length"),
    ..,
  }

  rates = [Rate { field: "payloads", basis: :per_item(price) }, free("payloads[]")]
  expect register<PutMany>(200us, rates) fails Refusal { problem: :wrong_unit("payloads"), .. }
}

type Small = List<u8> where it.size <= 100
data Batch { values: List<Small> where it.size <= 500 }

fn batch_type() -> CommandType<Batch> {
  register<Batch>(200us, [per_item("values", 10us), bytes("values[]", block_size: block)])
}

test "a limit that isn't whole blocks is projected as the blocks that each item can use" {
  batch = batch_type()
  expect batch.projection.cost == 9107us
  expect batch.projection.heaviest == Share { field: "values", cost: 8907us }
  expect batch.cost_of(Batch { values: List.filled(500, Small(zeros(100))) }) == 9107us
}

test "so is a declared size, which is held to the limit in real bytes" {
  batch = batch_type()
  expect batch.projection_from_declared_sizes([
    Declared { field: "values[]", size: each(1, 100) },
  ]).cost == 9107us
  expect batch.projection_from_declared_sizes([Declared { field: "values[]", size: 0 }]).cost
    == 5200us
  expect batch.projection_from_declared_sizes([
    Declared { field: "values[]", size: 101 },
  ]) fails :over_limit("values[]", 100)
}

test "so is a cap, which is checked in real bytes" {
  append = append_chunks_type(100, block)
  expect append.projection.cost == 343us
  expect append.projection_of(AppendChunks { key: "k", chunks: List.filled(8, zeros(100)) }).cost
    == 343us
  expect append.projection_of(AppendChunks { key: "k", chunks: [zeros(101)] }) fails OverCap {
    cap: 100,
    ..,
  }

  expect append.projection_from_declared_sizes([
    Declared { field: "chunks[]", size: 101 },
  ]) fails :over_cap("chunks[]", 100)
}

data Nothing { values: List<Small> where it.size <= 0 }

test "a worst case is only refused if its blocks are too large to count" {
  expect register<Put>(0s, [free("key"), bytes("payload", block_size: 1 << 56)]).projection.cost
    == 2ms * (1 << 36)
  expect register<Put>(0s, [
    free("key"),
    bytes("payload", block_size: each((1 << 56) + 1, Int.max_value())),
  ]) fails Refusal { problem: :too_large, .. }
  expect register<Batch>(0s, [
    free("values"),
    bytes("values[]", block_size: 1 << 56),
  ]) fails Refusal { problem: :too_large, .. }

  nothing = register<Nothing>(0s, [free("values"), bytes("values[]", block_size: Int.max_value())])
  expect nothing.projection_of(Nothing { values: [] }).cost == 0s and nothing.projection.cost == 0s
}
