// What a user might not expect, and is meant to be so.

import admission { Declared, Gate, Late, Share, free, per_byte, per_item, register }
import ./commands { Blob, bytes, mib }
import ./outcomes { cost, problem }

data NoPayloads { payloads: List<Blob> where it.size <= 0 }

test "a rate of zero is refused even in a collection that's always empty" {
  expect problem<NoPayloads>([free("payloads"), per_byte("payloads[]", 0s)])
    == :zero_rate("payloads[]")
  expect cost<NoPayloads>(200us, [free("payloads"), bytes("payloads[]")]) == 200us
}

type SevenBits = u8 where it < 128
data Named<Letter> { name: List<Letter> where it.size <= 4_194_304 }

test "a list of Ascii or of a refined u8 is counted in items, and not in bytes" {
  by_the_byte = [bytes("name"), free("name[]")]
  expect problem<Named<Ascii>>(by_the_byte) == :wrong_unit("name")
  expect problem<Named<SevenBits>>(by_the_byte) == :wrong_unit("name")

  by_the_item = [per_item("name", 2ms, divided_by: 1_048_576), free("name[]")]
  expect cost<Named<Ascii>>(200us, by_the_item) == 8200us
  expect cost<Named<SevenBits>>(200us, by_the_item) == 8200us
}

type Step = put(Blob) | flush
data Paused { step: Step, pause: Duration where it <= 10s }

test "a Duration, or a case that holds nothing, can't be charged for" {
  rates = [bytes("step.put.0")]
  paused = register<Paused>(200us, rates)
  expect paused.projection.cost == 8200us
  expect paused.projection_of(Paused { step: :flush, pause: 10s }).cost == 200us

  name: Text = each("pause", "step.flush")
  expect problem<Paused>(rates + [per_item(name, 1ms)]) == :unknown_field(name)
}

data BareRead { length: u32 }

test "a u32 whose limit was forgotten registers at its width" {
  reads = register<BareRead>(200us, [bytes("length")])
  expect reads.projection.cost == 8_192_200us

  var gate = Gate<Int>.new(50ms)
  expect gate.admit(1, reads.projection) fails :late(Late {
    heaviest: some(Share { field: "length", cost: 8192ms }),
    ..,
  })

  expect gate.admit(1, reads.projection_of(BareRead { length: mib })) == 2200us
}

data Read { offset: u64, length: Int where it <= mib }

test "blocks go by length alone, so a read that straddles two is charged for one" {
  reads = register<Read>(200us, [free("offset"), bytes("length", block_size: 65_536)])
  expect reads.projection_of(Read { offset: each(0, 65_535), length: 2 }).cost == 325us
}

type Label = Text where it.size <= 256
data Labeled { labels: Map<Label, Blob> where it.size <= 100 }

test "a Map's entry has no size of its own to declare, though its key and its value do" {
  rates = [per_item("labels", 10us), free("labels[].key"), bytes("labels[].value")]
  labeled = register<Labeled>(200us, rates)
  expect labeled.projection.cost == 801_200us

  projection = labeled.projection_from_declared_sizes([
    Declared { field: "labels", size: 4 },
    Declared { field: "labels[].value", size: mib },
  ])

  expect projection.cost == 8240us
  expect projection.heaviest == Share { field: "labels", cost: 8040us }

  entry = Declared { field: "labels[]", size: 1 }
  expect labeled.projection_from_declared_sizes([entry]) fails :unknown_field("labels[]")
}
