import admission {
  BadDeclaration, CommandType, CostsMore, Declared, Gate, Late, NotOutstanding, Projection, Share,
  free, per_byte, per_item,
}
import ./commands {
  Put, append_chunks_type, mib, open_scan_type, put_many_type, put_type, write_type, zeros,
}

fn declare<Command>(command_type: CommandType<Command>, sizes: [(Text, Size)]) -> Projection {
  command_type.projection_from_declared_sizes(sizes.map(((field, size)) => Declared {
    field,
    size,
  }))
}

test "declared sizes stand in for the limits, and inside a collection they're for each item" {
  projection = declare(put_many_type(), [("payloads", 20), ("payloads[]", 65_536)])
  expect projection.command == "PutMany" and projection.cost == 2900us
  expect projection.heaviest == Share { field: "payloads", cost: 2700us }
}

test "a size that's left out stays at its limit or cap" {
  expect declare(put_many_type(), [("payloads", 2)]).cost == 16_220us
  expect declare(put_many_type(), [("payloads", 0)]).cost == 200us
  expect declare(put_many_type(), [("payloads", 0)]).heaviest is none
  expect declare(put_many_type(), [("payloads", 500)]).cost == 4_005_200us
  expect declare(put_many_type(), []).cost == 4_005_200us
  expect declare(append_chunks_type(), [("chunks", 3), ("key", 256)]).cost == 6230us
}

test "a variant's other cases stay at their limits" {
  sizes: List<(Text, Size)> = [("op.put.0", mib), ("journal", 0)]
  expect declare(write_type(), sizes).cost == 8200us

  projection = declare(write_type(), sizes + [("op.append.0", 0), ("op.patch.0", 0)])
  expect projection.cost == 2200us and projection.heaviest == Share { field: "op", cost: 2ms }
}

test "each kind of fault is refused with its name" {
  batch = put_many_type()
  expect declare(batch, [("payloads", 501)]) fails :over_limit("payloads", 500)
  expect declare(batch, [("payload", 1)]) fails :unknown_field("payload")
  expect declare(batch, [("payloads", 1), ("payloads", 1)]) fails :repeated("payloads")
  expect declare(append_chunks_type(), [("key", 257)]) fails :over_cap("key", 256)
  expect declare(put_type(), [("key", 257)]) fails :over_limit("key", 256)
  expect declare(open_scan_type(), [("rows", 1 << 56)]) fails :over_cap("rows", 1000)
}

test "an item's size is held to its limit even if no items are declared" {
  sizes: List<(Text, Size)> = [("payloads", 0), ("payloads[]", 4 * mib + 1)]
  expect declare(put_many_type(), sizes) fails :over_limit("payloads[]", 4_194_304)
}

test "the first entry that has a fault is named" {
  expect declare(put_type(), [("payload", 5 * mib), ("kye", 1)]) fails :over_limit("payload", _)
  expect declare(put_type(), [("kye", 1), ("payload", 5 * mib)]) fails :unknown_field("kye")
}

data Seek { offset: u64, flags: u8 }

test "any size may be declared for a free number, unless its width limits it" {
  seek = admission.register<Seek>(200us, [free("offset"), free("flags")])
  expect declare(seek, [("offset", 1 << 56), ("flags", 255)]).cost == 200us
  expect declare(seek, [("flags", 256)]) fails :over_limit("flags", 255)
}

fn message(fault: BadDeclaration) -> Text { "{fault}" }

test message {
  :unknown_field("kye")   => "the command has no text, collection or integer named kye"
  :repeated("key")        => "key is declared more than once"
  :over_limit("key", 256) => "key is declared over its limit of 256"
  :over_cap("key", 256)   => "key is declared over its assumed cap of 256"
}

test "a command is admitted by its header, and lowered by its body" {
  put = put_type()
  declared = declare(put, [("payload", mib)])
  var gate = Gate<Int>.new(10ms)
  _ = gate.admit(1, put.projection)
  expect gate.admit(2, declared) fails :late(Late { completion: 10_400us, .. })

  gate.lower(1, put.projection_of(Put { key: "a", payload: zeros(4096) }))
  expect gate.queued == 208us
  expect gate.admit(2, declared) == 2408us

  larger = put.projection_of(Put { key: "b", payload: zeros(2 * mib) })
  expect gate.lower(2, larger) fails CostsMore { counted: 2200us, cost: 4200us, .. }
  gate.lower(2, declared)
  expect gate.lower(3, declared) fails NotOutstanding {}
  expect gate.queued == 2408us

  gate.finish(1)
  expect gate.queued == 2200us
}

type Touch<Name> = read(Name) | rename(Name, Int)
type Long = Text where it.size <= 9
type Short = Text where it.size <= 3

data Loose { note: Long, touches: List<Touch<Long>> where it.size <= 5 }
data Tight { note: Long where it.size <= 7, touches: List<Touch<Short>> where it.size <= 2 }

type Micros = Int where 0 <= it <= 20
type Divisor = Int where 1 <= it <= 9
type Block = Int where 1 <= it <= 10

test "the projection is that of a type with those limits" (
  prices: [(Micros, Divisor); 4],
  drawn: [Block; 4],
) {
  blocks: [Block; 4] = each([1; 4], drawn)
  names: List<Text> = ["note", "touches", "touches[].read.0", "touches[].rename.0"]
  var rates: List<admission.Rate> = [free("touches[].rename.1")]
  for at, price in prices {
    time = admission.Time(price.0 * 1us)
    rates.push(
      if time == 0s {
        free(names[at])
      } else if at == 1 {
        per_item(names[at], time, price.1)
      } else {
        per_byte(names[at], time, price.1, blocks[at])
      }
    )
  }

  sizes: List<(Text, Size)> = [(names[3], 3), (names[0], 7), (names[2], 3), (names[1], 2)]
  projection = declare(admission.register<Loose>(200us, rates), sizes)
  tight = admission.register<Tight>(200us, rates).projection
  expect projection.cost == tight.cost and projection.heaviest == tight.heaviest
}
