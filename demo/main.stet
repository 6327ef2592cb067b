// A storage service with a 50 ms bound takes a burst of commands.

import admission { Gate, Projection, free, per_byte, per_item, register }

const mib = 1 << 20

type Key = Text where it.size <= 256

data Put { key: Key, payload: List<u8> where it.size <= 4 * mib }
data MultiGet { keys: List<Key> where it.size <= 500 }
data Scan { start: Key, max_rows: Int where 1 <= it <= 10_000 }
data Append { key: Key, payload: List<u8> }

fn offer(edit gate: Gate<Int>, id: Int, projection: Projection) {
  completion = gate.admit(id, projection) catch rejection {
    Console.print("#{id} rejected: {rejection}")
    return
  }

  Console.print("#{id} admitted: {projection.command} will finish within {completion}")
}

fn main() {
  payload_rates = [free("key"), per_byte("payload", 2ms, divided_by: mib)]
  put = register<Put>(200us, payload_rates)
  multi_get = register<MultiGet>(100us, [per_item("keys", 10us), free("keys[]")])
  scan = register<Scan>(1ms, [free("start"), per_item("max_rows", 4us)])
  _ = register<Append>(200us, payload_rates) catch refusal { Console.print("{refusal}") }

  var gate = Gate<Int>.new(50ms)
  offer(edit gate, 1, put.projection)
  offer(edit gate, 2, multi_get.projection)
  offer(edit gate, 3, scan.projection)

  gate.finish(1)
  Console.print("#1 finished, which leaves {gate.queued} queued")
  offer(edit gate, 3, scan.projection)
  offer(edit gate, 4, put.projection)
}
