import admission { CommandType, Declared, Gate, free, per_byte, register }

const mib = 1 << 20

data Put { key: Text where it.size <= 256, payload: List<u8> where it.size <= 4 * mib }

fn on_header(edit gate: Gate<Int>, put: CommandType<Put>, id: Int, size: Size) {
  completion = {
    gate.admit(id, put.projection_from_declared_sizes([Declared { field: "payload", size }]))
  } catch problem {
    Console.print("#{id} refused: {problem}")
    return
  }

  Console.print("#{id} admitted, and done within {completion}")
}

fn on_body(edit gate: Gate<Int>, put: CommandType<Put>, id: Int, command: Put) {
  gate.lower(id, put.projection_of(command)) catch problem {
    // It mustn't run, so give back its share.
    Console.print("#{id} dropped: {problem}")
    gate.finish(id)
    return
  }

  Console.print("#{id} is ready to run, with {gate.queued} queued")
}

fn main() {
  put = register<Put>(200us, [free("key"), per_byte("payload", 2ms, divided_by: mib)])
  var gate = Gate<Int>.new(10ms)

  on_header(edit gate, put, 1, 4 * mib)
  on_body(edit gate, put, 1, Put { key: "a", payload: List.filled(4096, u8(0)) })

  on_header(edit gate, put, 2, 5 * mib)

  on_header(edit gate, put, 3, mib)
  on_body(edit gate, put, 3, Put { key: "c", payload: List.filled(2 * mib, u8(0)) })

  gate.finish(1)
  Console.print("#1 finished, with {gate.queued} queued")
}
