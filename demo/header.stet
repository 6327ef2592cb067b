// A service in which one task owns the gate. It admits a command by its header, lowers it by its
// body and then finishes it. README.md says when to follow this, and when shared_gate.stet.

import admission { CommandType, Declared, Gate, free, per_byte, register }

const mib = 1 << 20

data Put { key: Text where it.size <= 256, payload: List<u8> where it.size <= 4 * mib }

// Only a header that was admitted gets one of these, and it has to be finished exactly once.
unique type Admitted { id: Int } must finish

type Ready { admitted: Admitted, command: Put }

fn on_header(edit gate: Gate<Int>, put: CommandType<Put>, id: Int, size: Size) -> Admitted? {
  completion = {
    gate.admit(id, put.projection_from_declared_sizes([Declared { field: "payload", size }]))
  } catch problem {
    Console.print("#{id} refused: {problem}")
    return none
  }

  Console.print("#{id} admitted, and done within {completion}")
  Admitted { id }
}

// `header` is what `on_header` returned for this same request.
fn on_body(
  edit gate: Gate<Int>,
  put: CommandType<Put>,
  take header: Admitted?,
  take command: Put,
) -> Ready? {
  admitted = take header else return none
  gate.lower(admitted.id, put.projection_of(command)) catch problem {
    // It mustn't run, so give back its share.
    Console.print("#{admitted.id} dropped: {problem}")
    finish(edit gate, admitted)
    return none
  }

  Console.print("#{admitted.id} is ready to run, with {gate.queued} queued")
  Ready { admitted, command }
}

// Call this once a command has run or failed, or if its body never comes.
fn finish(edit gate: Gate<Int>, take admitted: Admitted) {
  Admitted { id } = take admitted
  gate.finish(id) catch _ { panic("an admitted command is outstanding") }
}

fn main() {
  put = register<Put>(200us, [free("key"), per_byte("payload", 2ms, divided_by: mib)])
  var gate = Gate<Int>.new(10ms), queue = List<Ready>()

  // Each client sends its body, even if its header was refused.
  requests = [(1, 4 * mib, 4096), (1, 100, 100), (2, 5 * mib, 10), (3, mib, 2 * mib)]
  for (id, declared_size, real_size) in requests {
    header = on_header(edit gate, put, id, declared_size)
    command = Put { key: "a", payload: List.filled(real_size, u8(0)) }
    if take on_body(edit gate, put, header, command) is some(ready) { queue.push(ready) }
  }

  for ready in take queue {
    Console.print("#{ready.admitted.id} writes {ready.command.payload.size} bytes")
    finish(edit gate, take ready.admitted)
  }

  Console.print("all finished, with {gate.queued} queued")
}
