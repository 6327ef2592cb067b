// A service whose tasks share a gate, and give their shares back however they end. README.md says
// when to follow this, and when header.stet.

import admission {
  CostsMore, Gate, NotOutstanding, Projection, Rejection, Time, free, per_byte, register,
}
import tasks

const mib = 1 << 20

data Put { key: Text where it.size <= 256, payload: List<u8> where it.size <= 4 * mib }

shared port Queue = Shares { admit, lower, release, queued }

type Shares { gate: Gate<Int>, serials: Map<Int, Int> = Map(), last_serial: Int = 0 }

// Only a command that was admitted gets one of these. Its share lasts just as long as this does.
unique type Admitted { id: Int, serial: Int, completion: Time } cleanup Queue.release(id, serial)

fn Shares.admit(edit self, id: Int, projection: Projection) -> Admitted fails Rejection {
  completion = @gate.admit(id, projection)
  @last_serial += 1
  @serials[id] = @last_serial
  Admitted { id, serial: @last_serial, completion }
}

fn Shares.lower(edit self, admitted: Admitted, projection: Projection)
    fails CostsMore | NotOutstanding {
  @gate.lower(admitted.id, projection)
}

// A cleanup that's interrupted runs again, and by then the id may be another command's.
fn Shares.release(edit self, id: Int, serial: Int) {
  if @serials.get(id) != serial { return }
  @serials.swap_remove(id)
  @gate.finish(id) catch _ { panic("an admitted command is outstanding") }
}

fn Shares.queued(self) -> Time { @gate.queued }

fn serve(id: Int, projection: Projection, work: concurrent fn() fails WriteError) {
  tasks.isolated(() => {
    admitted = Queue.admit(id, projection)
    Console.print("#{id} admitted, and done within {admitted.completion}")
    work()
  }) catch problem {
    Console.print("#{id} didn't succeed: {problem}")
  }

  Console.print("  {Queue.queued()} queued")
}

type WriteError = disk_full | canceled

fn write(time: Duration) {
  if tasks.sleep(time) is not :woke { fail WriteError.canceled }
}

fn main() {
  put = register<Put>(200us, [free("key"), per_byte("payload", 2ms, divided_by: mib)]).projection
  with Queue = Shares { gate: Gate<Int>.new(10ms) } {
    serve(1, put, () => panic("a bug"))
    serve(2, put, () => fail WriteError.disk_full)
    tasks.cancel_when(() => serve(3, put, () => write(1h)), () => { _ = tasks.sleep(1ms) })

    // Two clients use the same id at once.
    tasks.each_index(2, _ => serve(4, put, () => write(8ms)))
  }
}
