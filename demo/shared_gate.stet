import admission { Gate, Projection, free, per_byte, register }
import tasks

const mib = 1 << 20

data Put { key: Text where it.size <= 256, payload: List<u8> where it.size <= 4 * mib }

shared port Queue = Gate<Int> { admit, lower, finish }

fn serve(id: Int, projection: Projection, work: concurrent fn() fails WriteError) {
  tasks.isolated(() => {
    Console.print("#{id} admitted, and done within {Queue.admit(id, projection)}")
    work() catch problem {
      Queue.finish(id)
      fail problem
    }

    Queue.finish(id)
  }) catch problem {
    Console.print("#{id} didn't succeed: {problem}")
  }
}

type WriteError = disk_full | canceled

fn write(time: Duration) {
  if tasks.sleep(time) is not :woke { fail WriteError.canceled }
}

fn main() {
  put = register<Put>(200us, [free("key"), per_byte("payload", 2ms, divided_by: mib)])
  with Queue = Gate<Int>.new(10ms) {
    serve(1, put.projection, () => panic("a bug"))
    serve(2, put.projection, () => write(8ms))
  }
}
