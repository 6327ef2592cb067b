import sim
import system { FakeStdout }

with Console = FakeStdout.new(), Queue = Gate<Int>.new(10ms)

data Ping {}

fn costing(time: admission.Time) -> Projection { register<Ping>(time, []).projection }

// A port can't read the gate's field, so this asks when a command that takes no time would end.
fn total() -> Duration {
  queued = Queue.admit(-1, costing(0s)) catch _ { panic("there's room for nothing") }
  Queue.finish(-1) catch _ { panic("it was just admitted") }
  queued
}

fn put() -> Projection {
  register<Put>(200us, [free("key"), per_byte("payload", 2ms, divided_by: mib)]).projection
}

fn admissions() -> List<Text> {
  Console.out.utf8_lossy().lines().filter_map(line => {
    if line.contains(" admitted") { "{line}" } else { none }
  })
}

test "a share is given back whether its task panics, fails, is canceled or succeeds" {
  sim.allow_panics(1)
  projection = put()
  serve(1, projection, () => panic("a bug"))
  expect total() == 0s
  serve(2, projection, () => fail WriteError.disk_full)
  expect total() == 0s
  tasks.cancel_when(() => serve(3, projection, () => write(1h)), () => { _ = tasks.sleep(1ms) })
  expect total() == 0s
  serve(4, projection, () => write(8ms))
  expect total() == 0s
  expect admissions() == [1, 2, 3, 4].map(id => "#{id} admitted, and done within 8.2ms")
}

test "neither a task that's refused for its id nor passing time takes off a running one's share" {
  projection = put()
  _ = tasks.all(
    () => serve(1, projection, () => write(2h)),
    () => {
      _ = tasks.sleep(1h)
      serve(1, projection, () => panic("a refused command ran"))
      expect total() == 8200us
    },
  )

  expect total() == 0s and admissions().size == 1
}
