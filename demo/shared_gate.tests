import sim
import system { FakeStdout }

with Console = FakeStdout.new(), Queue = Shares { gate: Gate<Int>.new(10ms) }

data Ping {}

fn costing(time: admission.Time) -> Projection { register<Ping>(time, []).projection }

fn put() -> Projection {
  register<Put>(200us, [free("key"), per_byte("payload", 2ms, divided_by: mib)]).projection
}

fn admissions() -> List<Text> {
  Console.out.utf8_lossy().lines().filter_map(line => {
    if line.contains(" admitted") { "{line}" } else { none }
  })
}

test "a share is given back whether its task panics, fails, is canceled or succeeds" {
  sim.allow_panics(1)
  projection = put()
  serve(1, projection, () => panic("a bug"))
  expect Queue.queued() == 0s
  serve(2, projection, () => fail WriteError.disk_full)
  expect Queue.queued() == 0s
  tasks.cancel_when(() => serve(3, projection, () => write(1h)), () => { _ = tasks.sleep(1ms) })
  expect Queue.queued() == 0s
  serve(4, projection, () => write(8ms))
  expect Queue.queued() == 0s
  expect admissions() == [1, 2, 3, 4].map(id => "#{id} admitted, and done within 8.2ms")
}

test "neither a task that's refused for its id nor passing time takes off a running one's share" {
  projection = put()
  _ = tasks.all(
    () => serve(1, projection, () => write(2h)),
    () => {
      _ = tasks.sleep(1h)
      serve(1, projection, () => panic("a refused command ran"))
      expect Queue.queued() == 8200us
    },
  )

  expect Queue.queued() == 0s and admissions().size == 1
}

test "a cleanup that runs again leaves the next command with that id alone" {
  first = Queue.admit(1, put())
  Queue.release(first.id, first.serial)
  second = Queue.admit(1, put())
  _ = take first
  expect Queue.queued() == 8200us
  _ = take second
  expect Queue.queued() == 0s
}

test "a command that was lowered gives back the rest of its share when it panics" {
  sim.allow_panics(1)
  tasks.isolated(() => {
    admitted = Queue.admit(1, put())
    Queue.lower(admitted, costing(1ms))
    expect Queue.queued() == 1ms
    panic("a bug")
  }) catch tasks.StopReport(_) {}

  expect Queue.queued() == 0s
}

// `outer_panic` is in another task of the same request, so it stops `serve` itself.
type Ending = success | failure | panic | outer_panic | cancel | deadline

data Job {
  id: Int where 0 <= it <= 2,
  cost_ms: Int where 1 <= it <= 7,
  seconds: Int where 0 <= it <= 3,
  ending: Ending,
}

fn Job.cost(self) -> admission.Time { admission.Time(@cost_ms * 1ms) }

fn Job.run_time(self) -> Duration { @seconds * 1s + 500ms }

fn Job.run(self) {
  projection = costing(@cost())
  time = @run_time()
  match @ending {
    :success | :failure | :panic => serve(@id, projection, () => {
      write(time)
      if @ending is :failure { fail WriteError.disk_full }
      if @ending is :panic { panic("a bug") }
    })
    :outer_panic => tasks.isolated(() => {
      _ = tasks.all(
        () => serve(@id, projection, () => write(1h)),
        () => {
          _ = tasks.sleep(time)
          panic("a bug")
        },
      )
    }) catch tasks.StopReport(_) {}
    :cancel => tasks.cancel_when(
      () => serve(@id, projection, () => write(1h)),
      () => { _ = tasks.sleep(time) },
    )
    :deadline => _ = tasks.within(time, () => serve(@id, projection, () => write(1h)))
  }
}

type Jobs = List<Job> where it.size <= 8

test "the total is that of the admitted commands that are still running" (jobs: Jobs) {
  sim.set_max_delay(0ms)
  sim.allow_panics(jobs.size)

  // A job arrives each second, and ends on a half second. These are the admitted ones' ends.
  var admitted = List<(Job, Duration)>()
  for at, job in jobs {
    running = admitted.filter(((_, end)) => end > at * 1s)
    fits = running.sum(((other, _)) => other.cost_ms) + job.cost_ms <= 10
    if fits and running.all(((other, _)) => other.id != job.id) {
      admitted.push((job, at * 1s + job.run_time()))
    }
  }

  _ = tasks.all(
    () => tasks.each_index(jobs.size, at => {
      _ = tasks.sleep(at * 1s)
      jobs[at].run()
    }),
    () => tasks.each_index(24, tick => {
      now = tick * 500ms + 250ms
      _ = tasks.sleep(now)
      running = admitted.filter(((job, end)) => end - job.run_time() < now < end)
      expect Queue.queued() == running.sum(((job, _)) => job.cost_ms) * 1ms
    }),
  )
}

test "tasks that start and end together leave just the share of one that outlasts them" (
  endings: [Ending; 4],
) {
  sim.allow_panics(endings.size)
  simulate(only: [], () => {
    _ = tasks.all(
      () => serve(0, costing(1ms), () => write(1h)),
      () => {
        _ = tasks.sleep(1m)
        tasks.each_index(
          4,
          at => Job { id: at % 3, cost_ms: 4, seconds: 0, ending: endings[at] }.run(),
        )
        expect Queue.queued() == 1ms
      },
    )
  })

  expect Queue.queued() == 0s
}
