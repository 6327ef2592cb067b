import system { FakeStdout }

with Console = FakeStdout.new()

// Requests are numbered from 0 as their headers arrive, and the id is whatever the client chose. A
// request ends when its command has run, or when its client hangs up before the body.
type Step = header(id: Int, size: Size) | body(request: Int, size: Size) | end(request: Int)

// Takes the steps on a 10ms gate, and returns its total after each.
fn totals(steps: [Step]) -> List<Duration> {
  put = register<Put>(200us, [free("key"), per_byte("payload", 2ms, divided_by: mib)])
  var gate = Gate<Int>.new(10ms), ids = List<Int>(), found = List<Duration>()
  for step in steps {
    match step {
      :header(id, size) => {
        ids.push(id)
        on_header(edit gate, put, id, size)
      }
      :body(request, size) =>
        on_body(edit gate, put, ids[request], Put { key: "a", payload: List.filled(size, u8(0)) })
      :end(request) => gate.finish(ids[request])
    }

    found.push(gate.queued)
  }

  found
}

fn printed(word: Str) -> List<Text> {
  Console.out.utf8_lossy()
    .lines()
    .filter_map(line => if line.contains(word) { "{line}" } else { none })
}

test "a smaller command with an id that's in use doesn't run, or lower the first one's share" {
  expect totals([
    :header(1, 4 * mib),
    :body(0, 4 * mib),
    :header(1, 100),
    :body(1, 100),
    :header(2, 4 * mib),
    :body(2, 4 * mib),
    :end(0),
  ]) == [8200us, 8200us, 8200us, 8200us, 8200us, 8200us, 0s]

  expect printed("ready to run") == ["#1 is ready to run, with 8.2ms queued"]
  expect printed(" refused: ") == [
    "#1 refused: a command with that id is still outstanding",
    "#2 refused: Put would finish in 16.4ms, past the bound of 10ms."
      + " It may take 8.2ms, and payload contributes most, with 8ms",
  ]
}

test "a larger command with an id that's in use doesn't finish the first one" {
  expect totals([:header(1, 2 * mib), :body(0, 2 * mib), :header(1, 4 * mib), :body(1, 4 * mib)])
    == [4200us, 4200us, 4200us, 4200us]

  expect printed("ready to run") == ["#1 is ready to run, with 4.2ms queued"]
}

test "the service carries on after a body whose header was over the limit" {
  expect totals([
    :header(1, 2 * mib),
    :body(0, 2 * mib),
    :header(2, 5 * mib),
    :body(1, 10),
    :header(3, mib),
  ]) == [4200us, 4200us, 4200us, 4200us, 6400us]

  expect printed("#2") == ["#2 refused: payload is declared over its limit of 4194304"]
  expect printed("#3") == ["#3 admitted, and done within 6.4ms"]
}
