import system { FakeStdout }

with Console = FakeStdout.new()

// Requests are numbered from 0 as their headers arrive, and the id is whatever the client chose. A
// request ends when its command has run, or when its client hangs up before the body.
type Step = header(id: Int, size: Size) | body(request: Int, size: Size) | end(request: Int)

// Takes the steps on a 10ms gate, and returns its total after each.
fn totals(steps: [Step]) -> List<Duration> {
  put = register<Put>(200us, [free("key"), per_byte("payload", 2ms, divided_by: mib)])
  var gate = Gate<Int>.new(10ms), found = List<Duration>()
  var headers = List<Admitted?>(), queue = List<Ready?>()
  for step in steps {
    match step {
      :header(id, size) => {
        headers.push(on_header(edit gate, put, id, size))
        queue.push(none)
      }
      :body(request, size) => {
        command = Put { key: "a", payload: List.filled(size, u8(0)) }
        if take on_body(edit gate, put, headers[request].take(), command) is some(ready) {
          if take replace(edit queue[request], ready) is not none { panic("a request runs once") }
        }
      }
      :end(request) => {
        if take headers[request].take() is some(admitted) { finish(edit gate, admitted) }
        if take queue[request].take() is some(ready) { finish(edit gate, take ready.admitted) }
      }
    }

    found.push(gate.queued)
  }

  for header in take headers {
    if take header is some(admitted) { finish(edit gate, admitted) }
  }

  for slot in take queue {
    if take slot is some(ready) { finish(edit gate, take ready.admitted) }
  }

  found
}

fn printed(word: Str) -> List<Text> {
  Console.out.utf8_lossy()
    .lines()
    .filter_map(line => if line.contains(word) { "{line}" } else { none })
}

test "a smaller command with an id that's in use doesn't run, or lower the first one's share" {
  expect totals([
    :header(1, 4 * mib),
    :body(0, 4 * mib),
    :header(1, 100),
    :body(1, 100),
    :header(2, 4 * mib),
    :body(2, 4 * mib),
    :end(0),
  ]) == [8200us, 8200us, 8200us, 8200us, 8200us, 8200us, 0s]

  expect printed("ready to run") == ["#1 is ready to run, with 8.2ms queued"]
  expect printed(" refused: ") == [
    "#1 refused: a command with that id is still outstanding",
    "#2 refused: Put would finish in 16.4ms, past the bound of 10ms."
      + " It may take 8.2ms, and payload contributes most, with 8ms",
  ]
}

test "a larger command with an id that's in use doesn't finish the first one" {
  expect totals([:header(1, 2 * mib), :body(0, 2 * mib), :header(1, 4 * mib), :body(1, 4 * mib)])
    == [4200us, 4200us, 4200us, 4200us]

  expect printed("ready to run") == ["#1 is ready to run, with 4.2ms queued"]
}

test "the service carries on after a body whose header was over the limit" {
  expect totals([
    :header(1, 2 * mib),
    :body(0, 2 * mib),
    :header(2, 5 * mib),
    :body(1, 10),
    :header(3, mib),
  ]) == [4200us, 4200us, 4200us, 4200us, 6400us]

  expect printed("#2") == ["#2 refused: payload is declared over its limit of 4194304"]
  expect printed("#3") == ["#3 admitted, and done within 6.4ms"]
}

// The rest compares the example with a plain list of requests, whatever clients send and whenever.

type Few = Int where 0 <= it <= 2
type Declarable = Int where 0 <= it <= 5
type Sendable = Int where 0 <= it <= 4

// Sizes are in MiB, and `back` counts from the latest request.
type Sent = header(id: Few, Declarable) | body(back: Few, Sendable) | end(back: Few)

// One that's refused, dropped or ended has no share.
data Request { id: Int, share: Duration?, has_body: Bool = false }

fn total(requests: [Request]) -> Duration { requests.sum(request => request.share else 0s) }

fn cost(mebibytes: Int) -> Duration { 200us + mebibytes * 2ms }

test "the total is that of the admitted requests that haven't ended, and only they run" (
  traffic: List<Sent>,
) {
  var requests = List<Request>(), steps = List<Step>()
  var expected = List<Duration>(), ready = List<Text>()
  for sent in traffic {
    match sent {
      :header(id, size) => {
        is_in_use = requests.any(other => other.id == id and other.share is not none)
        fits = size <= 4 and total(requests) + cost(size) <= 10ms
        requests.push(Request { id, share: if fits and not is_in_use { cost(size) } else { none } })
        steps.push(:header(id, size * mib))
      }
      :body(back, size) => {
        at = Size.of(requests.size - 1 - back) else continue
        request = requests[at]
        if request.share is some(share) and not request.has_body {
          fits = cost(size) <= share
          requests[at] = Request {
            id: request.id,
            share: if fits { cost(size) } else { none },
            has_body: true,
          }

          if fits {
            ready.push("#{request.id} is ready to run, with {total(requests)} queued")
          }
        }

        steps.push(:body(at, size * mib))
      }
      :end(back) => {
        at = Size.of(requests.size - 1 - back) else continue
        requests[at].share = none
        steps.push(:end(at))
      }
    }

    expected.push(total(requests))
  }

  expect totals(steps) == expected
  expect printed("ready to run") == ready
}
