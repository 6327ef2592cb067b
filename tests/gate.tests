import admission { Gate, Late, NotOutstanding, Rejection, Share, register }
import tasks
import ./commands { Ping, multi_get_type, put_type, scan_type }

test "a command waits behind the work that's queued, until that finishes" {
  var gate = Gate<Text>.new(50ms)
  expect gate.admit("scan", scan_type().projection) == 41ms
  expect gate.admit("first put", put_type().projection) == 49_200us
  expect gate.admit("second put", put_type().projection) fails :late(Late {
    command: "Put",
    completion: 57_400us,
    bound: 50ms,
    cost: 8200us,
    heaviest: Share { field: "value", cost: 8ms },
  })

  expect gate.queued == 49_200us and gate.projected_cost("second put") is none
  gate.finish("scan")
  expect gate.admit("second put", put_type().projection) == 16_400us
}

test "a command may end exactly on the bound" {
  var exact = Gate<Int>.new(41ms), tight = Gate<Int>.new(40_999us)
  expect exact.admit(1, scan_type().projection) == 41ms
  expect tight.admit(1, scan_type().projection) fails :late(_)
}

test "a command can't be counted or released twice" {
  var gate = Gate<Int>.new(1s)
  _ = gate.admit(1, put_type().projection)
  _ = gate.admit(2, put_type().projection)
  expect gate.admit(1, scan_type().projection) fails :id_in_use
  gate.finish(1)
  expect gate.finish(1) fails NotOutstanding {}
  expect gate.queued == 8200us
}

test "the longest times add up exactly" {
  longest = admission.Time(576_460_752_303_423_488us)
  var gate = Gate<Int>.new(longest)
  expect gate.admit(1, register<Ping>(longest, []).projection) == longest
  expect gate.admit(2, register<Ping>(1us, []).projection) fails :late(_)
  expect gate.admit(3, register<Ping>(longest, []).projection) fails :late(_)
}

test "a rejection's message names the field" {
  var gate = Gate<Int>.new(10ms)
  _ = gate.admit(1, scan_type().projection) catch Rejection(rejection) {
    expect "{rejection}"
      == "Scan would finish in 41ms, past the bound of 10ms."
        + " It may take 41ms, and max_rows contributes most, with 40ms"
    return
  }

  expect false
}

test "a rejection names no field if none costs anything" {
  var gate = Gate<Int>.new(1ms)
  _ = gate.admit(1, register<Ping>(2ms, []).projection) catch Rejection(rejection) {
    expect "{rejection}"
      == "Ping would finish in 2ms, past the bound of 1ms. It may take 2ms, and no field contributes"
    return
  }

  expect false
}

type Id = Int where 0 <= it <= 4
type Step = put(Id) | multi_get(Id) | scan(Id) | finish(Id)

test "a gate agrees with a plain list of commands" (bound_ms: u8, steps: List<Step>) {
  bound = Int(bound_ms) * 500
  var gate = Gate<Int>.new(bound * 1us), model = List<(Int, Int)>()
  for step in steps {
    (id, cost) = match step {
      :put(n) => (n, 8200)
      :multi_get(n) => (n, 5228)
      :scan(n) => (n, 41_000)
      :finish(n) => (n, 0)
    }

    is_outstanding = model.any(entry => entry.0 == id)
    should_work = if step is :finish(_) {
      is_outstanding
    } else {
      not is_outstanding and model.sum(entry => entry.1) + cost <= bound
    }

    expect take_step(edit gate, step) == should_work
    if step is :finish(_) {
      model.retain(entry => entry.0 != id)
    } else if should_work {
      model.push((id, cost))
    }

    expect gate.queued.micros() == model.sum(entry => entry.1)
  }
}

fn take_step(edit gate: Gate<Int>, step: Step) -> Bool {
  match step {
    :put(id) => _ = gate.admit(id, put_type().projection) catch Rejection(_) { return false }
    :multi_get(id) => _ = gate.admit(id, multi_get_type().projection) catch Rejection(_) {
      return false
    }
    :scan(id) => _ = gate.admit(id, scan_type().projection) catch Rejection(_) { return false }
    :finish(id) => gate.finish(id) catch _ { return false }
  }

  true
}

shared port Queue = Gate<Int> { admit, finish }

test "tasks that share a gate never fill it past the bound" {
  with Queue = Gate<Int>.new(25ms) {
    admitted = tasks.map(List.filled_by(8, id => id), id => {
      _ = Queue.admit(id, put_type().projection) catch Rejection(_) { return false }
      _ = tasks.sleep(8ms)
      Queue.finish(id)
      true
    })

    expect admitted.count(is_admitted => is_admitted) == 3
    expect Queue.admit(0, put_type().projection) == 8200us
  }
}
