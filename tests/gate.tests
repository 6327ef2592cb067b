import admission { CostsMore, Gate, Late, NotOutstanding, Rejection, Share, register }
import tasks
import ./commands { Ping, multi_get_type, put_type, scan_type }

test "a command waits behind the work that's queued, until that finishes" {
  var gate = Gate<Text>.new(50ms)
  expect gate.admit("scan", scan_type().projection) == 41ms
  expect gate.admit("first put", put_type().projection) == 49_200us
  expect gate.admit("second put", put_type().projection) fails :late(Late {
    command: "Put",
    completion: 57_400us,
    bound: 50ms,
    cost: 8200us,
    heaviest: Share { field: "payload", cost: 8ms },
  })

  expect gate.queued == 49_200us and gate.projected_cost("second put") is none
  gate.finish("scan")
  expect gate.admit("second put", put_type().projection) == 16_400us
}

test "a command may end exactly on the bound" {
  var exact = Gate<Int>.new(41ms), tight = Gate<Int>.new(40_999us)
  expect exact.admit(1, scan_type().projection) == 41ms
  expect tight.admit(1, scan_type().projection) fails :late(_)
}

test "a command can't be counted or released twice" {
  var gate = Gate<Int>.new(1s)
  _ = gate.admit(1, put_type().projection)
  _ = gate.admit(2, put_type().projection)
  expect gate.admit(1, scan_type().projection) fails :id_in_use
  gate.finish(1)
  expect gate.finish(1) fails NotOutstanding {}
  expect gate.queued == 8200us
}

fn costing(time: admission.Time) -> admission.Projection { register<Ping>(time, []).projection }

test "lowering a command frees the difference at once, and finishing takes off the rest" {
  var gate = Gate<Int>.new(10ms)
  _ = gate.admit(1, costing(8ms))
  _ = gate.admit(2, costing(2ms))
  gate.lower(1, costing(3ms))
  expect gate.queued == 5ms and gate.projected_cost(1) == 3ms
  expect gate.admit(3, costing(5ms)) == 10ms
  gate.finish(1)
  expect gate.queued == 7ms
}

test "a command can't be raised, even if there's room or it once counted for more" {
  var gate = Gate<Int>.new(1s)
  _ = gate.admit(1, costing(8ms))
  gate.lower(1, costing(3ms))
  gate.lower(1, costing(3ms))
  expect gate.lower(1, costing(3001us)) fails CostsMore {
    command: "Ping",
    counted: 3ms,
    cost: 3001us,
  }

  expect gate.queued == 3ms and gate.projected_cost(1) == 3ms
}

expect "{CostsMore { command: "Put", counted: 2200us, cost: 4200us }}"
  == "Put counts for 2.2ms, and can't be raised to 4.2ms"

test "a command that's lowered to nothing is outstanding until it finishes" {
  var gate = Gate<Int>.new(1s)
  _ = gate.admit(1, costing(8ms))
  gate.lower(1, costing(0s))
  expect gate.admit(1, costing(0s)) fails :id_in_use
  gate.finish(1)
  expect gate.lower(1, costing(0s)) fails NotOutstanding {}
  expect gate.queued == 0s and gate.projected_cost(1) is none
}

test "the longest times add up exactly" {
  longest = admission.Time(576_460_752_303_423_488us)
  var gate = Gate<Int>.new(longest)
  expect gate.admit(1, register<Ping>(longest, []).projection) == longest
  expect gate.admit(2, register<Ping>(1us, []).projection) fails :late(_)
  expect gate.admit(3, register<Ping>(longest, []).projection) fails :late(_)
}

test "a rejection's message names the field" {
  var gate = Gate<Int>.new(10ms)
  _ = gate.admit(1, scan_type().projection) catch Rejection(rejection) {
    expect "{rejection}"
      == "Scan would finish in 41ms, past the bound of 10ms."
        + " It may take 41ms, and max_rows contributes most, with 40ms"
    return
  }

  expect false
}

test "a rejection names no field if none costs anything" {
  var gate = Gate<Int>.new(1ms)
  _ = gate.admit(1, register<Ping>(2ms, []).projection) catch Rejection(rejection) {
    expect "{rejection}"
      == "Ping would finish in 2ms, past the bound of 1ms. It may take 2ms, and no field contributes"
    return
  }

  expect false
}

type Id = Int where 0 <= it <= 4
type Step = put(Id) | multi_get(Id) | scan(Id) | lower(Id, micros: u16) | finish(Id)

test "a gate agrees with a plain list of commands" (bound_ms: u8, steps: List<Step>) {
  bound = Int(bound_ms) * 500
  var gate = Gate<Int>.new(bound * 1us), model = List<(Int, Int)>()
  for step in steps {
    (id, cost) = match step {
      :put(n) => (n, 8200)
      :multi_get(n) => (n, 5228)
      :scan(n) => (n, 41_000)
      :lower(n, micros) => (n, Int(micros))
      :finish(n) => (n, 0)
    }

    is_outstanding = model.any(entry => entry.0 == id)
    should_work = if step is :finish(_) {
      is_outstanding
    } else if step is :lower(_, _) {
      model.any(entry => entry.0 == id and cost <= entry.1)
    } else {
      not is_outstanding and model.sum(entry => entry.1) + cost <= bound
    }

    expect take_step(edit gate, step) == should_work
    if step is :finish(_) {
      model.retain(entry => entry.0 != id)
    } else if should_work {
      model.retain(entry => entry.0 != id)
      model.push((id, cost))
    }

    expect gate.queued.micros() == model.sum(entry => entry.1)
  }
}

fn take_step(edit gate: Gate<Int>, step: Step) -> Bool {
  match step {
    :put(id) => _ = gate.admit(id, put_type().projection) catch Rejection(_) { return false }
    :multi_get(id) => _ = gate.admit(id, multi_get_type().projection) catch Rejection(_) {
      return false
    }
    :scan(id) => _ = gate.admit(id, scan_type().projection) catch Rejection(_) { return false }
    :lower(id, micros) => {
      projection = costing(Int(micros) * 1us)
      gate.lower(id, projection) catch _ { return false }
    }
    :finish(id) => gate.finish(id) catch _ { return false }
  }

  true
}

shared port Queue = Gate<Int> { admit, lower, finish }

test "tasks that share a gate never fill it past the bound" {
  with Queue = Gate<Int>.new(25ms) {
    admitted = tasks.map(List.filled_by(8, id => id), id => {
      _ = Queue.admit(id, put_type().projection) catch Rejection(_) { return false }
      _ = tasks.sleep(8ms)
      Queue.finish(id)
      true
    })

    expect admitted.count(is_admitted => is_admitted) == 3
    expect Queue.admit(0, put_type().projection) == 8200us
  }
}

test "tasks that lower their commands make room for each other" {
  with Queue = Gate<Int>.new(25ms) {
    // These arrive 10ms apart, and each is lowered 25ms later. None finishes until all have come.
    completions = tasks.map(List.filled_by(8, id => id), id => {
      _ = tasks.sleep(id * 10ms)
      completion = Queue.admit(id, costing(8ms)) catch Rejection(_) { return none }
      _ = tasks.sleep(25ms)
      Queue.lower(id, costing(1ms))
      _ = tasks.sleep(1s)
      Queue.finish(id)
      some(completion.ms())
    })

    expect completions == [8, 16, 24, 25, none, 19, 20, none]
    expect Queue.admit(0, costing(25ms)) == 25ms
  }
}
