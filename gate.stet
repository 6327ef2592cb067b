// Keeps the total of the work that's outstanding, and decides whether a command may join it.

must only panic explicitly

import ./costs { Share, Time }
import ./projections { Projection }

// Ids are the caller's own, such as request numbers.
pub type Gate<Id: Key + Copy + Owned> {
  pub readonly bound: Time,
  pub readonly queued: Time,
  outstanding: Map<Id, Time>,
}
  claim @queued.micros() == @outstanding.values().sum(cost => cost.micros())
  claim @queued <= @bound

  // The commands behind an admitted one were promised their times, so its cost never rises.
  claim every pub method {
    every id, cost in @outstanding {
      if (old self).projected_cost(id) is some(before) { cost <= before }
    }
  }

// `completion` is from now, and is the work that's waiting plus the command's own `cost`.
pub data Late { command: Text, completion: Duration, bound: Time, cost: Time, heaviest: Share? }

pub type Rejection = late(Late) | id_in_use

Rejection is Shown {
  fn text(self) -> Text {
    :late(late) = self else return "a command with that id is still outstanding"
    reason = if late.heaviest is some(share) {
      "{share.field} contributes most, with {share.cost}"
    } else {
      "no field contributes"
    }

    "{late.command} would finish in {late.completion}, past the bound of {late.bound}."
      + " It may take {late.cost}, and {reason}"
  }
}

pub data NotOutstanding {}

NotOutstanding is Shown {
  fn text(self) -> Text { "no command with that id is outstanding" }
}

// `counted` is what the command counts for now, and `cost` is that of the projection that was
// refused.
pub data CostsMore { command: Text, counted: Time, cost: Time }

CostsMore is Shown {
  fn text(self) -> Text {
    "{@command} counts for {@counted}, and can't be raised to {@cost}"
  }
}

// Makes an empty gate. `bound` is the longest that a command may take from admission to its end.
pub fn Gate.new(bound: Time) -> Gate<Id> {
  claim result.bound == bound and result.queued == 0s
  claim every id: Id { result.projected_cost(id) is none }

  Gate { bound, queued: 0s, outstanding: Map() }
}

// Returns what an outstanding command adds to the queued total, or none if there's no such command.
pub fn Gate.projected_cost(self, id: Id) -> Time? { try @outstanding.get(id) }

// Counts a command as outstanding, and returns how long from now it's projected to finish.
pub fn Gate.admit(edit self, id: Id, projection: Projection) -> Time fails Rejection {
  spec completion = old @queued.micros() + projection.cost.micros()
  spec is_in_use = (old self).projected_cost(id) is not none

  claim never panics
  claim (fails :id_in_use) == is_in_use
  claim succeeds == (not is_in_use and completion <= @bound.micros())
  claim if succeeds {
    result.micros() == completion and result <= @bound and @queued == result
  }

  claim if succeeds { @projected_cost(id) == projection.cost } else { identical(self, old self) }

  claim if fails :late(late) {
    late.completion.micros() == completion
      and late.bound == @bound
      and late.command == projection.command
      and late.cost == projection.cost
      and late.heaviest == projection.heaviest
  }

  claim @bound == old @bound
  claim every other: Id {
    other == id or @projected_cost(other) == (old self).projected_cost(other)
  }

  if @outstanding.has(id) { fail :id_in_use }
  ends = @queued + projection.cost
  if ends > @bound {
    fail :late(Late {
      command: projection.command,
      completion: ends,
      bound: @bound,
      cost: projection.cost,
      heaviest: projection.heaviest,
    })
  }

  @outstanding[id] = projection.cost
  @queued = ends
  ends
}

// Counts an outstanding command by a new projection. One that costs more is refused even if there's
// room, since the commands behind it were promised their times.
pub fn Gate.lower(edit self, id: Id, projection: Projection) fails CostsMore | NotOutstanding {
  claim never panics
  claim if (old self).projected_cost(id) is some(counted) {
    if projection.cost <= counted {
      succeeds
        and @projected_cost(id) == projection.cost
        and @queued.micros() == old @queued.micros() - counted.micros() + projection.cost.micros()
    } else {
      fails CostsMore(refused)
        and refused == CostsMore { command: projection.command, counted, cost: projection.cost }
    }
  } else {
    fails NotOutstanding {}
  }

  claim if fails { identical(self, old self) }
  claim @bound == old @bound
  claim every other: Id {
    other == id or @projected_cost(other) == (old self).projected_cost(other)
  }

  counted = @projected_cost(id) else fail NotOutstanding {}
  if projection.cost > counted {
    fail CostsMore { command: projection.command, counted, cost: projection.cost }
  }

  @outstanding[id] = projection.cost
  @queued -= counted - projection.cost
}

// Takes a command's projected cost off the queued total. Call it once for each admitted command,
// however it ended, and never for one that was refused, whose id may be another's.
pub fn Gate.finish(edit self, id: Id) fails NotOutstanding {
  claim never panics
  claim if (old self).projected_cost(id) is some(cost) {
    succeeds and @queued.micros() == old @queued.micros() - cost.micros()
  } else {
    fails and identical(self, old self)
  }

  claim @projected_cost(id) is none and @bound == old @bound
  claim every other: Id {
    other == id or @projected_cost(other) == (old self).projected_cost(other)
  }

  cost = @outstanding.swap_remove(id) else fail NotOutstanding {}
  @queued -= cost
}
