# admission

This Stet package keeps a storage service's queue within its latency bound. You declare each command as a record with limits on its fields, and say what each field costs. Before a command joins the queue, a gate adds its projected cost to the work that's waiting, and rejects it if it could finish too late.

Add it to your project with `stet add PATH/TO/THIS/FOLDER storage/admission`.

## Register, admit and finish
```stet name=first
import storage/admission { Gate, free, per_byte, register }

const mib = 1 << 20

data Put { key: Text where it.size <= 256, payload: List<u8> where it.size <= 4 * mib }

fn main() {
  // A Put takes 200 us, plus 2 ms for each MiB of payload.
  put = register<Put>(200us, [free("key"), per_byte("payload", 2ms, divided_by: mib)])
  var gate = Gate<Int>.new(10ms)

  Console.print("done within {gate.admit(1, put.projection)}")
  _ = gate.admit(2, put.projection) catch rejection { Console.print("{rejection}") }

  gate.finish(1)
  Console.print("{gate.queued} queued")
}
```
```text name=first_output
done within 8.2ms
Put would finish in 16.4ms, past the bound of 10ms. It may take 8.2ms, and payload contributes most, with 8ms
0s queued
```
1. **Register each command type once,** with its fixed cost and its rates. Its `projection` is the cost of its largest command. Registering fails with a `Refusal` if a field has no upper limit, no rate or a rate of zero time, or if it may have a limit that can't be read.
2. **Admit each command under an id of your own.** `admit` adds the projection to `gate.queued`, and returns how long from now the command is projected to finish. It fails with `:late`, whose `heaviest` is the field that contributed most, or with `:id_in_use`.
3. **Finish each admitted command once, however it ended.** The total never falls just because time passes, so a missed `finish` holds its share for good. Never finish a command that was refused, since its id may be another's.

The gate doesn't hold or run commands, so give it a projection that covers the one that you queue. demo/main.stet has more kinds of command, and `stet run demo/main.stet` runs it.

## Limits and rates
Every text and collection needs a limit, even if it's free, and so does every integer that you charge for. The `where` can be on the field, its type or its record.

| A field that's | Is limited by | And its rate is |
|-|-|-|
| a text, or a collection of plain `u8` | `where it.size <= n` | `per_byte` or `free` |
| any other List, slice, array, Set or Map | `where it.size <= n` | `per_item` or `free` |
| an integer, such as the rows that a scan asks for | `where it <= n`, unless it's free | any of the three, by its value |
| a Bool, Char, float, Duration or Moment | nothing | left out |

A field can also be a record, a tuple or a variant. What's inside a field needs limits and rates too, by names such as `range.start`, `keys[]` for a collection's bare items, `entries[].value`, `labels[].key` for a Map, and `operation.put.0` for a variant. A variant is projected as its dearest case, at any depth, though every case needs its limits and rates.

**Give a rate's divisor as `divided_by`, and don't divide the time yourself.** Times are whole microseconds, so `2ms / mib` is zero. A rate of zero time is refused as `:zero_rate`, so write `free` if you mean that. But a time that's only cut short can't be noticed: `1500us / 1000` is 1us, which charges a third too little. Write `1500us, divided_by: 1000`. A fixed cost may be zero.

To check your rates, compare `put.cost_of(command)` with the time that the command really takes.

### What may surprise you
- **A negative integer costs nothing,** so -1 can't mean "every row". Your largest scans would be admitted as your cheapest.
- **A Duration, a Bool or a case that holds nothing can't be charged for.** A pause or a flush adds nothing to a command's cost, and a rate for one is refused as an unknown name.
- **A `u32` whose limit was forgotten isn't refused.** It registers at its width, which may be far past the bound. At 2ms a MiB that's over 8 seconds, so a 50ms gate would reject every command by its type's projection.
- **Only a collection of plain `u8` counts as bytes.** One of a refined `u8` or of `Ascii` counts as items, so charge for it with `per_item("name", …)`, and add `free("name[]")`.
- **Blocks go by length alone.** If a rate has a [block size](#whole-blocks), a read that straddles two blocks may be charged for one.
- **A command type has to be a record itself.** Registering a refined one, such as `type SmallPut = Put where it.payload.size <= mib`, doesn't build.

## Admitting more commands
A type's projection covers its largest command, so it turns away small ones that would fit. There are two closer projections to give the gate.
- If you have the command, `put.projection_of(command)` is exactly what it costs, and its `heaviest` is the field that adds most to that command. The call takes longer for a collection with more items, but not for a payload with more bytes.
- If you only have its header, `put.projection_from_declared_sizes([Declared { field: "payload", size }])` is the projection that the type would have with those sizes as its limits. [Declared sizes](#declared-sizes) are taken on trust.

Once the body has arrived, `gate.lower(id, projection)` counts the command by a projection that costs no more, and takes the difference off the total at once. It fails with `CostsMore`, even if there's room, or with `NotOutstanding`, and neither changes anything. `gate.projected_cost(id)` says what an outstanding command counts for.

## Writing a service
A service has to finish each admitted command exactly once, however it ends, and must never run, lower or finish one that was refused. demo/ has two complete services to copy. Each gives an admitted command a value called `Admitted`, but the two work differently, so follow just one. In your own project, their import is `storage/admission`.

**If one task owns the gate, and a panic ends your program, follow [demo/header.stet](demo/header.stet).** It admits a command by the size in its header, lowers it to its own projection once the body has arrived, and finishes it when it has run. Its `Admitted` is `must finish`, so the compiler makes you pass each one to `finish`.
- Keep what `on_header` returns with its own request, and never look it up by id. A client whose header was refused may still send a body, and its id may be another command's.

**If tasks share the gate, or your program outlives a panic, follow [demo/shared_gate.stet](demo/shared_gate.stet).** A task that panics skips the rest of its code, even a `catch`, so a call of `finish` there isn't enough. This `Admitted` has a `cleanup` instead, which gives its share back whether its task succeeds, fails, panics or is canceled.
- Admit a command in the task that runs it, and keep the `Admitted` until it has ended. Give it a name, since `_ = Queue.admit(…)` drops it at once.
- Leave `release` to the cleanup. To go from header to finish, have that task admit the header, read the body, call `Queue.lower` and run the command. If any step fails, the rest are skipped and the share is given back.
- Run each command in `tasks.isolated`, a pool's worker or a server's request, since a panic anywhere else ends the process. Put the `with` outside those, and write `locked port` if several cores share the gate.

## What's proved and what's only tested
**The gate is proved,** for Int ids. It admits a command with an unused id exactly when the queued total plus its projected cost is within the bound. That total is always the sum of what the outstanding commands count for, and what a command counts for never rises. A call that fails changes nothing, and `admit`, `lower` and `finish` never panic.

**"No command costs more than its projection" is proved only in part.** The checks and the sums are proved, but they start from what the package has read from a type or measured in a command, and that reading and measuring are only tested. It's also only tested that the gate works with other ids or with several tasks, and that the two services count each admitted command until it ends, and no longer. [The end of this page](#the-proofs-in-detail) has the details.

Nothing here can check that your rates are right, or that the projection that you give `admit` or `lower` is the queued command's.

## The fine print
### Types
- Rates and bounds are of type `Time`, a Duration that isn't negative. For one that's read from a setting, use `Time.of`.
- A limit of 2^56 or more is no limit, so a `Size` needs one just as an `Int` does. So does a `SafeInt`.
- Optionals, Boxes and Frozens are looked through. A field can't be a Decimal or a Deque.
- A record with private fields needs the line `pub Put is Measured { may read }`. A `unique` record needs at least one field that's private or readonly, or it doesn't build, so write `pub readonly` on one.
- Generic code needs only `T: Measured` to register a record that holds a `T`.
- In a collection of variants, each item counts as the dearest case. A mix of cases can round up more than one case does, so the projection may be higher by up to 1us for each rate in the variant.

### Writing an integer's limit
An integer's limit is read from a condition that only compares that integer with constants that are written out, such as `1 <= it <= 4 * mib`. Put any other test after a comma, and not after `and`. A field's own `where` takes just one condition, so a read of whole blocks needs a type:
```stet name=integer_limits
type Length = u32 where it <= mib, it % 4096 == 0

data Read { offset: u64, length: Length }
data Scan { rows: Int, bytes: Int } where rows <= 1000, bytes <= mib
```
**If any other condition mentions an integer that's charged for, the integer also needs a limit that can be read.** Otherwise the type is refused as `:unreadable`, even if the condition turns out to be no limit. Neither the integer's width nor a cap will do instead, and nor will a limit that's above its width, such as `it <= mib` on a `u16`.

A condition mentions an integer if it names it, as `rows <= 1000 and bytes <= mib` and `range.length <= mib` do. It also does if it uses something that holds the integer, as `is_valid(range)`, `range.end()` and `lengths.all(n => n <= mib)` do, unless that's only for a collection's `size` or `is_empty()`.

**A `claim` below a record is never read, so write the limit in a `where` as well.** The package can't even tell whether there's a claim, only that a record has the private or readonly fields that one needs. A record that skips a field for a format, or for any other trait, looks the same. So an integer that's charged for, anywhere in such a record, needs a limit that can be read, and that's within its width. Without one it's refused as `:may_be_claimed`, or as `:unbounded` if it's as wide as an `Int`. It's `:unreadable` if a format builds the record and a claim names the integer.

Any other integer of up to 32 bits that no such condition mentions is limited by its width.

### Whole blocks
A disk writes whole blocks, so 100 bytes can take as long as 4 KiB. To charge for that, give a rate by the byte a `block_size`:
```stet name=blocks
import storage/admission { per_byte, per_item, register }

const mib = 1 << 20

type Payload = List<u8> where it.size <= 4 * mib

data PutMany { payloads: List<Payload> where it.size <= 500 }

fn main() {
  put_many = register<PutMany>(200us, [
    per_item("payloads", 10us),
    per_byte("payloads[]", 2ms, divided_by: mib, block_size: 4096),
  ])

  batch = PutMany { payloads: List.filled(500, Payload(List.filled(100, u8(0)))) }
  Console.print("500 values of 100 bytes take {put_many.projection_of(batch).cost}")
}
```
```text name=blocks_output
500 values of 100 bytes take 9.107ms
```
A text, a collection of `u8` or an integer is rounded up to whole blocks, and charged for those bytes. An empty one still costs nothing. Inside a collection, each item is rounded up by itself, and then they're added up and priced together. `heaviest` goes by the rounded sizes.

Limits, caps and declared sizes are still written and checked in real bytes, and errors give them as you wrote them. A projection counts the blocks that they allow, so a limit of 100 bytes is projected as one whole block for each item.

Each rate has its own block size, which is 1 if you leave it out, and a rate by the item has none. A `BlockSize` is an Int that's at least 1. For one that's read from a setting, use `BlockSize.of`.

### Assumed caps
If a field can't be given a limit, you can assume one:
```stet name=assumed_caps
append = admission.register_with_assumed_caps<Append>(
  200us,
  [per_byte("payload", 2ms, divided_by: mib)],
  [admission.Cap { field: "payload", limit: mib }],
)
```
Only `projection_of` checks a command against its caps. It fails with an `OverCap` that names the size and its cap, even for a size that's free. Inside a collection, a cap is for each item. Otherwise the cap is taken on trust, so a command that's over it can cost more than its type's projection.

### Declared sizes
Sizes are declared by the names that rates use. Inside a collection, a size is the most that any one item has. One that you leave out stays at its limit or cap, in every case of a variant, so declare the other cases' sizes as 0 if the header rules them out. A size is a `Size`, so use `Size.of` for a number that's read from a header.

The call fails with a `BadDeclaration`, which is `:unknown_field`, `:repeated`, `:over_limit` or `:over_cap`, and has the name at fault. Any size may be declared for a free number that has no limit or cap.

A call takes about as long as registering does. That's under a microsecond for a Put, but some 20ms for a type with 1,000 sizes.

Declared sizes are taken on trust, so a command that's over one can cost more than its projection. `lower` tells you when it does.

### Banning the calls that take sizes on trust
To ban assumed caps or declared sizes from your program, add one or both of these `nobody` lines to the `limits src/main.stet` block in its package.stet. A program can only have one such block, and a new tool already does, so only copy the first line if yours has none.
```text name=bans
limits src/main.stet
  nobody may use storage/admission.register_with_assumed_caps
  nobody may use storage/admission.CommandType.projection_from_declared_sizes
```

### The proofs in detail
Besides what's said above, these are proved of the gate:
- A `Late` has the gate's bound, the time that the command would have finished, and its projection's `command`, `cost` and `heaviest`.
- Finishing a command takes off what it counts for, once, and leaves the others alone.
- Lowering succeeds exactly when the id is outstanding and the new projection costs no more. The total then falls by the difference, and the other commands are left alone. Otherwise it fails with both amounts, or as not outstanding.

The other proofs start from what the package has read or measured, and don't rule out a panic. These are about registering a type:
- `register` succeeds exactly when every size that needs a limit has one that can be read, every size has one rate in the right unit, no rate has an unknown name or a time of zero, and the worst case isn't too large to count.
- The projection is the fixed cost plus each rate's price for its size's worst case, rounded up to a microsecond. That worst case is the size's limit in whole blocks, times the limit of each collection that it's in.
- A size is free only if it's marked as `free`. Otherwise even one byte or item of it is priced above zero.
- A variant counts as its dearest case. If a collection's items can mix cases that are charged for, that adds at most 1us for each rate in the variant.
- `heaviest` is the field that adds most, or the first of those that tie. It's none only if no field costs anything.
- Caps are accepted exactly when each names a different size that has no limit. The type is then checked and projected as if the caps were its limits.

These are about projecting one command:
- `projection_of` succeeds exactly when no size is over its cap. Its cost is the fixed cost plus each rate's price for the command's size, rounded up to a microsecond. Its `heaviest` follows the rule above.
- Declared sizes are accepted exactly when each names a different size, and is within any limit or cap that it has. A refusal names an entry that has that fault.
- A projection from declared sizes is the one that the type would have with those as its limits. It's never above the type's.
- If a command's sizes keep to their worst cases, and each variant is in one case, then neither `cost_of` nor its own projection is above its type's. A collection may mix cases, if each case keeps to its own items' share of the worst case. The same goes for a command that keeps to declared sizes, and their projection.
- Rounding a size gives the fewest whole blocks that hold it. So it changes nothing if the size is already whole blocks, or the block size is 1.

### The tests in detail
These steps are only tested, and "no command costs more than its projection" needs them all:
- The package reads a type's sizes in order, with their names and limits, which case of a variant each is in, and whether an integer may have a limit that can't be read.
- It measures a command by rounding each item to its rate's blocks and adding them up, and finds the largest item, in real bytes, to check against a cap.
- A real command's sizes keep to the worst cases, for its type or for sizes that were truly declared.

It's also only tested that `per_byte`, `per_item` and `free` make the rate that you wrote, and that `cost_of` returns the exact amount. So are the wording of messages, which fault is named if there are several, and which problem a `Refusal` or an `OverCap` reports. The checks behind those two are proved to name a size that really has no limit, may have one that can't be read, is the first with a rate of zero time, or is over its cap.

Generated commands, prices and block sizes are compared with costs that are worked out by hand, and with each kind of projection. The gate and the two services are compared with plain models, for generated traffic whose ids clash. The scripts in test/ nest sizes and word limits in many ways, time large payloads, try misuses that mustn't build, and run this page's examples and bans.
