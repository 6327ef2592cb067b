# Reviews
Of the questions below, items 1, 6, 8 and 9 have been fixed, and the owner has settled the others as they stand.

## 2027-01-07, after "Charge for whole blocks"
**No bug found.** What was tried, from a project that adds the package:
- About 1,500 random command types, with collections, variants and wrappers inside each other, and random rates, block sizes, caps and declared sizes. Some 19,000 answers agreed with a separate model: each command's cost, its heaviest field, the cap that it's over, and the type's and the declared projections.
- About 190 ways of writing a limit, or something that only looks like one, some in another module. None of those that build gave a projection that's too low, or fell back on an integer's width in place of a tighter limit.
- Sizes, blocks, divisors and times at and just past the largest that can be counted, and a command that's late by 1us.
- Payloads from 1 byte to 16 MiB in each kind of holder, which took the same time. A list of 10 million payloads took 96ms, and a million commands were admitted, lowered and finished in 0.9s. Of 1,000 tasks that shared a gate, just the 12 that fit were admitted.

### For the owner to decide
None of these breaks a written rule, and most are deliberate. Each was seen, and could hurt a user. Bytes cost 2ms a MiB, and the fixed cost is 200us.
1. **A rate can be zero by accident.** `per_byte("payload", 2ms / mib)`, in place of `divided_by: mib`, is accepted. A Duration has whole microseconds, so that's 0s, and a Put of 4 MiB projects 0.2ms and not 8.2ms. Should a rate of 0s be refused, since there's `free`?
2. **A negative integer costs nothing.** With `rows: Int where it <= 1000` at 1ms a row, a Scan of -1 rows has its own projection of 0.2ms. A service that takes -1 to mean "every row" would admit its largest scans as its cheapest. The ticket asks for this, but README.md doesn't warn of it.
3. **`admit` and `lower` take any command's projection.** A Put that was admitted at 8.2ms can be lowered with the projection of another type that costs 0s. A 10ms gate then admits a second such Put.
4. **Caps and declared sizes are trusted.** An Append of 64 MiB that's capped at 1 MiB costs 128.2ms, and its type projects 2.2ms. A Put that's declared as empty projects 0.2ms whatever it holds. Only `projection_of`, and `lower` with its answer, notice.
5. **A Duration can't be charged for.** A command with `pause: Duration where it <= 10s` registers with no rate, and projects 0.2ms. Giving it a rate is refused.
6. **README.md's `on_body` fails for a command that isn't outstanding.** In that example, call it for #2, whose header was refused. It prints "#2 dropped", but then its `gate.finish` fails too, and the program ends with an error. Users are likely to copy it.
7. **A limit that can't be read is passed over if a looser one can be.** `n: u32 where it <= 1_000_000`, in a record with `where n <= 100 and n % 2 == 0`, is projected at a million. Likewise `it.size < 4097 and it.is_ascii()` is projected as two blocks of 4,096, and not one. Both err high, so they can turn away commands that would fit.

## 2027-01-07, a second look
**No bug found.** This looked where the review above didn't, again from a project that adds the package:
- **Getting an unlimited field past `register`.** About 190 odd declarations, such as a `skip` on a case or a wrapper, a method, column or constant named like `size` or like a field, generic limits, another module's private types, fields that Json renames, and a Uuid or a Date. Each failed to build, was refused, or had a projection that wasn't too low. A payload that's edited or decoded past its limit is stopped before it can be projected.
- **Getting round the two bans,** by a constant, a default, a stored function, a closure, a type's `text` or a method's full name. None of those builds.
- **The gate with other ids.** Texts, bytes, records, tuples, optionals, u64s and i128s each had 500,000 random steps, with repeated ids, cancels and totals right at the bound. Every answer and total agreed with a plain list, and a worker that ran the queue in order kept every promised time. Four cores offered two million commands to one `locked port`, which never admitted past the bound, and ended at 0s.
- **Time.** Ids that differ only in their high bits took 0.4s for two million, and 20 million text ids came and went in 1.7s. A type with 4,096 sizes registered in 0.2s, and one with variants 60 deep in 2ms. A list of 100,000 items with 300 cases got its own projection in 0.24s, since the list is walked once for each rate.
- **An importer's own build.** `stet release` and `stet prove deps` pass. A type that's registered in a `const`, and a command that borrows its payload, give the right costs.

### For the owner to decide
These add to the seven above. None breaks a written rule, but each was seen, and could hurt a user. The rates are the same as there.

8. **In README.md's example, a repeated id changes the first command's share.** `on_header` doesn't tell its caller that it refused. With a 4 MiB Put outstanding as #1, send a header and a body of 100 bytes, also as #1. The header is refused, but the body is "ready to run", and the total falls from 8.2ms to 0.201ms. The 10ms gate then admits another 4 MiB Put, which makes over 16ms of work. Unlike item 6, nothing fails.
9. **A missed `finish` holds its share for good.** A task that panics between `admit` and `finish` leaves 8.2ms on a shared 10ms gate, which then rejects every Put by its type's projection, with nothing running. README.md says to call `finish` however the command ended. But it shows no cleanup that would, and a gate can't list its ids to find the lost one.
10. **A case that holds nothing, or a Bool, can't be charged for.** A command with a `:flush` case and `is_sync: true` registers with no rate for either, and costs just the fixed cost. A rate for one is refused as an unknown name. So a flush in a batch, which may be its slowest step, can only be priced as every other item is.
11. **Blocks go by length alone.** A Read of 2 bytes at offset 65,535, in blocks of 65,536, touches two blocks, and is charged 125us for one. That's the rounding that the ticket asks for, but "every block that it uses" then holds only for reads and writes that start on a block.
12. **A forgotten limit on a `u32` isn't refused.** A bare `u32` that's charged by the byte registers at its width, which is 8.192s. That's safe, but a gate of 50ms would reject every command by that projection, and `register` gives no hint.
