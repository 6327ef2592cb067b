# Reviews

## 2027-01-07, after "Charge for whole blocks"
**No bug found.** What was tried, from a project that adds the package:
- About 1,500 random command types, with collections, variants and wrappers inside each other, and random rates, block sizes, caps and declared sizes. Some 19,000 answers agreed with a separate model: each command's cost, its heaviest field, the cap that it's over, and the type's and the declared projections.
- About 190 ways of writing a limit, or something that only looks like one, some in another module. None of those that build gave a projection that's too low, or fell back on an integer's width in place of a tighter limit.
- Sizes, blocks, divisors and times at and just past the largest that can be counted, and a command that's late by 1us.
- Payloads from 1 byte to 16 MiB in each kind of holder, which took the same time. A list of 10 million payloads took 96ms, and a million commands were admitted, lowered and finished in 0.9s. Of 1,000 tasks that shared a gate, just the 12 that fit were admitted.

### For the owner to decide
None of these breaks a written rule, and most are deliberate. Each was seen, and could hurt a user. Bytes cost 2ms a MiB, and the fixed cost is 200us.
1. **A rate can be zero by accident.** `per_byte("payload", 2ms / mib)`, in place of `divided_by: mib`, is accepted. A Duration has whole microseconds, so that's 0s, and a Put of 4 MiB projects 0.2ms and not 8.2ms. Should a rate of 0s be refused, since there's `free`?
2. **A negative integer costs nothing.** With `rows: Int where it <= 1000` at 1ms a row, a Scan of -1 rows has its own projection of 0.2ms. A service that takes -1 to mean "every row" would admit its largest scans as its cheapest. The ticket asks for this, but README.md doesn't warn of it.
3. **`admit` and `lower` take any command's projection.** A Put that was admitted at 8.2ms can be lowered with the projection of another type that costs 0s. A 10ms gate then admits a second such Put.
4. **Caps and declared sizes are trusted.** An Append of 64 MiB that's capped at 1 MiB costs 128.2ms, and its type projects 2.2ms. A Put that's declared as empty projects 0.2ms whatever it holds. Only `projection_of`, and `lower` with its answer, notice.
5. **A Duration can't be charged for.** A command with `pause: Duration where it <= 10s` registers with no rate, and projects 0.2ms. Giving it a rate is refused.
6. **README.md's `on_body` fails for a command that isn't outstanding.** In that example, call it for #2, whose header was refused. It prints "#2 dropped", but then its `gate.finish` fails too, and the program ends with an error. Users are likely to copy it.
7. **A limit that can't be read is passed over if a looser one can be.** `n: u32 where it <= 1_000_000`, in a record with `where n <= 100 and n % 2 == 0`, is projected at a million. Likewise `it.size < 4097 and it.is_ascii()` is projected as two blocks of 4,096, and not one. Both err high, so they can turn away commands that would fit.
