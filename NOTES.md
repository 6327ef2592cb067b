# Notes

## Open questions
None.

## Rules that must always hold
1. A command type with a field that has no upper limit is refused when it's registered, unless its author assumed a cap in the marked way.
2. No command that fits its type's limits costs more than its type's projection.
3. No command is admitted if it's projected to finish past the bound, and none is turned away as late if it's projected to finish within it.
4. The queued total is always the sum of what the outstanding commands count for.
5. A rejection names the field that contributed most, and leaves the queue as it was.
6. If its author wrote a limit that compares a charged integer with a constant, in a `where` or a `claim`, the type is never silently projected from the integer's width instead.
7. Nothing that has a size is free unless it's marked as `free`.
8. A command never costs more than its own projection, or than one from declared sizes that it keeps to. Neither is ever above its type's.
9. Once a command is admitted, what it counts for never rises.
10. A command is charged for every block that it uses, and for no more.
11. A rate with no block size, or one of 1, charges for exactly the bytes that there are.
12. A service that follows README.md counts each admitted command until it ends, and no longer. A command that was refused never runs, lowers or finishes anything.

## Other rules
- Every text and collection needs a limit, at any depth and even if it's free. A free number needs none.
- A charged integer anywhere in a record that could have a claim needs a limit in a `where`, even if there's no claim.
- A cap is enforced only for a command's own projection and for a size that's declared. Elsewhere it's taken on trust. It can't stand in for a condition that can't be read.
- A command's own projection is exactly its cost, and takes no longer for a payload with more bytes. A command with any size over its cap, even a free one, gets none. If several are over, the error names the first in the type's order.
- A projection from declared sizes is the one that the type would have with those as its limits. The call is marked, and can be banned apart from assumed caps.
- Declared sizes are refused for a name that's unknown or repeated, or a size above its limit or cap. Those are four different problems, and the first entry that has one is named. An integer's width counts as its limit.
- A declared size is a `Size`, as a cap is, so it's from 0 to 2^56.
- The total falls when a command finishes or is lowered, and not as time passes. Lowering to a projection that costs more is refused, even if there's room. The queue is taken to run one command at a time, in order, and the running one counts in full.
- A text's or a collection's limit has to be in a `where`, and compare `.size` with a constant that's written out. A limit on `char_count()`, on a sum of sizes or inside a function isn't read, so such a field counts as unlimited.
- If `and` joins `it.size < n` to another test, it may count as `it.size <= n`, which is safe but one too high.
- A limit of 2^56 or more is no limit, since every size meets it. So a bare `Size` is treated as a bare `Int` is.
- If several limits apply, the tightest counts. An integer of up to 32 bits is also limited by its width. The range of `Ascii` counts as a width, and not as a limit of the author's.
- A `SafeInt` is treated as an `Int` is. Its own range is neither a limit nor a width, so a limit that's written above 2^53 counts in full.
- A readable limit within the integer's width counts, even beside a tighter one that can't be read. One that's above the width limits nothing, so it doesn't excuse an unreadable condition or a possible claim.
- If a type has both a field with no limit and an integer that may have one that can't be read, the refusal names the field with no limit.
- A claim is never counted as a limit. A text, a collection or a wider integer that has only a claim counts as unlimited, and can be given a cap. But if a format such as Json can build the record, a claim that names a charged integer counts as a condition that can't be read.
- A record that skips a field for a format, or for any other trait, is treated as one with private fields.
- A `unique` record needs one field that's private or readonly, and one is enough.
- A word in a condition's string counts as a mention if any of its strings has a brace, several lines or a run of backticks.
- A type that holds itself is refused, and so is one whose line skips a field.
- A rate by the byte can have a block size, which is any Int from 1. Each text, collection of bytes or integer is rounded up to whole blocks by itself, even inside a collection. A rate by the item that's built by hand with a block size is in the wrong unit.
- Limits, caps and declared sizes are written, checked and reported in real bytes. A projection from them rounds each item's up to whole blocks, as rules 2 and 8 need.
- Each rate's part of a cost is rounded up to a whole microsecond, once, after its items' blocks are added up.
- A collection's variant gets its extra 1us only for a rate that isn't a whole number of microseconds for each byte or item, whatever its block size, and only if more than one of its cases is charged for. It counts toward the field's share.
- A command type is refused if a rate is missing, misspelled, repeated or in the wrong unit, or if its worst case is over 18,000 years or 2^56 bytes or items. There, bytes are counted in whole blocks.
- A rate of zero time is refused, even for a size whose limit is 0, but only if the type has no other problem. Of several, the first in the type's order is named.
- The field that contributed most is one of the command's own, and goes by what it adds to the projection, in whole blocks. The first one wins a tie. It's named even if the fixed cost or the waiting work is larger, unless no field costs anything.
- An integer that's charged for and is negative counts as zero, so -1 can't stand for "no limit".
- A cap can only be assumed where there's no limit. It's refused on a field that has one, even if that's only an integer's width.
