# Notes

## Open questions
None.

## Rules that must always hold
1. A command type with a field that has no upper limit is refused when it's registered, unless its author assumed a cap in the marked way.
2. No command that fits its type's limits costs more than its type's projection, its own, or one from declared sizes that it keeps to. Neither of the last two is ever above its type's.
3. No command is admitted if it's projected to finish past the bound, and none is turned away as late if it's projected to finish within it.
4. The queued total is always the sum of what the outstanding commands count for, and what an admitted command counts for never rises.
5. A rejection names the field that contributed most, and leaves the queue as it was.
6. If its author wrote a limit that compares a charged integer with a constant, in a `where` or a `claim`, the type is never silently projected from the integer's width instead.
7. Nothing that has a size is free unless it's marked as `free`.
8. A size is charged for the fewest whole blocks that hold it. With no block size, or one of 1, that's exactly the bytes that there are.
9. A service that follows README.md and the example that it points to counts each admitted command until it ends, and no longer. A command that was refused never runs, lowers or finishes anything.

## Other rules
- The queue is taken to run one command at a time, in order, and the running one counts in full.
- A text's or a collection's limit has to compare `.size` with a constant that's written out. A limit on `char_count()`, on a sum of sizes or inside a function isn't read, so such a field counts as unlimited.
- If `and` joins `it.size < n` to another test, it may count as `it.size <= n`, which is safe but one too high.
- If several limits can be read, the tightest counts. It counts even beside a tighter one that can't be read, so long as it's within the integer's width.
- The range of `Ascii` counts as a width, and not as a limit of the author's. That of `SafeInt` is neither, so a limit that's written above 2^53 counts in full.
- An integer's width counts as its limit for caps and declared sizes, so it can't be given a cap or be declared as larger.
- A text, a collection or an integer of over 32 bits that has only a claim counts as unlimited, and can be given a cap.
- A word in a condition's string counts as a mention if any of its strings has a brace, several lines or a run of backticks.
- A type that holds itself is refused, and so is one whose `Measured` line skips a field.
- A type is too large to count if its worst case is over 18,000 years, or if a charged size comes to over 2^56 bytes or items. There, bytes are counted in whole blocks.
- A cap or a declared size is from 0 to 2^56.
- A rate by the item that's built by hand with a block size is in the wrong unit.
- A rate of zero time is refused even for a size whose limit is 0.
- If a type has several problems, a field with no limit is named before an integer that may have one that can't be read, and a rate of zero time is named last.
- Of several rates of zero time, or several sizes that are over their caps, the first in the type's order is named. Of several faults in declared sizes, the first entry's is.
- A collection's variant gets its extra 1us only for a rate that isn't a whole number of microseconds for each byte or item, whatever its block size, and only if more than one of its cases is charged for. It counts toward the field's share.
- The field that contributed most is one of the command's own, and not something inside one. It's named even if the fixed cost or the waiting work is larger.
