#!/usr/bin/env bash
# A command's own projection takes no longer for payloads with more bytes, however they're held,
# and whether or not they're charged for in blocks.
#
# Reading or copying one large payload would take hundreds of times as long as a whole projection,
# so a wide margin still catches that, and leaves room for a busy machine.

set -euo pipefail

mkdir -p tmp/bytes
trap 'rm -r tmp/bytes' EXIT
cat > tmp/bytes/main.stet <<'END'
import admission { BlockSize, Cap, free, per_byte }

const large = 16 << 20

type Blob = List<u8> where it.size <= large
type Op = flush | put(Blob)

data Command {
  plain: Blob,
  text: Text where it.size <= large,
  capped: List<u8>,
  wrapped: Box<(Bool, Frozen<Blob>)?>,
  op: Op,
  chunks: List<List<u8>> where it.size <= 2,
  labels: Map<Text, Blob> where it.size <= 2,
  tags: Set<Blob> where it.size <= 2,
}

// Returns the fastest of several rounds of projecting a command whose payloads all have this size.
fn time_for(size: Size, block_size: BlockSize) -> Duration {
  charged: List<Text> = [
    "plain", "text", "capped", "wrapped.1", "op.put.0", "chunks[]", "labels[].key",
    "labels[].value", "tags[]",
  ]

  command_type = admission.register_with_assumed_caps<Command>(
    0s,
    charged.map(field => per_byte(field, 1us, 1, block_size))
      + [free("chunks"), free("labels"), free("tags")],
    ["capped", "chunks[]", "labels[].key"].map(field => Cap { field, limit: large }),
  )

  blob: Blob = List.filled(size, u8(7))
  command = Command {
    plain: blob,
    text: "x".repeat(size),
    capped: blob,
    wrapped: Box.of(some((true, Frozen.of(blob)))),
    op: :put(blob),
    chunks: [blob],
    labels: Map.of_pairs([("x".repeat(size), blob)]),
    tags: Set.of([blob]),
  }

  cost = 9 * max(size, block_size) * 1us
  var fastest = 1h
  for _ in 0..10 {
    start = Clock.monotonic()
    for _ in 0..100 {
      if command_type.projection_of(command).cost != cost { panic("the cost is wrong") }
    }

    fastest = min(fastest, Clock.monotonic() - start)
  }

  fastest
}

fn main() -> u8 {
  block_sizes: List<BlockSize> = [1, 512]
  for block_size in block_sizes {
    short = time_for(1, block_size)
    long = time_for(large, block_size)
    Console.print("In blocks of {block_size}:")
    Console.print("100 projections took {short} with 1 byte in each payload, and {long} with 16 MiB")
    if long > short * 10 { return 1 }
  }

  0
}
END

stet build tmp/bytes/main.stet -o tmp/bytes/main
tmp/bytes/main
