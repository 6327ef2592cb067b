// Rounds sizes up to whole blocks, and tallies them over a collection's items.

import ./measures { BlockSize }

// The bytes in the fewest blocks that hold this size.
pub spec fn in_blocks(size: Int, block_size: BlockSize) -> Int {
  (size + block_size - 1) / block_size * block_size
}

// Returns none if the blocks are too large for a Size.
pub fn whole_blocks(size: Size, block_size: BlockSize) -> Size? {
  spec exact = in_blocks(size, block_size)
  claim if result is some(bytes) { bytes == exact } else { exact > 1 << 56 }

  // No block is left out or only partly counted, and none is counted that holds nothing.
  claim if result is some(bytes) {
    bytes % block_size == 0 and bytes - block_size < size <= bytes
  }

  claim if size % block_size == 0 { result == size }

  if block_size == 1 { return size }  // This saves a division for each item of a collection.
  Size.of(size.round_up(block_size))
}

// How a size inside a collection is taken over its items. A rate is for their sum, with each one
// rounded up to whole blocks. A cap is for each one's real size, so for the largest.
pub type Tally = sum(BlockSize) | largest

// What one text, collection or integer counts for.
pub fn Tally.of_one(self, size: Size) -> Size? {
  match self {
    :sum(block_size) => whole_blocks(size, block_size)
    :largest => size
  }
}

// What a collection's items count for together. `size_of` takes an item's position. Returns none if
// that's too large for a Size.
pub inline fn Tally.of_items(self, count: Size, size_of: fn(Int) -> Size?) -> Size? {
  var so_far: Size = 0
  for at in 0..count {
    size = try size_of(at)
    so_far = match self {
      :sum(_) => try Size.of(so_far + size)
      :largest => max(so_far, size)
    }
  }

  so_far
}
