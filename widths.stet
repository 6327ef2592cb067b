// The built-in integers, and the largest value that the width of each allows.

// `largest` is none for a type that's as wide as an Int, whose range is no limit in practice.
internal trait Whole {
  const largest: Int?
  widened(self) -> i128 uses nothing
}

u8 is Whole {
  largest = 0xff
  fn widened(self) -> i128 { self }
}

u16 is Whole {
  largest = 0xffff
  fn widened(self) -> i128 { self }
}

u32 is Whole {
  largest = 0xffff_ffff
  fn widened(self) -> i128 { self }
}

u64 is Whole {
  largest = none
  fn widened(self) -> i128 { self }
}

i8 is Whole {
  largest = 0x7f
  fn widened(self) -> i128 { self }
}

i16 is Whole {
  largest = 0x7fff
  fn widened(self) -> i128 { self }
}

i32 is Whole {
  largest = 0x7fff_ffff
  fn widened(self) -> i128 { self }
}

Int is Whole {
  largest = none
  fn widened(self) -> i128 { self }
}

i128 is Whole {
  largest = none
  fn widened(self) -> i128 { self }
}
