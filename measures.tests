// Each measure as "name unit limit", where "?" is no limit. "unreadable" or "claimed?" may follow.
fn listed<Command: Measured>() -> List<Text> {
  measures_of<Command>().map(each_one => {
    limit = each_one.limit.map(size => "{size}") else "?"
    "{each_one.name} {each_one.unit.name} {limit}" + match each_one.doubt {
      some(:condition) => " unreadable"
      some(:hidden_claim) => " claimed?"
      none => ""
    }
  })
}

type Key = Text where 1 <= it.size <= 256
type ShortKey = Key where it.size < 16

data Put { key: Key, value: List<u8> where it.size <= 4 << 20 }

expect listed<Put>() == ["key bytes 256", "value bytes 4194304"]

data Batch { puts: List<Put> where it.size <= 500, deletes: List<Key> }

test "what a list holds is measured too" {
  expect listed<Batch>() == [
    "puts items 500",
    "puts[].key bytes 256",
    "puts[].value bytes 4194304",
    "deletes items ?",
    "deletes[] bytes 256",
  ]
}

data Tightest { key: ShortKey, other: Key, note: Text } where other.size <= 8, note.size == 3

expect listed<Tightest>() == ["key bytes 15", "other bytes 8", "note bytes 3"]

data Numbers { rows: Int where it <= 1000, id: u64, small: u16, below: i8 where it < -3 }

expect listed<Numbers>()
  == ["rows number 1000", "id number ?", "small number 65535", "below number 0"]

data Worded {
  characters: Text where it.char_count() <= 10,
  joined: Text where it.size <= 5 and it.is_ascii(),
}

expect listed<Worded>() == ["characters bytes ?", "joined bytes 5"]

data Strict { alone: Text where it.size < 5, joined: Text where it.size < 5 and it.is_ascii() }

// type_parts doesn't say whether a joined limit is written with `<` or `<=`.
expect listed<Strict>() == ["alone bytes 4", "joined bytes 5"]

data Widest {
  size: Size,
  written: Int where it <= 1 << 56,
  wider: u64 where it <= 1 << 63,
  text: Text where it.size <= 1 << 56,
  joined: List<u8> where it.size <= 1 << 56 and it.is_ascii(),
  deep: Map<Size, (Size?, Box<Size>)>,
  narrower: Size where it < 1 << 56,
} where deep.size <= 1 << 56

test "a limit that every size meets is no limit" {
  expect listed<Widest>() == [
    "size number ?",
    "written number ?",
    "wider number ?",
    "text bytes ?",
    "joined bytes ?",
    "deep items ?",
    "deep[].key number ?",
    "deep[].value.0 number ?",
    "deep[].value.1 number ?",
    "narrower number {(1 << 56) - 1}",
  ]
}

data Sized { size: Int, body: Text }

data Loopholes {
  either: Text where it.size <= 5 or it.is_ascii(),
  negated: Text where not (it.size <= 5),
  at_least: Text where 5 <= it.size,
  other_than: Text where it.size != 5,
  trimmed: Text where it.trim().size <= 5,
  outer: List<Text> where it.size <= 5,
  inner: Sized,
} where inner.size <= 5

test "a condition that lets a large value through isn't taken for a limit" {
  expect listed<Loopholes>() == [
    "either bytes ?",
    "negated bytes ?",
    "at_least bytes ?",
    "other_than bytes ?",
    "trimmed bytes ?",
    "outer items 5",
    "outer[] bytes ?",
    "inner.size number ? unreadable",
    "inner.body bytes ?",
  ]
}

data Conditional {
  chosen: Text where if it.is_ascii() { it.size <= 5 } else { true },
  nested: Text where (it.size <= 5 and it.is_ascii()) or it.has('x'),
  halved: Text where it.size / 2 <= 5,
  compared: Text,
  sometimes: Text,
  relative: Text,
  is_short: Bool,
}
  where (compared.size <= 5) == is_short,
    not is_short or sometimes.size <= 5,
    relative.size <= 5 + compared.size

test "nor is a comparison that only holds some of the time" {
  expect listed<Conditional>()
    == ["chosen", "nested", "halved", "compared", "sometimes", "relative"].map(
      name => "{name} bytes ?"
    )
}

type Blocks = u16 where it % 512 == 0
type Short = u16 where it <= 2048

data Readable {
  outer: Blocks where it <= 1024,
  inner: Short where it % 512 == 0,
  on_record: Blocks,
  both_ends: u16 where it >= 1 and it <= 9,
  whole_width: Blocks where it <= 0xffff,
  no_limit: u64 where it <= 1 << 56,
} where on_record <= 512, no_limit != 1

test "a limit that can be read makes up for a condition that can't" {
  expect listed<Readable>() == [
    "outer number 1024",
    "inner number 2048",
    "on_record number 512",
    "both_ends number 9",
    "whole_width number 65535",
    "no_limit number ? unreadable",
  ]
}

data Span { start: u8, length: u8 }

data Bystanders {
  name: Text,
  length: u8,
  rows: Int,
  positive: u8 where it > 0,
  span: Span,
  boxed: Box<Span>,
  counts: List<u16> where it.size <= 8 and not it.is_empty(),
  letter: Ascii,
  safe: SafeInt,
} where name.size <= 8 and name != "length", span.start != 1, boxed.value.start != 1

test "a condition on something else leaves an integer as it was" {
  expect listed<Bystanders>() == [
    "name bytes 8",
    "length number 255",
    "rows number ?",
    "positive number 255",
    "span.start number 255 unreadable",
    "span.length number 255",
    "boxed.start number 255 unreadable",
    "boxed.length number 255",
    "counts items 8",
    "counts[] number 65535",
    "letter number 127",
    "safe number ?",
  ]
}

type Own<T> = distinct T

data Wrapped { maybe: Span?, own: Own<Span>, shared: Frozen<Span?>, counts: Own<[u8?; 2]>? }
  where maybe?.start != 1,
    own.value.start != 1,
    shared.value?.start != 1,
    counts?.value.is_empty() != true

test "so does one that goes through an optional or a wrapper" {
  expect listed<Wrapped>() == [
    "maybe.start number 255 unreadable",
    "maybe.length number 255",
    "own.start number 255 unreadable",
    "own.length number 255",
    "shared.start number 255 unreadable",
    "shared.length number 255",
    "counts items 2",
    "counts[] number 255",
  ]
}

fn Span.is_short(self) -> Bool { @length <= 8 }

data ByMethod { span: Span where it.is_short() }

expect listed<ByMethod>()
  == ["span.start number 255 unreadable", "span.length number 255 unreadable"]

type Value = List<u8> where it.size <= 64
type Operation = put(Key, value: Value) | delete(Key) | flush
type Priority = low | high
type Name = distinct Text

data Shapes {
  end: Key?,
  operation: Operation,
  span: (Key, u8),
  boxed: Box<Key>,
  shared: Frozen<Key>,
  name: Name,
}

test "optionals, variants, tuples and wrappers are looked through" {
  expect listed<Shapes>() == [
    "end bytes 256",
    "operation.put.0 bytes 256",
    "operation.put.value bytes 64",
    "operation.delete.0 bytes 256",
    "span.0 bytes 256",
    "span.1 number 255",
    "boxed bytes 256",
    "shared bytes 256",
    "name bytes ?",
  ]
}

data Collections {
  digest: [u8; 32],
  ends: [Key; 2],
  tags: Set<Key> where it.size <= 4,
  labels: Map<Key, Text> where it.size <= 3,
  text: Str,
  bytes: [u8],
} where bytes.size <= 9

test "each kind of collection has a count" {
  expect listed<Collections>() == [
    "digest bytes 32",
    "ends items 2",
    "ends[] bytes 256",
    "tags items 4",
    "tags[] bytes 256",
    "labels items 3",
    "labels[].key bytes 256",
    "labels[].value bytes ?",
    "text bytes ?",
    "bytes bytes 9",
  ]
}

data Flags { is_sync: Bool, priority: Priority, timeout: Duration, sent: Moment, weight: F64 }

expect listed<Flags>().is_empty()

data Chain { key: Key, next: Chain? }
data Folder { children: List<Folder> where it.size <= 2 }
type Filter = equals(Key) | negated(Filter)
data Query { filter: Filter }
data Move { folder: Folder }

test "a type that holds itself has no limit" {
  expect listed<Chain>() fails :recursive("")
  expect listed<Query>() fails :recursive("filter")
  expect listed<Move>() fails :recursive("folder")
}

data Smuggler { key: Key, extra: Text = "" }
Smuggler is Measured { skip extra }

expect listed<Smuggler>() fails :skipped("extra")

// The type's own method has the name of one that counts characters.
type Spoofed = distinct Text
fn Spoofed.char_count(self) -> Int { 0 }
data Spoof { text: Spoofed where it.char_count() <= 5 }

expect listed<Spoof>() == ["text bytes ?"]

data Nested { rows: List<List<Text>>, tags: Set<Text>, counts: Map<Text, i128>, ends: [Text?; 2] }

fn largest(command: Nested) -> List<Size?> {
  measures_of<Nested>().map(measure => largest_in(command, measure.route))
}

test "inside a collection, the largest size is that of one item" {
  command = Nested {
    rows: [["a", "bcde"], [], ["fg", "", "hi"]],
    tags: Set.of([Text("abc"), "de"]),
    counts: Map.of_pairs([("a", 7), ("bc", -9), ("d", 5)]),
    ends: [none, "abcde"],
  }

  expect largest(command) == [3, 3, 4, 2, 3, 3, 2, 7, 2, 5]
}

test "the largest size is only too large to count if one item's is" {
  empty = Nested { rows: [], tags: Set(), counts: Map(), ends: [none, none] }
  expect largest(empty) == [0, 0, 0, 0, 0, 0, 0, 0, 2, 0]
  full = Nested { ..empty, counts: Map.of_pairs([("a", 1 << 56), ("b", 1 << 56)]) }
  expect largest(full)[7] == 1 << 56
  expect largest(Nested { ..empty, counts: Map.of_pairs([("a", 1), ("b", 1 << 60)]) })[7] is none
}

fn sizes_of<Command: Measured>(command: Command, block_size: BlockSize) -> List<Size?> {
  measures_of<Command>().map(measure => {
    size_in(command, measure.route, if measure.unit is :items { 1 } else { block_size })
  })
}

data Kinds {
  text: Text,
  borrowed: Str,
  list: List<u8>,
  slice: [u8],
  array: [u8; 11],
  set: Set<u8>,
  number: Int,
  negative: i8,
  letter: Ascii,
  safe: SafeInt,
  absent: Text?,
}

test "each kind of size is rounded up to whole blocks" {
  command = Kinds {
    text: "a",
    borrowed: "0123456789",
    list: [],
    slice: "abc".bytes,
    array: [0; 11],
    set: Set.of([u8(1), 2]),
    number: 21,
    negative: -1,
    letter: 'A',
    safe: 31,
    absent: none,
  }

  expect sizes_of(command, 1) == [1, 10, 0, 3, 11, 2, 21, 0, 65, 31, 0]
  expect sizes_of(command, 10) == [10, 10, 0, 10, 20, 10, 30, 0, 70, 40, 0]
}

test "inside a collection, each item is rounded up by itself" {
  command = Nested {
    rows: [["a", "bcde"], [], ["fg", "", "hijkl"]],
    tags: Set.of([Text("a"), "b"]),
    counts: Map.of_pairs([("a", 7), ("bc", -9), ("d", 1)]),
    ends: [none, "abcde"],
  }

  expect sizes_of(command, 4) == [3, 5, 20, 2, 8, 3, 12, 12, 2, 8]
}
