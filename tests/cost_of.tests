import admission { CommandType, Share, free, per_byte, per_item, register }
import ./commands { MultiGet, Put, Scan, mib, multi_get_type, put_type, scan_type }

test "the largest command costs exactly its projection" {
  key = "k".repeat(256)
  expect put_type().cost_of(Put { key, payload: List.filled(4 * mib, u8(7)) }) == 8200us
  expect multi_get_type().cost_of(MultiGet { keys: List.filled(500, commands.Key(key)) }) == 5228us
  expect scan_type().cost_of(Scan { start: key, max_rows: 10_000, is_reversed: true }) == 41ms
}

// The limits are small, so that generated values often reach them.
type Word = Text where it.size <= 4
type Count = Int where it <= 9
type Operation = put(Word, Word) | scan(rows: Count) | flush

data Mixed {
  operations: List<Operation> where it.size < 4,
  grid: List<[Word; 2]>,
  labels: Map<Word, Word> where it.size <= 2,
  tags: Set<Word> where it.size <= 2,
  end: Word?,
  span: (u8, Box<Word>),
  id: u64,
} where grid.size <= 2

// One for each of Mixed's rates by the byte, in their order.
type BlockSizes = [Block; 8]
type Block = Int where 1 <= it <= 6

const no_blocks: BlockSizes = [1; 8]

fn mixed_type(blocks: BlockSizes = no_blocks) -> CommandType<Mixed> {
  register<Mixed>(1000us, [
    per_item("operations", 2us),
    per_byte("operations[].put.0", 3us, block_size: blocks[0]),
    per_byte("operations[].put.1", 5us, block_size: blocks[1]),
    per_item("operations[].scan.rows", 7us),
    per_item("grid", 11us),
    free("grid[]"),
    per_byte("grid[][]", 13us, block_size: blocks[2]),
    per_item("labels", 17us),
    per_byte("labels[].key", 19us, block_size: blocks[3]),
    per_byte("labels[].value", 23us, block_size: blocks[4]),
    per_item("tags", 29us),
    per_byte("tags[]", 31us, block_size: blocks[5]),
    per_byte("end", 37us, block_size: blocks[6]),
    per_item("span.0", 41us),
    per_byte("span.1", 43us, block_size: blocks[7]),
    free("id"),
  ])
}

// Takes one block after another until the word fits.
fn written(word: Word, block: Block) -> Int {
  var bytes = 0
  while bytes < word.size { bytes += block }
  bytes
}

// The same rates, applied by hand to each field in turn.
fn plain_shares(command: Mixed, blocks: BlockSizes) -> List<(Text, Int)> {
  var operations = 0, grid = 0, labels = 0, tags = 0
  for operation in command.operations {
    operations += 2 + match operation {
      :put(key, value) => 3 * written(key, blocks[0]) + 5 * written(value, blocks[1])
      :scan(rows) => 7 * max(rows, 0)
      :flush => 0
    }
  }

  for row in command.grid {
    grid += 11 + 13 * (written(row[0], blocks[2]) + written(row[1], blocks[2]))
  }

  for key, value in command.labels {
    labels += 17 + 19 * written(key, blocks[3]) + 23 * written(value, blocks[4])
  }

  for tag in command.tags { tags += 29 + 31 * written(tag, blocks[5]) }
  [
    ("operations", operations),
    ("grid", grid),
    ("labels", labels),
    ("tags", tags),
    ("end", 37 * written(command.end else "", blocks[6])),
    ("span", 41 * Int(command.span.0) + 43 * written(command.span.1.value, blocks[7])),
  ]
}

fn plain_micros(command: Mixed, blocks: BlockSizes) -> Int {
  1000 + plain_shares(command, blocks).sum(share => share.1)
}

test "no value of a type costs more than its projection" (command: Mixed, drawn: BlockSizes) {
  blocks = each(no_blocks, drawn)
  command_type = mixed_type(blocks)
  expect command_type.cost_of(command) == plain_micros(command, blocks) * 1us
  expect plain_micros(command, blocks) <= command_type.projection.cost.micros()
}

test "a command's own projection is its cost, with the field that adds most" (
  command: Mixed,
  drawn: BlockSizes,
) {
  blocks = each(no_blocks, drawn)
  var heaviest: Share? = none
  for (field, micros) in plain_shares(command, blocks) {
    cost = admission.Time(micros * 1us)
    if cost > (heaviest?.cost else 0s) { heaviest = Share { field, cost } }
  }

  projection = mixed_type(blocks).projection_of(command)
  expect projection.cost == plain_micros(command, blocks) * 1us and projection.heaviest == heaviest
}

test "a projection counts the dearest case of a variant, and nothing more" {
  operations = 3 * (2 + max(3 * 4 + 5 * 4, 7 * 9))
  collections = 2 * (11 + 13 * 8) + 2 * (17 + 19 * 4 + 23 * 4) + 2 * (29 + 31 * 4)
  others = 37 * 4 + 41 * 255 + 43 * 4
  expect mixed_type().projection.cost.micros() == 1000 + operations + collections + others
}

data Borrowed { key: Str, value: [u8] } where key.size <= 8, value.size <= 8

test "a command may borrow its data" {
  borrowed = register<Borrowed>(0s, [per_byte("key", 1us), per_byte("value", 10us)])
  expect borrowed.cost_of(Borrowed { key: "é", value: "abc".bytes }) == 32us
}

data Narrow { letter: Ascii, safe: SafeInt where it <= 1 << 53 }

test "the prelude's refined integers cost what they ask for" (command: Narrow) {
  narrow = register<Narrow>(0s, [per_item("letter", 1us), per_item("safe", 1us)])
  micros = Int(command.letter) + max(command.safe, 0)
  expect narrow.cost_of(command) == micros * 1us
  expect micros <= narrow.projection.cost.micros()
}

type Few = i128 where it <= 1000

data Widths { a: u8, b: u16, c: u32, d: i8, e: i16, f: i32, g: Few }

fn widths_type() -> CommandType<Widths> {
  register<Widths>(0s, ["a", "b", "c", "d", "e", "f", "g"].map(field => per_item(field, 1us)))
}

test "an integer of each width costs what it asks for, and nothing if it's negative" (w: Widths) {
  asked: List<i128> = [w.a, w.b, w.c, w.d, w.e, w.f, w.g]
  micros = Int(asked.sum(number => max(number, 0)))
  expect widths_type().cost_of(w) == micros * 1us
  expect micros <= widths_type().projection.cost.micros()
}

test "an integer's width limits it to its largest value" {
  largest = Widths {
    a: u8.max_value(),
    b: u16.max_value(),
    c: u32.max_value(),
    d: i8.max_value(),
    e: i16.max_value(),
    f: i32.max_value(),
    g: 1000,
  }

  expect widths_type().cost_of(largest) == widths_type().projection.cost
}
