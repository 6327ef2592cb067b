import admission { Problem, Refusal, Share, free, per_byte, per_item, register }
import ./commands { Append, Key, MultiGet, OpenScan, Ping, Put, PutMany, Scan, bytes, mib }
import ./outcomes { problem }

test "a projection is the fixed cost plus each rate at its field's limit" {
  expect commands.put_type().projection.command == "Put"
  expect commands.put_type().projection.cost == 8200us
  expect commands.multi_get_type().projection.cost == 5228us
  expect commands.scan_type().projection.cost == 41ms
  expect register<Ping>(3us, []).projection.cost == 3us
}

data Extent { offset: u64, length: Int where it <= mib }
data File { name: Key, extents: List<Extent> where it.size <= 8 }
data Read { files: List<File> where it.size <= 3, files_note: Key }

test "a size inside collections is charged for every item of each" {
  read_type = register<Read>(0s, [
    per_item("files", 100us),
    free("files[].name"),
    per_item("files[].extents", 10us),
    free("files[].extents[].offset"),
    per_byte("files[].extents[].length", 1ms, divided_by: mib),
    per_byte("files_note", 1us),
  ])

  expect read_type.projection.heaviest == Share { field: "files", cost: 300us + 240us + 24ms }
  expect read_type.projection.cost == 300us + 240us + 24ms + 256us
}

data Tied { small: u8 where it <= 1, zebra: u8, apple: u8 }

test "the field that's declared first wins a tie, whatever the order of the rates" {
  rates = [per_item("apple", 1us), per_item("zebra", 1us), per_item("small", 1us)]
  expect register<Tied>(0s, rates).projection.heaviest == Share { field: "zebra", cost: 255us }
}

data LongKeys { keys: List<Text> where it.size <= 500 }
data Nested { appends: List<Append> where it.size <= 2 }
data Chain { next: Chain? }

test "a field with no upper limit is refused, whatever its rate" {
  expect problem<Append>([per_byte("payload", 1us)]) == :unbounded("payload")
  expect problem<Append>([free("payload")]) == :unbounded("payload")
  expect problem<Append>([]) == :unbounded("payload")
  expect problem<LongKeys>([per_item("keys", 1us)]) == :unbounded("keys[]")
  expect problem<Nested>([per_item("appends", 1us)]) == :unbounded("appends[].payload")
  expect problem<Chain>([]) == :recursive("")
}

test "a number needs a limit only if it's charged for" {
  expect problem<OpenScan>([per_item("rows", 1us)]) == :unbounded("rows")
  expect problem<OpenScan>([free("rows")]) is none
}

test "a slip in the rates is refused, and doesn't make a field free" {
  key = free("key")
  expect problem<Put>([key]) == :missing_rate("payload")
  expect problem<Put>([key, per_byte("paylode", 1us)]) == :unknown_field("paylode")
  expect problem<Put>([key, free("payload"), per_byte("payload", 1us)]) == :repeated("payload")
  expect problem<Put>([key, per_item("payload", 1us)]) == :wrong_unit("payload")
  expect problem<MultiGet>([per_byte("keys", 1us)]) == :wrong_unit("keys")
  expect problem<MultiGet>([per_byte("keys[]", 1us)]) == :missing_rate("keys")
  expect problem<MultiGet>([per_item("keys", 1us)]) == :missing_rate("keys[]")
  expect problem<MultiGet>([per_item("keys", 1us), free("keys[]")]) is none
  expect problem<Scan>([free("start"), free("is_reversed")]) == :unknown_field("is_reversed")
}

test "a forgotten rate for a list's items doesn't make them free" {
  each_item = per_item("payloads", 10us)
  expect problem<PutMany>([each_item]) == :missing_rate("payloads[]")
  expect "{Refusal { command: "PutMany", problem: :missing_rate("payloads[]") }}"
    == "PutMany can't be registered: payloads[] has no rate, and isn't marked as free"

  each_byte = bytes("payloads[]")
  expect register<PutMany>(200us, [each_item, each_byte]).projection.cost == 4_005_200us
  expect register<PutMany>(200us, [each_item, free("payloads[]")]).projection.cost == 5200us
}

data Sizes { items: List<Size> where it.size <= 8 }
data Flags { items: List<Bool> where it.size <= 8 }

test "items need a rate just when a field of their type would" {
  each_item = per_item("items", 10us)
  expect problem<Sizes>([each_item]) == :missing_rate("items[]")
  expect register<Sizes>(200us, [each_item, free("items[]")]).projection.cost == 280us
  expect register<Flags>(200us, [each_item]).projection.cost == 280us
}

type Huge = Text where it.size <= 1 << 40
data Vast { blobs: List<Huge> where it.size <= 1 << 40 }

test "a worst case that's too large to count is refused" {
  expect problem<Vast>([free("blobs"), per_byte("blobs[]", 1us)]) == :too_large
  expect problem<Vast>([per_item("blobs", 1h), free("blobs[]")]) == :too_large
  expect problem<Vast>([per_item("blobs", 1us), free("blobs[]")]) is none
}

type NoBlobs = List<Huge> where it.size <= 0
data Hollow { batches: List<NoBlobs> where it.size <= 1 << 40 }

test "what's in a collection that's always empty costs nothing, however large the other limits" {
  rates = [free("batches"), free("batches[]"), per_byte("batches[][]", 1us)]
  expect register<Hollow>(1us, rates).projection.cost == 1us
}

expect register<commands.Private>(0s, [per_byte("token", 1us)]).projection.cost == 256us

test "a refusal says which type and field it's about" {
  refusal = Refusal { command: "Append", problem: :unbounded("payload") }
  expect register<Append>(1ms, []) fails Refusal { command: "Append", .. }
  expect "{refusal}" == "Append can't be registered: payload has no upper limit"
}

fn reason(problem: Problem) -> Text {
  "{Refusal { command: "Put", problem }}".trim_prefix("Put can't be registered: ")
}

test reason {
  :recursive("")        => "it holds itself, so it has no upper limit"
  :recursive("next")    => "next holds itself, so it has no upper limit"
  :skipped("key")       => "key is skipped, so its limit can't be read"
  :missing_rate("key")  => "key has no rate, and isn't marked as free"
  :unknown_field("kye") => "it has no text, collection or integer named kye"
  :repeated("key")      => "key is listed more than once"
  :wrong_unit("key")    => "the rate for key mixes up bytes and items"
  :needless_cap("key")  => "key has a limit of its own, so it can't be given a cap"
  :too_large            => "its worst case is too large to count"
}
