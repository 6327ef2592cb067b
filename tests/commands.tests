// The command types that the other tests share. No other file in this folder declares these names.

import admission { BlockSize, Cap, CommandType, Measured, Rate, Time, free, per_item, register }

pub const mib = 1 << 20

pub type Key = Text where 1 <= it.size <= 256
pub type Blob = List<u8> where it.size <= 4 * mib
pub type Op = put(Blob) | append(Blob) | patch(Blob)

pub data Ping {}
pub data Put { key: Key, payload: Blob }
pub data PutMany { payloads: List<Blob> where it.size <= 500 }
pub data MultiGet { keys: List<Key> where it.size <= 500 }
pub data Scan { start: Key, max_rows: Int where 1 <= it <= 10_000, is_reversed: Bool }
pub data Write { op: Op, journal: List<u8> where it.size <= 6 * mib }

// Each of these has a size with no limit.
pub data Append { payload: List<u8> }
pub data AppendChunks { key: Text, chunks: List<List<u8>> where it.size <= 8 }
pub data OpenScan { rows: Int }

pub type Private { token: Key }
pub Private is Measured { may read }

data Unnamed { a: u8 }
pub data Wrapped { inner: Unnamed }
pub Wrapped is Measured { may read }

pub fn zeros(size: Size) -> List<u8> { List.filled(size, u8(0)) }

// The usual rate for bytes, which is 2ms a MiB.
pub fn bytes(field: Str, per_mib: Time = 2ms, block_size: BlockSize = 1) -> Rate {
  admission.per_byte(field, per_mib, divided_by: mib, block_size: block_size)
}

// 200us + 8ms
pub fn put_type(block_size: BlockSize = 1) -> CommandType<Put> {
  register<Put>(200us, [free("key"), bytes("payload", block_size: block_size)])
}

// 200us + 5ms + 4s
pub fn put_many_type(block_size: BlockSize = 1) -> CommandType<PutMany> {
  rates = [per_item("payloads", 10us), bytes("payloads[]", block_size: block_size)]
  register<PutMany>(200us, rates)
}

// 100us + 5ms + 128us
pub fn multi_get_type() -> CommandType<MultiGet> {
  rates = [per_item("keys", 10us), admission.per_byte("keys[]", 1us, divided_by: 1000)]
  register<MultiGet>(100us, rates)
}

// 1ms + 40ms
pub fn scan_type() -> CommandType<Scan> {
  register<Scan>(1ms, [free("start"), per_item("max_rows", 4us)])
}

// 200us + 8ms + 12ms
pub fn write_type() -> CommandType<Write> {
  fields: List<Text> = ["op.put.0", "op.append.0", "op.patch.0", "journal"]
  register<Write>(200us, fields.map(field => bytes(field)))
}

// 200us + 80us + 16ms
pub fn append_chunks_type(
  chunk_cap: Size = mib,
  block_size: BlockSize = 1,
) -> CommandType<AppendChunks> {
  admission.register_with_assumed_caps<AppendChunks>(
    200us,
    [free("key"), per_item("chunks", 10us), bytes("chunks[]", block_size: block_size)],
    [Cap { field: "chunks[]", limit: chunk_cap }, Cap { field: "key", limit: 256 }],
  )
}

// 200us + 1ms
pub fn open_scan_type() -> CommandType<OpenScan> {
  cap = Cap { field: "rows", limit: 1000 }
  admission.register_with_assumed_caps<OpenScan>(200us, [per_item("rows", 1us)], [cap])
}
