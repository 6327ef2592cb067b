// A storage service's command types, for the tests of projections for one command. Each costs
// 200us, plus 2ms a MiB for the bytes that aren't free.

import admission { Cap, CommandType, Rate, free, per_byte, per_item, register }
import ./commands { Blob, mib }

pub type Op = put(Blob) | append(Blob) | patch(Blob)

pub data Put { key: Text where it.size <= 256, payload: Blob }
pub data PutMany { payloads: List<Blob> where it.size <= 500 }
pub data Write { op: Op, journal: List<u8> where it.size <= 6 * mib }
pub data Append { key: Text, chunks: List<List<u8>> where it.size <= 8 }
pub data Scan { rows: Int }

pub fn zeros(size: Size) -> List<u8> { List.filled(size, u8(0)) }

fn bytes(field: Str) -> Rate { per_byte(field, 2ms, divided_by: mib) }

pub fn put_type() -> CommandType<Put> { register<Put>(200us, [free("key"), bytes("payload")]) }

pub fn put_many_type() -> CommandType<PutMany> {
  register<PutMany>(200us, [per_item("payloads", 10us), bytes("payloads[]")])
}

pub fn write_type() -> CommandType<Write> {
  register<Write>(200us, ["op.put.0", "op.append.0", "op.patch.0", "journal"].map(bytes))
}

pub fn append_type() -> CommandType<Append> {
  admission.register_with_assumed_caps<Append>(
    200us,
    [free("key"), per_item("chunks", 10us), bytes("chunks[]")],
    [Cap { field: "chunks[]", limit: mib }, Cap { field: "key", limit: 256 }],
  )
}

pub fn scan_type() -> CommandType<Scan> {
  cap = Cap { field: "rows", limit: 1000 }
  admission.register_with_assumed_caps<Scan>(200us, [per_item("rows", 1us)], [cap])
}
