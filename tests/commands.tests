// Command types for the other tests.

import admission { CommandType, Measured, free, per_byte, per_item }

pub const mib = 1 << 20

pub type Key = Text where 1 <= it.size <= 256
pub type Blob = List<u8> where it.size <= 4 * mib

pub data Put { key: Key, value: List<u8> where it.size <= 4 * mib }
pub data MultiGet { keys: List<Key> where it.size <= 500 }
pub data Scan { start: Key, max_rows: Int where 1 <= it <= 10_000, is_reversed: Bool }
pub data Ping {}

pub type Private { token: Key }
pub Private is Measured { may read }

data Unnamed { a: u8 }
pub data Wrapped { inner: Unnamed }
pub Wrapped is Measured { may read }

// 200us + 8ms
pub fn put_type() -> CommandType<Put> {
  admission.register<Put>(200us, [free("key"), per_byte("value", 2ms, divided_by: mib)])
}

// 100us + 5ms + 128us
pub fn multi_get_type() -> CommandType<MultiGet> {
  admission.register<MultiGet>(100us, [per_item("keys", 10us), per_byte("keys[]", 1us, 1000)])
}

// 1ms + 40ms
pub fn scan_type() -> CommandType<Scan> {
  admission.register<Scan>(1ms, [free("start"), per_item("max_rows", 4us)])
}
