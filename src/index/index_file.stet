// The bytes of an index's file: a checksum, and then the index.
pub module

import bytes
import xxh
import ./tiling { Index }

pub fn encode(index: Index) -> List<u8> {
  claim decode(result) == index

  body = bytes.encode(index)
  concat([xxh.xxh64(body).le_bytes(), body])
}

// Returns none if the bytes are damaged, or if their chunks don't tile.
pub fn decode(contents: [u8]) -> Index? {
  checksum = try contents.le64(0)
  if checksum != xxh.xxh64(contents[8..]) { return none }
  bytes.try_decode<Index>(contents[8..])
}
