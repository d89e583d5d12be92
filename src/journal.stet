// How entries are written on disk. Each has a checksum, then its size, and then its bytes, so that
// a write that a crash tore can be told from a whole one.
import bytes
import crc
import ./validator { Entry }

const checksum_size = 4
const header_size = checksum_size + 8

pub fn encode(entry: Entry) -> List<u8> {
  body = bytes.encode(entry)
  checked = concat([u64(body.size).le_bytes(), body])
  concat([crc.crc32c(0, checked).le_bytes(), checked])
}

// `size` is how many bytes the entries took up.
pub data Contents { entries: List<Entry> = [], size: Size = 0 }

// Reads as far as the first entry that's incomplete or garbled.
pub fn decode(saved: [u8]) -> Contents {
  var contents = Contents {}
  while first_body(saved[contents.size..]) is some(body) {
    entry = bytes.try_decode<Entry>(body) else panic("only encode writes to the journal")
    contents.entries.push(entry)
    contents.size += header_size + body.size
  }

  contents
}

fn first_body(saved: [u8]) -> [u8]? {
  checksum = try saved.le32(0)
  size = try saved.le64(checksum_size)
  if size > u64(saved.size - header_size) { return none }
  end = header_size + Int(size)
  if crc.crc32c(0, saved[checksum_size..end]) != checksum { return none }
  saved[header_size..end]
}
