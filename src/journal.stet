// How entries are written on disk. Each has a checksum, then its size, and then its bytes, so that
// a write that a crash tore can be told from a whole one.
part proofs/journal

import bytes
import crc
import ./validator { Entry }

const checksum_size = 4
const header_size = checksum_size + 8

// The size of the whole, ungarbled frame that the bytes begin with, or 0 if there's none.
spec fn frame_size(saved: [u8]) -> Int {
  claim result == 0 or header_size <= result <= saved.size

  if saved.size < header_size { return 0 }
  end = header_size + little_endian(saved[checksum_size..header_size])
  if end < header_size or end > saved.size { return 0 }
  checksum = crc.crc32c_of(0, saved[checksum_size..end])
  if checksum == little_endian(saved[..checksum_size]) { end } else { 0 }
}

// Whether the bytes are these entries' frames, with nothing left over.
pub spec fn holds(saved: [u8], entries: [Entry]) -> Bool {
  first = entries.first() else return saved.size == 0
  end = frame_size(saved)
  end > 0 and means(saved[header_size..end], first) and holds(saved[end..], entries[1..])
}

// The body was written for the entry, or has been read as it.
spec fn means(body: [u8], entry: Entry) -> Bool {
  body.size <= Size.max_items() and (bytes.spells(body, entry) or read_entry(body) == entry)
}

// Whether every frame that the bytes begin with can be read. Reading may run out of memory, so a
// proof only knows this of bytes that have been read.
spec fn is_readable(saved: [u8]) -> Bool {
  end = frame_size(saved)
  if end == 0 { return true }
  body = saved[header_size..end]
  body.size <= Size.max_items() and read_entry(body) is not none and is_readable(saved[end..])
}

// `contents` is all that can be read from the bytes.
pub spec fn is_all_of(contents: Contents, saved: [u8]) -> Bool {
  contents.size <= saved.size
    and holds(saved[..contents.size], contents.entries)
    and frame_size(saved[contents.size..]) == 0
    and is_readable(saved)
}

fn read_entry(body: [u8]) -> Entry? { bytes.try_decode<Entry>(body) }

pub fn encode(entry: Entry) -> List<u8> {
  claim holds(result, [entry])

  body = bytes.encode(entry)
  checked = concat([u64(body.size).le_bytes(), body])
  concat([crc.crc32c(0, checked).le_bytes(), checked])
}

// `size` is how many bytes the entries took up.
pub data Contents { entries: List<Entry> = [], size: Size = 0 }

// Reads as far as the first entry that's incomplete or garbled.
pub fn decode(saved: [u8]) -> Contents {
  claim is_all_of(result, saved)

  var contents = Contents {}
  while first_body(saved[contents.size..]) is some(body) {
    // The bytes that have been read are the entries so far.
    invariant contents.size <= saved.size and holds(saved[..contents.size], contents.entries)
    invariant is_readable(saved) == is_readable(saved[contents.size..])

    entry = read_entry(body) else panic("only encode writes to the journal")
    spec end = contents.size + header_size + body.size
    proof join(saved[..contents.size], contents.entries, saved[contents.size..end], [entry])
    contents.entries.push(entry)
    contents.size += header_size + body.size
  }

  contents
}

fn first_body(saved: [u8]) -> [u8]? {
  claim (result is none) == (frame_size(saved) == 0)
  claim if result is some(body) { body == saved[header_size..frame_size(saved)] }

  checksum = try saved.le32(0)
  size = try saved.le64(checksum_size)
  if size > u64(saved.size - header_size) { return none }
  end = header_size + Int(size)
  if crc.crc32c(0, saved[checksum_size..end]) != checksum { return none }
  saved[header_size..end]
}
