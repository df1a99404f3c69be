// A frame wraps some bytes so that their end can be found, and damage to them is noticed:
//
//   checksum (4 bytes) | payload size (8 bytes) | payload
//
// The numbers are little-endian, and the checksum is the CRC-32C of all that follows it.
import crc

const checksum_size = 4
pub const header_size = 12

pub fn wrap(payload: [u8]) -> List<u8> {
  claim result.size == header_size + payload.size

  var checked = List<u8>()
  checked.put_le64(u64(payload.size))
  checked.extend(payload)

  var frame = List<u8>()
  frame.put_le32(crc.crc32c(0, checked))
  frame.extend(checked)
  frame
}

// Returns the size of the frame that `bytes` starts with, going only by its header.
pub fn size_of(bytes: [u8]) -> Size? {
  payload_size = try Size.of(try bytes.le64(checksum_size))
  Size.of(header_size + payload_size)
}

// Returns the payload, or none unless `frame` is exactly one undamaged frame.
pub fn unwrap(frame: [u8]) -> [u8]? {
  if size_of(frame) != frame.size { return none }
  if frame.le32(0) != crc.crc32c(0, frame[checksum_size..]) { return none }
  frame[header_size..]
}

// A payload reads back as it was written.
pub proof fn reads_back(payload: [u8]) {
  claim unwrap(wrap(payload)) is some(found) and found == payload
}
