import codec

// The checksum is that of the eight zeros, so a run of zeros on the disk isn't a frame.
expect codec.hex(wrap("")) == "8ab2288c0000000000000000"
expect unwrap(List.filled(header_size, u8(0))) is none

test "a frame's size can be read from its header alone" {
  expect size_of(wrap("quick feet")[..header_size]) == 22
  expect size_of(wrap("quick feet")[..header_size - 1]) is none
  expect size_of(List.filled(header_size, u8(255))) is none
}

test "a payload reads back" (payload: List<u8>) {
  expect unwrap(wrap(payload)) is some(found) and found == payload
}

test "any flipped bit is noticed" {
  var frame = wrap("quick feet")
  frame[each(0..22)] ^= u8(1) << each(0..8)
  expect unwrap(frame) is none
}

test "a frame that's cut short or runs on is refused" {
  frame = wrap("quick feet")
  expect unwrap(frame[..each(0..22)]) is none
  expect unwrap(concat([frame, "!"])) is none
}
