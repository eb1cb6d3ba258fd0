test "what's saved reads back the same" (value: Saved) { expect decode(value.encode()) == value }

test "a changed bit or a lost end is noticed" (value: Saved, at: u16, bit: u8) {
  var contents = value.encode()
  expect decode(contents[..at % contents.size]) is none
  contents[at % contents.size] ^= u8(1) << (bit % 8)
  expect decode(contents) is none
}
