const salt: u64 = 0x1122_3344_5566_7788

// The frames begin at 0, 25 and 48, and the file ends at 71.
fn three_frames() -> List<u8> {
  encode(salt, "first") + encode(salt, "two") + encode(salt, "end")
}

test "frames read back" (first: List<u8>, rest: List<List<u8>>) {
  file = encode(salt, first) + rest.flat_map(payload => encode(salt, payload))
  expect decode(file)
    == Frames { salt, first, rest: rest.map(each => each[..]), has_torn_end: false }
}

test "a last frame that's cut short is left out" {
  file = three_frames()
  frames = decode(file[..each(49..71)])
  expect frames.rest == ["two".bytes] and frames.has_torn_end
}

test "a last frame with a hole in it is left out" {
  var file = three_frames()
  file[each(48..71)] ^= 1
  frames = decode(file)
  expect frames.rest == ["two".bytes] and frames.has_torn_end
}

test "a frame from an earlier file is left out" {
  file = encode(salt, "first") + encode(salt + 1, "stale")
  frames = decode(file)
  expect frames.rest.is_empty() and frames.has_torn_end
}

test "a change to any earlier frame is damage" {
  var file = three_frames()
  at = each(0..48)
  file[at] ^= each(1, 0x80)
  expect decode(file) fails Damaged { at: start } and start == if at < 25 { 0 } else { 25 }
}

test "a first frame that's cut short is damage" {
  expect decode(three_frames()[..each(0..25)]) fails Damaged { at: 0 }
}
