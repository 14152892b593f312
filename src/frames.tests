const salt: u64 = 0x1122_3344_5566_7788

// The frames begin at 0, 25 and 48, and the file ends at 71.
fn three_frames() -> List<u8> {
  encode(salt, "first") + encode(salt, "two") + encode(salt, "end")
}

test "frames read back" (first: List<u8>, rest: List<List<u8>>) {
  file = encode(salt, first) + rest.flat_map(payload => encode(salt, payload))
  expect decode(file)
    == Frames { salt, first, rest: rest.map(each => each[..]), has_torn_end: false }
}

test "a last frame that's cut short is left out" {
  file = three_frames()
  frames = decode(file[..each(49..71)])
  expect frames.rest == ["two".bytes] and frames.has_torn_end
}

test "a last frame with a hole in it is left out" {
  var file = three_frames()
  at = each(48..71)
  file[at] ^= 1
  if at == 56 {
    // Its size now says that it ends before the file does, which no torn write could make it say.
    expect decode(file) fails Damaged { at: 48 }
  } else {
    frames = decode(file)
    expect frames.rest == ["two".bytes] and frames.has_torn_end
  }
}

test "a last frame is left out whichever sectors it loses, and wherever its header lies" {
  first = encode(salt, List.filled(each(470..494), u8(1)))
  var file = first + encode(salt, List.filled(600, u8(7)))
  filler: u8 = each(0, 1)
  for sector in 0..3 {
    if each(false, true) { continue }
    for at in max(sector * 512, first.size)..min(sector * 512 + 512, file.size) {
      file[at] = filler
    }
  }

  frames = decode(file)
  is_whole = file[first.size..] == encode(salt, List.filled(600, u8(7)))
  expect frames.has_torn_end == not is_whole and frames.rest.size == if is_whole { 1 } else { 0 }
}

test "a frame from an earlier file is left out" {
  file = encode(salt, "first") + encode(salt + 1, "stale")
  frames = decode(file)
  expect frames.rest.is_empty() and frames.has_torn_end
}

test "a change to any earlier frame is damage" {
  var file = three_frames()
  at = each(0..48)
  file[at] ^= each(1, 0x80)
  expect decode(file) fails Damaged { at: start } and start == if at < 25 { 0 } else { 25 }
}

test "a first frame that's cut short is damage" {
  expect decode(three_frames()[..each(0..25)]) fails Damaged { at: 0 }
}
