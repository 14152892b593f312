// The layout of the journal's file. It's a row of frames, each of which has:
//
//     salt (8 bytes) | payload's size (8) | payload | CRC-32C of all that (4)
//
// The salt is random, and the same throughout a file. It tells this file's frames from those of an
// earlier one, which a power cut can expose, and lets us find a frame that follows a damaged one.
import crc

pub const header_size = 16
const checksum_size = 4
const sector_size = 512  // A power cut keeps or loses each of a write's sectors whole.

pub data Frames {
  salt: u64,
  first: [u8],
  rest: List<[u8]>,
  has_torn_end: Bool,  // whether a write was cut short after the last whole frame
}

pub data Damaged { at: Size }

pub fn encode(salt: u64, payload: [u8]) -> List<u8> {
  var frame = concat([salt.le_bytes(), u64(payload.size).le_bytes(), payload])
  frame.put_le32(crc.crc32c(0, frame))
  frame
}

// The first frame is saved whole, and each other is synced before the next is begun. So a crash can
// only tear the last, and a bad frame anywhere else is damage. But damage that leaves no sign of a
// later frame passes for a torn end, however many frames it took.
pub fn decode(file: [u8]) -> Frames {
  salt = salt_of(file) else fail Damaged { at: 0 }
  first = first_payload(file, salt) else fail Damaged { at: 0 }
  (rest, at) = payloads_from(file, frame_size(first), salt)
  has_torn_end = at < file.size
  if has_torn_end and was_followed(file, at, salt) { fail Damaged { at } }
  Frames { salt, first, rest, has_torn_end }
}

// The payloads of the row of whole frames that begins at `start`, and where that row ends.
pub fn payloads_from(bytes: [u8], start: Size, salt: u64) -> (List<[u8]>, Size) {
  var payloads = List<[u8]>(), at = start
  while first_payload(bytes[at..], salt) is some(payload) {
    payloads.push(payload)
    at += frame_size(payload)
  }

  (payloads, at)
}

// Whether the file shows that another frame was begun after the bad one at `at`.
fn was_followed(file: [u8], at: Size, salt: u64) -> Bool {
  if file[at + 1..].contains(salt.le_bytes()) { return true }

  // A torn header that spans two sectors can have the right salt and the wrong size.
  is_in_one_sector = at % sector_size + header_size <= sector_size
  is_in_one_sector
    and payload_size(file[at..], salt) is some(size)
    and at + header_size + size + checksum_size < file.size
}

pub fn salt_of(frame: [u8]) -> u64? { frame.le64(0) }

// Returns none unless the bytes begin with a header that has this salt.
fn payload_size(bytes: [u8], salt: u64) -> Size? {
  if salt_of(bytes) != salt { return none }
  Size.of(try bytes.le64(8))
}

pub fn frame_size(payload: [u8]) -> Size { header_size + payload.size + checksum_size }

// Returns none unless the bytes begin with a whole frame that has this salt.
fn first_payload(bytes: [u8], salt: u64) -> [u8]? {
  size = try payload_size(bytes, salt)
  end = header_size + size
  checksum = try bytes.le32(end)
  if checksum != crc.crc32c(0, bytes[..end]) { return none }
  bytes[header_size..end]
}
