// Where a rebuild has got to, as bytes that its caller can save. README.md lays them out.
part proofs/checkpoint

import crc

pub table CheckpointError | message: Str {
  damaged                 | "the checkpoint is damaged"
  other_old_size          | "the checkpoint is for old data of another size"
  wrong_kept_bytes        | "the kept bytes are missing, or aren't what was written"
}

CheckpointError is Shown {
  fn text(self) -> Text { @message }
}

// What's left of the instruction that wrote the last kept byte. A finished one is an empty literal.
pub type Unfinished = copy_old(offset: Size, size: Size) | literal(size: Size) | zeros(size: Size)

// A checkpoint that has been read. It may be forged, so nothing relies on its numbers.
pub type Checkpoint {
  // How many bytes of the result to keep.
  pub readonly kept_size: Size,

  // Where to go on in the delta: just past the last byte that was needed to write those.
  pub readonly delta_position: Size,

  internal old_size: Size,
  internal unfinished: Unfinished,
  internal kept_digest: List<u8>,
}

const magic: [u8] = "RDC1"
const header_size = 60
const crc_size = 4

const copy_tag: u64 = 1
const literal_tag: u64 = 2
const zeros_tag: u64 = 3

// The user's digest may be weak or empty, so a checkpoint has a CRC and a length of its own.
pub fn encode(
  kept_size: Size,
  delta_position: u64,
  old_size: Size,
  unfinished: Unfinished,
  kept_digest: [u8],
) -> List<u8> {
  claim result.size == kept_digest.size + 64
  claim if Size.of(delta_position) is some(position) {
    meaning(result)
      == Checkpoint { kept_size, delta_position: position, old_size, unfinished, kept_digest }
  }

  (tag, offset, left) = match unfinished {
    :copy_old(offset, size) => (copy_tag, offset, size)
    :literal(size) => (literal_tag, 0, size)
    :zeros(size) => (zeros_tag, 0, size)
  }

  var bytes = copy magic
  bytes.put_le64(u64(kept_size))
  bytes.put_le64(delta_position)
  bytes.put_le64(u64(old_size))
  bytes.put_le64(tag)
  bytes.put_le64(u64(offset))
  bytes.put_le64(u64(left))
  bytes.put_le64(u64(kept_digest.size))
  bytes.extend(kept_digest)
  bytes.put_le32(crc.crc32(0, bytes))
  bytes
}

// Reads the bytes that a Patcher handed out.
pub fn Checkpoint.read(bytes: [u8]) -> Checkpoint fails CheckpointError {
  claim terminates
  claim if succeeds { meaning(bytes) == result } else { meaning(bytes) is none }

  parse(bytes) else fail :damaged
}

fn parse(bytes: [u8]) -> Checkpoint? {
  if bytes.size < header_size + crc_size or not bytes.starts_with(magic) { return none }
  end = bytes.size - crc_size
  if bytes.load_le64(52) != end - header_size { return none }
  if bytes.load_le32(end) != crc.crc32(0, bytes[..end]) { return none }

  offset = try size_at(bytes, 36)
  left = try size_at(bytes, 44)
  unfinished: Unfinished = match bytes.load_le64(28) {
    checkpoint.copy_tag => :copy_old(offset, left)
    checkpoint.literal_tag if offset == 0 => :literal(left)
    checkpoint.zeros_tag if offset == 0 => :zeros(left)
    else => return none
  }

  Checkpoint {
    kept_size: try size_at(bytes, 4),
    delta_position: try size_at(bytes, 12),
    old_size: try size_at(bytes, 20),
    unfinished,
    kept_digest: bytes[header_size..end],
  }
}

fn size_at(bytes: [u8], at: Int) -> Size? { Size.of(try bytes.le64(at)) }
