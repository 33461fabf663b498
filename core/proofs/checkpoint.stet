// The checkpoint format of README.md, for claims. It shares no code with the writer or the reader,
// so that a slip in one of those can't change it too.
part of checkpoint

// The checkpoint's number at this index, counting from 0.
spec fn number(bytes: [u8], index: Int) -> Int {
  require 0 <= index < 7, bytes.size >= 60

  Int(bytes.load_le64(4 + 8 * index))
}

// Whether `bytes` have the magic, the length and the CRC of a checkpoint.
pub spec fn is_intact(bytes: [u8]) -> Bool {
  bytes.size >= 64
    and bytes[..4] == "RDC1".bytes
    and bytes.size == 64 + number(bytes, 6)
    and bytes.load_le32(bytes.size - 4) == crc.crc32_of(0, bytes[..bytes.size - 4])
}

// What any bytes mean as a checkpoint.
pub spec fn meaning(bytes: [u8]) -> Checkpoint? {
  opaque
  if not is_intact(bytes) or bytes.size > 1 << 48 { return none }
  offset = try Size.of(number(bytes, 4))
  left = try Size.of(number(bytes, 5))
  unfinished: Unfinished = match number(bytes, 3) {
    1 => :copy_old(offset, left)
    2 if offset == 0 => :literal(left)
    3 if offset == 0 => :zeros(left)
    else => return none
  }

  Checkpoint {
    kept_size: try Size.of(number(bytes, 0)),
    delta_position: try Size.of(number(bytes, 1)),
    old_size: try Size.of(number(bytes, 2)),
    unfinished,
    kept_digest: bytes[60..bytes.size - 4],
  }
}

// A checkpoint is refused if it's cut short or lengthened, by any amount.
pub proof fn refuses_other_length(shorter: [u8], longer: [u8]) {
  require shorter.is_prefix_of(longer), shorter.size < longer.size
  claim meaning(shorter) is none or meaning(longer) is none
}

// A checkpoint is refused if any one of its bytes is changed.
pub proof fn refuses_changed_byte(bytes: [u8], at: Int, byte: u8) {
  require meaning(bytes) is not none, 0 <= at < bytes.size, byte != bytes[at]
  claim meaning(bytes.with_item_at(at, byte)) is none

  end = bytes.size - 4
  if at < end { crc.crc32_shows_change(0, bytes[..end], at, byte) }
}
