part of draft

// How many zeros `bytes` end with.
spec fn last_zeros(bytes: [u8]) -> Int {
  claim 0 <= result <= bytes.size
  claim every at in bytes.size - result..bytes.size { bytes[at] == 0 }
  claim result == bytes.size or bytes[bytes.size - result - 1] != 0

  if bytes.last() == 0 { last_zeros(bytes[..bytes.size - 1]) + 1 } else { 0 }
}

spec fn has_no_run(bytes: [u8]) -> Bool {
  bytes.is_empty() or (last_zeros(bytes) < 32 and has_no_run(bytes[..bytes.size - 1]))
}

// Whether none of `bytes` can be in a run, whatever follows them.
pub spec fn is_literal(bytes: [u8]) -> Bool { has_no_run(bytes) and bytes.last() != 0 }

pub proof fn takes_in_turn(draft: Draft, bytes: [u8], start: Int, end: Int) {
  require 0 <= start <= end <= bytes.size
  decreases end
  claim draft.with_unmatched(bytes[..end])
    == draft.with_unmatched(bytes[..start]).with_unmatched(bytes[start..end])

  if end > start { takes_in_turn(draft, bytes, start, end - 1) }
}

// Zeros that fit in one run can be counted all at once.
pub proof fn takes_zeros(draft: Draft, bytes: [u8]) {
  spec before = if draft.open_zeros == 1 << 56 { draft.with_zeros_closed() } else { draft }

  require bytes.size > 0, before.open_zeros + bytes.size <= 1 << 56
  require every at in 0..bytes.size { bytes[at] == 0 }
  decreases bytes.size

  claim draft.with_unmatched(bytes)
    == Draft { ..before, open_zeros: before.open_zeros + bytes.size }

  if bytes.size > 1 { takes_zeros(draft, bytes[..bytes.size - 1]) }
}

// Bytes that have no run can join the literal all at once.
pub proof fn takes_literal(draft: Draft, bytes: [u8]) {
  spec before = draft.with_zeros_closed()

  require bytes.size > 0, bytes[0] != 0, has_no_run(bytes)
  decreases bytes.size

  claim draft.with_unmatched(bytes) == Draft {
    ..before,
    open_literal: before.open_literal + bytes[..bytes.size - last_zeros(bytes)],
    open_zeros: last_zeros(bytes),
  }

  start = bytes[..bytes.size - 1]
  if bytes.size > 1 { takes_literal(draft, start) }
}

// What `describe` says of a draft's parts, in terms of its fields.
spec fn Draft.describes(self, base: [u8], done: [u8]) -> Bool {
  start = @through_copy().flat_map(part => format.contents(part, base))
  format.describe(@through_copy(), base, start)
    and start + @open_literal + repeated_byte(0, @open_zeros) == done
}

proof fn describes_parts(draft: Draft, base: [u8], done: [u8]) {
  require done.size <= 1 << 56
  claim if draft.describes(base, done) { format.describe(draft.parts(), base, done) }
  claim if format.describe(draft.parts(), base, done) { draft.describes(base, done) }
}

pub proof fn closing_adds_nothing(draft: Draft, base: [u8], done: [u8]) {
  require format.describe(draft.parts(), base, done), done.size <= 1 << 56
  claim format.describe(draft.with_literal_closed().parts(), base, done)

  describes_parts(draft, base, done)
}

proof fn byte_adds(draft: Draft, byte: u8, base: [u8], done: [u8]) {
  require format.describe(draft.parts(), base, done), done.size < 1 << 56
  claim format.describe(draft.with_byte(byte).parts(), base, done + [byte])

  describes_parts(draft, base, done)
  describes_parts(draft.with_byte(byte), base, done + [byte])
}
