// The model of a Writer, for claims. It shares no code with the Writer, so that a slip there can't
// change it too.
part proofs/draft, proofs/runs

import ./delta { Range }
import ./delta_format as format { Part }

// A Writer as claims see it: the parts that it has written, and then those that may still grow.
pub spec data Draft {
  closed: List<Part> = [],
  open_copy: Range? = none,
  open_literal: List<u8> = [],
  open_zeros: Size = 0,
}

// The delta's parts, if it ends here.
pub spec fn Draft.parts(self) -> [Part] {
  @with_zeros_closed().with_literal_closed().through_copy()
}

// The parts that come before the open literal.
pub spec fn Draft.through_copy(self) -> [Part] {
  if @open_copy is some(range) { @closed + [Part.copy_old(range)] } else { @closed }
}

pub spec fn Draft.with_copy(self, range: Range) -> Draft {
  before = @with_zeros_closed().with_literal_closed()
  if before.open_copy is some(open) and open.end == range.start {
    Draft { closed: before.closed, open_copy: Range { start: open.start, end: range.end } }
  } else {
    Draft { closed: @parts(), open_copy: range }
  }
}

// This goes a byte at a time, so it can't depend on how the bytes are divided.
pub spec fn Draft.with_unmatched(self, bytes: [u8]) -> Draft {
  last = bytes.last() else return self
  @with_unmatched(bytes[..bytes.size - 1]).with_byte(last)
}

spec fn Draft.with_byte(self, byte: u8) -> Draft {
  if byte == 0 and @open_zeros < 1 << 56 { return Draft { ..self, open_zeros: @open_zeros + 1 } }
  before = @with_zeros_closed()
  if byte == 0 { return Draft { ..before, open_zeros: 1 } }
  Draft { ..before, open_literal: before.open_literal + [byte] }
}

pub spec fn Draft.with_zeros_closed(self) -> Draft {
  if @open_zeros < 32 {
    Draft { ..self, open_literal: @open_literal + repeated_byte(0, @open_zeros), open_zeros: 0 }
  } else {
    Draft { closed: @with_literal_closed().through_copy() + [Part.zeros(@open_zeros)] }
  }
}

pub spec fn Draft.with_literal_closed(self) -> Draft {
  if @open_literal.is_empty() { return self }
  Draft { closed: @through_copy() + [Part.literal(@open_literal)], open_zeros: @open_zeros }
}

// A copy adds just its range of the old data, even if it's joined to the one before.
pub proof fn copy_adds(draft: Draft, range: Range, base: [u8], done: [u8]) {
  require format.describe(draft.parts(), base, done), range.end <= base.size
  claim format.describe(draft.with_copy(range).parts(), base, done + base[range.start..range.end])
}

pub proof fn unmatched_adds(draft: Draft, bytes: [u8], base: [u8], done: [u8]) {
  require format.describe(draft.parts(), base, done), done.size + bytes.size <= 1 << 56
  decreases bytes.size
  claim format.describe(draft.with_unmatched(bytes).parts(), base, done + bytes)

  if bytes.last() is some(last) {
    start = bytes[..bytes.size - 1]
    unmatched_adds(draft, start, base, done)
    byte_adds(draft.with_unmatched(start), last, base, done + start)
  }
}
