// The delta format: the magic bytes, and then instructions. README.md lays it out.
part proofs/delta, proofs/runs

import leb128
import ./delta_format as format { Part }

pub const magic: [u8] = "RDD1"

// A literal's bytes come right after its instruction, and so do the digest's. The digest is last.
pub type Instruction =
  | copy_old(offset: Size, size: Size)
  | literal(size: Size)
  | zeros(size: Size)
  | digest(size: Size)

pub type Parsed = whole(Instruction) | partial | invalid

const digest_tag: u8 = 0
const copy_tag: u8 = 1
const literal_tag: u8 = 2
const zeros_tag: u8 = 3

// A shorter stretch of zeros stays in its literal.
const min_run_size = 32

// No instruction can hold a larger number.
const max_run_size = 1 << 56

// A tag and two numbers.
pub const max_instruction_size = 1 + 2 * leb128.max_size

pub fn put(edit out: List<u8>, instruction: Instruction) {
  claim out == old out + format.encoding(instruction)

  match instruction {
    :copy_old(offset, size) => {
      out.push(copy_tag)
      leb128.put(edit out, u64(offset))
      leb128.put(edit out, u64(size))
    }
    :literal(size) => {
      out.push(literal_tag)
      leb128.put(edit out, u64(size))
    }
    :zeros(size) => {
      out.push(zeros_tag)
      leb128.put(edit out, u64(size))
    }
    :digest(size) => {
      out.push(digest_tag)
      leb128.put(edit out, u64(size))
    }
  }
}

// Reads the instruction that `bytes` start with.
pub fn parse(bytes: [u8]) -> Parsed {
  claim if result == :partial { bytes.size < max_instruction_size }
  claim result == format.parsed(bytes)

  tag = bytes.first() else return :partial
  if tag > zeros_tag { return :invalid }

  // A number that can't be read is either unfinished or too long, and more bytes will show which.
  unreadable: Parsed = if bytes.size < max_instruction_size { :partial } else { :invalid }
  var at = 1
  first = Size.of(leb128.read(bytes, edit at) else return unreadable) else return :invalid
  if tag == literal_tag { return :whole(:literal(first)) }
  if tag == zeros_tag { return :whole(:zeros(first)) }
  if tag == digest_tag { return :whole(:digest(first)) }

  second = Size.of(leb128.read(bytes, edit at) else return unreadable) else return :invalid
  :whole(:copy_old(first, second))
}

pub data Range { start: Size, end: Size } where start <= end

// A Writer as claims see it: the parts that it has written, and then those that may still grow.
pub spec data Draft {
  closed: List<Part> = [],
  open_copy: Range? = none,
  open_literal: List<u8> = [],
  open_zeros: Size = 0,
}

// The delta's parts, if it ends here.
pub spec fn Draft.parts(self) -> [Part] {
  @with_zeros_closed().with_literal_closed().through_copy()
}

// The parts that come before the open literal.
spec fn Draft.through_copy(self) -> [Part] {
  if @open_copy is some(range) { @closed + [Part.copy_old(range)] } else { @closed }
}

pub spec fn Draft.with_copy(self, range: Range) -> Draft {
  before = @with_zeros_closed().with_literal_closed()
  if before.open_copy is some(open) and open.end == range.start {
    Draft { closed: before.closed, open_copy: Range { start: open.start, end: range.end } }
  } else {
    Draft { closed: @parts(), open_copy: range }
  }
}

// This goes a byte at a time, so it can't depend on how the bytes are divided.
pub spec fn Draft.with_unmatched(self, bytes: [u8]) -> Draft {
  last = bytes.last() else return self
  @with_unmatched(bytes[..bytes.size - 1]).with_byte(last)
}

spec fn Draft.with_byte(self, byte: u8) -> Draft {
  if byte == 0 and @open_zeros < 1 << 56 { return Draft { ..self, open_zeros: @open_zeros + 1 } }
  before = @with_zeros_closed()
  if byte == 0 { return Draft { ..before, open_zeros: 1 } }
  Draft { ..before, open_literal: before.open_literal + [byte] }
}

spec fn Draft.with_zeros_closed(self) -> Draft {
  if @open_zeros < 32 {
    Draft { ..self, open_literal: @open_literal + repeated_byte(0, @open_zeros), open_zeros: 0 }
  } else {
    Draft { closed: @with_literal_closed().through_copy() + [Part.zeros(@open_zeros)] }
  }
}

pub spec fn Draft.with_literal_closed(self) -> Draft {
  if @open_literal.is_empty() { return self }
  Draft { closed: @through_copy() + [Part.literal(@open_literal)], open_zeros: @open_zeros }
}

// A copy adds just its range of the old data, even if it's joined to the one before.
pub proof fn copy_adds(draft: Draft, range: Range, base: [u8], done: [u8]) {
  require format.describe(draft.parts(), base, done), range.end <= base.size
  claim format.describe(draft.with_copy(range).parts(), base, done + base[range.start..range.end])
}

pub proof fn unmatched_adds(draft: Draft, bytes: [u8], base: [u8], done: [u8]) {
  require format.describe(draft.parts(), base, done), done.size + bytes.size <= 1 << 56
  decreases bytes.size
  claim format.describe(draft.with_unmatched(bytes).parts(), base, done + bytes)

  if bytes.last() is some(last) {
    start = bytes[..bytes.size - 1]
    unmatched_adds(draft, start, base, done)
    byte_adds(draft.with_unmatched(start), last, base, done + start)
  }
}

// Writes a delta. It joins neighboring literals and the copies of neighboring ranges, and sends
// each long stretch of zeros as a run.
pub type Writer {
  output: List<u8>,

  // What may still grow, in the order of the new data.
  open_copy: Range? = none,
  open_literal: List<u8> = [],
  open_zeros: Size = 0,

  // The parts that have been written, and all that `take_output` has returned.
  closed: ProofOnly<List<Part>> = proof_only([]),
  pub readonly taken: ProofOnly<List<u8>> = proof_only([]),
}
  claim @taken + @output == format.start(@closed)

pub spec fn Writer.draft(self) -> Draft {
  Draft {
    closed: @closed,
    open_copy: @open_copy,
    open_literal: @open_literal,
    open_zeros: @open_zeros,
  }
}

pub spec fn Writer.is_drained(self) -> Bool { @output.is_empty() }

pub fn Writer.new() -> Writer { Writer { output: copy magic } }

pub fn Writer.add_copy(edit self, start: Size, end: Size) {
  require start <= end

  claim @draft() == (old self).draft().with_copy(Range { start, end })

  @close_zeros()
  @close_literal()
  if @open_copy is some(open) and open.end == start {
    @open_copy = Range { start: open.start, end }
  } else {
    @close_copy()
    @open_copy = Range { start, end }
  }
}

// Adds new data that no copy covers. Zeros at its end are only counted, since more may follow.
pub fn Writer.add_unmatched(edit self, bytes: [u8]) {
  claim @draft() == (old self).draft().with_unmatched(bytes)

  var done = 0
  while done < bytes.size {
    decreases bytes.size - done

    // Taking a whole stretch at once does the same as taking each of its bytes.
    invariant @draft() == (old self).draft().with_unmatched(bytes[..done])

    spec before = @draft()
    spec start = done
    rest = bytes[done..]
    if rest[0] == 0 {
      if @open_zeros == max_run_size { @close_zeros() }
      size = min(rest.find_where(byte => byte != 0) else rest.size, max_run_size - @open_zeros)
      proof takes_zeros(before, rest[..size])
      @open_zeros += size
      done += size
    } else {
      @close_zeros()
      size = literal_size(rest)
      proof takes_literal(before, rest[..size])
      @open_literal.extend(rest[..size])
      done += size
    }

    proof takes_in_turn((old self).draft(), bytes, start, done)
  }
}

// How many bytes come before the first zeros that make a run or reach the end. Each window is
// searched from its end, so where zeros are rare it only reads one byte in 32.
fn literal_size(bytes: [u8]) -> Size {
  claim result <= bytes.size and is_literal(bytes[..result])
  claim if bytes.first() is some(byte) and byte != 0 { result > 0 }

  var size = 0
  while bytes[size..].first_items(min_run_size).find_last_where(byte => byte != 0) is some(last) {
    decreases bytes.size - size
    invariant size <= bytes.size and is_literal(bytes[..size])

    size += last + 1
  }

  size
}

// Writes the literal so far, so that it needn't be kept. Later bytes start another.
pub fn Writer.close_literal(edit self) {
  claim @draft() == (old self).draft().with_literal_closed()

  if @open_literal.is_empty() { return }
  @close_copy()
  put(edit @output, :literal(@open_literal.size))
  @output.extend(@open_literal)
  @closed = proof_only(@closed + [Part.literal(@open_literal)])
  @open_literal.clear()
}

// Removes and returns the bytes that are ready. A part isn't ready while it may still grow.
pub fn Writer.take_output(edit self) -> List<u8> {
  claim @taken == old @taken + result, @is_drained(), @draft() == (old self).draft()

  @taken = proof_only(@taken + @output)
  @output.take()
}

// Ends the delta, and returns the bytes that haven't been taken.
pub fn Writer.finish(take self, digest: [u8]) -> List<u8> {
  claim @taken + result == format.of(@draft().parts(), digest)

  @close_zeros()
  @close_literal()
  @close_copy()
  put(edit @output, :digest(digest.size))
  @output + digest
}

fn Writer.close_zeros(edit self) {
  claim @draft() == (old self).draft().with_zeros_closed()

  size = replace(edit @open_zeros, 0)
  if size < min_run_size {
    @open_literal.grow_by(size, 0)
  } else {
    @close_literal()
    @close_copy()
    put(edit @output, :zeros(size))
    @closed = proof_only(@closed + [Part.zeros(size)])
  }
}

fn Writer.close_copy(edit self) {
  claim @draft()
    == Draft { ..(old self).draft(), closed: (old self).draft().through_copy(), open_copy: none }

  range = @open_copy.take() else return
  @closed = proof_only(@closed + [Part.copy_old(range)])
  put(edit @output, :copy_old(range.start, range.end - range.start))
}
