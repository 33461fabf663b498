// The delta format: the magic bytes, and then instructions. README.md lays it out.
import leb128
import ./delta_format as format { Part }

pub const magic: [u8] = "RDD1"

// A literal's bytes come right after its instruction, and so do the digest's. The digest is last.
pub type Instruction =
  | copy_old(offset: Size, size: Size)
  | literal(size: Size)
  | zeros(size: Size)
  | digest(size: Size)

pub type Parsed = whole(Instruction) | partial | invalid

const digest_tag: u8 = 0
const copy_tag: u8 = 1
const literal_tag: u8 = 2
const zeros_tag: u8 = 3

// A tag and two numbers.
pub const max_instruction_size = 1 + 2 * leb128.max_size

pub fn put(edit out: List<u8>, instruction: Instruction) {
  claim out == old out + format.encoding(instruction)

  match instruction {
    :copy_old(offset, size) => {
      out.push(copy_tag)
      leb128.put(edit out, u64(offset))
      leb128.put(edit out, u64(size))
    }
    :literal(size) => {
      out.push(literal_tag)
      leb128.put(edit out, u64(size))
    }
    :zeros(size) => {
      out.push(zeros_tag)
      leb128.put(edit out, u64(size))
    }
    :digest(size) => {
      out.push(digest_tag)
      leb128.put(edit out, u64(size))
    }
  }
}

// Reads the instruction that `bytes` start with.
pub fn parse(bytes: [u8]) -> Parsed {
  claim if result == :partial { bytes.size < max_instruction_size }
  claim result == format.parsed(bytes)

  tag = bytes.first() else return :partial
  if tag > zeros_tag { return :invalid }

  // A number that can't be read is either unfinished or too long, and more bytes will show which.
  unreadable: Parsed = if bytes.size < max_instruction_size { :partial } else { :invalid }
  var at = 1
  first = Size.of(leb128.read(bytes, edit at) else return unreadable) else return :invalid
  if tag == literal_tag { return :whole(:literal(first)) }
  if tag == zeros_tag { return :whole(:zeros(first)) }
  if tag == digest_tag { return :whole(:digest(first)) }

  second = Size.of(leb128.read(bytes, edit at) else return unreadable) else return :invalid
  :whole(:copy_old(first, second))
}

pub data Range { start: Size, end: Size } where start <= end

// A Writer as claims see it: the parts that it has written, and then those that may still grow.
pub spec data Draft {
  closed: List<Part> = [],
  open_copy: Range? = none,
  open_literal: List<u8> = [],
}

// The delta's parts, if it ends here.
pub spec fn Draft.parts(self) -> [Part] { @with_literal_closed().through_copy() }

// The parts that come before the open literal.
spec fn Draft.through_copy(self) -> [Part] {
  if @open_copy is some(range) { @closed + [Part.copy_old(range)] } else { @closed }
}

pub spec fn Draft.with_copy(self, range: Range) -> Draft {
  before = @with_literal_closed()
  if before.open_copy is some(open) and open.end == range.start {
    Draft { closed: before.closed, open_copy: Range { start: open.start, end: range.end } }
  } else {
    Draft { closed: @parts(), open_copy: range }
  }
}

pub spec fn Draft.with_literal(self, bytes: [u8]) -> Draft {
  Draft { ..self, open_literal: @open_literal + bytes }
}

pub spec fn Draft.with_literal_closed(self) -> Draft {
  if @open_literal.is_empty() { return self }
  Draft { closed: @through_copy() + [Part.literal(@open_literal)] }
}

// A copy adds just its range of the old data, even if it's joined to the one before.
pub proof fn copy_adds(draft: Draft, range: Range, base: [u8], done: [u8]) {
  require format.describe(draft.parts(), base, done), range.end <= base.size
  claim format.describe(draft.with_copy(range).parts(), base, done + base[range.start..range.end])
}

pub proof fn literal_adds(draft: Draft, bytes: [u8], base: [u8], done: [u8]) {
  require format.describe(draft.parts(), base, done), bytes.size <= 1 << 56
  claim format.describe(draft.with_literal(bytes).parts(), base, done + bytes)
}

// Writes a delta, and joins neighboring literals, and the copies of neighboring ranges.
pub type Writer {
  output: List<u8>,

  // What may still grow, in the order of the new data.
  open_copy: Range? = none,
  open_literal: List<u8> = [],

  // The parts that have been written, and all that `take_output` has returned.
  closed: ProofOnly<List<Part>> = proof_only([]),
  pub readonly taken: ProofOnly<List<u8>> = proof_only([]),
}
  claim @taken + @output == format.start(@closed)

pub spec fn Writer.draft(self) -> Draft {
  Draft { closed: @closed, open_copy: @open_copy, open_literal: @open_literal }
}

pub spec fn Writer.is_drained(self) -> Bool { @output.is_empty() }

pub fn Writer.new() -> Writer { Writer { output: copy magic } }

pub fn Writer.add_copy(edit self, start: Size, end: Size) {
  require start <= end

  claim @draft() == (old self).draft().with_copy(Range { start, end })

  @close_literal()
  if @open_copy is some(open) and open.end == start {
    @open_copy = Range { start: open.start, end }
  } else {
    @close_copy()
    @open_copy = Range { start, end }
  }
}

pub fn Writer.add_literal(edit self, bytes: [u8]) {
  claim @draft() == (old self).draft().with_literal(bytes)

  @open_literal.extend(bytes)
}

// Writes the literal so far, so that it needn't be kept. Later bytes start another.
pub fn Writer.close_literal(edit self) {
  claim @draft() == (old self).draft().with_literal_closed()

  if @open_literal.is_empty() { return }
  @close_copy()
  put(edit @output, :literal(@open_literal.size))
  @output.extend(@open_literal)
  @closed = proof_only(@closed + [Part.literal(@open_literal)])
  @open_literal.clear()
}

// Removes and returns the bytes that are ready. A part isn't ready while it may still grow.
pub fn Writer.take_output(edit self) -> List<u8> {
  claim @taken == old @taken + result, @is_drained(), @draft() == (old self).draft()

  @taken = proof_only(@taken + @output)
  @output.take()
}

// Ends the delta, and returns the bytes that haven't been taken.
pub fn Writer.finish(take self, digest: [u8]) -> List<u8> {
  claim @taken + result == format.of(@draft().parts(), digest)

  @close_literal()
  @close_copy()
  put(edit @output, :digest(digest.size))
  @output + digest
}

fn Writer.close_copy(edit self) {
  claim @draft()
    == Draft { ..(old self).draft(), closed: (old self).draft().through_copy(), open_copy: none }

  range = @open_copy.take() else return
  @closed = proof_only(@closed + [Part.copy_old(range)])
  put(edit @output, :copy_old(range.start, range.end - range.start))
}
