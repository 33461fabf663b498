// Turns what a Differ finds into the bytes of a delta. Its model is in draft.stet.
import ./delta { Range, magic, put }
import ./delta_format as format { Part }
import ./draft { Draft, is_literal, takes_in_turn, takes_literal, takes_zeros }

// A shorter stretch of zeros stays in its literal.
const min_run_size = 32

// No instruction can hold a larger number.
const max_run_size = 1 << 56

// It joins neighboring literals and the copies of neighboring ranges, and sends each long stretch
// of zeros as a run.
pub type Writer {
  output: List<u8>,

  // What may still grow, in the order of the new data.
  open_copy: Range? = none,
  open_literal: List<u8> = [],
  open_zeros: Size = 0,

  // The parts that have been written, and all that `take_output` has returned.
  closed: ProofOnly<List<Part>> = proof_only([]),
  pub readonly taken: ProofOnly<List<u8>> = proof_only([]),
}
  claim @taken + @output == format.start(@closed)

pub spec fn Writer.draft(self) -> Draft {
  Draft {
    closed: @closed,
    open_copy: @open_copy,
    open_literal: @open_literal,
    open_zeros: @open_zeros,
  }
}

pub spec fn Writer.is_drained(self) -> Bool { @output.is_empty() }

pub fn Writer.new() -> Writer { Writer { output: copy magic } }

pub fn Writer.add_copy(edit self, start: Size, end: Size) {
  require start <= end

  claim @draft() == (old self).draft().with_copy(Range { start, end })

  @close_zeros()
  @close_literal()
  if @open_copy is some(open) and open.end == start {
    @open_copy = Range { start: open.start, end }
  } else {
    @close_copy()
    @open_copy = Range { start, end }
  }
}

// Adds new data that no copy covers. Zeros at its end are only counted, since more may follow.
pub fn Writer.add_unmatched(edit self, bytes: [u8]) {
  claim @draft() == (old self).draft().with_unmatched(bytes)

  var done = 0
  while done < bytes.size {
    decreases bytes.size - done

    // Taking a whole stretch at once does the same as taking each of its bytes.
    invariant @draft() == (old self).draft().with_unmatched(bytes[..done])

    spec before = @draft()
    spec start = done
    rest = bytes[done..]
    if rest[0] == 0 {
      if @open_zeros == max_run_size { @close_zeros() }
      size = min(rest.find_where(byte => byte != 0) else rest.size, max_run_size - @open_zeros)
      proof takes_zeros(before, rest[..size])
      @open_zeros += size
      done += size
    } else {
      @close_zeros()
      size = literal_size(rest)
      proof takes_literal(before, rest[..size])
      @open_literal.extend(rest[..size])
      done += size
    }

    proof takes_in_turn((old self).draft(), bytes, start, done)
  }
}

// How many bytes come before the first zeros that make a run or reach the end. Each window is
// searched from its end, so where zeros are rare it only reads one byte in 32.
fn literal_size(bytes: [u8]) -> Size {
  claim result <= bytes.size and is_literal(bytes[..result])
  claim if bytes.first() is some(byte) and byte != 0 { result > 0 }

  var size = 0
  while bytes[size..].first_items(min_run_size).find_last_where(byte => byte != 0) is some(last) {
    decreases bytes.size - size
    invariant size <= bytes.size and is_literal(bytes[..size])

    size += last + 1
  }

  size
}

// Writes the literal so far, so that it needn't be kept. Later bytes start another.
pub fn Writer.close_literal(edit self) {
  claim @draft() == (old self).draft().with_literal_closed()

  if @open_literal.is_empty() { return }
  @close_copy()
  put(edit @output, :literal(@open_literal.size))
  @output.extend(@open_literal)
  @closed = proof_only(@closed + [Part.literal(@open_literal)])
  @open_literal.clear()
}

// Removes and returns the bytes that are ready. A part isn't ready while it may still grow.
pub fn Writer.take_output(edit self) -> List<u8> {
  claim @taken == old @taken + result, @is_drained(), @draft() == (old self).draft()

  @taken = proof_only(@taken + @output)
  @output.take()
}

// Ends the delta, and returns the bytes that haven't been taken.
pub fn Writer.finish(take self, digest: [u8]) -> List<u8> {
  claim @taken + result == format.of(@draft().parts(), digest)

  @close_zeros()
  @close_literal()
  @close_copy()
  put(edit @output, :digest(digest.size))
  @output + digest
}

fn Writer.close_zeros(edit self) {
  claim @draft() == (old self).draft().with_zeros_closed()

  size = replace(edit @open_zeros, 0)
  if size < min_run_size {
    @open_literal.grow_by(size, 0)
  } else {
    @close_literal()
    @close_copy()
    put(edit @output, :zeros(size))
    @closed = proof_only(@closed + [Part.zeros(size)])
  }
}

fn Writer.close_copy(edit self) {
  claim @draft()
    == Draft { ..(old self).draft(), closed: (old self).draft().through_copy(), open_copy: none }

  range = @open_copy.take() else return
  @closed = proof_only(@closed + [Part.copy_old(range)])
  put(edit @output, :copy_old(range.start, range.end - range.start))
}
