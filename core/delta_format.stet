// What any bytes mean as a delta, for claims. It follows README.md, and shares no code with the
// Writer or the Patcher, so that a slip in one of those can't change it too.
part proofs/delta_format

import leb128
import ./checkpoint { Unfinished }
import ./delta { Instruction, Parsed, Range }
import ./patcher { PatchError }

// What a delta describes, as far as it can be read.
pub spec data Decoded { written: List<u8>, ending: Ending }

// `rest` is all that follows the digest's instruction.
pub spec type Ending = digest(size: Int, rest: List<u8>) | refused(PatchError)

// What any bytes mean as a delta against `base`.
pub spec fn decode(base: [u8], bytes: [u8]) -> Decoded {
  if not bytes[..min(4, bytes.size)].is_prefix_of("RDD1".bytes) { return refused([], :not_a_delta) }
  if bytes.size < 4 { refused([], :truncated) } else { run(base, [], bytes[4..]) }
}

// What the rest of a delta means, for a rebuild that carries on after `kept`.
pub spec fn resume(base: [u8], kept: [u8], unfinished: Unfinished, bytes: [u8]) -> Decoded {
  match unfinished {
    :copy_old(offset, size) => perform(base, kept, :copy_old(offset, size), bytes)
    :literal(size) => perform(base, kept, :literal(size), bytes)
    :zeros(size) => perform(base, kept, :zeros(size), bytes)
  }
}

// Why the delta has to be refused, if `digest` is the digest of what was written.
pub spec fn Decoded.error(self, digest: [u8]) -> PatchError? {
  match @ending {
    :refused(error) => error
    :digest(size, _) if size != digest.size => :digest_mismatch
    :digest(size, rest) if rest.size < size => :truncated
    :digest(size, rest) if rest.size > size => :damaged
    :digest(_, rest) => if rest == digest { none } else { :digest_mismatch }
  }
}

// Whether `bytes` are a whole delta that turns `base` into `new_data`, and carries `digest`.
pub spec fn rebuilds(bytes: [u8], base: [u8], new_data: [u8], digest: [u8]) -> Bool {
  decode(base, bytes) == Decoded { written: new_data, ending: :digest(digest.size, digest) }
}

// Goes on from the start of an instruction.
pub spec fn run(base: [u8], written: [u8], bytes: [u8]) -> Decoded {
  decreases 2 * bytes.size
  claim result.written.size >= written.size

  match parsed(bytes) {
    :partial => refused(written, :truncated)
    :invalid => refused(written, :damaged)
    :whole(instruction) => perform(base, written, instruction, bytes[parsed_size(bytes)..])
  }
}

// Goes on from the end of an instruction.
pub spec fn perform(base: [u8], written: [u8], instruction: Instruction, rest: [u8]) -> Decoded {
  decreases 2 * rest.size + 1
  claim result.written.size >= written.size

  match instruction {
    :copy_old(offset, size) if offset + size > base.size => refused(written, :outside_old_data)
    :copy_old(offset, size) => run(base, written + base[offset..offset + size], rest)
    :literal(size) if size > rest.size => refused(written + rest, :truncated)
    :literal(size) => run(base, written + rest[..size], rest[size..])
    :zeros(size) => run(base, written + repeated_byte(0, size), rest)
    :digest(size) => Decoded { written, ending: :digest(size, rest) }
  }
}

pub spec fn refused(written: [u8], error: PatchError) -> Decoded {
  Decoded { written, ending: :refused(error) }
}

// The instruction that `bytes` start with.
pub spec fn parsed(bytes: [u8]) -> Parsed {
  tag = bytes.first() else return :partial
  if tag > 3 { return :invalid }

  unreadable: Parsed = if bytes.size < 21 { :partial } else { :invalid }
  if leb128.end(bytes[1..], 0) == 0 { return unreadable }
  first = Int(leb128.first(bytes[1..]))
  if first > 1 << 56 { return :invalid }
  if tag == 0 { return :whole(:digest(first)) }
  if tag == 2 { return :whole(:literal(first)) }
  if tag == 3 { return :whole(:zeros(first)) }

  rest = bytes[1 + leb128.end(bytes[1..], 0)..]
  if leb128.end(rest, 0) == 0 { return unreadable }
  second = Int(leb128.first(rest))
  if second > 1 << 56 { :invalid } else { :whole(:copy_old(first, second)) }
}

// How many bytes that instruction takes.
pub spec fn parsed_size(bytes: [u8]) -> Int {
  require bytes.size > 0
  claim 1 <= result <= bytes.size

  size = 1 + leb128.end(bytes[1..], 0)
  if bytes[0] == 1 { size + leb128.end(bytes[size..], 0) } else { size }
}

pub spec fn encoding(instruction: Instruction) -> [u8] {
  match instruction {
    :copy_old(offset, size) => [1] + leb128.encoding(offset) + leb128.encoding(size)
    :literal(size) => [2] + leb128.encoding(size)
    :zeros(size) => [3] + leb128.encoding(size)
    :digest(size) => [0] + leb128.encoding(size)
  }
}

// One part of the new data.
pub spec type Part = copy_old(Range) | literal(List<u8>) | zeros(Size)

// The whole delta that has these parts and this digest.
pub spec fn of(parts: [Part], digest: [u8]) -> [u8] {
  start(parts) + [0] + leb128.encoding(digest.size) + digest
}

// The start of any delta that begins with these parts.
pub spec fn start(parts: [Part]) -> [u8] { "RDD1".bytes + parts.flat_map(part => bytes_of(part)) }

pub spec fn bytes_of(part: Part) -> [u8] {
  match part {
    :copy_old(range) => encoding(:copy_old(range.start, range.end - range.start))
    :literal(bytes) => [2] + leb128.encoding(bytes.size) + bytes
    :zeros(size) => encoding(:zeros(size))
  }
}

// Whether these parts of a delta against `base` add up to `new_data`.
pub spec fn describe(parts: [Part], base: [u8], new_data: [u8]) -> Bool {
  parts.flat_map(part => contents(part, base)) == new_data and every part in parts {
    match part {
      :copy_old(range) => range.end <= base.size
      :literal(bytes) => bytes.size <= 1 << 56
      :zeros(_) => true
    }
  }
}

pub spec fn contents(part: Part, base: [u8]) -> [u8] {
  match part {
    :copy_old(range) => if range.end <= base.size { base[range.start..range.end] } else { [] }
    :literal(bytes) => bytes
    :zeros(size) => repeated_byte(0, size)
  }
}

// Whether 32 zeros in a row are spelled out, in one literal or across neighboring ones.
pub spec fn spells_out_a_run(parts: [Part]) -> Bool {
  any at in 0..spelled(parts).size { appears_at(spelled(parts), repeated_byte(0, 32), at) }
}

// The bytes of the literals, with a 1 for each copy or run that keeps them apart.
pub spec fn spelled(parts: [Part]) -> [u8] {
  parts.flat_map(part => if part is :literal(bytes) { bytes } else { [1] })
}

// Whether each run has at least 32 zeros, and takes in its whole stretch.
pub spec fn has_whole_runs(parts: [Part]) -> Bool {
  (every part in parts { is_long_enough(part) })
    and every at in 1..parts.size { not divides_a_run(parts[at - 1], parts[at]) }
}

pub spec fn is_long_enough(part: Part) -> Bool {
  match part {
    :copy_old(_) => true
    :literal(bytes) => bytes.size > 0
    :zeros(size) => size >= 32
  }
}

// Whether one of these neighbors is a run that could have taken a zero from the other.
pub spec fn divides_a_run(first: Part, second: Part) -> Bool {
  match (first, second) {
    (:literal(bytes), :zeros(_)) => bytes.last() == 0
    (:zeros(size), :literal(bytes)) => size < 1 << 56 and bytes.first() == 0
    (:zeros(size), :zeros(_)) => size < 1 << 56
    else => false
  }
}

// A delta is decoded as the data that its parts describe, and then its digest.
pub proof fn decodes(parts: [Part], digest: [u8], base: [u8], new_data: [u8]) {
  require describe(parts, base, new_data), digest.size <= 1 << 56
  claim rebuilds(of(parts, digest), base, new_data, digest)

  ending = encoding(:digest(digest.size)) + digest
  runs_parts(parts, base, new_data, ending)
}
