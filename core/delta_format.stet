// The delta format for claims, written from README.md and not from the code.
part proofs/delta_format

import leb128
import ./delta { Instruction, Parsed }

// The instruction that `bytes` start with.
pub spec fn parsed(bytes: [u8]) -> Parsed {
  tag = bytes.first() else return :partial
  if tag > 2 { return :invalid }

  unreadable: Parsed = if bytes.size < 21 { :partial } else { :invalid }
  if leb128.end(bytes[1..], 0) == 0 { return unreadable }
  first = Int(leb128.first(bytes[1..]))
  if first > 1 << 56 { return :invalid }
  if tag == 0 { return :whole(:digest(first)) }
  if tag == 2 { return :whole(:literal(first)) }

  rest = bytes[1 + leb128.end(bytes[1..], 0)..]
  if leb128.end(rest, 0) == 0 { return unreadable }
  second = Int(leb128.first(rest))
  if second > 1 << 56 { :invalid } else { :whole(:copy_old(first, second)) }
}

// How many bytes that instruction takes.
pub spec fn parsed_size(bytes: [u8]) -> Int {
  require bytes.size > 0
  claim 1 <= result <= bytes.size

  size = 1 + leb128.end(bytes[1..], 0)
  if bytes[0] == 1 { size + leb128.end(bytes[size..], 0) } else { size }
}

pub spec fn encoding(instruction: Instruction) -> [u8] {
  match instruction {
    :copy_old(offset, size) => [1] + leb128.encoding(offset) + leb128.encoding(size)
    :literal(size) => [2] + leb128.encoding(size)
    :digest(size) => [0] + leb128.encoding(size)
  }
}
