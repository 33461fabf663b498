// A delta's instructions, and how one is written and read. README.md lays them out.
import leb128
import ./delta_format as format

pub const magic: [u8] = "RDD1"

// A literal's bytes come right after its instruction, and so do the digest's. The digest is last.
pub type Instruction =
  | copy_old(offset: Size, size: Size)
  | literal(size: Size)
  | zeros(size: Size)
  | digest(size: Size)

pub type Parsed = whole(Instruction) | partial | invalid

const digest_tag: u8 = 0
const copy_tag: u8 = 1
const literal_tag: u8 = 2
const zeros_tag: u8 = 3

// A tag and two numbers.
pub const max_instruction_size = 1 + 2 * leb128.max_size

pub fn put(edit out: List<u8>, instruction: Instruction) {
  claim out == old out + format.encoding(instruction)

  match instruction {
    :copy_old(offset, size) => {
      out.push(copy_tag)
      leb128.put(edit out, u64(offset))
      leb128.put(edit out, u64(size))
    }
    :literal(size) => {
      out.push(literal_tag)
      leb128.put(edit out, u64(size))
    }
    :zeros(size) => {
      out.push(zeros_tag)
      leb128.put(edit out, u64(size))
    }
    :digest(size) => {
      out.push(digest_tag)
      leb128.put(edit out, u64(size))
    }
  }
}

// Reads the instruction that `bytes` start with.
pub fn parse(bytes: [u8]) -> Parsed {
  claim if result == :partial { bytes.size < max_instruction_size }
  claim result == format.parsed(bytes)

  tag = bytes.first() else return :partial
  if tag > zeros_tag { return :invalid }

  // A number that can't be read is either unfinished or too long, and more bytes will show which.
  unreadable: Parsed = if bytes.size < max_instruction_size { :partial } else { :invalid }
  var at = 1
  first = Size.of(leb128.read(bytes, edit at) else return unreadable) else return :invalid
  if tag == literal_tag { return :whole(:literal(first)) }
  if tag == zeros_tag { return :whole(:zeros(first)) }
  if tag == digest_tag { return :whole(:digest(first)) }

  second = Size.of(leb128.read(bytes, edit at) else return unreadable) else return :invalid
  :whole(:copy_old(first, second))
}

// The part of the old data that a copy takes.
pub data Range { start: Size, end: Size } where start <= end
