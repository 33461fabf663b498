part of delta_format

proof fn same_end(a: [u8], b: [u8], i: Int) {
  require 0 <= i, a.is_prefix_of(b)
  decreases 10 - i
  claim if leb128.end(a, i) > 0 or a.size >= 10 { leb128.end(b, i) == leb128.end(a, i) }
  claim if 0 < leb128.end(b, i) <= a.size { leb128.end(a, i) == leb128.end(b, i) }
  claim leb128.end(b, i) == 0 or leb128.end(b, i) > i

  if i < 10 { same_end(a, b, i + 1) }
}

proof fn same_value(a: [u8], b: [u8], size: Int) {
  require 0 <= size <= a.size, a.is_prefix_of(b)
  claim leb128.value(a, size) == leb128.value(b, size)

  if size > 0 { same_value(a, b, size - 1) }
}

// What follows a number doesn't change it.
proof fn same_number(a: [u8], b: [u8]) {
  require a.is_prefix_of(b)
  claim if leb128.end(a, 0) > 0 or a.size >= 10 or 0 < leb128.end(b, 0) <= a.size {
    leb128.end(a, 0) == leb128.end(b, 0) and leb128.first(a) == leb128.first(b)
  }

  same_end(a, b, 0)
  same_value(a, b, leb128.end(a, 0))
}

// An instruction is settled by its own bytes, and not before the last of them.
pub proof fn parses_alike(start: [u8], later: [u8]) {
  spec bytes = start + later
  claim if parsed(start) != :partial { parsed(bytes) == parsed(start) }
  claim if parsed(start) is :whole(_) { parsed_size(bytes) == parsed_size(start) }
  claim if parsed(start) == :partial and parsed(bytes) is :whole(_) {
    parsed_size(bytes) > start.size
  }

  if start.size > 0 {
    same_number(start[1..], (start + later)[1..])
    size = 1 + leb128.end(start[1..], 0)
    same_number(start[size..], (start + later)[size..])
  }
}

pub proof fn reads_back(instruction: Instruction, later: [u8]) {
  claim parsed(encoding(instruction) + later) == :whole(instruction)
  claim parsed_size(encoding(instruction) + later) == encoding(instruction).size

  numbers = (encoding(instruction) + later)[1..]
  if instruction is :copy_old(offset, size) {
    leb128.reads_back(numbers, u64(offset))
    leb128.reads_back(numbers[leb128.encoding(offset).size..], u64(size))
  }

  if instruction is :literal(size) | :zeros(size) { leb128.reads_back(numbers, u64(size)) }
  if instruction is :digest(size) { leb128.reads_back(numbers, u64(size)) }
}

proof fn runs_parts(parts: [Part], base: [u8], new_data: [u8], rest: [u8]) {
  require describe(parts, base, new_data)
  claim run(base, [], parts.flat_map(part => bytes_of(part)) + rest) == run(base, new_data, rest)

  if parts.last() is some(last) {
    earlier = parts[..parts.size - 1]
    written = earlier.flat_map(part => contents(part, base))
    runs_parts(earlier, base, written, bytes_of(last) + rest)
  }
}
