test "an instruction reads back, but not before its last byte" (instruction: Instruction) {
  var bytes = List<u8>()
  put(edit bytes, instruction)
  expect parse(bytes) == :whole(instruction)
  for size in 0..bytes.size { expect parse(bytes[..size]) == :partial }
}

test "an unknown tag and a number that's too large are invalid" {
  expect parse([4]) == :invalid
  expect parse(concat([[literal_tag], [0xff; 8], [0x7f]])) == :invalid
  expect parse(concat([[zeros_tag], [0xff; 8], [0x7f]])) == :invalid
  expect parse(concat([[copy_tag, 0], [0xff; 8], [0x7f]])) == :invalid
  expect parse(concat([[copy_tag], [0xff; 20]])) == :invalid
  expect parse(concat([[copy_tag, 0], [0xff; 19]])) == :invalid
}

test "a run's length is read and refused as a literal's size is" (end: [u8]) {
  number = List.filled(each(0, 7, 8, 9, 20), each(u8(0x80), u8(0xff))) + end
  expect parse(concat([[zeros_tag], number])) == match parse(concat([[literal_tag], number])) {
    :whole(:literal(size)) => Parsed.whole(:zeros(size))
    other => other
  }
}
