import ../tests/handmade { delta_end, delta_with, instructions }

test "an instruction reads back, but not before its last byte" (instruction: Instruction) {
  var bytes = List<u8>()
  put(edit bytes, instruction)
  expect parse(bytes) == :whole(instruction)
  for size in 0..bytes.size { expect parse(bytes[..size]) == :partial }
}

test "an unknown tag and a number that's too large are invalid" {
  expect parse([4]) == :invalid
  expect parse(concat([[literal_tag], [0xff; 8], [0x7f]])) == :invalid
  expect parse(concat([[zeros_tag], [0xff; 8], [0x7f]])) == :invalid
  expect parse(concat([[copy_tag, 0], [0xff; 8], [0x7f]])) == :invalid
  expect parse(concat([[copy_tag], [0xff; 20]])) == :invalid
  expect parse(concat([[copy_tag, 0], [0xff; 19]])) == :invalid
}

test "a run's length is read and refused as a literal's size is" (end: [u8]) {
  number = List.filled(each(0, 7, 8, 9, 20), each(u8(0x80), u8(0xff))) + end
  expect parse(concat([[zeros_tag], number])) == match parse(concat([[literal_tag], number])) {
    :whole(:literal(size)) => Parsed.whole(:zeros(size))
    other => other
  }
}

test "a writer joins only the copies that touch, with nothing between them" {
  var writer = Writer.new()
  writer.add_copy(0, 100)
  writer.add_unmatched("")
  writer.add_copy(100, 300)
  expect writer.take_output() == "RDD1".bytes

  writer.add_unmatched("hi")
  writer.add_copy(300, 301)
  writer.add_copy(7, 9)
  rest = instructions([:copy_old(0, 300), :literal("hi".bytes), :copy_old(300, 1), :copy_old(7, 2)])
  expect writer.finish("sum") == rest + delta_end("sum")
}

test "a stretch of zeros that no run can hold is divided" {
  var writer = Writer { ..Writer.new(), open_zeros: (1 << 56) - 1 }
  writer.add_unmatched([0; 41])
  expect writer.finish("") == delta_with([:zeros(1 << 56), :zeros(40)], "")
}
