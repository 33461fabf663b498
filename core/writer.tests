import ../tests/handmade { delta_end, delta_with, instructions }

test "a writer joins only the copies that touch, with nothing between them" {
  var writer = Writer.new()
  writer.add_copy(0, 100)
  writer.add_unmatched("")
  writer.add_copy(100, 300)
  expect writer.take_output() == "RDD1".bytes

  writer.add_unmatched("hi")
  writer.add_copy(300, 301)
  writer.add_copy(7, 9)
  rest = instructions([:copy_old(0, 300), :literal("hi".bytes), :copy_old(300, 1), :copy_old(7, 2)])
  expect writer.finish("sum") == rest + delta_end("sum")
}

test "a stretch of zeros that no run can hold is divided" {
  var writer = Writer { ..Writer.new(), open_zeros: (1 << 56) - 1 }
  writer.add_unmatched([0; 41])
  expect writer.finish("") == delta_with([:zeros(1 << 56), :zeros(40)], "")
}
