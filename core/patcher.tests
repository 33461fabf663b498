import ../tests/common { DiskError }
import ../tests/handmade { delta_end, delta_start, delta_with, varint }
import ./helpers { Verbatim, cut }

const digits: [u8] = "0123456789"

// Copies "234", adds "ab", copies "789", and ends with the Verbatim digest.
const sample: List<u8> =
  delta_with([:copy_old(2, 3), :literal("ab".bytes), :copy_old(7, 3)], "234ab789")

fn fetch_digits(offset: Size, size: Size) -> List<u8>? { copy digits[offset..offset + size] }

fn failing_fetch(_offset: Size, _size: Size) -> List<u8>? { fail DiskError {} }

fn discard(_bytes: [u8]) {}

fn rebuilt(base: [u8], chunks: [[u8]]) -> List<u8> {
  var patcher = Patcher.new(base.size, Verbatim {}, max_fetch: 2, max_size: 1 << 20)
  var output = List<u8>()
  for chunk in chunks {
    patcher.push(chunk, (at, size) => copy base[at..at + size], bytes => output.extend(bytes))
  }

  patcher.finish()
  output
}

test "copies and literals are written in order, in any chunks" (sizes: [u8]) {
  expect rebuilt(digits, cut(sample, sizes.map(size => size % 6))) == "234ab789".bytes
  expect rebuilt(digits, sample.chunks(1).list()) == "234ab789".bytes
}

test "empty copies and literals add nothing" {
  expect rebuilt(digits, [delta_with([:copy_old(10, 0), :literal([])], "")]).is_empty()
}

test "a long copy is fetched in pieces" {
  var patcher = Patcher.new(10, Verbatim {}, max_fetch: 4), ranges = List<(Size, Size)>()
  patcher.push(delta_start([:copy_old(1, 9)]), (offset, size) => {
    ranges.push((offset, size))
    fetch_digits(offset, size)
  }, discard)

  expect ranges == [(1, 4), (5, 4), (9, 1)]
}

test "write is never given more than max_size, in any chunks" (sizes: [u8]) {
  max_size = each(0..8)
  var patcher = Patcher.new(10, Verbatim {}, max_fetch: 2, max_size: max_size), written = 0
  for chunk in cut(sample, sizes.map(size => size % 6)) {
    patcher.push(chunk, fetch_digits, bytes => written += bytes.size) catch :too_large {}
  }

  expect written <= max_size
  expect patcher.finish() fails :too_large
}

test "a copy that's too large is refused before any of it is fetched" {
  var patcher = Patcher.new(10, Verbatim {}, max_fetch: 2, max_size: 9)
  whole_base = delta_start([:copy_old(0, 10)])
  expect patcher.push(whole_base, failing_fetch, discard) fails PatchError.too_large
}

test "runs may be empty, short or side by side, and fetch nothing" (sizes: [u8]) {
  new = concat([[0; 5], "a", [0; 130]])
  bytes = delta_with([:zeros(0), :zeros(3), :zeros(2), :literal("a".bytes), :zeros(130)], new)
  var patcher = Patcher.new(10, Verbatim {}), output = List<u8>()
  for chunk in cut(bytes, sizes.map(size => size % 6)) {
    patcher.push(chunk, failing_fetch, piece => output.extend(piece))
  }

  patcher.finish()
  expect output == new
}

// The size of each write, for a run of `size` zeros.
fn pieces_of(size: Size, max_fetch: FetchSize) -> List<Int> {
  var patcher = Patcher.new(0, Verbatim {}, max_fetch, max_size: 1 << 18), sizes = List<Int>()
  patcher.push(delta_start([:zeros(size)]), failing_fetch, bytes => sizes.push(bytes.size))
  sizes
}

test "a run is written in pieces of at most a fetch, and at most 64 KiB" {
  expect pieces_of(0, 4).is_empty()
  expect pieces_of(9, 4) == [4, 4, 1]
  expect pieces_of(2 * 65_536 + 1, 1 << 56) == [65_536, 65_536, 1]
}

test "a run that's too large is refused before any of it is written" {
  var patcher = Patcher.new(0, Verbatim {}, max_fetch: 2, max_size: 9), written = 0
  runs = delta_start([:zeros(4), :zeros(6)])
  expect patcher.push(runs, fetch_digits, bytes => written += bytes.size) fails :too_large
  expect written == 4
}

test "a wrong base is caught if the delta copies what's wrong" {
  expect rebuilt("012X456789", [sample]) fails :digest_mismatch
  expect rebuilt("012345678", [sample]) fails :outside_old_data
  expect rebuilt("XX234XX789X", [sample]) == "234ab789".bytes
}

test "a delta that's cut off anywhere is refused" {
  for size in 0..sample.size { expect rebuilt(digits, [sample[..size]]) fails :truncated }
}

test "a delta with any bit flipped is refused" {
  for at in 0..sample.size {
    for bit in 0..8 {
      var damaged = copy sample
      damaged[at] ^= u8(1) << bit
      expect rebuilt(digits, [damaged]) fails _
    }
  }
}

test "a malformed delta is refused" {
  largest = (1 << 56) - 1
  expect rebuilt(digits, ["RDS1".bytes]) fails :not_a_delta
  expect rebuilt(digits, [concat(["RDD1", [4]])]) fails :damaged
  expect rebuilt(digits, [sample + [0]]) fails :damaged
  expect rebuilt(digits, [delta_start([:copy_old(largest, largest)])]) fails :outside_old_data
  expect rebuilt(digits, [concat(["RDD1", [2], varint(largest), "ab"])]) fails :truncated
  expect rebuilt(digits, [concat(["RDD1", [0], varint(largest)])]) fails :digest_mismatch
  expect rebuilt(digits, [delta_start([:zeros(18_522_046_463)])]) fails :too_large
}

test "a fetch that returns too little, too much or nothing stops the rebuild" {
  answer: List<u8>? = each(none, some(copy "23".bytes), some(copy "2345".bytes))
  var patcher = Patcher.new(10, Verbatim {}), written = 0
  expect patcher.push(sample, (_, _) => answer, bytes => written += bytes.size) fails :bad_fetch
  expect written == 0
  expect patcher.finish() fails :bad_fetch
}

test "a failed fetch is passed on, and the rebuild can't go on" {
  var patcher = Patcher.new(10, Verbatim {})
  expect patcher.push(sample, failing_fetch, discard) fails DiskError {}
  expect patcher.push([], fetch_digits, discard) fails :interrupted
  expect patcher.finish() fails :interrupted
}

// The digest has taken those bytes by then, so it would match although they were lost.
test "a rebuild can't succeed after a failed write" {
  var patcher = Patcher.new(10, Verbatim {})
  expect patcher.push(sample[..7], fetch_digits, _ => fail DiskError {}) fails DiskError {}
  expect patcher.push(sample[7..], fetch_digits, discard) fails :interrupted
  expect patcher.finish() fails :interrupted
}

test "a rebuild can't succeed after a failed write of zeros" {
  var patcher = Patcher.new(0, Verbatim {})
  run = delta_start([:zeros(1)])
  expect patcher.push(run, fetch_digits, _ => fail DiskError {}) fails DiskError {}
  expect patcher.push(delta_end([0]), fetch_digits, discard) fails :interrupted
  expect patcher.finish() fails :interrupted
}
