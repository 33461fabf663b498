// Rebuilds with checkpoints, as a program that imports the package makes them.
import crc
import rolldelta { Checkpoint, CheckpointError, Digest, Interval, Output, PatchError, Patcher }
import sha256 { Sha256 }
import ./common { DiskError, diffed }
import ./handmade { Part, delta_with, sha256_delta }

const base: [u8] = "ABCDEFGHIJKLMNOP"
const new_data: [u8] = "ABCDEFGHIJKLxyz123MNOP"

// For `new_data`, that's a copy of 12, a literal of 6, a copy of 4 and the digest.
fn delta_for(new: [u8]) -> List<u8> { diffed(base, new, 4) }

// What a caller sees of one run.
data Run {
  written: List<u8> = [],
  fetches: List<(Size, Size)> = [],
  checkpoints: List<List<u8>> = [],

  // How many bytes had been written when each checkpoint came.
  written_sizes: List<Int> = [],
  error: PatchError? = none,
}

fn Run.record(edit self, output: Output) {
  match output {
    :new_data(bytes) => @written.extend(bytes)
    :checkpoint(bytes) => {
      @checkpoints.push(bytes)
      @written_sizes.push(@written.size)
    }
  }
}

fn fetch_base(offset: Size, size: Size) -> List<u8>? { copy base[offset..offset + size] }

fn run<D: Digest>(
  take patcher: Patcher<D>,
  delta: [u8],
  interval: Interval,
  chunk_size: Interval = 1000,
) -> Run {
  var seen = Run {}, fetches = List<(Size, Size)>()
  {
    for chunk in delta.chunks(chunk_size) {
      patcher.push_with_checkpoints(
        chunk,
        interval,
        (offset, size) => {
          fetches.push((offset, size))
          fetch_base(offset, size)
        },
        output => seen.record(output),
      )
    }

    patcher.finish()
  } catch error {
    seen.error = error
  }

  Run { ..seen, fetches }
}

fn fresh() -> Patcher<Sha256> { Patcher.new(base.size, Sha256.new()) }

fn numbers(bytes: [u8]) -> (Int, Int) {
  checkpoint = Checkpoint.read(bytes)
  (checkpoint.kept_size, checkpoint.delta_position)
}

test "a checkpoint comes at each multiple of the interval, even inside a copy or a literal" {
  delta = delta_for(new_data)
  expect delta.size == 52
  expect run(fresh(), delta, 5).checkpoints.map(numbers) == [(5, 7), (10, 7), (15, 12), (20, 18)]
  expect run(fresh(), delta, 6).checkpoints.map(numbers) == [(6, 7), (12, 7), (18, 15)]
  expect run(fresh(), delta, 22).checkpoints.map(numbers) == [(22, 18)]
  expect run(fresh(), delta, 23).checkpoints.is_empty()
}

test "a checkpoint comes just after its bytes are written, whatever the chunks and fetches are" {
  delta = delta_for(new_data)
  interval = each(1..24)
  patcher = Patcher.new(base.size, Sha256.new(), max_fetch: each(1, 65_536))
  seen = run(patcher, delta, interval, chunk_size: each(1, 52))
  expect seen.error is none and seen.written == new_data
  expect seen.checkpoints == run(fresh(), delta, interval).checkpoints
  expect seen.written_sizes == List.filled_by(22 / interval, i => (i + 1) * interval)
  expect seen.checkpoints.map(bytes => numbers(bytes).0) == seen.written_sizes
  expect seen.checkpoints.all(bytes => bytes.size == 32 + 64)
}

test "a literal that passes max_size has the same checkpoints, whole or cut" {
  patcher = Patcher.new(base.size, Sha256.new(), max_size: 16)
  seen = run(patcher, delta_for(new_data), 5, chunk_size: each(1, 52))
  expect seen.error == :too_large
  expect seen.checkpoints.map(numbers) == [(5, 7), (10, 7), (15, 12)]
}

test "empty copies and literals add no checkpoint, and don't move one" {
  delta = sha256_delta([:literal([]), :copy_old(0, 4), :copy_old(4, 0), :literal([])], "ABCD")
  seen = run(fresh(), delta, 4)
  expect seen.error is none and seen.checkpoints.map(numbers) == [(4, 9)]
}

test "a failed save is passed on, and the rebuild can't go on" {
  delta = delta_for(new_data)
  var patcher = fresh(), seen = Run {}
  expect patcher.push_with_checkpoints(delta, 5, fetch_base, output => {
    if output is :checkpoint(_) and seen.checkpoints.size == 1 { fail DiskError {} }
    seen.record(output)
  }) fails DiskError {}

  expect patcher.push(delta[7..], fetch_base, bytes => seen.written += bytes) fails :interrupted
  expect patcher.push_with_checkpoints(
    [],
    5,
    fetch_base,
    output => seen.record(output),
  ) fails :interrupted
  expect patcher.finish() fails :interrupted
  expect seen.written == "ABCDEFGHIJ".bytes

  later = run(resume(seen.checkpoints[0], seen.written), delta[7..], 5)
  expect later.error is none and later.written == new_data[5..]
}

// The checkpoint that keeps this many bytes of `new_data`.
fn checkpoint_at(size: Interval) -> List<u8> {
  run(fresh(), delta_for(new_data), size).checkpoints[0]
}

fn range_of(bytes: [u8], offset: Size, size: Size) -> List<u8>? {
  bytes.slice(offset, offset + size)?.list()
}

fn unwanted_read(_offset: Size, _size: Size) -> List<u8>? { panic("it read back") }

fn resume(saved: [u8], kept: [u8], old_size: Size = 16, max_size: Size = 1000) -> Patcher<Sha256> {
  Patcher.resume(
    Checkpoint.read(saved),
    old_size,
    Sha256.new(),
    (offset, size) => range_of(kept, offset, size),
    max_size: max_size,
  )
}

test "a rebuild carries on from inside a literal" {
  seen = run(resume(checkpoint_at(15), new_data[..15]), delta_for(new_data).last_items(40), 5)
  expect seen.error is none and seen.written == "123MNOP".bytes
  expect seen.checkpoints == [checkpoint_at(20)]
}

test "a rebuild carries on from inside a copy, with another interval" {
  delta = delta_for(new_data)
  seen = run(resume(checkpoint_at(5), new_data[..5]), delta[7..], 6)
  expect seen.error is none and seen.written == "FGHIJKLxyz123MNOP".bytes
  expect seen.fetches.all(((offset, _)) => offset >= 5)
  expect seen.checkpoints == run(fresh(), delta, 6).checkpoints
}

const padded: List<u8> = concat(["ABCD", [0; 41], "MNOP"])

fn padded_delta() -> List<u8> {
  sha256_delta([:copy_old(0, 4), :zeros(41), :zeros(0), :copy_old(12, 4)], padded)
}

test "a rebuild carries on from inside a run, and from its end" {
  whole = run(fresh(), padded_delta(), 15)
  expect whole.checkpoints.map(numbers) == [(15, 9), (30, 9), (45, 9)]
  for index, saved in whole.checkpoints {
    seen = run(resume(saved, padded), padded_delta()[9..], 15)
    expect seen.error is none and seen.written == padded[15 * (index + 1)..]
    expect seen.fetches == [(12, 4)]
    expect seen.checkpoints == whole.checkpoints[index + 1..]
  }

  expect resume(whole.checkpoints[0], padded).finish() fails :truncated
}

test "a rebuild carries on from the result's end" {
  seen = run(resume(checkpoint_at(22), new_data), delta_for(new_data)[18..], 22)
  expect seen == Run {}
}

test "a rebuild carries on without checkpoints" {
  var patcher = resume(checkpoint_at(5), new_data[..5]), written = List<u8>()
  patcher.push(delta_for(new_data)[7..], fetch_base, bytes => written += bytes)
  patcher.finish()
  expect written == new_data[5..]
}

test "just the kept bytes are read back, once, in pieces no larger than a fetch" {
  var ranges = List<(Size, Size)>()
  _ = Patcher.resume(Checkpoint.read(checkpoint_at(15)), 16, Sha256.new(), (offset, size) => {
    ranges.push((offset, size))
    range_of(new_data, offset, size)
  }, max_fetch: 4)

  expect ranges == [(0, 4), (4, 4), (8, 4), (12, 3)]
}

test "wrong kept bytes, other old data and a damaged checkpoint each have their own error" {
  saved = checkpoint_at(15)
  expect resume(saved, "ABCDEFGHIJKLxyQ") fails CheckpointError.wrong_kept_bytes
  expect resume(saved, new_data[..14]) fails CheckpointError.wrong_kept_bytes
  expect resume(saved, new_data, old_size: each(15, 17)) fails CheckpointError.other_old_size

  for damaged in [[], saved[..saved.size - 1].list(), saved + [0]] {
    expect resume(damaged, new_data) fails CheckpointError.damaged
  }

  for at in 0..saved.size {
    var changed = copy saved
    changed[at] ^= 1
    expect resume(changed, new_data) fails CheckpointError.damaged
  }
}

test "other old data and too many kept bytes are refused in that order, before any read back" {
  saved = Checkpoint.read(checkpoint_at(15))
  expect Patcher.resume(
    saved,
    17,
    Sha256.new(),
    unwanted_read,
    max_size: 14,
  ) fails CheckpointError.other_old_size
  expect Patcher.resume(
    saved,
    16,
    Sha256.new(),
    unwanted_read,
    max_size: 14,
  ) fails PatchError.too_large
  expect resume(
    checkpoint_at(15),
    "ABCDEFGHIJKLxyQ",
    max_size: 15,
  ) fails CheckpointError.wrong_kept_bytes
}

test "a read back that returns too little or too much is refused, and its failure is passed on" {
  saved = Checkpoint.read(checkpoint_at(15))
  answer = new_data[..each(0, 14, 16)]
  expect Patcher.resume(
    saved,
    16,
    Sha256.new(),
    (_, _) => copy answer,
  ) fails CheckpointError.wrong_kept_bytes
  expect Patcher.resume(saved, 16, Sha256.new(), (_, _) => fail DiskError {}) fails DiskError {}
}

test "max_size counts the kept bytes" {
  saved = checkpoint_at(15)
  rest = delta_for(new_data)[12..]
  expect run(resume(saved, new_data, max_size: 22), rest, 5).error is none

  seen = run(resume(saved, new_data, max_size: 21), rest, 5)
  expect seen.error == :too_large and "123MNO".bytes.starts_with(seen.written)
  expect resume(saved, new_data, max_size: 14) fails PatchError.too_large
}

test "carrying on with another delta, or too little of the right one, is refused" {
  saved = checkpoint_at(15)
  other = delta_for("ABCDEFGHIJKLabc123MNOP")
  expect run(resume(saved, new_data), other.last_items(40), 5).error == :digest_mismatch
  expect run(resume(saved, new_data), delta_for(new_data)[12..51], 5).error == :truncated
  expect resume(checkpoint_at(5), new_data).finish() fails :truncated
}

// A digest that can't be copied, and whose size changes. Its value is its last `most` bytes.
unique type Tail { most: Size, bytes: List<u8> = [] }

Tail is Digest {
  fn add(edit self, bytes: [u8]) { @bytes.extend(bytes) }
  fn value(self) -> List<u8> { @bytes.last_items(@most) }
}

type Small = Int where 1 <= it <= 9
type Piece = copy_old(offset: Small, size: Small) | literal(size: Small) | zeros(size: u8) | empty
type Fault = none_at_all | cut(u8) | flip(u8, u8) | extra_byte | low_limit(u8)

// How one run is made, and which of its checkpoints the next one carries on from.
data Attempt { interval: Small, chunk_size: Small, max_fetch: Small, choice: u8 }

// A copy may reach past the end of `base`. A literal counts up from `position` in the new data.
fn Piece.part(self, position: Size) -> Part {
  match self {
    :copy_old(offset, size) => :copy_old(offset, size)
    :literal(size) => :literal(List.filled_by(size, i => u8(position + i)))
    :zeros(size) => :zeros(size % 10)
    :empty => :literal([])
  }
}

// Returns a delta that ends with a Tail digest.
fn tail_delta(pieces: [Piece], digest_size: Size) -> List<u8> {
  var parts = List<Part>(), result = List<u8>()
  for piece in pieces.first_items(10) {
    part = piece.part(result.size)
    result += part.new_data(base)
    parts.push(part)
  }

  delta_with(parts, result.last_items(digest_size))
}

test "however often a rebuild is cut off, it ends as it would have" (
  pieces: [Piece],
  fault: Fault,
  attempts: [Attempt],
) {
  most = each(0, 1, 100)
  var delta = tail_delta(pieces, most), max_size = 1000
  match fault {
    :none_at_all => {}
    :cut(at) => delta.truncate(Int(at) % delta.size)
    :flip(at, bits) => delta[Int(at) % delta.size] ^= bits
    :extra_byte => delta.push(0)
    :low_limit(limit) => max_size = Int(limit) % 40
  }

  whole = run(Patcher.new(16, Tail { most }, max_size: max_size), delta, 1)
  var saved: List<u8>? = none, result = List<u8>()
  for attempt in attempts.first_items(8) {
    (kept_size, position) = if saved is some(bytes) { numbers(bytes) } else { (0, 0) }
    result.truncate(kept_size)
    patcher = if saved is some(bytes) {
      Patcher.resume(
        Checkpoint.read(bytes),
        16,
        Tail { most },
        (offset, size) => range_of(result, offset, size),
        attempt.max_fetch,
        max_size,
      )
    } else {
      Patcher.new(16, Tail { most }, attempt.max_fetch, max_size)
    }

    seen = run(patcher, delta[position..], attempt.interval, attempt.chunk_size)
    result += seen.written
    expect seen.error == whole.error
    if seen.error is none { expect result == whole.written }
    expect seen.checkpoints
      == seen.written_sizes.map(size => whole.checkpoints[kept_size + size - 1])

    if not seen.checkpoints.is_empty() {
      saved = seen.checkpoints[Int(attempt.choice) % seen.checkpoints.size]
    }
  }
}

// Changes one of a checkpoint's numbers, and mends its CRC.
fn forged(saved: [u8], field: Int, number: u64) -> List<u8> {
  at = 4 + 8 * field
  body = concat([saved[..at], number.le_bytes(), saved[at + 8..saved.size - 4]])
  concat([body, crc.crc32(0, body).le_bytes()])
}

// `fetch_base` panics outside the old data.
test "a forged checkpoint keeps to the limits, and can't make a wrong result succeed" {
  set_time_limit(120s)
  honest = checkpoint_at(each(5, 12, 15))
  delta = delta_for(new_data)
  max_size = each(17, 22, 1 << 56)
  for field in 0..7 {
    for number in List.filled_by(24, i => u64(i)) + [1 << 56, 1 << 63, u64.max_value()] {
      saved = forged(honest, field, number)
      patcher = resume(saved, new_data, max_size: max_size) catch _ { continue }
      (kept_size, position) = numbers(saved)
      seen = run(patcher, delta[if position < delta.size { position } else { 7 }..], 1)
      expect kept_size + seen.written.size <= max_size
      if seen.error is none { expect new_data[..kept_size] + seen.written == new_data }
    }
  }
}

test "a forged rest of a run can't pass max_size" {
  saved = forged(run(fresh(), padded_delta(), 15).checkpoints[0], 5, each(u64(35), 1 << 56))
  seen = run(resume(saved, padded, max_size: 49), padded_delta()[9..], 15)
  expect seen == Run { error: :too_large }
}

test "a checkpoint that vouches for wrong kept bytes doesn't make them succeed" {
  wrong = "ABCDEFGHIJKLabc123MNOP"
  saved = run(fresh(), delta_for(wrong), 15).checkpoints[0]
  expect run(resume(saved, wrong), delta_for(new_data)[12..], 5).error == :digest_mismatch
}
