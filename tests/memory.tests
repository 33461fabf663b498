// Each test would exceed its memory limit if the package kept more than it has to.
import rolldelta { Checkpoint, Digest, Patcher, SignatureReader, Signer }
import sha256 { Sha256 }
import sim
import tasks
import ./common { differ_for, noise, zeros }
import ./handmade { Part, delta_end, delta_start, delta_with, varint }

const memory_limit = 1 << 20
const chunk_size = 1 << 14
const chunk_count = 512
const total_size = chunk_size * chunk_count

fn within_limit(work: fn() -> Int) -> Int {
  tasks.isolated(limits: tasks.Limits { memory: memory_limit }, work)
}

// The hash and the digest do next to no work, to keep the tests quick.
fn first_byte(bytes: [u8]) -> [u8; 32] { [bytes.first() else 0; 32] }

type ByteCount { count: u64 = 0 }

ByteCount is Digest {
  fn add(edit self, bytes: [u8]) { @count += u64(bytes.size) }
  fn value(self) -> List<u8> { @count.le_bytes().list() }
}

// The ByteCount of `size` bytes.
fn count_of(size: Size) -> List<u8> { u64(size).le_bytes().list() }

fn fetch_zeros(_offset: Size, size: Size) -> List<u8>? { zeros(size) }

test "the limit stops work that keeps all that it's given" {
  sim.allow_panics(1)
  expect within_limit(() => {
    var kept = List<u8>()
    for _ in 0..chunk_count { kept.extend([0; chunk_size]) }
    kept.size
  }) fails tasks.StopReport { .. }
}

test "a Signer keeps neither the data nor its signature" {
  set_time_limit(120s)
  signature_size = within_limit(() => {
    var signer = Signer.new(first_byte, block_size: 40), size = 0
    for _ in 0..chunk_count { size += signer.push([0; chunk_size]).size }
    size + signer.finish().size
  })

  expect signature_size > total_size
}

// README.md allows 24 + 32 bytes a block, which is most of the limit here.
test "a SignatureReader keeps only the blocks and their index" {
  set_time_limit(120s)
  block_count = 16_000
  signature = rolldelta.sign(noise(1, 4 * block_count), first_byte, block_size: 4)
  old_size = within_limit(() => {
    var reader = SignatureReader.new(first_byte)
    for chunk in signature.chunks(chunk_size) { reader.push(chunk) }
    reader.finish().old_size
  })

  expect old_size == 4 * block_count
}

test "a Differ keeps neither the data nor its delta" {
  set_time_limit(120s)
  base = noise(1, chunk_size)
  (chunk, least_size) = each((base, chunk_count), (noise(2, chunk_size), total_size))
  delta_size = within_limit(() => {
    var differ = differ_for(first_byte, ByteCount {}, base), size = 0
    for _ in 0..chunk_count { size += differ.push(chunk).size }
    size + differ.finish().size
  })

  expect delta_size > least_size
}

test "a Differ doesn't keep a stretch of zeros" {
  set_time_limit(120s)
  _ = within_limit(() => {
    var differ = differ_for(first_byte, ByteCount {}, []), delta = List<u8>()
    for _ in 0..chunk_count { delta += differ.push([0; chunk_size]) }
    expect delta + differ.finish() == delta_with([:zeros(total_size)], count_of(total_size))
    0
  })
}

test "a Patcher keeps neither a long copy nor a long literal" {
  set_time_limit(120s)
  literal_start = concat([[2], varint(total_size)])
  written = within_limit(() => {
    var patcher = Patcher.new(total_size, ByteCount {}), size = 0
    for step in 0..chunk_count + 2 {
      chunk = if step == 0 {
        delta_start([:copy_old(0, total_size)]) + literal_start
      } else if step <= chunk_count {
        zeros(chunk_size)
      } else {
        delta_end(count_of(2 * total_size))
      }

      patcher.push(chunk, fetch_zeros, bytes => size += bytes.size)
    }

    patcher.finish()
    size
  })

  expect written == 2 * total_size
}

test "a Patcher doesn't keep a long run, even if it may fetch that much" {
  delta = delta_with([:zeros(total_size)], count_of(total_size))
  written = within_limit(() => {
    var patcher = Patcher.new(0, ByteCount {}, max_fetch: total_size), size = 0
    patcher.push(delta, (_, _) => none, bytes => size += bytes.size)
    patcher.finish()
    size
  })

  expect written == total_size
}

test "a Patcher keeps neither its checkpoints nor the bytes that it reads back" {
  set_time_limit(120s)
  delta = delta_with([:copy_old(0, total_size)], count_of(total_size))
  written = within_limit(() => {
    var patcher = Patcher.new(total_size, ByteCount {}), saved = List<u8>(), size = 0
    patcher.push_with_checkpoints(delta, 256, fetch_zeros, output => match output {
      :new_data(bytes) => size += bytes.size
      :checkpoint(bytes) => if size < total_size { saved = bytes }
    })

    checkpoint = Checkpoint.read(saved)
    var resumed = Patcher.resume(checkpoint, total_size, ByteCount {}, fetch_zeros), added = 0
    resumed.push(delta[checkpoint.delta_position..], fetch_zeros, bytes => added += bytes.size)
    resumed.finish()
    added
  })

  expect written == 256
}

// 256 MiB of old data, in which each fetch of the default size is different.
fn large_range(offset: Size, size: Size) -> List<u8>? {
  var bytes = zeros(size)
  bytes[..8].copy_from(u64(offset).le_bytes())
  bytes
}

test "a copy of 256 MiB carries on from its third checkpoint, under the same limit" {
  set_time_limit(120s)
  mib = 1 << 20
  var digest = Sha256.new()
  for offset in 0..256 * mib by 1 << 16 { digest.add(large_range(offset, 1 << 16) else []) }
  delta = delta_with([:copy_old(0, 256 * mib)], digest.digest())

  var patcher = Patcher.new(256 * mib, Sha256.new()), saved = List<Checkpoint>()
  patcher.push_with_checkpoints(delta, 64 * mib, large_range, output => {
    if output is :checkpoint(bytes) { saved.push(Checkpoint.read(bytes)) }
  })

  expect saved.map(checkpoint => (checkpoint.kept_size / mib, checkpoint.delta_position))
    == [(64, 11), (128, 11), (192, 11), (256, 11)]

  _ = within_limit(() => {
    var read_size = 0, written_size = 0
    var resumed = Patcher.resume(saved[2], 256 * mib, Sha256.new(), (offset, size) => {
      read_size += size
      large_range(offset, size)
    })

    resumed.push(delta[11..], large_range, bytes => written_size += bytes.size)
    resumed.finish()
    expect read_size == 192 * mib and written_size == 64 * mib
    0
  })
}

test "patch refuses a short delta that describes more than max_size" {
  delta = delta_with(List.filled(chunk_count, Part.copy_old(0, chunk_size)), count_of(0))
  _ = within_limit(() => {
    expect rolldelta.patch([0; chunk_size], delta, ByteCount {}, max_size: 100_000) fails :too_large
    0
  })
}

// A stretch of new data that may be far larger than its instructions. Its copies fit in 64 KiB of
// old data.
type Stretch = copies(size: u16, count: u8) | literal(size: u8) | zeros(size: u32)

fn Stretch.parts(self) -> List<Part> {
  match self {
    :copies(size, count) => List.filled(count, Part.copy_old(0, size))
    :literal(size) => [:literal(zeros(size))]
    :zeros(size) => [:zeros(size)]
  }
}

fn Stretch.size(self) -> Int {
  match self {
    :copies(size, count) => Int(size) * count
    :literal(size) => size
    :zeros(size) => size
  }
}

test "whatever a delta describes, patch returns it if it fits, and else stops at max_size" (
  stretches: [Stretch],
  limit: u16,
) {
  size = stretches.sum(stretch => stretch.size())
  delta = delta_with(stretches.flat_map(stretch => stretch.parts()), count_of(size))
  max_size = min(each(Int(limit), size, max(size - 1, 0)), memory_limit / 8)
  base = zeros(1 << 16)
  _ = within_limit(() => {
    if size <= max_size {
      expect rolldelta.patch(base, delta, ByteCount {}, max_size).size == size
    } else {
      expect rolldelta.patch(base, delta, ByteCount {}, max_size) fails :too_large
    }

    0
  })
}
