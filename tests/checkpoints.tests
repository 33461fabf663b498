// Rebuilds with checkpoints, as a program that imports the package makes them.
import rolldelta { Checkpoint, Digest, Interval, Output, PatchError, Patcher }
import sha256 { Sha256 }

const base: [u8] = "ABCDEFGHIJKLMNOP"
const new_data: [u8] = "ABCDEFGHIJKLxyz123MNOP"

// For `new_data`, that's a copy of 12, a literal of 6, a copy of 4 and the digest.
fn delta_for(new: [u8]) -> List<u8> {
  rolldelta.diff(rolldelta.sign(base, sha256.sha256, 4), new, sha256.sha256, Sha256.new())
}

// What a caller sees of one run.
data Run {
  written: List<u8> = [],
  fetches: List<(Size, Size)> = [],
  checkpoints: List<List<u8>> = [],

  // How many bytes had been written when each checkpoint came.
  written_sizes: List<Int> = [],
  error: PatchError? = none,
}

fn Run.record(edit self, output: Output) {
  match output {
    :new_data(bytes) => @written.extend(bytes)
    :checkpoint(bytes) => {
      @checkpoints.push(bytes)
      @written_sizes.push(@written.size)
    }
  }
}

fn fetch_base(offset: Size, size: Size) -> List<u8>? { copy base[offset..offset + size] }

fn run<D: Digest>(
  take patcher: Patcher<D>,
  delta: [u8],
  interval: Interval,
  chunk_size: Interval = 1000,
) -> Run {
  var seen = Run {}, fetches = List<(Size, Size)>()
  {
    for chunk in delta.chunks(chunk_size) {
      patcher.push_with_checkpoints(
        chunk,
        interval,
        (offset, size) => {
          fetches.push((offset, size))
          fetch_base(offset, size)
        },
        output => seen.record(output),
      )
    }

    patcher.finish()
  } catch error {
    seen.error = error
  }

  Run { ..seen, fetches }
}

fn fresh() -> Patcher<Sha256> { Patcher.new(base.size, Sha256.new()) }

fn numbers(bytes: [u8]) -> (Int, Int) {
  checkpoint = Checkpoint.read(bytes)
  (checkpoint.kept_size, checkpoint.delta_position)
}

test "a checkpoint comes at each multiple of the interval, even inside a copy or a literal" {
  delta = delta_for(new_data)
  expect delta.size == 52
  expect run(fresh(), delta, 5).checkpoints.map(numbers) == [(5, 7), (10, 7), (15, 12), (20, 18)]
  expect run(fresh(), delta, 6).checkpoints.map(numbers) == [(6, 7), (12, 7), (18, 15)]
  expect run(fresh(), delta, 22).checkpoints.map(numbers) == [(22, 18)]
  expect run(fresh(), delta, 23).checkpoints.is_empty()
}

test "a checkpoint comes just after its bytes are written, whatever the chunks and fetches are" {
  delta = delta_for(new_data)
  interval = each(1..24)
  patcher = Patcher.new(base.size, Sha256.new(), max_fetch: each(1, 65_536))
  seen = run(patcher, delta, interval, chunk_size: each(1, 52))
  expect seen.error is none and seen.written == new_data
  expect seen.checkpoints == run(fresh(), delta, interval).checkpoints
  expect seen.written_sizes == List.filled_by(22 / interval, i => (i + 1) * interval)
  expect seen.checkpoints.map(bytes => numbers(bytes).0) == seen.written_sizes
  expect seen.checkpoints.all(bytes => bytes.size <= 32 + 128)
}

test "a literal that passes max_size has the same checkpoints, whole or cut" {
  patcher = Patcher.new(base.size, Sha256.new(), max_size: 16)
  seen = run(patcher, delta_for(new_data), 5, chunk_size: each(1, 52))
  expect seen.error == :too_large
  expect seen.checkpoints.map(numbers) == [(5, 7), (10, 7), (15, 12)]
}

test "empty copies and literals add no checkpoint, and don't move one" {
  delta = concat(["RDD1", [2, 0], [1, 0, 4], [1, 4, 0], [2, 0], [0, 32], sha256.sha256("ABCD")])
  seen = run(fresh(), delta, 4)
  expect seen.error is none and seen.checkpoints.map(numbers) == [(4, 9)]
}

data DiskError {}

test "a failed save is passed on, and the rebuild can't go on" {
  delta = delta_for(new_data)
  var patcher = fresh(), seen = Run {}
  expect patcher.push_with_checkpoints(delta, 5, fetch_base, output => {
    if output is :checkpoint(_) and seen.checkpoints.size == 1 { fail DiskError {} }
    seen.record(output)
  }) fails DiskError {}

  expect patcher.push(delta[7..], fetch_base, bytes => seen.written += bytes) fails :interrupted
  expect patcher.push_with_checkpoints(
    [],
    5,
    fetch_base,
    output => seen.record(output),
  ) fails :interrupted
  expect patcher.finish() fails :interrupted
  expect seen.written == "ABCDEFGHIJ".bytes
}
