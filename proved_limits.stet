// Laws that hold for any delta and checkpoint: a Patcher keeps to its limits, and each call ends.
part of proved

// What a caller's own functions have seen of a Patcher.
pub data Seen {
  fetch_end: Int = 0,
  fetch_size: Int = 0,
  read_back_size: Int = 0,

  // Any kept bytes as they were read back, and then all that was written. It's only for proofs, so
  // that the claims also cover a result that's too large for a List.
  new_data: ProofOnly<List<u8>> = proof_only([]),
  has_write_failed: Bool = false,
  has_finished: Bool = false,
}

fn record(edit new_data: ProofOnly<List<u8>>, bytes: [u8]) {
  new_data = proof_only(new_data + bytes)
}

// The two ways to give a Patcher its chunks.
pub type Push = plain | with_checkpoints(Interval?)

// Whatever the caller's functions do, a Patcher keeps to its limits, doesn't report success for
// output that was lost, and only succeeds for a result that has the delta's digest. That holds
// whether or not it carries on from a checkpoint, and for a caller who ignores failures.
pub fn watch_patcher<D: Digest, E>(
  saved: Checkpoint?,
  old_size: Size,
  chunks: [List<u8>],
  take digest: D,
  push: Push,
  max_fetch: FetchSize,
  max_size: Size,
  read_back: fn(Size, Size) -> List<u8>? fails E,
  fetch: fn(Size, Size) -> List<u8>? fails E,
  write: fn(Output) fails E,
) -> Seen {
  claim result.fetch_end <= old_size, result.fetch_size <= max_fetch
  claim result.read_back_size <= max_fetch, result.new_data.size <= max_size
  claim not (result.has_write_failed and result.has_finished)
  claim if result.has_finished and digest.value_after(result.new_data) is some(value) {
    patcher.ends_with(joined(chunks), value)
  }

  var read_back_size = 0, new_data: ProofOnly<List<u8>> = proof_only([])
  var patching = begin_watched(
    saved,
    old_size,
    digest,
    max_fetch,
    max_size,
    read_back,
    edit read_back_size,
    edit new_data,
  ) catch _ {
    return Seen { read_back_size }
  }

  var fetch_end = 0, fetch_size = 0, has_write_failed = false
  for done, chunk in chunks {
    invariant patching.is_in_step() and new_data == patching.written
    invariant identical(patching.first_digest, old digest)
    invariant if has_write_failed { patching.has_failed() }
    invariant patching.has_failed() or patching.pushed == joined(chunks[..done])

    prove joined(chunks[..done + 1]) == joined(chunks[..done]) + chunk
    push_by(
      push,
      edit patching,
      chunk,
      (offset, size) => {
        invariant new_data == patching.written

        fetch_end = max(fetch_end, offset + size)
        fetch_size = max(fetch_size, size)
        fetch(offset, size)
      },
      output => {
        if output is :new_data(bytes) { record(edit new_data, bytes) }
        write(output) catch error {
          has_write_failed = true
          fail error
        }
      },
    ) catch _ {}
  }

  var has_finished = true
  patching.finish() catch _ { has_finished = false }
  Seen { fetch_end, fetch_size, read_back_size, new_data, has_write_failed, has_finished }
}

fn begin_watched<D: Digest, E>(
  saved: Checkpoint?,
  old_size: Size,
  take digest: D,
  max_fetch: FetchSize,
  max_size: Size,
  read_back: fn(Size, Size) -> List<u8>? fails E,
  edit read_back_size: Int,
  edit kept: ProofOnly<List<u8>>,
) -> Patcher<D> {
  proved require read_back_size == 0, kept.is_empty()

  claim read_back_size <= max_fetch
  claim if succeeds {
    result.written == kept and result.is_in_step() and result.pushed.is_empty()
  }

  claim if succeeds {
    identical(result.first_digest, digest) and result.max_size == max_size
  }

  last = saved else return Patcher.new(old_size, digest, max_fetch, max_size)
  Patcher.resume(last, old_size, digest, (offset, size) => {
    read_back_size = max(read_back_size, size)
    bytes = try read_back(offset, size)
    record(edit kept, bytes)
    bytes
  }, max_fetch, max_size)
}

fn push_by<D: Digest, E>(
  push: Push,
  edit patching: Patcher<D>,
  chunk: [u8],
  fetch: fn(Size, Size) -> List<u8>? fails E,
  write: fn(Output) fails E,
) {
  match push {
    :plain => patching.push(chunk, fetch, bytes => write(:new_data(bytes)))
    :with_checkpoints(interval) => patching.push_with_checkpoints(chunk, interval, fetch, write)
  }
}

// Each call that takes the caller's functions ends if they do. These calls can't claim it
// themselves, as the package's others do, since those functions may wait, as the demo's do.
pub fn push_ends<D: Digest, E>(
  edit patching: Patcher<D>,
  chunk: [u8],
  fetch: fn(Size, Size) -> List<u8>? fails E,
  write: fn([u8]) fails E,
) {
  claim terminates

  patching.push(chunk, fetch, write)
}

pub fn push_with_checkpoints_ends<D: Digest, E>(
  edit patching: Patcher<D>,
  chunk: [u8],
  interval: Interval?,
  fetch: fn(Size, Size) -> List<u8>? fails E,
  write: fn(Output) fails E,
) {
  claim terminates

  patching.push_with_checkpoints(chunk, interval, fetch, write)
}

pub fn resume_ends<D: Digest, E>(
  saved: Checkpoint,
  old_size: Size,
  take digest: D,
  max_fetch: FetchSize,
  max_size: Size,
  read_back: fn(Size, Size) -> List<u8>? fails E,
) -> Patcher<D> {
  claim terminates

  Patcher.resume(saved, old_size, digest, read_back, max_fetch, max_size)
}
