// Laws about rebuilds that are cut off and carried on.
part of proved

// What a caller has saved: a checkpoint, and the result that had been written before it.
data Progress { checkpoint: List<u8>, kept: List<u8> }

// How one run is made. The last checkpoint that keeps at most `cut_size` is all that survives it.
pub data Attempt { interval: Interval?, max_fetch: FetchSize, cuts: List<Size>, cut_size: Size }

// Whether the digest says what its value will be, however its input is cut.
spec fn has_values<D: Digest>(digest: D) -> Bool {
  every later: Later { digest.value_after(later.bytes) is not none }
}

spec fn is_sound<D: Digest>(
  progress: Progress?,
  old_data: [u8],
  delta: [u8],
  digest: D,
  max_size: Size,
) -> Bool {
  saved = progress else return true
  patcher.is_sound(saved.checkpoint, saved.kept, old_data, delta, digest, max_size)
}

// However often and wherever a rebuild is cut off, no checkpoint is refused, and the outcome is
// what `patch` claims. The delta can be any bytes.
pub fn patch_in_attempts<D: Digest + Copy>(
  old_data: [u8],
  delta_bytes: [u8],
  digest: D,
  max_size: Size,
  earlier: [Attempt],
  last: Attempt,
) -> List<u8> fails PatchError | CheckpointError {
  proved require has_values(digest)

  spec decoded = delta_format.decode(old_data, delta_bytes)
  claim never fails CheckpointError(_)
  claim if succeeds { is_right_result(result, decoded, digest, max_size) }
  claim if fails PatchError(error) { is_right_error(error, decoded, digest, max_size) }

  var progress: Progress? = none
  for attempt in earlier {
    // A run from a sound checkpoint only hands out sound ones, so the number of cuts doesn't
    // matter.
    invariant is_sound(progress, old_data, delta_bytes, digest, max_size)

    _ = make_attempt(
      old_data,
      delta_bytes,
      digest,
      max_size,
      attempt,
      edit progress,
    ) catch PatchError(_) {
      []
    }
  }

  make_attempt(old_data, delta_bytes, digest, max_size, last, edit progress)
}

// `Sha256` is such a digest.
pub fn sha256_patch_in_attempts(
  old_data: [u8],
  delta_bytes: [u8],
  max_size: Size,
  earlier: [Attempt],
  last: Attempt,
) -> List<u8> fails PatchError | CheckpointError {
  claim if succeeds { result == delta_format.decode(old_data, delta_bytes).written }
  claim never fails CheckpointError(_)

  patch_in_attempts(old_data, delta_bytes, Sha256.new(), max_size, earlier, last)
}

// Runs from `progress`, or from the start if there's none, and replaces it with what survives.
fn make_attempt<D: Digest + Copy>(
  old_data: [u8],
  delta_bytes: [u8],
  digest: D,
  max_size: Size,
  attempt: Attempt,
  edit progress: Progress?,
) -> List<u8> fails PatchError | CheckpointError {
  proved require has_values(digest), is_sound(progress, old_data, delta_bytes, digest, max_size)

  spec decoded = delta_format.decode(old_data, delta_bytes)
  claim is_sound(progress, old_data, delta_bytes, digest, max_size)
  claim never fails CheckpointError(_)
  claim if succeeds { is_right_result(result, decoded, digest, max_size) }
  claim if fails PatchError(error) { is_right_error(error, decoded, digest, max_size) }

  Begun { patching: begun, position, kept } =
    begin(old_data, delta_bytes, digest, max_size, attempt.max_fetch, progress)
  var patching = begun, new_data = kept
  chunks = cut(delta_bytes[position..], attempt.cuts)
  for done, chunk in chunks {
    invariant patching.is_in_step() and patching.saves_soundly()
    invariant done == 0 or not patching.is_in_copy_or_run()
    invariant patching.was_served(old_data)
    invariant patching.pushed == joined(chunks[..done]) and patching.written == new_data
    invariant is_sound(progress, old_data, delta_bytes, digest, max_size)

    spec start = patching.pushed + chunk
    prove delta_bytes[position..] == start + joined(chunks[done + 1..])
    push_chunk(
      edit patching,
      chunk,
      old_data,
      proof_only(delta_bytes),
      attempt,
      edit new_data,
      edit progress,
    ) catch error {
      proof patcher.was_refused(patching, old_data, start, joined(chunks[done + 1..]), error)
      fail error
    }
  }

  patching.finish()
  new_data
}

type Begun<D: Digest> { patching: Patcher<D>, position: Size, kept: List<u8> }

fn begin<D: Digest + Copy>(
  old_data: [u8],
  delta_bytes: [u8],
  digest: D,
  max_size: Size,
  max_fetch: FetchSize,
  progress: Progress?,
) -> Begun<D> {
  proved require has_values(digest), is_sound(progress, old_data, delta_bytes, digest, max_size)

  claim succeeds
  claim if succeeds {
    result.patching.is_in_step()
      and result.patching.saves_soundly()
      and result.patching.was_served(old_data)
  }

  claim if succeeds {
    result.patching.stands_for(old_data, delta_bytes)
      and result.position == result.patching.first_position()
  }

  claim if succeeds {
    result.patching.written == result.kept and result.patching.pushed.is_empty()
  }

  claim if succeeds {
    identical(result.patching.first_digest, digest) and result.patching.max_size == max_size
  }

  Progress { checkpoint: bytes, kept } = progress else return Begun {
    patching: Patcher.new(old_data.size, digest, max_fetch, max_size),
    position: 0,
    kept: [],
  }

  prove digest.value_after(Later { bytes: kept }.bytes) is not none
  saved = Checkpoint.read(bytes)
  var read_back = List<u8>()
  patching = Patcher.resume(saved, old_data.size, digest, (offset, size) => {
    invariant read_back.is_prefix_of(kept)

    piece = try kept.slice(offset, offset + size)
    read_back.extend(piece)
    piece.list()
  }, max_fetch, max_size)

  prove patching.written == read_back
  Begun { patching, position: saved.delta_position, kept: read_back }
}

fn push_chunk<D: Digest>(
  edit patching: Patcher<D>,
  chunk: [u8],
  old_data: [u8],
  delta_bytes: ProofOnly<[u8]>,
  attempt: Attempt,
  edit new_data: List<u8>,
  edit progress: Progress?,
) fails PatchError {
  proved require patching.is_in_step(),
    patching.saves_soundly(),
    patching.was_served(old_data),
    patching.written == new_data
  proved require patching.stands_for(old_data, delta_bytes),
    (patching.pushed + chunk).is_prefix_of(delta_bytes[patching.first_position()..])
  proved require is_sound(progress, old_data, delta_bytes, patching.first_digest, patching.max_size)

  claim patching.is_in_step(), patching.saves_soundly(), patching.was_served(old_data)
  claim is_sound(progress, old_data, delta_bytes, patching.first_digest, patching.max_size)
  claim if succeeds {
    patching.written == new_data
      and patching.pushed == old patching.pushed + chunk
      and not patching.is_in_copy_or_run()
  }

  claim if fails error { patching.is_hopeless(old patching.pushed + chunk, error) }

  var latest: Progress? = none, failure: PatchError? = none
  patching.push_with_checkpoints(
    chunk,
    attempt.interval,
    (offset, size) => old_data.slice(offset, offset + size)?.list(),
    output => {
      invariant if latest is some(saved) { patching.has_saved(saved.checkpoint, saved.kept) }

      match output {
        :new_data(bytes) => new_data.extend(bytes)
        :checkpoint(bytes) => if new_data.size <= attempt.cut_size {
          latest = Progress { checkpoint: bytes, kept: new_data }
        }
      }
    },
  ) catch error {
    failure = error
  }

  prove patching.was_served(old_data)
  if latest is some(saved) {
    proof patcher.saved_soundly(patching, old_data, delta_bytes, saved.checkpoint, saved.kept)
    progress = saved
  }

  if failure is some(error) { fail error }
}
