part of plan

// Bytes that fit in the batch can be taken all at once.
pub proof fn takes_piece<n>(signature: Signature<n>, batch_size: Int, start: [u8], piece: [u8]) {
  spec before = after(signature, batch_size, start)

  require piece.size > 0, before.batch.size + piece.size <= batch_size
  decreases piece.size

  claim after(signature, batch_size, start + piece)
    == with_bytes(signature, batch_size, before, piece)

  earlier = piece[..piece.size - 1]
  prove (start + piece)[..start.size + earlier.size] == start + earlier
  if piece.size > 1 { takes_piece(signature, batch_size, start, earlier) }
}

spec fn is_fair<n>(signature: Signature<n>, base: [u8], new_data: [u8]) -> Bool {
  signature.is_of(base) and signature.has_no_collision(base, new_data) and new_data.size <= 1 << 56
}

// Whether `progress` has taken the first `size` bytes of the new data, and described them truly.
spec fn Progress.covers(self, base: [u8], new_data: [u8], size: Int) -> Bool {
  0 <= size <= new_data.size
    and @done + @batch == new_data[..size]
    and describe(@draft.parts(), base, @done)
}

// New bytes that have a block's hash are that block.
proof fn match_is_exact<n>(
  signature: Signature<n>,
  base: [u8],
  new_data: [u8],
  number: Int,
  at: Int,
  window: [u8],
) {
  require is_fair(signature, base, new_data), 0 <= number < signature.all_blocks().size

  spec block = signature_format.block_at(signature.block_size, base, number)

  require window.size == block.size,
    0 <= at <= new_data.size - window.size,
    window == new_data[at..at + window.size]
  require signature.hash(window) == signature.all_blocks()[number].hash

  claim window == block

  signature_format.counts_blocks(signature.hash, signature.block_size, base)
  signature_format.numbers_blocks(signature.hash, signature.block_size, base, number)
}

proof fn next_match_is_exact<n>(
  signature: Signature<n>,
  base: [u8],
  new_data: [u8],
  size: Int,
  progress: Progress,
) {
  require is_fair(signature, base, new_data), progress.covers(base, new_data, size)
  require progress.batch.size >= signature.block_size
  claim with_next_match(signature, progress).covers(base, new_data, size)

  found = search.first_match(signature, progress.batch, 0, progress.next_number)
  skipped = progress.batch[..found.skipped]
  draft.unmatched_adds(progress.draft, skipped, base, progress.done)
  if found.number is some(number) {
    window = progress.batch[found.skipped..found.skipped + signature.block_size]
    copied = Range {
      start: number * signature.block_size,
      end: (number + 1) * signature.block_size,
    }

    prove copied.end <= base.size
    match_is_exact(signature, base, new_data, number, progress.done.size + found.skipped, window)
    draft.copy_adds(progress.draft.with_unmatched(skipped), copied, base, progress.done + skipped)
    prove with_next_match(signature, progress).done == progress.done + skipped + window
  }
}

proof fn searched_is_exact<n>(
  signature: Signature<n>,
  base: [u8],
  new_data: [u8],
  size: Int,
  progress: Progress,
) {
  require is_fair(signature, base, new_data), progress.covers(base, new_data, size)
  decreases progress.batch.size
  claim searched(signature, progress).covers(base, new_data, size)

  if progress.batch.size >= signature.block_size {
    next_match_is_exact(signature, base, new_data, size, progress)
    searched_is_exact(signature, base, new_data, size, with_next_match(signature, progress))
  }
}

proof fn after_is_exact<n>(
  signature: Signature<n>,
  batch_size: Int,
  base: [u8],
  new_data: [u8],
  size: Int,
) {
  require is_fair(signature, base, new_data), 0 <= size <= new_data.size
  decreases size
  claim after(signature, batch_size, new_data[..size]).covers(base, new_data, size)

  if size > 0 {
    after_is_exact(signature, batch_size, base, new_data, size - 1)
    before = after(signature, batch_size, new_data[..size - 1])
    filled = Progress { ..before, batch: before.batch + [new_data[size - 1]] }
    searched_is_exact(signature, base, new_data, size, filled)
    next = searched(signature, filled)
    draft.closing_adds_nothing(next.draft, base, next.done)
  }
}

proof fn finished_is_exact<n>(
  signature: Signature<n>,
  base: [u8],
  new_data: [u8],
  progress: Progress,
) {
  require is_fair(signature, base, new_data), progress.covers(base, new_data, new_data.size)
  claim describe(finished(signature, progress).parts(), base, new_data)

  if search.ends_with_short(signature, progress.batch) {
    size = signature.old_size % signature.block_size
    skipped = progress.batch[..progress.batch.size - size]
    window = progress.batch[progress.batch.size - size..]
    copied = Range { start: signature.old_size - size, end: signature.old_size }
    prove signature_format.block_at(signature.block_size, base, signature.blocks.size)
      == base[copied.start..]
    match_is_exact(signature, base, new_data, signature.blocks.size, new_data.size - size, window)
    draft.unmatched_adds(progress.draft, skipped, base, progress.done)
    draft.copy_adds(progress.draft.with_unmatched(skipped), copied, base, progress.done + skipped)
    prove progress.done + skipped + window == new_data
  } else {
    draft.unmatched_adds(progress.draft, progress.batch, base, progress.done)
  }
}

proof fn searched_is_compact<n>(signature: Signature<n>, progress: Progress) {
  require progress.draft.is_compact()
  decreases progress.batch.size
  claim searched(signature, progress).draft.is_compact()

  size = signature.block_size
  if progress.batch.size >= size {
    found = search.first_match(signature, progress.batch, 0, progress.next_number)
    skipped = progress.batch[..found.skipped]
    draft.unmatched_keeps_compact(progress.draft, skipped)
    if found.number is some(number) {
      copied = Range { start: number * size, end: (number + 1) * size }
      draft.copy_keeps_compact(progress.draft.with_unmatched(skipped), copied)
    }

    searched_is_compact(signature, with_next_match(signature, progress))
  }
}

proof fn after_is_compact<n>(signature: Signature<n>, batch_size: Int, new_data: [u8]) {
  decreases new_data.size
  claim after(signature, batch_size, new_data).draft.is_compact()

  if new_data.last() is some(last) {
    start = new_data[..new_data.size - 1]
    after_is_compact(signature, batch_size, start)
    before = after(signature, batch_size, start)
    searched_is_compact(signature, Progress { ..before, batch: before.batch + [last] })
  }
}

proof fn finished_is_compact<n>(signature: Signature<n>, progress: Progress) {
  require progress.draft.is_compact()
  claim finished(signature, progress).is_compact()

  if search.ends_with_short(signature, progress.batch) {
    size = signature.old_size % signature.block_size
    skipped = progress.batch[..progress.batch.size - size]
    copied = Range { start: signature.old_size - size, end: signature.old_size }
    draft.unmatched_keeps_compact(progress.draft, skipped)
    draft.copy_keeps_compact(progress.draft.with_unmatched(skipped), copied)
  } else {
    draft.unmatched_keeps_compact(progress.draft, progress.batch)
  }
}
