// Which copies, literals and runs a Differ has to send, for claims. It takes the new data a byte at
// a time, so there are no chunks for it to depend on.
part proofs/plan

import ./delta { Range }
import ./delta_format { Part, describe, has_whole_runs, spells_out_a_run }
import ./draft { Draft }
import ./search
import ./signature { Signature }
import ./signature_format

// `done` is the new data that `draft` covers, and `batch` is what has come since.
pub spec data Progress {
  draft: Draft = Draft {},
  done: List<u8> = [],
  batch: List<u8> = [],
  next_number: Size = 0,
}

// The parts of the delta for `new_data`.
pub spec fn parts<n>(signature: Signature<n>, batch_size: Int, new_data: [u8]) -> [Part] {
  finished(signature, searched(signature, after(signature, batch_size, new_data))).parts()
}

// The batch is searched each time that it fills up, and the literal so far is then sent.
pub spec fn after<n>(signature: Signature<n>, batch_size: Int, new_data: [u8]) -> Progress {
  last = new_data.last() else return Progress {}
  before = after(signature, batch_size, new_data[..new_data.size - 1])
  with_bytes(signature, batch_size, before, [last])
}

pub spec fn with_bytes<n>(
  signature: Signature<n>,
  batch_size: Int,
  progress: Progress,
  bytes: [u8],
) -> Progress {
  filled = Progress { ..progress, batch: progress.batch + bytes }
  if filled.batch.size != batch_size { return filled }
  next = searched(signature, filled)
  Progress { ..next, draft: next.draft.with_literal_closed() }
}

// Takes one match after another, until less than a block is left.
pub spec fn searched<n>(signature: Signature<n>, progress: Progress) -> Progress {
  decreases progress.batch.size
  claim result.batch.size < signature.block_size

  if progress.batch.size < signature.block_size { return progress }
  searched(signature, with_next_match(signature, progress))
}

pub spec fn with_next_match<n>(signature: Signature<n>, progress: Progress) -> Progress {
  require progress.batch.size >= signature.block_size
  claim result.batch.size < progress.batch.size

  size = signature.block_size
  found = search.first_match(signature, progress.batch, 0, progress.next_number)
  draft = progress.draft.with_unmatched(progress.batch[..found.skipped])
  number = found.number else return advanced(progress, found.skipped, draft, progress.next_number)
  copied = Range { start: number * size, end: (number + 1) * size }
  advanced(progress, found.skipped + size, draft.with_copy(copied), number + 1)
}

pub spec fn advanced(progress: Progress, count: Int, draft: Draft, next_number: Size) -> Progress {
  require 0 <= count <= progress.batch.size

  done = progress.done + progress.batch[..count]
  Progress { draft, done, batch: progress.batch[count..], next_number }
}

// What's left at the end is unmatched, unless it ends with the old data's short last block.
pub spec fn finished<n>(signature: Signature<n>, progress: Progress) -> Draft {
  if not search.ends_with_short(signature, progress.batch) {
    return progress.draft.with_unmatched(progress.batch)
  }

  size = signature.old_size % signature.block_size
  copied = Range { start: signature.old_size - size, end: signature.old_size }
  progress.draft.with_unmatched(progress.batch[..progress.batch.size - size]).with_copy(copied)
}

// Barring collisions, the planned parts add up to exactly the new data.
pub proof fn is_exact<n>(signature: Signature<n>, batch_size: Size, base: [u8], new_data: [u8]) {
  require signature.is_of(base),
    signature.has_no_collision(base, new_data),
    new_data.size <= 1 << 56
  claim describe(parts(signature, batch_size, new_data), base, new_data)

  after_is_exact(signature, batch_size, base, new_data, new_data.size)
  progress = after(signature, batch_size, new_data)
  searched_is_exact(signature, base, new_data, new_data.size, progress)
  finished_is_exact(signature, base, new_data, searched(signature, progress))
}

// Whatever the signature is, each long stretch of zeros that no copy covers is one run.
pub proof fn sends_runs<n>(signature: Signature<n>, batch_size: Int, new_data: [u8]) {
  claim not spells_out_a_run(parts(signature, batch_size, new_data))
  claim has_whole_runs(parts(signature, batch_size, new_data))

  after_is_compact(signature, batch_size, new_data)
  progress = after(signature, batch_size, new_data)
  searched_is_compact(signature, progress)
  finished_is_compact(signature, searched(signature, progress))
  draft.ends_compact(finished(signature, searched(signature, progress)))
}
