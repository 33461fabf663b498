// Describes new data as a delta against a signature.
import ./checksum
import ./delta_format as format
import ./digest { Digest, has_added }
import ./plan { Progress }
import ./search
import ./signature { Signature }
import ./writer { Writer }

// Turns chunks of new data into chunks of a delta. The strong hash gives `n` bytes.
pub unique type Differ<n, D: Digest> {
  signature: Signature<n>,
  weight: u64,
  digest: D,
  writer: Writer,

  // New data that isn't in the delta yet. It's only searched when it reaches `batch_size` or the
  // data ends, so nothing can depend on where the caller's chunks were cut.
  batch: List<u8> = [],
  batch_size: Size,

  // The block after the last one that was copied.
  next_number: Size = 0,

  // The digest as it was given, and the new data that came before the batch.
  pub readonly first_digest: ProofOnly<D>,
  described: ProofOnly<List<u8>> = proof_only([]),
} where batch.size <= batch_size, signature.block_size <= batch_size
  claim @weight == checksum.weight_of(@signature.block_size)
  claim every pub method {
    if (old self).is_in_step() { @is_in_step() }
  }

// All that `push` has taken, and all that it has returned.
pub spec fn Differ.pushed(self) -> [u8] { @described + @batch }
pub spec fn Differ.returned(self) -> [u8] { @writer.taken }

// This is true between calls.
pub spec fn Differ.is_in_step(self) -> Bool {
  @digest_is_of_described()
    and @batch.size < @batch_size
    and @writer.draft().open_literal.is_empty()
    and @progress() == plan.after(@signature, @batch_size, @pushed())
}

spec fn Differ.digest_is_of_described(self) -> Bool {
  has_added(@digest, @first_digest, @described)
}

spec fn Differ.progress(self) -> Progress {
  Progress { draft: @writer.draft(), done: @described, batch: @batch, next_number: @next_number }
}

// The delta that a Differ from `new` makes, if `digest` is the digest of `new_data`.
pub spec fn delta_of<n>(signature: Signature<n>, new_data: [u8], digest: [u8]) -> [u8] {
  format.of(parts_of(signature, new_data), digest)
}

pub spec fn parts_of<n>(signature: Signature<n>, new_data: [u8]) -> [format.Part] {
  plan.parts(signature, planned_batch_size(signature), new_data)
}

// `Differ.new` works this out for itself, so that a slip there can't change the claims too.
spec fn planned_batch_size<n>(signature: Signature<n>) -> Int {
  2 * signature.block_size + (1 << 16)
}

// `digest` shouldn't have had any bytes yet.
pub fn Differ.new(take signature: Signature<n>, take digest: D) -> Differ<n, D> {
  claim result.is_in_step()

  // Each search starts by taking a block's checksum, and leaves up to a block for the next one.
  // This size keeps that a small part of the work.
  batch_size = 2 * signature.block_size + (1 << 16)
  Differ.with_batch_size(signature, digest, batch_size)
}

fn Differ.with_batch_size(
  take signature: Signature<n>,
  take digest: D,
  batch_size: Size,
) -> Differ<n, D> {
  require signature.block_size <= batch_size

  weight = checksum.first_weight(signature.block_size)
  Differ {
    signature,
    weight,
    first_digest: proof_only(digest),
    digest,
    writer: Writer.new(),
    batch_size,
  }
}

// Takes the next chunk of new data, and returns the next bytes of the delta, if any are ready.
pub fn Differ.push(edit self, chunk: [u8]) -> List<u8> {
  claim terminates
  claim @pushed() == (old self).pushed() + chunk, @returned() == (old self).returned() + result

  // It holds none of the delta between calls.
  claim @writer.is_drained()
  claim if (old self).is_in_step() { @writer.draft().open_literal.is_empty() }

  var rest = chunk
  while not rest.is_empty() {
    decreases (rest.size, @batch.size)
    invariant if (old self).is_in_step() { @is_in_step() }

    piece = rest.first_items(@batch_size - @batch.size)
    proof if @is_in_step() { plan.takes_piece(@signature, @batch_size, @pushed(), piece) }
    @batch.extend(piece)
    rest = rest[piece.size..]
    if @batch.size == @batch_size {
      @describe_batch()
      @writer.close_literal()
    }
  }

  @writer.take_output()
}

// Ends the new data, and returns the last bytes of the delta.
pub fn Differ.finish(take self) -> List<u8> {
  claim terminates

  // The delta is a function of the new data, so it can't depend on the chunks.
  claim if @is_in_step() and @first_digest.value_after(@pushed()) is some(value) {
    @returned() + result == format.of(plan.parts(@signature, @batch_size, @pushed()), value)
  }

  @describe_batch()
  if search.ends_with_short_block(@signature, @batch) {
    short_size = @signature.old_size % @signature.block_size
    @writer.add_unmatched(@batch[..@batch.size - short_size])
    @writer.add_copy(@signature.old_size - short_size, @signature.old_size)
  } else {
    @writer.add_unmatched(@batch)
  }

  @digest.add(@batch)
  @writer.finish(@digest.value())
}

// Moves the batch into the delta, apart from less than a block, which may be the start of a match.
fn Differ.describe_batch(edit self) {
  claim @batch.size < @signature.block_size
  claim @progress() == plan.searched(@signature, (old self).progress())
  claim @pushed() == (old self).pushed(), @returned() == (old self).returned()
  claim if (old self).digest_is_of_described() { @digest_is_of_described() }

  size = @signature.block_size
  var done = 0
  while done + size <= @batch.size {
    spec progress = plan.advanced((old self).progress(), done, @writer.draft(), @next_number)

    invariant plan.searched(@signature, progress)
      == plan.searched(@signature, (old self).progress())

    found = search.next_block(@signature, @batch[done..], @weight, @next_number)
    @writer.add_unmatched(@batch[done..done + found.skipped])
    done += found.skipped
    if found.number is some(number) {
      @writer.add_copy(number * size, (number + 1) * size)
      @next_number = number + 1
      done += size
    }

    prove plan.advanced((old self).progress(), done, @writer.draft(), @next_number)
      == plan.with_next_match(@signature, progress)
  }

  @digest.add(@batch[..done])
  proof digest.adds_more(@digest, old @digest, @first_digest, @described, @batch[..done])
  @described = proof_only(@described + @batch[..done])
  @batch.remove_range(0, done)
}

// Barring collisions, a Differ's delta turns the signed data into the new data.
pub proof fn delta_rebuilds<n>(signature: Signature<n>, base: [u8], new_data: [u8], digest: [u8]) {
  spec bytes = delta_of(signature, new_data, digest)

  require new_data.size <= 1 << 56

  claim if signature.is_of(base)
      and signature.has_no_collision(base, new_data)
      and bytes.size <= 1 << 56 {
    format.rebuilds(bytes, base, new_data, digest)
  }

  if signature.is_of(base)
      and signature.has_no_collision(base, new_data)
      and digest.size <= 1 << 56 {
    plan.is_exact(signature, planned_batch_size(signature), base, new_data)
    format.decodes(parts_of(signature, new_data), digest, base, new_data)
  }
}

// A Differ's delta never spells out 32 zeros in a row, and each run takes in a whole stretch.
pub proof fn delta_has_runs<n>(signature: Signature<n>, new_data: [u8]) {
  claim not format.spells_out_a_run(parts_of(signature, new_data))
  claim format.has_whole_runs(parts_of(signature, new_data))

  plan.sends_runs(signature, planned_batch_size(signature), new_data)
}
