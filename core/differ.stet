// Describes new data as a delta against a signature.
import ./checksum
import ./delta { Writer }
import ./digest { Digest }
import ./search
import ./signature { Signature }

// Turns chunks of new data into chunks of a delta. The strong hash gives `n` bytes.
pub unique type Differ<n, D: Digest> {
  signature: Signature<n>,
  weight: u64,
  digest: D,
  writer: Writer,

  // New data that isn't in the delta yet. It's only searched when it reaches `batch_size` or the
  // data ends, so nothing can depend on where the caller's chunks were cut.
  batch: List<u8> = [],
  batch_size: Size,

  // The block after the last one that was copied.
  next_number: Size = 0,
} where batch.size <= batch_size, signature.block_size <= batch_size
  claim @weight == checksum.weight_of(@signature.block_size)

// `digest` shouldn't have had any bytes yet.
pub fn Differ.new(take signature: Signature<n>, take digest: D) -> Differ<n, D> {
  // Each search starts by taking a block's checksum, and leaves up to a block for the next one.
  // This size keeps that a small part of the work.
  batch_size = 2 * signature.block_size + (1 << 16)
  Differ.with_batch_size(signature, digest, batch_size)
}

fn Differ.with_batch_size(
  take signature: Signature<n>,
  take digest: D,
  batch_size: Size,
) -> Differ<n, D> {
  require signature.block_size <= batch_size

  weight = checksum.first_weight(signature.block_size)
  Differ { signature, weight, digest, writer: Writer.new(), batch_size }
}

// Takes the next chunk of new data, and returns the next bytes of the delta, if any are ready.
pub fn Differ.push(edit self, chunk: [u8]) -> List<u8> {
  claim terminates

  var rest = chunk
  while not rest.is_empty() {
    decreases (rest.size, @batch.size)

    piece = rest.first_items(@batch_size - @batch.size)
    @batch.extend(piece)
    rest = rest[piece.size..]
    if @batch.size == @batch_size { @describe_batch() }
  }

  @writer.take_output()
}

// Ends the new data, and returns the last bytes of the delta.
pub fn Differ.finish(take self) -> List<u8> {
  claim terminates

  @describe_batch()
  if search.ends_with_short_block(@signature, @batch) {
    short_size = @signature.old_size % @signature.block_size
    @writer.add_literal(@batch[..@batch.size - short_size])
    @writer.add_copy(@signature.old_size - short_size, @signature.old_size)
  } else {
    @writer.add_literal(@batch)
  }

  @digest.add(@batch)
  @writer.finish(@digest.value())
}

// Moves the batch into the delta, apart from less than a block, which may be the start of a match.
fn Differ.describe_batch(edit self) {
  claim @batch.size < @signature.block_size

  size = @signature.block_size
  var done = 0
  while done + size <= @batch.size {
    found = search.next_block(@signature, @batch[done..], @weight, @next_number)
    @writer.add_literal(@batch[done..done + found.skipped])
    done += found.skipped
    if found.number is some(number) {
      @writer.add_copy(number * size, (number + 1) * size)
      @next_number = number + 1
      done += size
    }
  }

  @digest.add(@batch[..done])
  @batch.remove_range(0, done)
}
