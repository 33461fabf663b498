// Brings old bytes up to date by sending mostly what changed.
//
// The side that has the old data signs it. The side that has the new data makes a delta from that
// signature, and the first side patches its old data with the delta. `sign`, `diff` and `patch` do
// those steps in memory. Signer, SignatureReader, Differ and Patcher do them a chunk at a time.

pub module

// Signatures and deltas come from other parties, so every index and sum has to be proved safe.
must only panic explicitly

import system
import ./core/checkpoint
import ./core/delta_format
import ./core/differ
import ./core/digest
import ./core/patcher
import ./core/signature
import ./core/signature_format
import ./core/signature_reader
import ./core/signer

pub trait Digest = digest.Digest

pub type BlockSize = signer.BlockSize
pub type Signer<n> = signer.Signer<n>

pub type Signature<n> = signature.Signature<n>
pub type SignatureReader<n> = signature_reader.SignatureReader<n>
pub type SignatureError = signature_reader.SignatureError
pub type Differ<n, D: Digest> = differ.Differ<n, D>

pub type FetchSize = patcher.FetchSize
pub type Patcher<D: Digest> = patcher.Patcher<D>
pub type PatchError = patcher.PatchError

pub type Interval = patcher.Interval
pub type Output = patcher.Output
pub type Checkpoint = checkpoint.Checkpoint
pub type CheckpointError = checkpoint.CheckpointError

// Returns the signature of `old_data`.
pub fn sign<n>(
  old_data: [u8],
  take hash: fn([u8]) -> [u8; n],
  block_size: BlockSize = signer.default_block_size,
) -> List<u8> {
  claim terminates
  claim result == signature_format.of(hash, block_size, old_data)

  var signing = Signer.new(hash, block_size)
  start = signing.push(old_data)
  start + signing.finish()
}

// Returns the delta that turns the signed data into `new_data`. `hash` is the one that signed it.
pub fn diff<n, D: Digest>(
  signature_bytes: [u8],
  new_data: [u8],
  take hash: fn([u8]) -> [u8; n],
  take new_digest: D,
) -> List<u8> fails SignatureError {
  claim terminates
  claim if fails error {
    signature_format.read(hash, signature_bytes) == :refused(error)
  }

  claim if succeeds and new_digest.value_after(new_data) is some(value) {
    any signature: Signature<n> {
      identical(signature.strong_hash(), hash)
        and signature_reader.contents(signature) == signature_format.read(hash, signature_bytes)
        and result == differ.delta_of(signature, new_data, value)
    }
  }

  var reader = SignatureReader.new(hash)
  reader.push(signature_bytes)
  var diffing = Differ.new(reader.finish(), new_digest)
  start = diffing.push(new_data)
  start + diffing.finish()
}

// Returns the new data, once its digest has matched. A short delta can describe far more than fits
// in memory, so pass `max_size` for one from a stranger. It fails before it keeps more than that.
pub fn patch<D: Digest>(
  old_data: [u8],
  delta: [u8],
  take new_digest: D,
  max_size: Size = system.default_decode_limit,
) -> List<u8> fails PatchError {
  spec decoded = delta_format.decode(old_data, delta)

  claim terminates
  claim if succeeds { result == decoded.written }

  // No delta gets past the limit, and the limit stops no delta that fits.
  claim if succeeds { result.size <= max_size }
  claim if fails error { (error == :too_large) == (decoded.written.size > max_size) }

  claim if decoded.written.size <= max_size
      and new_digest.value_after(decoded.written) is some(value) {
    if fails error { decoded.error(value) == error } else { decoded.error(value) is none }
  }

  claim if succeeds and new_digest.value_after(result) is some(value) {
    value.size <= delta.size and delta[delta.size - value.size..] == value
  }

  var patching = Patcher.new(old_data.size, new_digest, max_size: max_size), new_data = List<u8>()
  patching.push(
    delta,
    (offset, size) => old_data.slice(offset, offset + size)?.list(),
    bytes => new_data.extend(bytes),
  ) catch error {
    // The failure is only caught so that the proof has a place for these steps.
    prove patching.was_served(old_data)
    proof patcher.was_refused(patching, old_data, delta, [], error)
    fail error
  }

  prove identical(patching.first_digest, old new_digest)
  prove patching.pushed == delta
  prove patching.was_served(old_data)
  prove new_data == patching.written
  patching.finish()
  new_data
}
