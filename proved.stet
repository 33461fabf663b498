// Laws about several calls. This file has no "pub module" line, so users can't import it.
part proved_checkpoints, proved_limits

import sha256 { Sha256 }
import system
import ./core/checkpoint { Checkpoint, CheckpointError }
import ./core/delta { Instruction }
import ./core/delta_format { Decoded }
import ./core/differ { Differ }
import ./core/digest { Digest, Later }
import ./core/patcher { FetchSize, Interval, Output, PatchError, Patcher }
import ./core/signature { Signature }
import ./core/signature_format
import ./core/signature_reader { SignatureError, SignatureReader }
import ./core/signer { BlockSize, Signer }
import ./rolldelta

spec fn joined(chunks: [List<u8>]) -> [u8] { chunks.flat_map(chunk => chunk) }

// Barring collisions, signing, diffing and patching succeed, and give exactly the new data.
pub fn round_trip<n, D: Digest + Copy>(
  old_data: [u8],
  new_data: [u8],
  take hash: fn([u8]) -> [u8; n],
  block_size: BlockSize,
  digest: D,
) -> List<u8> {
  claim if signature_format.has_no_collision(hash, block_size, old_data, new_data)
      and digest.value_after(new_data) is not none {
    succeeds and result == new_data
  }

  signature_bytes = rolldelta.sign(old_data, hash, block_size)
  proof signature_format.reads_back(hash, block_size, old_data)
  delta_bytes = rolldelta.diff(signature_bytes, new_data, hash, digest)
  prove every signature: Signature<n> {
    if digest.value_after(new_data) is some(value)
        and identical(signature.strong_hash(), old hash)
        and signature_reader.contents(signature) == signature_format.read(old hash, signature_bytes)
        and delta_bytes == differ.delta_of(signature, new_data, value)
        and signature_format.has_no_collision(old hash, block_size, old_data, new_data) {
      delta_format.rebuilds(delta_bytes, old_data, new_data, value)
    }
  } by {
    differ.delta_rebuilds(signature, old_data, new_data, digest.value_after(new_data) else [])
  }

  rolldelta.patch(old_data, delta_bytes, digest)
}

// The sizes of the first chunks of each stream. One more chunk takes what's left.
pub data Cuts {
  old_data: List<Size>,
  signature: List<Size>,
  new_data: List<Size>,
  delta: List<Size>,
}

// The same holds for the streams, however each of them is cut.
pub fn round_trip_in_chunks<n, D: Digest + Copy>(
  old_data: [u8],
  new_data: [u8],
  take hash: fn([u8]) -> [u8; n],
  block_size: BlockSize,
  digest: D,
  cuts: Cuts,
  max_fetch: FetchSize,
) -> List<u8> {
  claim if signature_format.has_no_collision(hash, block_size, old_data, new_data)
      and digest.value_after(new_data) is not none {
    succeeds and result == new_data
  }

  signature_bytes = sign_in_chunks(cut(old_data, cuts.old_data), hash, block_size)
  proof signature_format.reads_back(hash, block_size, old_data)
  signature = read_in_chunks(cut(signature_bytes, cuts.signature), hash)
  spec signed = signature
  delta_bytes = diff_in_chunks(signature, cut(new_data, cuts.new_data), digest)
  proof if digest.value_after(new_data) is some(value) {
    differ.delta_rebuilds(signed, old_data, new_data, value)
  }

  patch_in_chunks(old_data, cut(delta_bytes, cuts.delta), digest, max_fetch, system.no_limit)
}

fn cut(bytes: [u8], sizes: [Size]) -> List<List<u8>> {
  claim joined(result) == bytes, not result.is_empty()

  var chunks = List<List<u8>>(), rest = bytes
  for size in sizes {
    chunk = rest.first_items(size)
    chunks.push(chunk)
    rest = rest[chunk.size..]
  }

  chunks.push(rest)
  chunks
}

// With SHA-256, a collision is the only condition.
pub fn sha256_round_trip(old_data: [u8], new_data: [u8], block_size: BlockSize) -> List<u8> {
  claim if signature_format.has_no_collision(sha256.sha256, block_size, old_data, new_data) {
    succeeds and result == new_data
  }

  round_trip(old_data, new_data, sha256.sha256, block_size, Sha256.new())
}

pub fn sha256_round_trip_in_chunks(
  old_data: [u8],
  new_data: [u8],
  block_size: BlockSize,
  cuts: Cuts,
  max_fetch: FetchSize,
) -> List<u8> {
  claim if signature_format.has_no_collision(sha256.sha256, block_size, old_data, new_data) {
    succeeds and result == new_data
  }

  round_trip_in_chunks(old_data, new_data, sha256.sha256, block_size, Sha256.new(), cuts, max_fetch)
}

// However the old data is cut, its signature is the one that `sign` claims to return.
pub fn sign_in_chunks<n>(
  chunks: [List<u8>],
  take hash: fn([u8]) -> [u8; n],
  block_size: BlockSize,
) -> List<u8> {
  claim result == signature_format.of(hash, block_size, joined(chunks))

  var signer = Signer.new(hash, block_size), output = List<u8>()
  for done, chunk in chunks {
    invariant signer.is_in_step()
    invariant signer.pushed == joined(chunks[..done]) and signer.returned == output

    output += signer.push(chunk)
  }

  output + signer.finish()
}

// However a signature is cut, it's read with the same contents, or refused for the same reason.
pub fn read_in_chunks<n>(chunks: [List<u8>], take hash: fn([u8]) -> [u8; n]) -> Signature<n>
    fails SignatureError {
  spec outcome = signature_format.read(old hash, joined(chunks))
  claim if succeeds { outcome == signature_reader.contents(result) }
  claim if succeeds { identical(result.strong_hash(), hash) }
  claim if fails error { outcome == :refused(error) }

  var reader = SignatureReader.new(hash)
  for done, chunk in chunks {
    invariant reader.is_in_step() and reader.pushed == joined(chunks[..done])

    spec later = Later { bytes: joined(chunks[done + 1..]) }
    prove joined(chunks) == reader.pushed + chunk + later.bytes
    reader.push(chunk)
  }

  reader.finish()
}

// However the new data is cut, its delta is the same. `diff` is the case of one chunk. That
// delta never spells out 32 zeros in a row, and each of its runs is a whole stretch.
pub fn diff_in_chunks<n, D: Digest>(
  take signature: Signature<n>,
  chunks: [List<u8>],
  take digest: D,
) -> List<u8> {
  spec parts = differ.parts_of(old signature, joined(chunks))
  claim if digest.value_after(joined(chunks)) is some(value) {
    result == delta_format.of(parts, value)
      and not delta_format.spells_out_a_run(parts)
      and delta_format.has_whole_runs(parts)
  }

  proof differ.delta_has_runs(signature, joined(chunks))
  var diffing = Differ.new(signature, digest), output = List<u8>()
  for done, chunk in chunks {
    invariant diffing.is_in_step()
    invariant diffing.pushed() == joined(chunks[..done]) and diffing.returned() == output

    output += diffing.push(chunk)
  }

  output + diffing.finish()
}

// These two say what `patch` claims of its outcome. A rebuild may only return the data that the
// delta describes, if that's within the limit and the delta has no fault.
spec fn is_right_result<D: Digest>(
  new_data: [u8],
  decoded: Decoded,
  digest: D,
  max_size: Size,
) -> Bool {
  new_data == decoded.written
    and new_data.size <= max_size
    and (if digest.value_after(decoded.written) is some(value) { decoded.error(value) is none })
}

// It may only fail with `too_large` for data that's over the limit, or else with the delta's fault.
spec fn is_right_error<D: Digest>(
  error: PatchError,
  decoded: Decoded,
  digest: D,
  max_size: Size,
) -> Bool {
  if decoded.written.size > max_size { return error == :too_large }
  error != :too_large
    and (if digest.value_after(decoded.written) is some(value) { decoded.error(value) == error })
}

// However a delta is cut, and whatever size the fetches are, the outcome is what `patch` claims.
pub fn patch_in_chunks<D: Digest>(
  old_data: [u8],
  chunks: [List<u8>],
  take digest: D,
  max_fetch: FetchSize,
  max_size: Size,
) -> List<u8> fails PatchError {
  spec decoded = delta_format.decode(old_data, joined(chunks))
  claim if succeeds { is_right_result(result, decoded, digest, max_size) }
  claim if fails error { is_right_error(error, decoded, digest, max_size) }

  var patching = Patcher.new(old_data.size, digest, max_fetch, max_size), new_data = List<u8>()
  for done, chunk in chunks {
    invariant patching.is_in_step() and not patching.is_in_copy_or_run()
    invariant identical(patching.first_digest, old digest) and patching.was_served(old_data)
    invariant patching.pushed == joined(chunks[..done]) and patching.written == new_data

    spec start = patching.pushed + chunk
    prove joined(chunks) == start + joined(chunks[done + 1..])
    patching.push(
      chunk,
      (offset, size) => old_data.slice(offset, offset + size)?.list(),
      bytes => new_data.extend(bytes),
    ) catch error {
      prove patching.was_served(old_data)
      proof patcher.was_refused(patching, old_data, start, joined(chunks[done + 1..]), error)
      fail error
    }
  }

  patching.finish()
  new_data
}

// An instruction is read as it was written, whatever follows it.
pub fn instruction_reads_back(instruction: Instruction, later: [u8]) -> Bool {
  claim result

  var bytes = List<u8>()
  delta.put(edit bytes, instruction)
  bytes.extend(later)
  delta.parse(bytes) == :whole(instruction)
}
