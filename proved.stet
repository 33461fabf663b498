// Laws about several calls. This file has no "pub module" line, so users can't import it.
import ./core/delta { Instruction }
import ./core/delta_format
import ./core/differ { Differ }
import ./core/digest { Digest, Later }
import ./core/patcher { FetchSize, PatchError, Patcher }
import ./core/signature { Signature }
import ./core/signature_format
import ./core/signature_reader { SignatureError, SignatureReader }
import ./core/signer { BlockSize, Signer }

spec fn joined(chunks: [List<u8>]) -> [u8] { chunks.flat_map(chunk => chunk) }

// However the old data is cut, its signature is the one that `sign` claims to return.
pub fn sign_in_chunks<n>(
  chunks: [List<u8>],
  take hash: fn([u8]) -> [u8; n],
  block_size: BlockSize,
) -> List<u8> {
  claim result == signature_format.of(hash, block_size, joined(chunks))

  var signer = Signer.new(hash, block_size), output = List<u8>()
  for done, chunk in chunks {
    invariant signer.pushed == joined(chunks[..done]) and signer.returned == output

    output += signer.push(chunk)
  }

  output + signer.finish()
}

// However a signature is cut, it's read with the same contents, or refused for the same reason.
pub fn read_in_chunks<n>(chunks: [List<u8>], take hash: fn([u8]) -> [u8; n]) -> Signature<n>
    fails SignatureError {
  spec outcome = signature_format.read(old hash, joined(chunks))
  claim if succeeds { outcome == signature_reader.contents(result) }
  claim if fails error { outcome == :refused(error) }

  var reader = SignatureReader.new(hash)
  for done, chunk in chunks {
    invariant reader.pushed == joined(chunks[..done])

    spec later = Later { bytes: joined(chunks[done + 1..]) }
    prove joined(chunks) == reader.pushed + chunk + later.bytes
    reader.push(chunk)
  }

  reader.finish()
}

// However the new data is cut, its delta is the same. `diff` is the case of one chunk.
pub fn diff_in_chunks<n, D: Digest>(
  take signature: Signature<n>,
  chunks: [List<u8>],
  take digest: D,
) -> List<u8> {
  claim if digest.value_after(joined(chunks)) is some(value) {
    result == differ.delta_of(signature, joined(chunks), value)
  }

  var diffing = Differ.new(signature, digest), output = List<u8>()
  for done, chunk in chunks {
    invariant diffing.follows_plan()
    invariant diffing.pushed() == joined(chunks[..done]) and diffing.returned() == output

    output += diffing.push(chunk)
  }

  output + diffing.finish()
}

// However a delta is cut, and whatever size the fetches are, the outcome is what `patch` claims.
pub fn patch_in_chunks<D: Digest>(
  old_data: [u8],
  chunks: [List<u8>],
  take digest: D,
  max_fetch: FetchSize,
) -> List<u8> fails PatchError {
  spec decoded = delta_format.decode(old_data, joined(chunks))
  claim if succeeds { result == decoded.written }
  claim if digest.value_after(decoded.written) is some(value) {
    if fails error { decoded.error(value) == error } else { decoded.error(value) is none }
  }

  var patching = Patcher.new(old_data.size, digest, max_fetch), new_data = List<u8>()
  for done, chunk in chunks {
    invariant identical(patching.first_digest, old digest) and patching.was_served(old_data)
    invariant patching.pushed == joined(chunks[..done]) and patching.written == new_data

    spec start = patching.pushed + chunk
    prove joined(chunks) == start + joined(chunks[done + 1..])
    patching.push(
      chunk,
      (offset, size) => old_data.slice(offset, offset + size)?.list(),
      bytes => new_data.extend(bytes),
    ) catch error {
      prove patching.was_served(old_data)
      proof patcher.was_refused(patching, old_data, start, joined(chunks[done + 1..]), error)
      fail error
    }
  }

  patching.finish()
  new_data
}

// An instruction is read as it was written, whatever follows it.
pub fn instruction_reads_back(instruction: Instruction, later: [u8]) -> Bool {
  claim result

  var bytes = List<u8>()
  delta.put(edit bytes, instruction)
  bytes.extend(later)
  delta.parse(bytes) == :whole(instruction)
}

// A push ends if `fetch` and `write` do. `Patcher.push` can't claim this itself, since its callers'
// functions may wait, as the demo's do for its files.
pub fn patcher_push_ends<D: Digest, E>(
  edit patcher: Patcher<D>,
  chunk: [u8],
  fetch: fn(Size, Size) -> List<u8>? fails E,
  write: fn([u8]) fails E,
) {
  claim terminates

  patcher.push(chunk, fetch, write)
}
