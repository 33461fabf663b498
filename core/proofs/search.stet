part of search

proof fn passes_over<n>(signature: Signature<n>, bytes: [u8], at: Int, count: Int, preferred: Int) {
  require 0 <= at, 0 <= count, at + count + signature.block_size <= bytes.size + 1, preferred >= 0
  require every distance in 0..count { not is_candidate(signature, bytes[at..], distance) }
  decreases count
  claim first_match(signature, bytes, at, preferred)
    == first_match(signature, bytes, at + count, preferred)

  if count > 0 { passes_over(signature, bytes, at, count - 1, preferred) }
}
