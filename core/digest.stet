import sha256 { Sha256 }

// Any bytes that may still come. A plain List would limit their number.
pub spec data Later { bytes: List<u8> }

// An incremental digest of the whole result.
pub trait Digest: Owned {
  // Takes the next bytes. Where they're cut into calls mustn't change the value.
  add(edit self, bytes: [u8])
    claim every later: Later {
      @value_after(later.bytes) == (old self).value_after(bytes + later.bytes)
    }

  // The digest of all that has been added.
  value(self) -> List<u8>
    claim if @value_after([]) is some(expected) { result == expected }

  // What `value` would return if `bytes` were added first. Only proofs use it, and you can leave it
  // out. The claims about which digest a delta has then say nothing of your type.
  spec value_after(self, _bytes: [u8]) -> List<u8>? { none }
}

// Whether `digest` is what `start` becomes when exactly `bytes` are added to it.
pub spec fn has_added<D: Digest>(digest: D, start: D, bytes: [u8]) -> Bool {
  every later: Later {
    digest.value_after(later.bytes) == start.value_after(bytes + later.bytes)
  }
}

pub proof fn adds_up<D: Digest>(digest: D, start: D, bytes: [u8], more: [u8]) {
  require has_added(digest, start, bytes)
  claim digest.value_after(more) == start.value_after(bytes + more)
}

// Only this module or std could write this line, so it's here for users.
pub Sha256 is Digest {
  fn add(edit self, bytes: [u8]) {
    @add(bytes)
    prove every later: Later {
      @digest_after(later.bytes) == (old self).digest_after(bytes + later.bytes)
    } by {
      @digest_after_add(old self, bytes, later.bytes)
    }
  }

  fn value(self) -> List<u8> { @digest().list() }
  spec fn value_after(self, bytes: [u8]) -> List<u8>? { @digest_after(bytes) }
}

pub proof fn adds_more<D: Digest>(digest: D, before: D, start: D, bytes: [u8], more: [u8]) {
  require has_added(digest, before, more)
  claim if has_added(before, start, bytes) { has_added(digest, start, bytes + more) }
}
