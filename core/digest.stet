import sha256 { Sha256 }

// An incremental digest of the whole result.
pub trait Digest: Owned {
  // Takes the next bytes. Where they're cut into calls mustn't change the value.
  add(edit self, bytes: [u8])

  // The digest of all that has been added.
  value(self) -> List<u8>
}

// Only this module or std could write this line, so it's here for users.
pub Sha256 is Digest {
  fn add(edit self, bytes: [u8]) { @add(bytes) }
  fn value(self) -> List<u8> { @digest().list() }
}
