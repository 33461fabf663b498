part of signature_reader

// The outcome for a reader in this state, if `bytes` are all that's left from its field's start on.
spec fn resumed<n>(
  hash: fn([u8]) -> [u8; n],
  state: State,
  block_size: BlockSize,
  blocks: [Block<n>],
  bytes: [u8],
) -> Outcome<n> {
  match state {
    :reading(:magic) => format.read(hash, bytes)
    :reading(:sizes) => format.read_sizes(hash, bytes)
    :reading(:hash_of_magic) => format.read_hash(hash, block_size, bytes)
    :reading(:tag) => format.read_blocks(block_size, blocks, bytes)
    :reading(:block) => format.read_blocks(block_size, blocks, [1] + bytes)
    :reading(:old_size) => format.read_blocks(block_size, blocks, [0] + bytes)
    :complete(old_size) => format.read_end(block_size, blocks, old_size, bytes)
    :failed(error) => :refused(error)
  }
}

// Whatever comes later, going on from this state gives the outcome of reading it all at once.
spec fn is_in_step<n>(
  hash: fn([u8]) -> [u8; n],
  pushed: [u8],
  state: State,
  block_size: BlockSize,
  blocks: [Block<n>],
  unread: [u8],
) -> Bool {
  every later: Later {
    format.read(hash, pushed + later.bytes)
      == resumed(hash, state, block_size, blocks, unread + later.bytes)
  }
}

spec fn is_in_header(state: State) -> Bool { state is :reading(:magic | :sizes | :hash_of_magic) }

proof fn goes_on<n>(
  hash: fn([u8]) -> [u8; n],
  pushed: [u8],
  state: State,
  block_size: BlockSize,
  blocks: [Block<n>],
  unread: [u8],
  later: Later,
) {
  require is_in_step(hash, pushed, state, block_size, blocks, unread)
  claim format.read(hash, pushed + later.bytes)
    == resumed(hash, state, block_size, blocks, unread + later.bytes)
}
