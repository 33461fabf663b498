part of signature_reader

// The outcome for a reader in this state, if `bytes` are all that's left from its field's start on.
spec fn resumed<n>(
  hash: fn([u8]) -> [u8; n],
  state: State,
  block_size: BlockSize,
  blocks: [Block<n>],
  bytes: [u8],
) -> Outcome<n> {
  match state {
    :reading(:magic) => format.read(hash, bytes)
    :reading(:sizes) => format.read_sizes(hash, bytes)
    :reading(:hash_of_magic) => format.read_hash(hash, block_size, bytes)
    :reading(:tag) => format.read_blocks(block_size, blocks, bytes)
    :reading(:block) => format.read_blocks(block_size, blocks, [1] + bytes)
    :reading(:old_size) => format.read_blocks(block_size, blocks, [0] + bytes)
    :complete(old_size) => format.read_end(block_size, blocks, old_size, bytes)
    :failed(error) => :refused(error)
  }
}

spec fn SignatureReader.outcome(self, bytes: [u8]) -> Outcome<n> {
  resumed(@hash, @state, @block_size, @blocks, @partial_field + bytes)
}

// Whatever comes later, going on from this state gives the outcome of reading it all at once.
// `unread` is what has been pushed and not yet looked at.
spec fn SignatureReader.is_in_step_before(self, unread: [u8]) -> Bool {
  (@partial_field.is_empty()
      or (@state is :reading(field) and @partial_field.size < size_of<n>(field)))
    and (@blocks.is_empty() or not is_in_header(@state))
    and every later: Later {
      format.read(@hash, @pushed + later.bytes) == @outcome(unread + later.bytes)
    }
}

spec fn is_in_header(state: State) -> Bool { state is :reading(:magic | :sizes | :hash_of_magic) }

proof fn goes_on<n>(reader: SignatureReader<n>, later: Later) {
  require reader.is_in_step()
  claim format.read(reader.hash, reader.pushed + later.bytes) == reader.outcome(later.bytes)
}

proof fn takes_in<n>(reader: SignatureReader<n>, chunk: [u8]) {
  require reader.is_in_step()
  claim every later: Later {
    format.read(reader.hash, reader.pushed + chunk + later.bytes)
      == reader.outcome(chunk + later.bytes)
  } by {
    goes_on(reader, Later { bytes: chunk + later.bytes })
  }
}

proof fn keeps_step<n>(before: SignatureReader<n>, now: SignatureReader<n>, unread: [u8]) {
  require every later: Later { now.outcome(later.bytes) == before.outcome(later.bytes) }
  claim every later: Later {
    now.outcome(unread + later.bytes) == before.outcome(unread + later.bytes)
  }
}
