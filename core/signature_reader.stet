// Reads the bytes that a Signer wrote. They may come from a peer that isn't trusted.
part proofs/signature_reader

import ./digest { Later }
import ./signature { Block, Signature }
import ./signature_format as format { Outcome }
import ./signer { BlockSize, magic }

pub table SignatureError | message: Str {
  not_a_signature        | "this isn't a rolldelta signature"
  other_hash             | "the signature was made with another hash function"
  damaged                | "the signature is damaged"
  truncated              | "the signature ends too soon"
}

SignatureError is Shown {
  fn text(self) -> Text { @message }
}

// The parts of a signature. Each has a fixed size.
type Field = magic | sizes | hash_of_magic | tag | block | old_size

type State = reading(Field) | complete(old_size: Size) | failed(SignatureError)

// Builds a Signature from chunks of its bytes. The strong hash gives `n` bytes.
pub unique type SignatureReader<n> {
  hash: fn([u8]) -> [u8; n],
  state: State = :reading(:magic),
  partial_field: List<u8> = [],
  block_size: BlockSize = 1,  // The header replaces this before it's used.
  blocks: List<Block<n>> = [],

  // All that `push` has taken.
  pub readonly pushed: ProofOnly<List<u8>> = proof_only([]),
} where partial_field.size <= if state is :reading(field) { size_of<n>(field) } else { 0 }
  claim every pub method {
    if (old self).is_in_step() { @is_in_step() }
  }

// This is true between calls.
pub spec fn SignatureReader.is_in_step(self) -> Bool { @is_in_step_before([]) }

// `hash` has to be the function that the Signer had.
pub fn SignatureReader.new(take hash: fn([u8]) -> [u8; n]) -> SignatureReader<n> {
  claim result.is_in_step()

  SignatureReader { hash }
}

// Takes the next chunk of the signature. After a failure, every later call fails in the same way.
pub fn SignatureReader.push(edit self, chunk: [u8]) fails SignatureError {
  claim terminates
  claim @pushed == old @pushed + chunk

  // It only fails early if no later bytes could change the outcome.
  claim if (old self).is_in_step() and fails error {
    every later: Later { format.read(@hash, @pushed + later.bytes) == :refused(error) }
  }

  @pushed = proof_only(@pushed + chunk)
  prove if (old self).is_in_step() {
    every later: Later {
      format.read(@hash, @pushed + later.bytes) == @outcome(chunk + later.bytes)
    }
  } by {
    takes_in(old self, chunk)
  }

  var rest = chunk
  while not rest.is_empty() {
    invariant if (old self).is_in_step() { @is_in_step_before(rest) }

    :reading(field) = @state else {
      if @state is :complete(_) { @state = :failed(:damaged) }
      break
    }

    spec before = self
    spec unread = rest
    piece = rest.first_items(size_of<n>(field) - @partial_field.size)
    @partial_field.extend(piece)
    rest = rest[piece.size..]
    prove @partial_field + rest == before.partial_field + unread
    if @partial_field.size == size_of<n>(field) {
      spec filled = self
      @state = read_field(field, @partial_field.take(), @hash, edit @block_size, edit @blocks)
      proof if (old self).is_in_step() { keeps_step(filled, self, rest) }
    }

    prove if (old self).is_in_step() {
      every later: Later {
        @outcome(rest + later.bytes) == before.outcome(unread + later.bytes)
      }
    }
  }

  if @state is :failed(error) { fail error }
}

// Ends the input, and indexes the blocks.
pub fn SignatureReader.finish(take self) -> Signature<n> fails SignatureError {
  claim terminates

  // The outcome is a function of the bytes, so it can't depend on the chunks.
  claim if @is_in_step() and fails error { format.read(@hash, @pushed) == :refused(error) }
  claim if @is_in_step() and succeeds {
    format.read(@hash, @pushed) == contents(result) and identical(result.hash, @hash)
  }

  proof if @is_in_step() { goes_on(self, Later { bytes: [] }) }
  match @state {
    :reading(_) => fail :truncated
    :failed(error) => fail error
    :complete(old_size) => {
      if @blocks.size != old_size.ceil_div(@block_size) { fail :damaged }
      Signature.new(take @hash, @block_size, old_size, take @blocks)
    }
  }
}

pub spec fn contents<n>(signature: Signature<n>) -> Outcome<n> {
  :accepted(signature.block_size, signature.old_size, signature.all_blocks())
}

fn size_of<n>(field: Field) -> Int {
  match field {
    :magic => magic.size
    :sizes | :old_size => 8
    :hash_of_magic => n
    :tag => 1
    :block => 8 + n
  }
}

// Takes in one whole field, and returns the state that follows it.
fn read_field<n>(
  field: Field,
  bytes: [u8],
  hash: fn([u8]) -> [u8; n],
  edit block_size: BlockSize,
  edit blocks: List<Block<n>>,
) -> State {
  require bytes.size == size_of<n>(field)

  claim if is_in_header(result) { is_in_header(:reading(field)) and blocks == old blocks }
  claim if (old blocks).is_empty() or not is_in_header(:reading(field)) {
    every later: Later {
      resumed(hash, :reading(field), old block_size, old blocks, bytes + later.bytes)
        == resumed(hash, result, block_size, blocks, later.bytes)
    }
  }

  match field {
    :magic => if bytes == magic { :reading(:sizes) } else { :failed(:not_a_signature) }
    :sizes => {
      block_size = BlockSize.of(bytes.load_le32(0)) else return :failed(:damaged)
      if bytes.load_le32(4) == n { :reading(:hash_of_magic) } else { :failed(:other_hash) }
    }
    :hash_of_magic => if bytes == hash(magic)[..] { :reading(:tag) } else { :failed(:other_hash) }
    :tag => match bytes[0] {
      signer.block_tag => :reading(:block)
      signer.end_tag => :reading(:old_size)
      else => :failed(:damaged)
    }
    :block => {
      var block_hash = [u8(0); n]
      block_hash.copy_from(bytes[8..])
      blocks.push(Block { checksum: bytes.load_le64(0), hash: block_hash })
      :reading(:tag)
    }
    :old_size => :complete(Size.of(bytes.load_le64(0)) else return :failed(:damaged))
  }
}
