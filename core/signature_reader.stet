// Reads the bytes that a Signer wrote. They may come from a peer that isn't trusted.
import ./signature { Block, Signature }
import ./signer { BlockSize, magic }

pub table SignatureError | message: Str {
  not_a_signature        | "this isn't a rolldelta signature"
  other_hash             | "the signature was made with another hash function"
  damaged                | "the signature is damaged"
  truncated              | "the signature ends too soon"
}

SignatureError is Shown {
  fn text(self) -> Text { @message }
}

// The parts of a signature. Each has a fixed size.
type Field = magic | sizes | hash_of_magic | tag | block | old_size

type State = reading(Field) | complete(old_size: Size) | failed(SignatureError)

// Builds a Signature from chunks of its bytes. The strong hash gives `n` bytes.
pub unique type SignatureReader<n> {
  hash: fn([u8]) -> [u8; n],
  state: State = :reading(:magic),
  partial_field: List<u8> = [],
  block_size: BlockSize = 1,  // The header replaces this before it's used.
  blocks: List<Block<n>> = [],
}
  claim @partial_field.size <= if @state is :reading(field) { size_of<n>(field) } else { 0 }

// `hash` has to be the function that the Signer had.
pub fn SignatureReader.new(take hash: fn([u8]) -> [u8; n]) -> SignatureReader<n> {
  SignatureReader { hash }
}

// Takes the next chunk of the signature. After a failure, every later call fails in the same way.
pub fn SignatureReader.push(edit self, chunk: [u8]) fails SignatureError {
  claim terminates

  var rest = chunk
  while not rest.is_empty() {
    :reading(field) = @state else {
      if @state is :complete(_) { @state = :failed(:damaged) }
      break
    }

    piece = rest.first_items(size_of<n>(field) - @partial_field.size)
    @partial_field.extend(piece)
    rest = rest[piece.size..]
    if @partial_field.size == size_of<n>(field) {
      @state = @read_field(field, @partial_field.take())
    }
  }

  if @state is :failed(error) { fail error }
}

// Ends the input, and indexes the blocks.
pub fn SignatureReader.finish(take self) -> Signature<n> fails SignatureError {
  claim terminates

  match @state {
    :reading(_) => fail :truncated
    :failed(error) => fail error
    :complete(old_size) => {
      if @blocks.size != old_size.ceil_div(@block_size) { fail :damaged }
      Signature.new(take @hash, @block_size, old_size, take @blocks)
    }
  }
}

fn size_of<n>(field: Field) -> Int {
  match field {
    :magic => magic.size
    :sizes | :old_size => 8
    :hash_of_magic => n
    :tag => 1
    :block => 8 + n
  }
}

// Takes in one whole field, and returns the state that follows it.
fn SignatureReader.read_field(edit self, field: Field, bytes: [u8]) -> State {
  require bytes.size == size_of<n>(field)

  claim @partial_field == old @partial_field

  match field {
    :magic => if bytes == magic { :reading(:sizes) } else { :failed(:not_a_signature) }
    :sizes => {
      @block_size = BlockSize.of(bytes.load_le32(0)) else return :failed(:damaged)
      if bytes.load_le32(4) == n { :reading(:hash_of_magic) } else { :failed(:other_hash) }
    }
    :hash_of_magic => if bytes == @hash(magic)[..] { :reading(:tag) } else { :failed(:other_hash) }
    :tag => match bytes[0] {
      signer.block_tag => :reading(:block)
      signer.end_tag => :reading(:old_size)
      else => :failed(:damaged)
    }
    :block => {
      var hash = [u8(0); n]
      hash.copy_from(bytes[8..])
      @blocks.push(Block { checksum: bytes.load_le64(0), hash })
      :reading(:tag)
    }
    :old_size => :complete(Size.of(bytes.load_le64(0)) else return :failed(:damaged))
  }
}
