import ./digest { Digest }

// Cuts bytes into chunks of these sizes, which may be 0, and one more chunk for what's left.
pub fn cut(bytes: [u8], sizes: [u8]) -> List<[u8]> {
  var chunks = List<[u8]>(), rest = bytes
  for size in sizes {
    chunk = rest.first_items(size)
    chunks.push(chunk)
    rest = rest[chunk.size..]
  }

  chunks.push(rest)
  chunks
}

// A hash that's easy to work out by hand, and to make collide.
pub fn size_and_first(bytes: [u8]) -> [u8; 2] { [u8.wrap(bytes.size), bytes.first() else 0] }

// Small enough that short inputs have several blocks.
pub type SmallBlockSize = Int where 1 <= it <= 12

// A digest that never collides, since it's the bytes themselves.
pub type Verbatim { pub bytes: List<u8> = [] }

pub Verbatim is Digest {
  fn add(edit self, bytes: [u8]) { @bytes.extend(bytes) }
  fn value(self) -> List<u8> { @bytes }
}
