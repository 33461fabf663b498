// Cuts bytes into chunks of these sizes, which may be 0, and one more chunk for what's left.
pub fn cut(bytes: [u8], sizes: [u8]) -> List<[u8]> {
  var chunks = List<[u8]>(), rest = bytes
  for size in sizes {
    chunk = rest.first_items(size)
    chunks.push(chunk)
    rest = rest[chunk.size..]
  }

  chunks.push(rest)
  chunks
}

// A hash that's easy to work out by hand, and to make collide.
pub fn size_and_first(bytes: [u8]) -> [u8; 2] { [u8.wrap(bytes.size), bytes.first() else 0] }

// Small enough that short inputs have several blocks.
pub type SmallBlockSize = Int where 1 <= it <= 12
