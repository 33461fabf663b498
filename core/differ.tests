import leb128
import sha256
import ../tests/handmade { delta_with, instructions }
import ./helpers { SmallBlockSize, Verbatim, cut }
import ./signature_reader { SignatureReader }
import ./signer { Signer }

fn signature_of(base: [u8], block_size: Int) -> Signature<32> {
  var signer = Signer.new(sha256.sha256, block_size), reader = SignatureReader.new(sha256.sha256)
  reader.push(signer.push(base))
  reader.push(signer.finish())
  reader.finish()
}

// The batches are tiny, so that short inputs cross many of their edges.
fn delta_of(base: [u8], chunks: [[u8]], block_size: Int, spare: Int) -> List<u8> {
  signature = signature_of(base, block_size)
  var differ = Differ.with_batch_size(signature, Verbatim {}, block_size + spare)
  var output = List<u8>()
  for chunk in chunks { output += differ.push(chunk) }
  output + differ.finish()
}

test "a delta has copies, literals and the digest" {
  new = "-abcdef+gh".bytes
  expect delta_of("abcdefgh", [new], 3, 99)
    == delta_with([:literal("-".bytes), :copy_old(0, 6), :literal("+".bytes), :copy_old(6, 2)], new)
}

test "a literal at the end isn't cut where the last window starts" {
  expect delta_of("abc", ["abc12345".bytes], 3, 99)
    == delta_with([:copy_old(0, 3), :literal("12345".bytes)], "abc12345")
}

test "unchanged data is one copy, even if its blocks repeat" (start: [u8], size: SmallBlockSize) {
  bytes = concat([start, [0; 30], start])
  expect delta_of(bytes, [bytes], size, 5) == delta_with([:copy_old(0, bytes.size)], bytes)
}

// Where one byte of the new data comes from.
type Source = old_byte(Int) | sent(u8) | in_run(size: Int)

// The slow model. It compares each window with each old block, with no checksums or batches.
fn model(base: [u8], new: [u8], size: Int) -> List<Source> {
  starts = List.filled_by(base.size / size, number => number * size)
  short = base[starts.size * size..]
  var sources = List<Source>(), after_last = 0
  while sources.size < new.size {
    rest = new[sources.size..]
    matches = starts.filter(start => rest.starts_with(base[start..start + size]))
    if (matches.first_where(start => start >= after_last) else matches.first()) is some(start) {
      for i in 0..size { sources.push(:old_byte(start + i)) }
      after_last = start + size
    } else if rest == short {
      for i in base.size - short.size..base.size { sources.push(:old_byte(i)) }
    } else {
      sources.push(:sent(rest[0]))
    }
  }

  sources.chunks_by(source => source == :sent(0)).flat_map(stretch => {
    is_run = stretch[0] == :sent(0) and stretch.size >= 32
    stretch.map(source => if is_run { Source.in_run(stretch.size) } else { source })
  })
}

// Reads a delta as README.md describes it, and returns its sources and its digest.
fn decoded(bytes: [u8]) -> (List<Source>, List<u8>) {
  var sources = List<Source>(), at = 4
  loop {
    tag = bytes[at]
    at += 1
    first = Int(leb128.read(bytes, edit at) else panic("a number is cut off"))
    if tag == 0 { return (sources, bytes[at..]) }
    if tag == 1 {
      size = Int(leb128.read(bytes, edit at) else panic("a size is cut off"))
      for i in first..first + size { sources.push(:old_byte(i)) }
    } else if tag == 3 {
      sources.grow_by(first, :in_run(first))
    } else {
      for byte in bytes[at..at + first] { sources.push(:sent(byte)) }
      at += first
    }
  }
}

// With three letters, blocks often repeat and match by chance.
type Letter = u8 where it < 3
type Letters = List<Letter>
type Edit = reuse(u8, u8) | insert(Letters)

fn edited(base: [u8], edits: [Edit]) -> List<u8> {
  edits.flat_map(change => match change {
    :reuse(start, size) => base[Int(start) % (base.size + 1)..].first_items(size).list()
    :insert(letters) => letters.map(letter => u8(letter))
  })
}

test "a delta copies what the slow model copies" (
  letters: Letters,
  edits: [Edit],
  block_size: SmallBlockSize,
  spare: u8,
) {
  base = letters.map(letter => u8(letter))
  new = edited(base, edits)
  expect decoded(delta_of(base, [new], block_size, spare % 20))
    == (model(base, new, block_size), new)
}

// Each piece is some of the old data or new letters, and then zeros.
test "a delta has the slow model's runs, in any chunks" (
  letters: Letters,
  pieces: [(Edit, u8)],
  block_size: SmallBlockSize,
  spare: u8,
  sizes: [u8],
) {
  base = letters.map(letter => u8(letter))
  new = pieces.first_items(8).flat_map(((change, choice)) => {
    edited(base, [change]) + List.filled([0, 1, 16, 30, 31, 32, 33, 70][choice % 8], u8(0))
  })

  whole = delta_of(base, [new], block_size, spare)
  expect decoded(whole) == (model(base, new, block_size), new)
  expect delta_of(base, cut(new, sizes), block_size, spare) == whole
}

test "wherever a batch ends, 32 zeros are a run and 31 aren't" {
  new = concat([[0; 32], "x", [0; 31], "yz", [0; 32], "x", [0; 31]])
  expect decoded(delta_of([], [new], 4, each(0..130))) == (model([], new, 4), new)
}

// The model shares the search's way of choosing blocks, so this only counts what's sent. Most bytes
// are 0, as on a disk, where a match at the wrong offset can hide a block that's far from a change.
test "less than a block is sent again for each edge of a change" (
  noise: [u8],
  edits: [Edit],
  block_size: SmallBlockSize,
  spare: u8,
) {
  base = noise.flat_map(byte => List.filled(byte % 32, u8(0)) + [byte])
  added_size = edited([], edits).size
  edge_count = 2 * edits.count(change => change is :reuse(_, _))
  (sources, _) = decoded(delta_of(base, [edited(base, edits)], block_size, spare % 20))
  expect sources.count(source => source is not :old_byte(_))
    <= added_size + edge_count * (block_size - 1)
}

test "chunks don't change a delta" (
  letters: Letters,
  edits: [Edit],
  sizes: [u8],
  block_size: SmallBlockSize,
) {
  base = letters.map(letter => u8(letter))
  new = edited(base, edits)
  whole = delta_of(base, [new], block_size, 7)
  expect delta_of(base, cut(new, sizes), block_size, 7) == whole
  expect delta_of(base, new.chunks(1).list(), block_size, 7) == whole
}

test "a full batch is returned by the push that fills it, apart from a copy that may grow" {
  var differ = Differ.with_batch_size(signature_of("abcdef", 3), Verbatim {}, 6)
  expect differ.push("12345") == "RDD1".bytes
  expect differ.push("6") == instructions([:literal("1234".bytes)])
  expect differ.push("abc-") == instructions([:literal("56".bytes)])
  expect differ.push("-----") == instructions([:copy_old(0, 3), :literal("----".bytes)])
}
