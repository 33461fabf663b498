// Updates a file of any size with the package, a chunk at a time.
import io
import rolldelta { Differ, Patcher, SignatureReader, Signer }
import sha256 { Sha256 }
import ./rebuild { rebuild }

fn sign(old_path: Path, signature_path: Path) {
  old_file = io.open(old_path)
  io.save_with(signature_path, write => {
    var signer = Signer.new(sha256.sha256)
    old_file.read_with(chunk => write(signer.push(chunk)))
    write(signer.finish())
  })
}

fn diff(signature_path: Path, new_path: Path, delta_path: Path) {
  signature_file = io.open(signature_path)
  new_file = io.open(new_path)
  io.save_with(delta_path, write => {
    var reader = SignatureReader.new(sha256.sha256)
    signature_file.read_with(chunk => reader.push(chunk))
    var differ = Differ.new(reader.finish(), Sha256.new())
    new_file.read_with(chunk => write(differ.push(chunk)))
    write(differ.finish())
  })
}

// Without `max_size`, a short delta could fill the disk before its digest was checked.
fn patch(old_path: Path, delta_path: Path, new_path: Path, max_size: Size) {
  old_file = io.open(old_path)
  delta_file = io.open(delta_path)

  // The output is provisional until `finish` succeeds. `save_with` only puts the file in place if
  // its closure doesn't fail, so `finish` has to be called in here.
  io.save_with(new_path, write => {
    var patcher = Patcher.new(old_file.size(), Sha256.new(), max_size: max_size)
    delta_file.read_with(chunk => {
      patcher.push(chunk, (offset, size) => old_file.read_exact(offset, size), write)
    })

    patcher.finish()
  })
}

fn parse_size(text: Str) -> Size? { Size.of(try text.to_int()) }

fn main() -> u8 {
  match Env.args() {
    ["sign", base, signature] => sign("{base}", "{signature}")
    ["diff", signature, new, delta] => diff("{signature}", "{new}", "{delta}")
    ["patch", base, delta, new, limit] if parse_size("{limit}") is some(max_size) => {
      patch("{base}", "{delta}", "{new}", max_size)
    }
    ["rebuild", base, delta, new, limit] if parse_size("{limit}") is some(max_size) => {
      // Two runs would write the same working files, so they take turns.
      _lock = io.lock("{new.parent_folder()}/")
      rebuild("{base}", "{delta}", "{new}", max_size)
    }
    else => {
      io.print_error("""
        usage: demo sign OLD SIGNATURE | diff SIGNATURE NEW DELTA | patch OLD DELTA NEW MAX_BYTES
               demo rebuild OLD DELTA NEW MAX_BYTES
        """)
      return 2
    }
  }

  0
}
