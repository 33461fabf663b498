// A rebuild that can be stopped at any moment, even by a power cut, and carried on by another run.
import io
import rolldelta { Checkpoint, CheckpointError, Interval, PatchError, Patcher }
import sha256 { Sha256 }
import streams

const digest_size = 32
const max_checkpoint_size = digest_size + 128

type Job {
  old_file: io.File,
  delta_file: io.File,
  new_path: Path,
  max_size: Size,
  interval: Interval,
}

// Every working file is in here, including any that `io.save` leaves when it's killed.
fn Job.folder(self) -> Path { "{@new_path}.rolldelta-work" }
fn Job.result_path(self) -> Path { "{@folder()}/result" }
fn Job.checkpoint_path(self) -> Path { "{@folder()}/checkpoint" }

// A failure of the disk leaves the working files, so that a later run can carry on.
pub fn rebuild(
  old_path: Path,
  delta_path: Path,
  new_path: Path,
  max_size: Size,
  interval: Interval = 64 << 20,
) {
  job = Job {
    old_file: io.open(old_path),
    delta_file: io.open(delta_path),
    new_path,
    max_size,
    interval,
  }

  is_done = job.carry_on() catch error {
    match error {
      CheckpointError(_) | PatchError(_) => false
      io.Error(_) => fail error
    }
  }

  if not is_done {
    job.start_over() catch PatchError(error) {
      io.remove_tree(job.folder())
      fail error
    }
  }

  io.remove_tree(job.folder())
}

// Finishes what an earlier run began. Returns false if there's nothing to carry on from.
fn Job.carry_on(self) -> Bool {
  if not io.exists(@folder()) { return false }

  // That run may have been stopped just after it moved the result into place, and a power cut can
  // then leave the file with both names. Starting over would fail if it has replaced the old data.
  if not io.exists(@result_path()) or io.is_same_file(@result_path(), @new_path) {
    return @is_target_verified()
  }

  bytes = io.read(@checkpoint_path(), max_checkpoint_size) catch error {
    if error.reason is :missing | :too_large { return false }
    fail error
  }

  saved = Checkpoint.read(bytes)
  result = io.open_to_write(@result_path(), create: false)
  patcher = Patcher.resume(
    saved,
    @old_file.size(),
    Sha256.new(),
    (offset, size) => result.read_exact(offset, size),
    max_size: @max_size,
  )

  result.resize(saved.kept_size)
  @complete(patcher, result, saved.delta_position)
  true
}

fn Job.start_over(self) {
  io.remove_tree(@folder())
  io.make_folders(@folder())
  result = io.create_new(@result_path(), replacing: @new_path)
  io.sync_parent(@result_path())
  @complete(Patcher.new(@old_file.size(), Sha256.new(), max_size: @max_size), result, 0)
}

// Writes the rest of the result, and moves it into place if it has the delta's digest.
fn Job.complete(self, take patcher: Patcher<Sha256>, take result: io.File, delta_position: Size) {
  var delta_end = streams.Tail.new(digest_size)
  @delta_file.read_with(at: delta_position, chunk => {
    delta_end.add(chunk)
    patcher.push_with_checkpoints(
      chunk,
      @interval,
      (offset, size) => @old_file.read_exact(offset, size),
      output => match output {
        :new_data(bytes) => result.add(bytes)
        :checkpoint(bytes) => {
          // The result goes first, or a power cut could lose bytes that the checkpoint counts on.
          result.sync()
          io.save(@checkpoint_path(), bytes)
        }
      },
    )
  })

  patcher.finish()
  result.sync()

  // The Patcher has only checked what it handed out, and anything may have happened to the file.
  if digest_of(result) != delta_end.bytes() or not has_name(result, @result_path()) {
    fail result.error(:changed)
  }

  result.close()
  io.rename(@result_path(), @new_path)
}

// Whether the target has the digest that the delta ends with.
fn Job.is_target_verified(self) -> Bool {
  at = Size.of(@delta_file.size() - digest_size) else return false
  target = io.open(@new_path) catch io.Error { reason: :missing, .. } { return false }
  @delta_file.read_exact(at, digest_size) == digest_of(target)
}

fn digest_of(file: io.File) -> List<u8> {
  var digest = Sha256.new()
  file.fail_if_changed(() => file.read_with(chunk => digest.add(chunk)))
  digest.digest().list()
}

// A symbolic link to the file doesn't count.
fn has_name(file: io.File, path: Path) -> Bool {
  io.stat_no_follow(path) is some(named) and named.is_same_file(file.stat())
}
