// A rebuild that can be stopped at any moment, even by a power cut, and carried on by another run.
import file_details
import io
import rolldelta { Checkpoint, CheckpointError, Interval, PatchError, Patcher }
import sha256 { Sha256 }
import streams
import unix { Metadata, Process }

const digest_size = 32
const max_checkpoint_size = digest_size + 128
const write_size = 1 << 16
const result_name = "result"
const checkpoint_name = "checkpoint"
const sample_name = "sample"

// Otherwise someone could open the partial result, and still have it open once they're shut out.
const private_folder_mode = 0o700

type Job {
  old_file: io.File,
  delta_file: io.File,
  new_path: Path,
  max_size: Size,
  interval: Interval,
}

// Every working file is in here, including any that a save leaves when it's killed.
fn Job.folder(self) -> Path { "{@new_path}.rolldelta-work" }
fn Job.result_path(self) -> Path { "{@folder()}/{result_name}" }

// A failure of the disk leaves the working files, so that a later run can carry on.
pub fn rebuild(
  old_path: Path,
  delta_path: Path,
  new_path: Path,
  max_size: Size,
  interval: Interval = 64 << 20,
) {
  job = Job {
    old_file: io.open(old_path),
    delta_file: io.open(delta_path),
    new_path,
    max_size,
    interval,
  }

  is_done = job.carry_on() catch error {
    match error {
      CheckpointError(_) | PatchError(_) => false
      io.Error(_) => fail error
    }
  }

  if not is_done {
    job.start_over() catch PatchError(error) {
      io.remove_tree(job.folder())
      fail error
    }
  }

  io.remove_tree(job.folder())
}

// Finishes what an earlier run began. Returns false if there's nothing to carry on from.
fn Job.carry_on(self) -> Bool {
  if not io.exists(@folder()) { return false }
  folder = @own_folder() else @new_folder()

  // A power cut just after the result was moved into place can leave it with both names. In a
  // folder such as /tmp, `create_new` would then refuse the target.
  if is_at(folder.stat(result_name), @new_path) { folder.remove(result_name) }

  // This empty file shows what permissions and owner a run that started over would give its result.
  folder.remove_tree(sample_name, durable: false)
  sample = io.create_new("{@folder()}/{sample_name}", replacing: @new_path)

  // If the result is already in place, it may have replaced the old data, and starting over would
  // fail.
  if not folder.exists(result_name) { return @is_target_finished(sample) }

  saved = read_checkpoint(folder) else return false
  result = reopen_result(folder, sample) else return false
  patcher = Patcher.resume(
    saved,
    @old_file.size(),
    Sha256.new(),
    (offset, size) => result.read_exact(offset, size),
    max_size: @max_size,
  )

  result.resize(saved.kept_size)
  @complete(patcher, folder, result, saved.delta_position)
  true
}

fn Job.start_over(self) {
  folder = @new_folder()
  result = io.create_new(@result_path(), replacing: @new_path)
  folder.sync()
  @complete(Patcher.new(@old_file.size(), Sha256.new(), max_size: @max_size), folder, result, 0)
}

// Unlike a path, an open Folder follows no link, and can't be swapped for another.
fn Job.open_folder(self) -> io.Folder {
  file_details.with_parent(@folder(), (parent, name) => parent.subfolder(name))
}

// The working folder that's there, made private, unless it's a link or another user's.
fn Job.own_folder(self) -> io.Folder? {
  folder = @open_folder() catch io.Error { reason: :link | :not_folder | :denied, .. } {
    return none
  }

  found = file_details.metadata_of(folder)
  if found.user != Process.user() { return none }

  // The set-group-ID bit has to stay, since it decides a new file's group.
  if found.mode & 0o777 != private_folder_mode {
    file_details.set_metadata(folder, mode: (found.mode & 0o7000) | private_folder_mode)
  }

  folder
}

// An empty working folder, in place of whatever had its name.
fn Job.new_folder(self) -> io.Folder {
  io.remove_tree(@folder())
  file_details.make_folder(@folder(), private_folder_mode)
  @open_folder()
}

// Returns none unless it's a file that this user can read, and replace with the next checkpoint.
fn read_checkpoint(folder: io.Folder) -> Checkpoint? {
  found = try file_details.metadata_in(folder, checkpoint_name)
  if found.kind != :file or found.size > max_checkpoint_size { return none }
  if found.user != Process.user() or not is_open_to_owner(found) { return none }
  Checkpoint.read(folder.read(checkpoint_name, max_checkpoint_size))
}

// Opens the partial result, and gives it the sample's permissions and owner. Returns none if it
// can't have those, or if that could change a file that isn't this rebuild's.
fn reopen_result(folder: io.Folder, sample: io.File) -> io.File? {
  found = try file_details.metadata_in(folder, result_name)
  if found.kind != :file or found.links != 1 { return none }

  // When root runs this, the result belongs to the target's owner from the start.
  wanted = file_details.metadata_of(sample)
  if found.user != Process.user() and found.user != wanted.user { return none }

  // It has the target's mode, which may be read-only. Once it's open, its mode no longer matters.
  if not is_open_to_owner(found) { file_details.set_metadata(folder, result_name, mode: 0o600) }
  result = folder.open_to_write(result_name, create: false)
  is_copied = file_details.copy_permissions(sample, result)
  if is_copied and have_same_access(file_details.metadata_of(result), wanted) {
    result
  } else {
    none
  }
}

fn is_open_to_owner(file: Metadata) -> Bool { file.mode & 0o600 == 0o600 }

fn have_same_access(a: Metadata, b: Metadata) -> Bool {
  a.mode == b.mode and a.user == b.user and a.group == b.group
}

// Writes the rest of the result, and moves it into place if it has the delta's digest.
fn Job.complete(
  self,
  take patcher: Patcher<Sha256>,
  folder: io.Folder,
  take result: io.File,
  delta_position: Size,
) {
  var delta_end = streams.Tail.new(digest_size), unwritten = List<u8>()
  @delta_file.read_with(at: delta_position, chunk => {
    delta_end.add(chunk)
    patcher.push_with_checkpoints(
      chunk,
      @interval,
      (offset, size) => @old_file.read_exact(offset, size),
      output => match output {
        :new_data(bytes) => {
          unwritten.extend(bytes)
          if unwritten.size >= write_size { flush(edit unwritten, result) }
        }
        :checkpoint(bytes) => {
          // The result goes first, or a power cut could lose bytes that the checkpoint counts on.
          flush(edit unwritten, result)
          result.sync()
          folder.save(checkpoint_name, bytes)
        }
      },
    )
  })

  patcher.finish()
  flush(edit unwritten, result)
  result.sync()

  // The Patcher has only checked what it handed out, and anything may have happened to the file.
  if digest_of(result) != delta_end.bytes() or not is_at(result.stat(), @result_path()) {
    fail result.error(:changed)
  }

  result.close()
  io.rename(@result_path(), @new_path)
}

// This adds at the file's real end, so a cut or an addition by another program spoils the digest.
// A `file_changes.Writer` keeps its own position, and could write over that unnoticed.
fn flush(edit unwritten: List<u8>, result: io.File) {
  result.add(unwritten)
  unwritten.clear()
}

// Whether the target is already what a run would leave: a plain file with the sample's permissions
// and owner, and the digest that the delta ends with.
fn Job.is_target_finished(self, sample: io.File) -> Bool {
  found = file_details.metadata(@new_path, follow: false) else return false
  if found.kind != :file or not have_same_access(found, file_details.metadata_of(sample)) {
    return false
  }

  at = Size.of(@delta_file.size() - digest_size) else return false

  // A target that can't be read isn't the old data, so starting over is safe.
  target = io.open(@new_path) catch io.Error { reason: :denied, .. } { return false }
  @delta_file.read_exact(at, digest_size) == digest_of(target)
}

fn digest_of(file: io.File) -> List<u8> {
  var digest = Sha256.new()
  file.fail_if_changed(() => file.read_with(chunk => digest.add(chunk)))
  digest.digest().list()
}

// Whether `path` is a name of that file. A symbolic link to it doesn't count.
fn is_at(file: io.Stat?, path: Path) -> Bool {
  file is some(wanted) and io.stat_no_follow(path) is some(found) and found.is_same_file(wanted)
}
