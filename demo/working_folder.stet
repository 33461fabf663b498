// The folder in which a rebuild keeps its partial result and its checkpoint. Anything may happen to
// it between runs, so this file has the checks of links, owners and modes.
import file_details
import io
import rolldelta { Checkpoint }
import unix { Metadata, Process }

// This is the size of a SHA-256 digest, and a checkpoint adds 64 bytes to its digest.
pub const digest_size = 32
const max_checkpoint_size = digest_size + 64

const result_name = "result"
const checkpoint_name = "checkpoint"
const sample_name = "sample"

// Otherwise someone could open the partial result, and still have it open once they're shut out.
const private_folder_mode = 0o700

// Unlike a path, an open Folder follows no link, and can't be swapped for another.
pub type WorkingFolder { target: Path, folder: io.Folder }

// How far an earlier run got.
pub type Progress =
  // It left nothing that this run can safely use.
  | unusable
  // It left a checkpoint, and a partial result that's now open and has the target's permissions.
  | partway(saved: Checkpoint, result: io.File)
  // There's no partial result, and the target has the permissions and owner that a run gives it.
  | maybe_finished

// Every working file is in here, including any that a save leaves when it's killed.
fn path_for(target: Path) -> Path { "{target}.rolldelta-work" }

// Removes whatever has the working folder's name, and all that's in it.
pub fn remove(target: Path) { io.remove_tree(path_for(target)) }

// An empty working folder, in place of whatever had its name.
pub fn create(target: Path) -> WorkingFolder {
  remove(target)
  file_details.make_folder(path_for(target), private_folder_mode)
  open(target)
}

// The folder that an earlier run left, if any. If it's a link or another user's, it's replaced by
// an empty one.
pub fn reopen(target: Path) -> WorkingFolder? {
  if not io.exists(path_for(target)) { return none }
  work = open_if_own(target) else create(target)

  // A power cut just after the result was moved into place can leave it with both names. In a
  // folder such as /tmp, `create_new` would then refuse the target.
  if is_at(work.folder.stat(result_name), target) { work.folder.remove(result_name) }
  work
}

fn open(target: Path) -> WorkingFolder {
  folder = file_details.with_parent(path_for(target), (parent, name) => parent.subfolder(name))
  WorkingFolder { target, folder }
}

// Opens the folder and makes it private, unless it's a link or another user's.
fn open_if_own(target: Path) -> WorkingFolder? {
  work = open(target) catch io.Error { reason: :link | :not_folder | :denied, .. } { return none }
  found = file_details.metadata_of(work.folder)
  if found.user != Process.user() { return none }

  // The set-group-ID bit has to stay, since it decides a new file's group.
  if found.mode & 0o777 != private_folder_mode {
    file_details.set_metadata(work.folder, mode: (found.mode & 0o7000) | private_folder_mode)
  }

  work
}

pub fn WorkingFolder.result_path(self) -> Path { "{path_for(@target)}/{result_name}" }

// An empty partial result, with the target's permissions and owner.
pub fn WorkingFolder.create_result(self) -> io.File {
  io.create_new(@result_path(), replacing: @target)
}

// Whether `result` is still the file at `result_path`.
pub fn WorkingFolder.still_has(self, result: io.File) -> Bool {
  is_at(result.stat(), @result_path())
}

// Makes the names of its files durable.
pub fn WorkingFolder.sync(self) { @folder.sync() }

// Replaces the last checkpoint, atomically and durably.
pub fn WorkingFolder.save_checkpoint(self, bytes: [u8]) { @folder.save(checkpoint_name, bytes) }

// Fails with a CheckpointError if the checkpoint is damaged.
pub fn WorkingFolder.recover_progress(self) -> Progress {
  sample = @create_sample()
  if not @folder.exists(result_name) {
    return if @is_target_like(sample) { :maybe_finished } else { :unusable }
  }

  saved = @read_checkpoint() else return :unusable
  result = @reopen_result(sample) else return :unusable
  :partway(saved, result)
}

// An empty file with the permissions and owner that a run that started over would give its result.
fn WorkingFolder.create_sample(self) -> io.File {
  @folder.remove_tree(sample_name, durable: false)
  io.create_new("{path_for(@target)}/{sample_name}", replacing: @target)
}

// Whether the target is a plain file with the sample's permissions and owner.
fn WorkingFolder.is_target_like(self, sample: io.File) -> Bool {
  found = file_details.metadata(@target, follow: false) else return false
  found.kind == :file and have_same_access(found, file_details.metadata_of(sample))
}

// Returns none unless it's a file that this user can read, and replace with the next checkpoint.
fn WorkingFolder.read_checkpoint(self) -> Checkpoint? {
  found = try file_details.metadata_in(@folder, checkpoint_name)
  if found.kind != :file or found.size > max_checkpoint_size { return none }
  if found.user != Process.user() or not is_open_to_owner(found) { return none }
  Checkpoint.read(@folder.read(checkpoint_name, max_checkpoint_size))
}

// Opens the partial result, and gives it the sample's permissions and owner. Returns none if it
// can't have those, or if that could change a file that isn't this rebuild's.
fn WorkingFolder.reopen_result(self, sample: io.File) -> io.File? {
  found = try file_details.metadata_in(@folder, result_name)
  if found.kind != :file or found.links != 1 { return none }

  // When root runs this, the result belongs to the target's owner from the start.
  wanted = file_details.metadata_of(sample)
  if found.user != Process.user() and found.user != wanted.user { return none }

  // It has the target's mode, which may be read-only. Once it's open, its mode no longer matters.
  if not is_open_to_owner(found) { file_details.set_metadata(@folder, result_name, mode: 0o600) }
  result = @folder.open_to_write(result_name, create: false)
  is_copied = file_details.copy_permissions(sample, result)
  if is_copied and have_same_access(file_details.metadata_of(result), wanted) {
    result
  } else {
    none
  }
}

fn is_open_to_owner(file: Metadata) -> Bool { file.mode & 0o600 == 0o600 }

fn have_same_access(a: Metadata, b: Metadata) -> Bool {
  a.mode == b.mode and a.user == b.user and a.group == b.group
}

// Whether `path` is a name of that file. A symbolic link to it doesn't count.
fn is_at(file: io.Stat?, path: Path) -> Bool {
  file is some(wanted) and io.stat_no_follow(path) is some(found) and found.is_same_file(wanted)
}
