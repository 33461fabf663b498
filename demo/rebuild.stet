// A rebuild that can be stopped at any moment, even by a power cut, and carried on by another run.
// The numbered steps are README.md's four steps of saving.
import io
import rolldelta { Checkpoint, CheckpointError, Interval, PatchError, Patcher }
import sha256 { Sha256 }
import streams
import ./working_folder { WorkingFolder, digest_size }

const write_size = 1 << 16

type Job {
  old_file: io.File,
  delta_file: io.File,
  new_path: Path,
  max_size: Size,
  interval: Interval,
}

// A failure of the disk leaves the working files, so that a later run can carry on.
pub fn rebuild(
  old_path: Path,
  delta_path: Path,
  new_path: Path,
  max_size: Size,
  interval: Interval = 64 << 20,
) {
  job = Job {
    old_file: io.open(old_path),
    delta_file: io.open(delta_path),
    new_path,
    max_size,
    interval,
  }

  is_finished = job.finish_earlier_run() catch error {
    match error {
      CheckpointError(_) | PatchError(_) => false
      io.Error(_) => fail error
    }
  }

  if not is_finished {
    job.start_over() catch PatchError(error) {
      working_folder.remove(new_path)
      fail error
    }
  }

  // The end of step 4: the checkpoint only goes once the result is in place.
  working_folder.remove(new_path)
}

// Returns true if the target is now finished, and false if the rebuild has to start over.
fn Job.finish_earlier_run(self) -> Bool {
  work = working_folder.reopen(@new_path) else return false
  match work.recover_progress() {
    :unusable => false
    :partway(saved, result) => {
      @carry_on(work, saved, result)
      true
    }

    // If the result is already in place, it may have replaced the old data, and starting over would
    // fail.
    :maybe_finished => @target_has_delta_digest()
  }
}

fn Job.start_over(self) {
  work = working_folder.create(@new_path)
  result = work.create_result()

  // Step 1 needs the result's name to be durable.
  work.sync()
  @complete(Patcher.new(@old_file.size(), Sha256.new(), max_size: @max_size), work, result, 0)
}

fn Job.carry_on(self, work: WorkingFolder, saved: Checkpoint, take result: io.File) {
  patcher = Patcher.resume(
    saved,
    @old_file.size(),
    Sha256.new(),
    (offset, size) => result.read_exact(offset, size),
    max_size: @max_size,
  )

  // Step 3: cut off whatever was written after the checkpoint.
  result.resize(saved.kept_size)
  @complete(patcher, work, result, saved.delta_position)
}

// Writes the rest of the result, and moves it into place if it has the delta's digest.
fn Job.complete(
  self,
  take patcher: Patcher<Sha256>,
  work: WorkingFolder,
  take result: io.File,
  delta_position: Size,
) {
  var unwritten = List<u8>()
  delta_digest = @read_delta(delta_position, chunk => {
    patcher.push_with_checkpoints(
      chunk,
      @interval,
      (offset, size) => @old_file.read_exact(offset, size),
      output => match output {
        :new_data(bytes) => {
          unwritten.extend(bytes)
          if unwritten.size >= write_size { flush(edit unwritten, result) }
        }
        :checkpoint(bytes) => {
          // Step 1: sync the result, or a power cut could lose bytes that the checkpoint counts on.
          flush(edit unwritten, result)
          result.sync()

          // Step 2: only then replace the checkpoint.
          work.save_checkpoint(bytes)
        }
      },
    )
  })

  // Step 4: sync the result, read it back, and rename it into place. The Patcher has only checked
  // what it handed out, and anything may have happened to the file.
  patcher.finish()
  flush(edit unwritten, result)
  result.sync()
  if digest_of(result) != delta_digest or not work.still_has(result) { fail result.error(:changed) }
  result.close()
  io.rename(work.result_path(), @new_path)
}

// This adds at the file's real end, so a cut or an addition by another program spoils the digest.
// A `file_changes.Writer` keeps its own position, and could write over that unnoticed.
fn flush(edit unwritten: List<u8>, result: io.File) {
  result.add(unwritten)
  unwritten.clear()
}

fn Job.target_has_delta_digest(self) -> Bool {
  digest_position = Size.of(@delta_file.size() - digest_size) else return false

  // A target that can't be read isn't the old data, so starting over is safe.
  target = io.open(@new_path) catch io.Error { reason: :denied, .. } { return false }
  @read_delta(digest_position, _ => {}) == digest_of(target)
}

// Passes the delta from `position` on to `push`, and returns the digest that it ends with. That's
// taken from the bytes as they pass, since the file may have changed by the end of a long rebuild.
fn Job.read_delta<E>(self, position: Size, push: fn([u8]) fails E | io.Error) -> List<u8> {
  var end = streams.Tail.new(digest_size)
  @delta_file.read_with(at: position, chunk => {
    end.add(chunk)
    push(chunk)
  })

  end.bytes()
}

fn digest_of(file: io.File) -> List<u8> {
  var digest = Sha256.new()
  file.fail_if_changed(() => file.read_with(chunk => digest.add(chunk)))
  digest.digest().list()
}
