// Rebuilds new data from a delta, which may come from a peer that isn't trusted.
part proofs/patcher

import system
import ./checkpoint { Checkpoint, CheckpointError, Unfinished }
import ./delta { Instruction }
import ./delta_format as format { Decoded }
import ./digest { Digest, has_added }

pub table PatchError | message: Str {
  not_a_delta        | "this isn't a rolldelta delta"
  damaged            | "the delta is damaged"
  truncated          | "the delta ends too soon"
  outside_old_data   | "the delta copies from past the end of the old data"
  bad_fetch          | "fetch didn't return the range that was asked for"
  digest_mismatch    | "the result has the wrong digest, so the old data or the delta is wrong"
  interrupted        | "an earlier fetch or write failed"
  too_large          | "the new data is larger than max_size"
}

PatchError is Shown {
  fn text(self) -> Text { @message }
}

pub type FetchSize = Size where it > 0
pub type Interval = Size where it > 0

// One closure takes both, since two couldn't share a buffer that a checkpoint has to flush.
pub type Output = new_data([u8]) | checkpoint([u8])

pub const default_max_fetch: FetchSize = 1 << 16

// A run is written from here, so it takes no memory, however large it and `max_fetch` are.
const zero_piece: List<u8> = List.filled(1 << 16, u8(0))

type MagicPosition = Size where it < delta.magic.size
type PartialInstruction = List<u8> where it.size < delta.max_instruction_size
type LiteralSize = Size where it > 0

// The part of the delta that its next byte belongs to, or a copy or a run that has to come first.
type State =
  | magic(matched: MagicPosition)
  | instruction(start: PartialInstruction)
  | copy_old(offset: Size, left: Size)
  | literal(left: LiteralSize)
  | zeros(left: Size)
  | digest(left: Size)
  | failed(PatchError)

spec data Fetched { offset: Int, bytes: List<u8> }

// A checkpoint, and all of the result that came before it.
spec data Saved { bytes: List<u8>, kept: List<u8> }

// Where a Patcher began. `kept` is what it read back.
pub spec type Origin = start | resumed(kept: List<u8>, unfinished: Unfinished, position: Size)

// What the bytes that it's pushed mean, to a Patcher that began here.
pub spec fn Origin.decode(self, base: [u8], bytes: [u8]) -> Decoded {
  match self {
    :start => format.decode(base, bytes)
    :resumed(kept, unfinished, _) => format.resume(base, kept, unfinished, bytes)
  }
}

// Turns chunks of a delta into the new data. What it writes is provisional until `finish` succeeds.
pub unique type Patcher<D: Digest> {
  old_size: Size,
  max_fetch: FetchSize,
  pub readonly max_size: Size,
  digest: D,
  written_size: Size = 0,
  delta_position: u64 = 0,
  state: State = :magic(0),
  sent_digest: List<u8> = [],

  // Where it began, the digest as it was given, and all that it has taken, written, fetched and
  // handed out to save. `written` starts with any kept bytes.
  internal readonly origin: ProofOnly<Origin> = proof_only(:start),
  pub readonly first_digest: ProofOnly<D>,
  pub readonly pushed: ProofOnly<List<u8>> = proof_only([]),
  pub readonly written: ProofOnly<List<u8>> = proof_only([]),
  fetched: ProofOnly<List<Fetched>> = proof_only([]),
  saved: ProofOnly<List<Saved>> = proof_only([]),
} where written_size <= max_size
  claim every pub method {
    if (old self).is_in_step() { @is_in_step() }
  }

// This is true between calls.
pub spec fn Patcher.is_in_step(self) -> Bool { @is_in_step_with(@state) }

spec fn Patcher.is_in_step_with(self, state: State) -> Bool {
  @accounts_for_written()
    and @fits(state)
    and @tracks_delta_in(state)
    and @delta_position == u64.wrap(@first_position() + @pushed.size)
}

// The position in the whole delta of the first byte that it was pushed.
pub spec fn Patcher.first_position(self) -> Int {
  if @origin is :resumed(_, _, position) { position } else { 0 }
}

// Between calls, this is only true of a Patcher that has been resumed and not yet pushed to.
pub spec fn Patcher.is_in_copy_or_run(self) -> Bool { @state is :copy_old(_, _) | :zeros(_) }

// Whether it handed out the checkpoint `bytes` when the result was `kept`.
pub spec fn Patcher.has_saved(self, bytes: [u8], kept: [u8]) -> Bool {
  @saved.has(Saved { bytes, kept })
}

pub spec fn Patcher.has_failed(self) -> Bool { @state is :failed(_) }

// Whether the size and the digest are those of all that has been written.
spec fn Patcher.accounts_for_written(self) -> Bool {
  @written_size == @written.size and has_added(@digest, @first_digest, @written)
}

// Whether every fetch so far has returned its range of `base`, and no write has failed.
pub spec fn Patcher.was_served(self, base: [u8]) -> Bool {
  base.size == @old_size and are_from(base, @fetched) and not is_disturbed(@state)
}

// Whether every delta that starts with `start` ends here, with this error.
pub spec fn Patcher.is_hopeless(self, start: [u8], error: PatchError) -> Bool {
  every future: Future {
    if @was_served(future.base) {
      @ends_as(@origin.decode(future.base, start + future.bytes), error)
    }
  }
}

// Whether `error` is the fault of the delta that `decoded` describes. Unless that's too large, the
// Patcher has to have written just what it describes.
internal spec fn Patcher.ends_as(self, decoded: Decoded, error: PatchError?) -> Bool {
  if decoded.written.size > @max_size { return error == :too_large }
  error != :too_large and decoded.written == @written and decoded.error(@digest.value()) == error
}

pub spec fn ends_with(bytes: [u8], end: [u8]) -> Bool {
  end.size <= bytes.size and bytes[bytes.size - end.size..] == end
}

// `digest` has to start as the Differ's did. A long copy is fetched `max_fetch` bytes at a time,
// and a run of zeros is written in pieces that are no larger.
//
// A short delta can describe a huge result, so pass `max_size` for one from a stranger. `write` is
// never given more than that in all.
pub fn Patcher.new(
  old_size: Size,
  take digest: D,
  max_fetch: FetchSize = default_max_fetch,
  max_size: Size = system.default_decode_limit,
) -> Patcher<D> {
  claim result.is_in_step(), result.saves_soundly()

  Patcher { old_size, max_fetch, max_size, first_digest: proof_only(digest), digest }
}

// Carries on a rebuild that was cut off. Cut the result to the checkpoint's `kept_size`, and push
// the delta from its `delta_position` on. The other arguments are as for `new`, and `max_size`
// counts the kept bytes too.
//
// `read_back(offset, size)` returns that range of the result, or none if it's not there. It's asked
// for each kept byte once, in order, and at most `max_fetch` at a time.
pub fn Patcher.resume<D: Digest, E>(
  saved: Checkpoint,
  old_size: Size,
  take digest: D,
  read_back: fn(Size, Size) -> List<u8>? fails E,
  max_fetch: FetchSize = default_max_fetch,
  max_size: Size = system.default_decode_limit,
) -> Patcher<D> fails CheckpointError | PatchError | E {
  claim if succeeds {
    result.is_in_step() and result.saves_soundly() and result.pushed.is_empty()
  }

  claim if succeeds {
    result.origin == :resumed(result.written, saved.unfinished, saved.delta_position)
  }

  // It only accepts old data of the same size, and kept bytes that have the checkpoint's digest.
  claim if succeeds {
    saved.old_size == old_size and result.written.size == saved.kept_size
  }

  claim if succeeds and digest.value_after(result.written) is some(value) {
    value == saved.kept_digest
  }

  if saved.old_size != old_size { fail CheckpointError.other_old_size }
  if saved.kept_size > max_size { fail PatchError.too_large }

  // The digest is rebuilt from what's really there, so `finish` never takes the checkpoint's word.
  var patcher = Patcher.new(old_size, digest, max_fetch, max_size)
  while patcher.written_size < saved.kept_size {
    decreases saved.kept_size - patcher.written_size
    invariant patcher.accounts_for_written()

    size = min(saved.kept_size - patcher.written_size, max_fetch)
    bytes = read_back(patcher.written_size, size) else fail CheckpointError.wrong_kept_bytes
    if bytes.size != size { fail CheckpointError.wrong_kept_bytes }
    patcher.add_to_result(bytes)
  }

  if patcher.digest.value() != saved.kept_digest { fail CheckpointError.wrong_kept_bytes }

  // From here on, the unfinished instruction is checked like any in a delta.
  patcher.origin = proof_only(:resumed(patcher.written, saved.unfinished, saved.delta_position))
  patcher.delta_position = u64(saved.delta_position)
  patcher.state = match saved.unfinished {
    :copy_old(offset, left) => :copy_old(offset, left)
    :literal(left) => in_literal(left)
    :zeros(left) => :zeros(left)
  }

  patcher
}

// Takes the next chunk of the delta, and passes the new data that it describes to `write`, in
// order. `fetch(offset, size)` returns that range of the old data, or none if it's not there. It's
// only asked for ranges within `old_size`.
//
// A failure of either function is passed on. After any failure, every later call fails.
pub fn Patcher.push<D: Digest, E>(
  edit self,
  chunk: [u8],
  fetch: fn(Size, Size) -> List<u8>? fails E,
  write: fn([u8]) fails E,
) fails PatchError | E {
  // A failure can't be undone by a later call, so `finish` can't succeed after one.
  claim fails == @has_failed()
  claim if (old self).has_failed() { fails }
  claim if succeeds { @pushed == old @pushed + chunk and not @is_in_copy_or_run() }

  // It only refuses a delta early if no later bytes could change the outcome.
  claim if (old self).is_in_step() and fails PatchError(error) {
    @is_hopeless(old @pushed + chunk, error)
  }

  @push_with_checkpoints(chunk, none, fetch, output => {
    if output is :new_data(bytes) { write(bytes) }
  })
}

// Does what `push` does, and also hands out a checkpoint each time that the result's size reaches a
// multiple of `interval`, before any more of it. To survive a power cut, make the new data durable
// first, and then the checkpoint. If `write` fails on either, so does the rebuild.
pub fn Patcher.push_with_checkpoints<D: Digest, E>(
  edit self,
  chunk: [u8],
  interval: Interval?,
  fetch: fn(Size, Size) -> List<u8>? fails E,
  write: fn(Output) fails E,
) fails PatchError | E {
  claim fails == @has_failed()
  claim if (old self).has_failed() { fails }
  claim if succeeds { @pushed == old @pushed + chunk and not @is_in_copy_or_run() }

  claim if (old self).is_in_step() and fails PatchError(error) {
    @is_hopeless(old @pushed + chunk, error)
  }

  // Each checkpoint stands for the part of the delta that came before it.
  claim if (old self).is_in_step() and (old self).saves_soundly() { @saves_soundly() }
  claim @pushed.is_prefix_of(old @pushed + chunk)

  // There's one for each multiple of the interval that the result's size reaches.
  claim if succeeds and interval is some(size) {
    @saved.size - old @saved.size == @written_size / size - old @written_size / size
  }

  var rest = chunk
  while needs_no_input(@state) or (not rest.is_empty() and @state is not :failed(_)) {
    decreases (rest.size, if @state is :copy_old(_, left) | :zeros(left) { left + 1 } else { 0 })
    invariant @pushed + rest == old @pushed + chunk
    invariant if old @state is :failed(_) { @state is :failed(_) }
    invariant if (old self).is_in_step() { @is_in_step() }

    // Each checkpoint is sound when it's made, and no later step can change that.
    invariant if (old self).is_in_step() and (old self).saves_soundly() { @saves_soundly() }

    // If `fetch` or `write` fails part of the way through, this is the state that's left.
    state = replace(edit @state, :failed(:interrupted))
    most = until_checkpoint(@written_size, interval)
    checkpoint_size = @written_size + most
    piece = rest.first_items(wanted_size(state, most))
    rest = rest[piece.size..]
    spec before = self
    spec earlier = state
    next = @step(state, piece, most, fetch, bytes => write(:new_data(bytes)))

    // What `step` claims of one piece carries over to the whole delta.
    proof if (old self).is_in_step() { keeps_step(before, earlier, piece, self, next) }
    if interval is not none and @written_size == checkpoint_size {
      write(:checkpoint(@checkpoint(next)))
    }

    @state = next
  }

  proof if @is_in_step() { stays_refused(self, rest) }
  if @state is :failed(error) { fail error }
}

// Ends the delta. It succeeds only if all that was written has the digest that the delta ends with.
pub fn Patcher.finish(take self) fails PatchError {
  claim terminates
  claim succeeds == (@state == :digest(0) and @sent_digest == @digest.value())

  // That's the digest of exactly what was written, and the delta's last bytes are that digest.
  claim if @is_in_step() and succeeds and @first_digest.value_after(@written) is some(value) {
    ends_with(@pushed, value)
  }

  // The outcome is a function of the delta and the old data, so it can't depend on the chunks.
  claim every base: List<u8> {
    if @is_in_step() and @was_served(base) and not @is_in_copy_or_run() {
      (if succeeds { @ends_as(@origin.decode(base, @pushed), none) })
        and (if fails error { @ends_as(@origin.decode(base, @pushed), error) })
    }
  }

  proof if @is_in_step() { ends_here(self) }

  match @state {
    :digest(0) => if @sent_digest != @digest.value() { fail :digest_mismatch }
    :magic(_) | :instruction(_) | :copy_old(_, _) | :literal(_) | :zeros(_) | :digest(_) =>
      fail :truncated
    :failed(error) => fail error
  }
}

// How many more bytes can be written before a checkpoint is due.
fn until_checkpoint(written_size: Size, interval: Interval?) -> Interval {
  if interval is some(size) { size - written_size % size } else { system.no_limit }
}

// The states that a Patcher can be in just after it has written.
spec fn follows_write(state: State) -> Bool {
  state is :copy_old(_, _) | :literal(_) | :zeros(_) or state == :instruction([])
}

// The checkpoint for a Patcher that has just written, and goes on in `state`.
fn Patcher.checkpoint(edit self, state: State) -> List<u8> {
  proved require follows_write(state)

  claim @saved == old @saved + [Saved { bytes: result, kept: @written }]
  claim if (old self).saves_soundly() and @is_in_step_with(state) { @saves_soundly() }

  unfinished: Unfinished = match state {
    :copy_old(offset, left) => :copy_old(offset, left)
    :literal(left) => :literal(left)
    :zeros(left) => :zeros(left)
    :instruction(_) => :literal(0)  // The write finished its instruction.
    :magic(_) | :digest(_) | :failed(_) => never
  }

  bytes = checkpoint.encode(@written_size, @delta_position, @old_size, unfinished, @digest.value())
  proof if @is_in_step_with(state) { is_sound_here(self, state, unfinished, bytes) }
  @saved = proof_only(@saved + [Saved { bytes, kept: @written }])
  bytes
}

fn needs_no_input(state: State) -> Bool { state is :copy_old(_, _) | :zeros(_) }

// The most bytes that `step` can take at once, if it may write `most`.
fn wanted_size(state: State, most: Interval) -> Int {
  match state {
    :copy_old(_, _) | :zeros(_) => 0
    :literal(left) => min(left, most)
    :digest(left) if left > 0 => left
    else => 1
  }
}

// Takes in the delta's next bytes, or does part of a copy or a run, and returns the state that
// follows. It writes no more than `most` bytes.
fn Patcher.step<D: Digest, E>(
  edit self,
  take state: State,
  piece: [u8],
  most: Interval,
  fetch: fn(Size, Size) -> List<u8>? fails E,
  write: fn([u8]) fails E,
) -> State fails E {
  require piece.size <= wanted_size(state, most), piece.size > 0 or needs_no_input(state)

  claim @state == old @state, @pushed == old @pushed + piece
  claim @delta_position == u64.wrap(old @delta_position + piece.size)
  claim old @written_size <= @written_size <= old @written_size + most
  claim if succeeds and @written_size > old @written_size { follows_write(result) }
  claim if (old self).saves_soundly() { @saves_soundly() }
  claim if (old self).accounts_for_written() { @accounts_for_written() }
  claim if succeeds and (old self).fits(state) { @fits(result) }
  claim if succeeds
      and (old self).fits(state)
      and state is not :failed(_)
      and (old self).accounts_for_written() {
    has_read(old self, state, piece, self, result)
  }

  // The format keeps this modulo 2^64. Testing for an overflow that no real delta reaches would add
  // a panic to every rebuild, which an importer's `must not panic` would refuse.
  @delta_position +%= u64(piece.size)
  @pushed = proof_only(@pushed + piece)
  match take state {
    :magic(matched) => read_magic(matched, piece[0])
    :instruction(start) => {
      proof if format.parsed(start) == :partial { after_instruction_byte(@written, start, piece) }
      @read_instruction(start, piece)
    }
    :copy_old(offset, left) => @write_copy(offset, left, most, fetch, write)
    :literal(left) => @write_literal(left, piece, write)
    :zeros(left) => @write_zeros(left, most, write)
    :digest(left) => @read_digest(left, piece)
    :failed(error) => :failed(error)
  }
}

// Each state's function is inline, since a call would slow a delta of very short instructions.
inline fn read_magic(matched: MagicPosition, byte: u8) -> State {
  if byte != delta.magic[matched] { return :failed(:not_a_delta) }
  if matched + 1 < delta.magic.size { :magic(matched + 1) } else { :instruction([]) }
}

inline fn Patcher.read_instruction(self, take start: List<u8>, piece: [u8]) -> State {
  bytes = take start + piece
  match delta.parse(bytes) {
    :partial => :instruction(bytes)
    :invalid => :failed(:damaged)
    :whole(instruction) => @start(instruction)
  }
}

fn Patcher.start(self, instruction: Instruction) -> State {
  match instruction {
    :copy_old(offset, size) => :copy_old(offset, size)
    :literal(size) => in_literal(size)
    :zeros(size) => :zeros(size)

    // The size is tested now so that a delta can't fill memory with an endless digest.
    :digest(size) => if size == @digest.value().size {
      :digest(size)
    } else {
      :failed(:digest_mismatch)
    }
  }
}

// Writes the next piece of a copy, but only if all that's left of it is allowed.
inline fn Patcher.write_copy<D: Digest, E>(
  edit self,
  offset: Size,
  left: Size,
  most: Interval,
  fetch: fn(Size, Size) -> List<u8>? fails E,
  write: fn([u8]) fails E,
) -> State fails E {
  if offset + left > @old_size { return :failed(:outside_old_data) }
  if left > @room() { return :failed(:too_large) }
  if left == 0 { return :instruction([]) }

  size = min(min(left, most), @max_fetch)
  bytes = @fetch_range(offset, size, fetch) else return :failed(:bad_fetch)
  @add_to_result(bytes)
  write(bytes)
  if size == left { :instruction([]) } else { :copy_old(offset + size, left - size) }
}

inline fn Patcher.write_literal<D: Digest, E>(
  edit self,
  left: LiteralSize,
  piece: [u8],
  write: fn([u8]) fails E,
) -> State fails E {
  require piece.size <= left

  if piece.size > @room() { return :failed(:too_large) }
  @add_to_result(piece)
  write(piece)
  in_literal(left - piece.size)
}

// Writes the next piece of a run, but only if all that's left of it is allowed.
inline fn Patcher.write_zeros<D: Digest, E>(
  edit self,
  left: Size,
  most: Interval,
  write: fn([u8]) fails E,
) -> State fails E {
  if left > @room() { return :failed(:too_large) }
  if left == 0 { return :instruction([]) }

  bytes = zero_piece.first_items(min(min(left, most), @max_fetch))
  @add_to_result(bytes)
  write(bytes)
  if bytes.size == left { :instruction([]) } else { :zeros(left - bytes.size) }
}

inline fn Patcher.read_digest(edit self, left: Size, piece: [u8]) -> State {
  require left == 0 or piece.size <= left

  if left == 0 { return :failed(:damaged) }  // Nothing may follow the digest.
  @sent_digest.extend(piece)
  :digest(left - piece.size)
}

fn Patcher.room(self) -> Size { @max_size - @written_size }

fn in_literal(left: Size) -> State {
  if left == 0 { :instruction([]) } else { :literal(left) }
}

// Every fetch goes through here. Returns none unless `fetch` gives exactly `size` bytes.
fn Patcher.fetch_range<D: Digest, E>(
  edit self,
  offset: Size,
  size: Size,
  fetch: fn(Size, Size) -> List<u8>? fails E,
) -> List<u8>? fails E {
  // No delta can ask for what's outside the old data, or for too much at once.
  proved require offset + size <= @old_size, 1 <= size <= @max_fetch

  claim if succeeds and result is some(bytes) { bytes.size == size }

  bytes = try fetch(offset, size)
  @fetched = proof_only(@fetched + [Fetched { offset, bytes }])
  if bytes.size == size { bytes } else { none }
}

// All of the result goes through here, whether it's kept or about to be written, so the digest and
// the limit cover exactly that.
fn Patcher.add_to_result(edit self, bytes: [u8]) {
  require bytes.size <= @room()

  claim @written == old @written + bytes, @written_size == old @written_size + bytes.size
  claim if (old self).accounts_for_written() { @accounts_for_written() }

  @digest.add(bytes)
  @written_size += bytes.size
  @written = proof_only(@written + bytes)
}
