part of patcher

// Any old data that the fetches may be from, and any bytes of the delta that may still come.
spec data Future { base: List<u8>, bytes: List<u8> }

spec fn are_from(base: [u8], fetched: [Fetched]) -> Bool {
  every range in fetched {
    0 <= range.offset <= base.size - range.bytes.size
      and base[range.offset..range.offset + range.bytes.size] == range.bytes
  }
}

spec fn is_disturbed(state: State) -> Bool { state is :failed(:interrupted | :bad_fetch) }

spec fn Patcher.fits(self, state: State) -> Bool {
  match state {
    :magic(_) => @sent_digest.is_empty() and @written.is_empty()
    :instruction(start) => @sent_digest.is_empty() and format.parsed(start) == :partial
    :copy_old(_, _) | :literal(_) | :zeros(_) => @sent_digest.is_empty()
    :digest(left) =>
      ends_with(@pushed, @sent_digest) and @sent_digest.size + left == @digest.value().size
    :failed(_) => true
  }
}

// What the whole delta describes, for a Patcher in this state, if `bytes` are the rest of it and
// `base` is the old data.
spec fn Patcher.decode_rest(self, state: State, base: [u8], bytes: [u8]) -> Decoded {
  match state {
    :magic(matched) => format.decode(base, delta.magic[..matched] + bytes)
    :instruction(start) => format.run(base, @written, start + bytes)
    :copy_old(offset, left) => format.perform(base, @written, :copy_old(offset, left), bytes)
    :literal(left) => format.perform(base, @written, :literal(left), bytes)
    :zeros(left) => format.perform(base, @written, :zeros(left), bytes)
    :digest(left) => Decoded {
      written: @written,
      ending: :digest(@sent_digest.size + left, @sent_digest + bytes),
    }
    :failed(error) => format.refused(@written, error)
  }
}

// A Patcher that has failed no longer knows how the delta ended, but only what was wrong with it.
spec fn Patcher.expects(self, state: State, base: [u8], bytes: [u8], decoded: Decoded) -> Bool {
  if state is :failed(error) {
    @ends_as(decoded, error)
  } else {
    decoded == @decode_rest(state, base, bytes)
  }
}

spec fn Patcher.may_be_from(self, state: State, base: [u8]) -> Bool {
  base.size == @old_size and are_from(base, @fetched) and not is_disturbed(state)
}

// Whatever comes later, going on from this state gives the outcome of decoding it all at once.
spec fn Patcher.tracks_delta_in(self, state: State) -> Bool {
  every future: Future {
    if @may_be_from(state, future.base) {
      @expects(
        state,
        future.base,
        future.bytes,
        @origin.decode(future.base, @pushed + future.bytes),
      )
    }
  }
}

spec fn has_read<D: Digest>(
  before: Patcher<D>,
  state: State,
  piece: [u8],
  now: Patcher<D>,
  next: State,
) -> Bool {
  every future: Future {
    if now.may_be_from(next, future.base) {
      before.may_be_from(state, future.base)
        and now.expects(
          next,
          future.base,
          future.bytes,
          before.decode_rest(state, future.base, piece + future.bytes),
        )
    }
  }
}

proof fn keeps_step<D: Digest>(
  before: Patcher<D>,
  state: State,
  piece: [u8],
  now: Patcher<D>,
  next: State,
) {
  require before.tracks_delta_in(state),
    has_read(before, state, piece, now, next),
    state is not :failed(_)
  require now.pushed == before.pushed + piece, now.origin == before.origin
  claim now.tracks_delta_in(next)
}

proof fn stays_refused<D: Digest>(patcher: Patcher<D>, unread: [u8]) {
  require patcher.is_in_step()
  claim if patcher.state is :failed(error) { patcher.is_hopeless(patcher.pushed + unread, error) }

  prove every future: Future {
    if patcher.was_served(future.base) {
      patcher.expects(
        patcher.state,
        future.base,
        unread + future.bytes,
        patcher.origin.decode(future.base, patcher.pushed + unread + future.bytes),
      )
    }
  }
}

proof fn ends_here<D: Digest>(patcher: Patcher<D>) {
  require patcher.is_in_step()
  claim every base: List<u8> {
    if patcher.was_served(base) {
      patcher.expects(patcher.state, base, [], patcher.origin.decode(base, patcher.pushed))
    }
  }
}

proof fn after_instruction_byte(written: [u8], start: [u8], piece: [u8]) {
  require format.parsed(start) == :partial, piece.size == 1
  claim every future: Future {
    format.run(future.base, written, start + (piece + future.bytes))
      == match format.parsed(start + piece) {
        :partial => format.run(future.base, written, start + piece + future.bytes)
        :invalid => format.refused(written, :damaged)
        :whole(instruction) => format.perform(future.base, written, instruction, future.bytes)
      }
  } by {
    format.parses_alike(start, piece)
    format.parses_alike(start + piece, future.bytes)
  }
}

// What an early refusal means for the whole delta.
pub proof fn was_refused<D: Digest>(
  patcher: Patcher<D>,
  base: [u8],
  start: [u8],
  later: [u8],
  error: PatchError,
) {
  require patcher.is_in_step(), patcher.was_served(base), patcher.is_hopeless(start, error)

  spec decoded = patcher.origin.decode(base, start + later)
  claim (error == :too_large) == (decoded.written.size > patcher.max_size)
  claim if error != :too_large
      and patcher.first_digest.value_after(decoded.written) is some(value) {
    decoded.error(value) == error
  }

  future = Future { base, bytes: later }
  prove patcher.ends_as(patcher.origin.decode(future.base, start + future.bytes), error)
  digest.adds_up(patcher.digest, patcher.first_digest, patcher.written, [])
}

// Whether a rebuild that carries on from `bytes`, with `kept` read back, would be accepted, and
// would find the same in the rest of `delta` as one that read it all.
pub spec fn is_sound<D: Digest>(
  bytes: [u8],
  kept: [u8],
  base: [u8],
  delta: [u8],
  digest: D,
  max_size: Size,
) -> Bool {
  opaque
  saved = checkpoint.meaning(bytes) else return false
  saved.old_size == base.size
    and saved.kept_size == kept.size <= max_size
    and (if digest.value_after(kept) is some(value) { saved.kept_digest == value })
    and saved.delta_position <= delta.size
    and format.resume(base, kept, saved.unfinished, delta[saved.delta_position..])
      == format.decode(base, delta)
}

// Whether a Patcher that began where this one did can stand for one that reads all of `delta`.
pub spec fn Patcher.stands_for(self, base: [u8], delta: [u8]) -> Bool {
  @first_position() <= delta.size <= 1 << 56
    and @origin.decode(base, delta[@first_position()..]) == format.decode(base, delta)
}

// Whether all that it has been pushed and has fetched is from this delta and this old data.
pub spec fn Patcher.is_partway(self, base: [u8], delta: [u8]) -> Bool {
  @stands_for(base, delta)
    and @pushed.is_prefix_of(delta[@first_position()..])
    and base.size == @old_size
    and are_from(base, @fetched)
}

// Whether every checkpoint so far is sound, whatever the rest of the delta turns out to be.
pub spec fn Patcher.saves_soundly(self) -> Bool {
  every whole: Future {
    if @is_partway(whole.base, whole.bytes) {
      every saved in @saved {
        is_sound(saved.bytes, saved.kept, whole.base, whole.bytes, @first_digest, @max_size)
      }
    }
  }
}

proof fn is_sound_here<D: Digest>(
  patcher: Patcher<D>,
  state: State,
  unfinished: Unfinished,
  bytes: [u8],
) {
  require patcher.is_in_step_with(state), follows_write(state)
  require match state {
    :copy_old(offset, left) => unfinished == :copy_old(offset, left)
    :literal(left) => unfinished == :literal(left)
    :zeros(left) => unfinished == :zeros(left)
    :instruction(_) => unfinished == :literal(0)
    :magic(_) | :digest(_) | :failed(_) => false
  }

  require if patcher.delta_position <= 1 << 56 {
    checkpoint.meaning(bytes) is some(saved)
      and saved.kept_size == patcher.written_size
      and saved.delta_position == patcher.delta_position
      and saved.old_size == patcher.old_size
      and saved.unfinished == unfinished
      and saved.kept_digest == patcher.digest.value()
  }

  claim every whole: Future {
    if patcher.is_partway(whole.base, whole.bytes) {
      is_sound(
        bytes, patcher.written, whole.base, whole.bytes, patcher.first_digest, patcher.max_size,
      )
    }
  } by {
    // What follows the checkpoint's position is one of the futures that the Patcher is in step for.
    future = Future { base: whole.base, bytes: whole.bytes[Int(patcher.delta_position)..] }
    prove patcher.pushed + future.bytes == whole.bytes[patcher.first_position()..]
  }
}

pub proof fn saved_soundly<D: Digest>(
  patcher: Patcher<D>,
  base: [u8],
  delta: [u8],
  bytes: [u8],
  kept: [u8],
) {
  require patcher.saves_soundly(), patcher.is_partway(base, delta), patcher.has_saved(bytes, kept)
  claim is_sound(bytes, kept, base, delta, patcher.first_digest, patcher.max_size)
}
