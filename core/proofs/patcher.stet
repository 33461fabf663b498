part of patcher

// Any old data that the fetches may be from, and any bytes of the delta that may still come.
spec data Future { base: List<u8>, bytes: List<u8> }

spec fn are_from(base: [u8], fetched: [Fetched]) -> Bool {
  every range in fetched {
    0 <= range.offset <= base.size - range.bytes.size
      and base[range.offset..range.offset + range.bytes.size] == range.bytes
  }
}

spec fn is_disturbed(state: State) -> Bool { state is :failed(:interrupted | :bad_fetch) }

spec fn Patcher.fits(self, state: State) -> Bool {
  match state {
    :magic(_) => @sent_digest.is_empty() and @written.is_empty()
    :instruction(start) => @sent_digest.is_empty() and format.parsed(start) == :partial
    :copy_old(_, _) | :literal(_) => @sent_digest.is_empty()
    :digest(left) =>
      ends_with(@pushed, @sent_digest) and @sent_digest.size + left == @digest.value().size
    :failed(_) => true
  }
}

// What the delta describes, for a Patcher in this state, if `future` is all that's left.
spec fn Patcher.resumed(self, state: State, base: [u8], bytes: [u8]) -> Decoded {
  match state {
    :magic(matched) => format.decode(base, delta.magic[..matched] + bytes)
    :instruction(start) => format.run(base, @written, start + bytes)
    :copy_old(offset, left) => format.perform(base, @written, :copy_old(offset, left), bytes)
    :literal(left) => format.perform(base, @written, :literal(left), bytes)
    :digest(left) => Decoded {
      written: @written,
      ending: :digest(@sent_digest.size + left, @sent_digest + bytes),
    }
    :failed(error) => format.refused(@written, error)
  }
}

// A Patcher that has failed no longer knows how the delta ended, but only what was wrong with it.
spec fn Patcher.expects(self, state: State, base: [u8], bytes: [u8], decoded: Decoded) -> Bool {
  if state is :failed(error) {
    @ends_as(decoded, error)
  } else {
    decoded == @resumed(state, base, bytes)
  }
}

spec fn Patcher.may_be_from(self, state: State, base: [u8]) -> Bool {
  base.size == @old_size and are_from(base, @fetched) and not is_disturbed(state)
}

// Whatever comes later, going on from this state gives the outcome of decoding it all at once.
spec fn Patcher.resumes_in(self, state: State) -> Bool {
  every future: Future {
    if @may_be_from(state, future.base) {
      @expects(
        state,
        future.base,
        future.bytes,
        @origin.decode(future.base, @pushed + future.bytes),
      )
    }
  }
}

spec fn has_read<D: Digest>(
  before: Patcher<D>,
  state: State,
  piece: [u8],
  now: Patcher<D>,
  next: State,
) -> Bool {
  every future: Future {
    if now.may_be_from(next, future.base) {
      before.may_be_from(state, future.base)
        and now.expects(
          next,
          future.base,
          future.bytes,
          before.resumed(state, future.base, piece + future.bytes),
        )
    }
  }
}

proof fn keeps_step<D: Digest>(
  before: Patcher<D>,
  state: State,
  piece: [u8],
  now: Patcher<D>,
  next: State,
) {
  require before.resumes_in(state),
    has_read(before, state, piece, now, next),
    state is not :failed(_)
  require now.pushed == before.pushed + piece, now.origin == before.origin
  claim now.resumes_in(next)
}

proof fn stays_refused<D: Digest>(patcher: Patcher<D>, unread: [u8]) {
  require patcher.is_in_step()
  claim if patcher.state is :failed(error) { patcher.is_hopeless(patcher.pushed + unread, error) }

  prove every future: Future {
    if patcher.was_served(future.base) {
      patcher.expects(
        patcher.state,
        future.base,
        unread + future.bytes,
        patcher.origin.decode(future.base, patcher.pushed + unread + future.bytes),
      )
    }
  }
}

proof fn ends_here<D: Digest>(patcher: Patcher<D>) {
  require patcher.is_in_step()
  claim every base: List<u8> {
    if patcher.was_served(base) {
      patcher.expects(patcher.state, base, [], patcher.origin.decode(base, patcher.pushed))
    }
  }
}

proof fn after_instruction_byte(written: [u8], start: [u8], piece: [u8]) {
  require format.parsed(start) == :partial, piece.size == 1
  claim every future: Future {
    format.run(future.base, written, start + (piece + future.bytes))
      == match format.parsed(start + piece) {
        :partial => format.run(future.base, written, start + piece + future.bytes)
        :invalid => format.refused(written, :damaged)
        :whole(instruction) => format.perform(future.base, written, instruction, future.bytes)
      }
  } by {
    format.parses_alike(start, piece)
    format.parses_alike(start + piece, future.bytes)
  }
}

// What an early refusal means for the whole delta.
pub proof fn was_refused<D: Digest>(
  patcher: Patcher<D>,
  base: [u8],
  start: [u8],
  later: [u8],
  error: PatchError,
) {
  require patcher.is_in_step(), patcher.was_served(base), patcher.is_hopeless(start, error)

  spec decoded = patcher.origin.decode(base, start + later)
  claim (error == :too_large) == (decoded.written.size > patcher.max_size)
  claim if error != :too_large
      and patcher.first_digest.value_after(decoded.written) is some(value) {
    decoded.error(value) == error
  }

  future = Future { base, bytes: later }
  prove patcher.ends_as(patcher.origin.decode(future.base, start + future.bytes), error)
  digest.adds_up(patcher.digest, patcher.first_digest, patcher.written, [])
}
