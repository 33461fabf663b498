// Why a Writer never spells out a long stretch of zeros, or divides one.
part of draft

// The parts that come before the open zeros.
spec fn Draft.through_literal(self) -> [Part] { @with_literal_closed().through_copy() }

spec fn keeps_rules(parts: [Part]) -> Bool {
  has_no_run(format.spelled(parts)) and format.has_whole_runs(parts)
}

// Whether the parts so far keep the rules, and the open zeros are all of their stretch so far.
pub spec fn Draft.is_compact(self) -> Bool {
  parts = @through_literal()
  keeps_rules(parts)
    and format.spelled(parts).last() != 0
    and (if parts.last() is some(last) { not format.divides_a_run(last, :zeros(32)) })
}

proof fn few_zeros_make_no_run(bytes: [u8], count: Int) {
  require is_literal(bytes), 0 <= count < 32
  decreases count
  claim has_no_run(bytes + repeated_byte(0, count))

  if count > 0 { few_zeros_make_no_run(bytes, count - 1) }
}

proof fn no_run_appears(bytes: [u8], at: Int) {
  require has_no_run(bytes)
  decreases bytes.size
  claim not appears_at(bytes, repeated_byte(0, 32), at)

  if 0 <= at < bytes.size - 32 { no_run_appears(bytes[..bytes.size - 1], at) }
}

proof fn spells_literal(draft: Draft) {
  claim format.spelled(draft.through_literal())
    == format.spelled(draft.through_copy()) + draft.open_literal
}

proof fn parts_keep_rules(draft: Draft) {
  require draft.is_compact()
  claim keeps_rules(draft.parts())

  spelled = format.spelled(draft.through_literal())
  if draft.open_zeros < 32 {
    spells_literal(draft)
    prove format.spelled(draft.parts()) == spelled + repeated_byte(0, draft.open_zeros)
    few_zeros_make_no_run(spelled, draft.open_zeros)
  }
}

proof fn byte_keeps_compact(draft: Draft, byte: u8) {
  require draft.is_compact()
  claim draft.with_byte(byte).is_compact()

  parts_keep_rules(draft)
  if byte != 0 {
    spells_literal(draft.with_zeros_closed())
    parts = draft.with_byte(byte).through_literal()
    prove format.spelled(parts) == format.spelled(draft.parts()) + [byte]
    prove format.has_whole_runs(parts)
  }
}

pub proof fn unmatched_keeps_compact(draft: Draft, bytes: [u8]) {
  require draft.is_compact()
  decreases bytes.size
  claim draft.with_unmatched(bytes).is_compact()

  if bytes.last() is some(last) {
    start = bytes[..bytes.size - 1]
    unmatched_keeps_compact(draft, start)
    byte_keeps_compact(draft.with_unmatched(start), last)
  }
}

pub proof fn copy_keeps_compact(draft: Draft, range: Range) {
  require draft.is_compact()
  claim draft.with_copy(range).is_compact()

  parts_keep_rules(draft)
  spelled = format.spelled(draft.with_copy(range).through_literal())
  prove spelled == format.spelled(draft.parts()) or spelled == format.spelled(draft.parts()) + [1]
}

pub proof fn ends_compact(draft: Draft) {
  require draft.is_compact()
  claim not format.spells_out_a_run(draft.parts()), format.has_whole_runs(draft.parts())

  parts_keep_rules(draft)
  spelled = format.spelled(draft.parts())
  prove every at in 0..spelled.size { not appears_at(spelled, repeated_byte(0, 32), at) } by {
    no_run_appears(spelled, at)
  }
}
