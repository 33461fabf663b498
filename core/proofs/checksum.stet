part of checksum

proof fn associates(a: u64, b: u64, c: u64) { claim a *% b *% c == a *% (c *% b) }

proof fn distributes(a: u64, b: u64, c: u64) { claim (a +% b) *% c == a *% c +% b *% c }

proof fn of_joined(start: [u8], end: [u8]) {
  claim of(start + end) == of(start) *% weight_of(end.size) +% of(end)

  if end.last() is some(last) {
    earlier = end[..end.size - 1]
    of_joined(start, earlier)
    prove (start + end)[..start.size + earlier.size] == start + earlier
    scaled = of(start) *% weight_of(earlier.size)
    prove of(start + end) == (scaled +% (of(earlier) +% u64(last))) *% multiplier
    distributes(scaled, of(earlier) +% u64(last), multiplier)
    prove scaled *% multiplier == of(start) *% weight_of(end.size)
  }
}

proof fn group_weight(i: Int) {
  require 0 <= i < group_size
  claim group_weights[i] == weight_of(group_size - i)

  prove every k in 1..group_size { group_weights[k - 1] == group_weights[k] *% multiplier }

  if i < group_size - 1 { group_weight(i + 1) }
}

proof fn next_in_group(group: [u8], i: Int) {
  require 0 <= i < group_size, group.size == group_size
  claim of(group[..i + 1]) *% weight_of(group_size - i - 1)
    == of(group[..i]) *% weight_of(group_size - i) +% u64(group[i]) *% group_weights[i]

  group_weight(i)
  associates(of(group[..i]) +% u64(group[i]), multiplier, weight_of(group_size - i - 1))
  distributes(of(group[..i]), u64(group[i]), weight_of(group_size - i))
}
