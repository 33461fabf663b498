part of signature

spec fn sorts_before<n>(a: Block<n>, a_number: Int, b: Block<n>, b_number: Int) -> Bool {
  (a.checksum, a.hash[..], a_number) < (b.checksum, b.hash[..], b_number)
}

spec fn is_in_order<n>(numbers: [Int], blocks: [Block<n>]) -> Bool {
  (every number in numbers { 0 <= number < blocks.size }) and every j in 0..numbers.size {
    every i in 0..j {
      sorts_before(blocks[numbers[i]], numbers[i], blocks[numbers[j]], numbers[j])
    }
  }
}

spec fn is_order_of<n>(order: [Int], blocks: [Block<n>]) -> Bool {
  is_in_order(order, blocks) and every number in 0..blocks.size { order.has(number) }
}

// While the index is being built, the last bucket has no end yet.
spec fn is_in_bucket(starts: [Size], bucket: Int, position: Int) -> Bool {
  0 <= bucket < starts.size
    and starts[bucket] <= position
    and (bucket + 1 == starts.size or position < starts[bucket + 1])
}

spec fn passes(filters: [u64], checksum: u64) -> Bool {
  0 < filters.size <= 1 << 48
    and (filters[bucket_of(checksum, filters.size)] & filter_bits(checksum))
      == filter_bits(checksum)
}

proof fn buckets_rise(smaller: u64, larger: u64, bucket_count: Size) {
  require smaller <= larger
  claim bucket_of(smaller, bucket_count) <= bucket_of(larger, bucket_count)
}

proof fn filters_grow(filters: [u64], added: u64) {
  require 0 < filters.size <= 1 << 48

  spec bucket = bucket_of(added, filters.size)
  spec grown = filters.with_item_at(bucket, filters[bucket] | filter_bits(added))
  claim passes(grown, added)
  claim every checksum: u64 {
    if passes(filters, checksum) { passes(grown, checksum) }
  }
}
