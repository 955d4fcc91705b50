// Why skipping the short steps, and judging a block at a time, changes no verdict.
part of tracker

// Whether a spot is near the one before, without crossing an edge.
spec fn is_short_step(spots: [Spot], at: Int, max_step: Int) -> Bool {
  spots.get(at - 1) is some(from)
    and spots.get(at) is some(to)
    and -max_step <= to.x - from.x <= max_step
    and -max_step <= to.y - from.y <= max_step
}

// Whether the places are in order, and have every long step in this range.
spec fn lists_long_steps(
  places: [Int],
  spots: [Spot],
  from: Int,
  until: Int,
  max_step: Int,
) -> Bool {
  (every j, place in places {
    place < until and every i in 0..j { places[i] < place }
  })
    and every at in max(from, 1)..min(until, spots.size) {
      places.has(at) or is_short_step(spots, at, max_step)
    }
}

proof fn quarter_is_added(long: u64, found: u16, quarter: Int) {
  require 0 <= quarter < 4

  spec both = long | u64(u64(found) << (16 * quarter))
  claim every k in 0..64 {
    if has_bit(long, k) { has_bit(both, k) }
  }

  claim every k in 16 * quarter..16 * quarter + 16 {
    if (found >> (k - 16 * quarter)) & 1 == 1 { has_bit(both, k) }
  }

  cases quarter
}

proof fn mask_lists_long_steps(
  places: [Int],
  spots: [Spot],
  from: Int,
  at: Int,
  max_step: Int,
  long: u64,
) {
  require lists_long_steps(places, spots, from, at, max_step)
  require every k in 0..64 { has_bit(long, k) or is_short_step(spots, at + k, max_step) }

  spec added = bits.set_bits(long).map(k => at + k)
  claim lists_long_steps(places + added, spots, from, at + 64, max_step)

  prove every place in at..at + 64 {
    added.has(place) or is_short_step(spots, place, max_step)
  } by {
    cases has_bit(long, place - at)
  }
}
