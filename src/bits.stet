// Turns the bits of a mask into a list, with few branches.
import masks

const burst = 6

// The bits that are set, from the lowest.
pub spec fn set_bits(mask: u64) -> List<Int> {
  decreases mask
  claim result.size == mask.count_ones() by { one_bit_fewer(mask) }
  claim every bit in result { 0 <= bit < 64 and has_bit(mask, bit) }
  claim every bit in 0..64 {
    if has_bit(mask, bit) { result.has(bit) }
  }

  claim every j in 0..result.size {
    every i in 0..j { result[i] < result[j] }
  }

  if mask == 0 { return [] }
  [masks.first_set_bit(mask)] + set_bits(masks.clear_first_set_bit(mask))
}

proof fn one_bit_fewer(mask: u64) {
  claim if mask != 0 { (mask & (mask -% 1)).count_ones() == mask.count_ones() - 1 } by bits
}

// Adds an item for each bit that's set, from the lowest. `item` may also be called with 64.
//
// It takes `burst` bits at a time, even if there are fewer. So if there are seldom more than that,
// the processor can predict when the loop ends.
pub inline fn add_for_each<T: Plain + Equal>(mask: u64, edit out: List<T>, item: fn(Int) -> T) {
  claim out == old out + set_bits(mask).map(bit => item(bit))

  end = out.size + mask.count_ones()
  var rest = mask
  spec bits = set_bits(mask)
  spec var taken = 0
  loop {
    invariant 0 <= taken <= bits.size and set_bits(rest) == bits[taken..]
    invariant out.size == old out.size + taken and (old out).is_prefix_of(out)
    invariant every i in 0..taken { out[old out.size + i] == item(bits[i]) }

    out.extend([item(64); burst])
    edit slots = out[out.size - burst..out.size]
    for k in 0..burst {
      invariant set_bits(rest) == bits[min(taken + k, bits.size)..]
      invariant every i in 0..k {
        if taken + i < bits.size { slots[i] == item(bits[taken + i]) }
      }

      slots[k] = item(masks.first_set_bit(rest))
      rest = masks.clear_first_set_bit(rest)
    }

    if rest == 0 { break }
    spec taken += burst
  }

  out.truncate(end)
}

test "there's an item for each bit, in order" (mask: u64) {
  var out: List<Int> = [-1]
  add_for_each(mask, edit out, bit => bit)
  expect out == [-1] + List.filled_by(64, bit => bit).filter(bit => (mask >> bit) & 1 == 1)
}
