// Turns the bits of a mask into a list, with few branches.
import masks

const burst = 6

// Adds an item for each bit that's set, from the lowest. `item` may also be called with 64.
//
// It takes `burst` bits at a time, even if there are fewer. So if there are seldom more than that,
// the processor can predict when the loop ends.
pub inline fn add_for_each<T: Plain>(mask: u64, edit out: List<T>, item: fn(Int) -> T) {
  end = out.size + mask.count_ones()
  var rest = mask
  loop {
    out.extend([item(64); burst])
    edit slots = out[out.size - burst..out.size]
    for k in 0..burst {
      slots[k] = item(masks.first_set_bit(rest))
      rest = masks.clear_first_set_bit(rest)
    }

    if rest == 0 { break }
  }

  out.truncate(end)
}

test "there's an item for each bit, in order" (mask: u64) {
  var out: List<Int> = [-1]
  add_for_each(mask, edit out, bit => bit)
  expect out == [-1] + List.filled_by(64, bit => bit).filter(bit => (mask >> bit) & 1 == 1)
}
