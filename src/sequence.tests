type SmallBase = Int where 2 <= it <= 6
type SmallOrder = Int where 1 <= it <= 4

fn word_at(sequence: Sequence, place: Int) -> List<u16> {
  List.filled_by(sequence.order, i => sequence.digits[(place + i) % sequence.size()])
}

fn expect_de_bruijn(sequence: Sequence) {
  var seen = Set<List<u16>>()
  for place in 0..sequence.size() {
    word = word_at(sequence, place)
    var code = 0
    for digit in word {
      expect digit < sequence.base
      code = code * sequence.base + digit
    }

    expect sequence.place_of(code) == place
    seen.add(word)
  }

  expect seen.size == sequence.size() == sequence.base.pow(sequence.order)
}

test "every word appears once, and is found there" (base: SmallBase, order: SmallOrder, seed: Int) {
  expect_de_bruijn(Sequence(base, order, seed))
}

test "the longest sequences" {
  (base, order) = each((2, 16), (256, 2), (max_size, 1))
  expect_de_bruijn(Sequence(base, order, 1))
}

test "a sequence that's too long is noticed before its size overflows" {
  expect word_count(2, 16) == 65_536
  expect word_count(2, 17) is none
  expect word_count(max_size, 1 << 40) is none
}

test "the check refuses a repeated word, a wrong table and a digit that's too large" {
  expect is_de_bruijn([0, 0, 1, 1], [0, 1, 3, 2], 2, 2)
  expect not is_de_bruijn([0, 1, 0, 1], [0, 0, 1, 0], 2, 2)
  expect not is_de_bruijn([0, 0, 1, 1], [0, 1, 2, 3], 2, 2)
  expect not is_de_bruijn([0, 2], [0, 0, 1], 2, 1)
}
