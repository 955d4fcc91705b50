// De Bruijn sequences, with the table that finds a word in one.
//
// A sequence is a loop of digits in which every word of `order` digits appears exactly once. A
// word's code is the number that it spells, with its first digit the most significant.
import random

// With no more digits than this, both a digit and a place fit in a u16.
pub const max_size = 1 << 16

pub type Base = Int where 2 <= it <= max_size

pub type Sequence {
  pub readonly base: Base,
  pub readonly order: Size,
  pub readonly digits: List<u16>,
  places: List<u16>,  // Where each word starts, by its code.
}
  claim 1 <= @digits.size <= max_size and every digit in @digits { digit < @base }
  claim @places.size == @digits.size == @base.power(@order)

  // Every word is found where it starts, so no word appears twice.
  claim every place in 0..@digits.size {
    is_found(@places, word_code(@digits, @base, place, @order), place)
  }

spec fn is_found(places: [u16], code: Int, place: Int) -> Bool {
  0 <= code < places.size and places[code] == place
}

// The code of the word of this length that starts at a place in the loop.
pub spec fn word_code(digits: [u16], base: Int, place: Int, length: Int) -> Int {
  claim if base >= 0 { result >= 0 }

  if length <= 0 or digits.size == 0 or place < 0 { return 0 }
  word_code(digits, base, place, length - 1) * base + digits[(place + length - 1) % digits.size]
}

// Returns how many words there are, or none if that's too many for a sequence.
pub fn word_count(base: Base, order: Size) -> Size? {
  claim if result is some(words) { words == base.power(order) }

  var count = 1
  for _ in 0..order {
    count *= base
    if count > max_size { return none }
  }

  count
}

// The seed chooses among the many sequences that there are. The usual constructions put similar
// words near each other, and then a misread word would be hard to tell from a small move.
pub fn Sequence.new(base: Base, order: Size, seed: Int) -> Sequence {
  require order >= 1
  claim result.base == base and result.order == order
  claim result.digits.size == base.power(order)

  size = word_count(base, order) else panic("the sequence is too long")
  var digits = List.filled(size, u16(0)), places = List.filled(size, u16(0))
  for place, code in tour(base, size, seed) {
    digits[place] = u16(code / (size / base))
    places[code] = u16(place)
  }

  // Nothing is proved about the tour, so the type's claims rest on this check of its result.
  if not is_de_bruijn(digits, places, base, order) { panic("the tour missed a word") }
  Sequence { base, order, digits, places }
}

fn is_de_bruijn(digits: [u16], places: [u16], base: Base, order: Size) -> Bool {
  claim if result {
    (every digit in digits { digit < base }) and every place in 0..digits.size {
      is_found(places, word_code(digits, base, place, order), place)
    }
  }

  for place in 0..digits.size {
    var code = 0
    for i in 0..order {
      invariant code == word_code(digits, base, place, i) and code >= 0

      code = code * base + digits[(place + i) % digits.size]
    }

    if digits[place] >= base or code >= places.size or places[code] != place { return false }
  }

  true
}

// Returns the code of every word, in a random order in which each word overlaps the next in all but
// one digit. That's an Euler circuit of the graph whose edges are the words and whose nodes are the
// overlaps, and this is Hierholzer's way to find one.
fn tour(base: Base, size: Size, seed: Int) -> List<Int> {
  node_count = size / base
  var rng = random.new(seed)
  var unused = List.filled_by(node_count, node => List.filled_by(base, last => node * base + last))
  for edit words in unused { rng.shuffle(edit words) }

  var trail = List<Int>(), circuit = List<Int>()
  while circuit.size < size {
    node = if trail.last() is some(word) { word % node_count } else { 0 }
    if unused[node].pop() is some(word) {
      trail.push(word)
    } else {
      circuit.push(trail.pop() else panic("every word can be reached"))
    }
  }

  circuit.reverse()
  circuit
}

pub fn Sequence.size(self) -> Size { @digits.size }

// Returns where the word with this code starts.
pub fn Sequence.place_of(self, code: Int) -> Int {
  claim every place in 0..@digits.size {
    if code == word_code(@digits, @base, place, @order) { result == place }
  }

  // Every code has a word, so that a table's entry is never just a filler.
  claim 0 <= result < @digits.size and word_code(@digits, @base, result, @order) == code

  proof has_every_word(self, code)
  @places[code]
}

// There are as many places as words, and no two places have the same one.
proof fn has_every_word(sequence: Sequence, code: Int) {
  claim if 0 <= code < sequence.places.size {
    any place in 0..sequence.digits.size {
      word_code(sequence.digits, sequence.base, place, sequence.order) == code
    }
  }

  pigeonhole_in_range(
    range_list(0, sequence.digits.size),
    place => word_code(sequence.digits, sequence.base, place, sequence.order),
    0,
    sequence.digits.size,
  )
}

pub fn Sequence.table_bytes(self) -> Int { 2 * (@digits.size + @places.size) }

// If a word's code is `front` and then the digit `last`, then so is the word.
pub spec fn Sequence.ends_in(self, place: Int, length: Int, front: Int, last: Int) -> Bool {
  if place >= 0
      and length >= 0
      and 0 <= last < @base
      and front * @base + last == word_code(@digits, @base, place, length + 1) {
    front == word_code(@digits, @base, place, length)
      and last == @digits[(place + length) % @digits.size]
  } else {
    true
  }
}

pub proof fn split_code(sequence: Sequence, place: Int, length: Int, front: Int, last: Int) {
  claim sequence.ends_in(place, length, front, last)
}
