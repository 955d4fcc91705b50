// De Bruijn sequences, with the table that finds a word in one.
//
// A sequence is a loop of digits in which every word of `order` digits appears exactly once. A
// word's code is the number that it spells, with its first digit the most significant.
import random

// With no more digits than this, both a digit and a place fit in a u16.
pub const max_size = 1 << 16

pub type Base = Int where 2 <= it <= max_size

pub type Sequence {
  pub readonly base: Base,
  pub readonly order: Size,
  pub readonly digits: List<u16>,
  places: List<u16>,  // Where each word starts, by its code.
}

// Returns how many words there are, or none if that's too many for a sequence.
pub fn word_count(base: Base, order: Size) -> Size? {
  var count = 1
  for _ in 0..order {
    count *= base
    if count > max_size { return none }
  }

  count
}

// The seed chooses among the many sequences that there are. The usual constructions put similar
// words near each other, and then a misread word would be hard to tell from a small move.
pub fn Sequence.new(base: Base, order: Size, seed: Int) -> Sequence {
  require order >= 1

  size = word_count(base, order) else panic("the sequence is too long")
  var digits = List.filled(size, u16(0)), places = List.filled(size, u16(0))
  for place, code in tour(base, size, seed) {
    digits[place] = u16(code / (size / base))
    places[code] = u16(place)
  }

  Sequence { base, order, digits, places }
}

// Returns the code of every word, in a random order in which each word overlaps the next in all but
// one digit. That's an Euler circuit of the graph whose edges are the words and whose nodes are the
// overlaps, and this is Hierholzer's way to find one.
fn tour(base: Base, size: Size, seed: Int) -> List<Int> {
  node_count = size / base
  var rng = random.new(seed)
  var unused = List.filled_by(node_count, node => List.filled_by(base, last => node * base + last))
  for edit words in unused { rng.shuffle(edit words) }

  var trail = List<Int>(), circuit = List<Int>()
  while circuit.size < size {
    node = if trail.last() is some(word) { word % node_count } else { 0 }
    if unused[node].pop() is some(word) {
      trail.push(word)
    } else {
      circuit.push(trail.pop() else panic("every word can be reached"))
    }
  }

  circuit.reverse()
  circuit
}

pub fn Sequence.size(self) -> Size { @digits.size }

// Returns where the word with this code starts.
pub fn Sequence.place_of(self, code: Int) -> Int { @places[code] }

pub fn Sequence.table_bytes(self) -> Int { 2 * (@digits.size + @places.size) }
