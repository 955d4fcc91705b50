// Places and sizes on a sheet whose edges wrap around. x runs to the right, and y runs down.
import ./sequence

pub type Side = Int where 1 <= it <= sequence.max_size

pub data Spot { x: u16, y: u16 }
pub data Torus { width: Side, height: Side }

// Where the pen was at each glimpse, from when it was put down until it was lifted.
pub type Stroke = List<Spot>

pub Spot is Shown {
  fn text(self) -> Text { "{@x},{@y}" }
}

pub Spot is FromText {
  misfit = "must be a spot on the paper, as in 12,34"

  fn read(text: Str) -> Spot? {
    (x, some(y)) = text.cut(',') else return none
    Spot { x: try u16.of(try x.parse_digits(10)), y: try u16.of(try y.parse_digits(10)) }
  }
}

// Loads 16 spots into a vector, which has the x and then the y of each.
pub inline fn coordinates(spots: [Spot]) -> [u16; 32] {
  require spots.size == 16
  claim every k, spot in spots { result[2 * k] == spot.x and result[2 * k + 1] == spot.y }

  var lanes = [u16(0); 32]
  for k in 0..16 { (lanes[2 * k], lanes[2 * k + 1]) = (spots[k].x, spots[k].y) }
  lanes
}

pub fn Torus.has(self, spot: Spot) -> Bool { spot.x < @width and spot.y < @height }

pub fn Torus.area(self) -> Int { @width * @height }

// Returns the spot that any point of the plane falls on.
pub fn Torus.wrap(self, x: Int, y: Int) -> Spot {
  Spot { x: u16(x.floor_mod(@width)), y: u16(y.floor_mod(@height)) }
}

// Returns the fewest steps from one spot to another, where a step may be diagonal or cross an edge.
pub fn Torus.distance(self, a: Spot, b: Spot) -> Int {
  require @has(a), @has(b)
  claim never panics
  claim result == @steps_between(a, b)

  max(apart(a.x, b.x, @width), apart(a.y, b.y, @height))
}

// It's quicker than `distance` for spots that are far apart, since x alone usually settles it.
pub inline fn Torus.is_within(self, a: Spot, b: Spot, reach: Int) -> Bool {
  require @has(a), @has(b)
  claim result == (@distance(a, b) <= reach)

  (across, down) = ((Int(a.x) - b.x).abs(), (Int(a.y) - b.y).abs())
  min(across, @width - across) <= reach and min(down, @height - down) <= reach
}

pub spec fn Torus.steps_between(self, a: Spot, b: Spot) -> Int {
  max(short_way(a.x - b.x, @width), short_way(a.y - b.y, @height))
}

pub proof fn no_detour_is_shorter(torus: Torus, a: Spot, b: Spot, c: Spot) {
  require torus.has(a), torus.has(b), torus.has(c)
  claim torus.steps_between(a, c) <= torus.steps_between(a, b) + torus.steps_between(b, c)
}

spec fn short_way(difference: Int, size: Int) -> Int {
  min(difference.abs(), size - difference.abs())
}

fn apart(a: Int, b: Int, size: Side) -> Int { min(forward(a, b, size), forward(b, a, size)) }

// Returns how far it is forward from one place to another, around a loop of this size.
pub fn forward(from: Int, to: Int, size: Side) -> Int {
  require 0 <= from < size, 0 <= to < size

  if to >= from { to - from } else { to - from + size }
}

test "points beyond any edge wrap around" {
  torus = Torus { width: 10, height: 4 }
  expect torus.wrap(-1, -1) == Spot { x: 9, y: 3 }
  expect torus.wrap(10, 9) == Spot { x: 0, y: 1 }
}

test "a distance is measured the short way around" {
  torus = Torus { width: 10, height: 20 }
  expect torus.distance(Spot { x: 0, y: 0 }, Spot { x: 9, y: 19 }) == 1
  expect torus.distance(Spot { x: 1, y: 2 }, Spot { x: 6, y: 19 }) == 5
  expect torus.distance(Spot { x: 1, y: 15 }, Spot { x: 1, y: 3 }) == 8
}

expect forward(2, 7, 10) == 5 and forward(7, 1, 10) == 4 and forward(3, 3, 10) == 0
