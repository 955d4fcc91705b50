// Made-up doodles. In each stroke, every spot touches the one before it, if only at a corner.
import math { tau }
import random
import ./torus { Spot, Stroke, Torus }

// Traces curves onto the paper. Its coordinates are in dots from the origin, and have no edges.
type Hand { torus: Torus, origin: Spot, strokes: List<Stroke> = [], x: Int = 0, y: Int = 0 }

fn nearest(coordinate: F64) -> Int { coordinate.round().to_int() else panic("a doodle is finite") }

fn Hand.mark(edit self) {
  @strokes[@strokes.size - 1].push(@torus.wrap(@origin.x + @x, @origin.y + @y))
}

fn Hand.start_at(edit self, x: F64, y: F64) {
  (@x, @y) = (nearest(x), nearest(y))
  @strokes.push(Stroke())
  @mark()
}

fn Hand.line_to(edit self, x: F64, y: F64) {
  (from_x, from_y) = (@x, @y)
  (across, down) = (nearest(x) - from_x, nearest(y) - from_y)
  steps = max(across.abs(), down.abs())
  for step in 1..=steps {
    @x = from_x + (2 * across * step + steps).floor_div(2 * steps)
    @y = from_y + (2 * down * step + steps).floor_div(2 * steps)
    @mark()
  }
}

fn Hand.lines(edit self, corners: [(F64, F64)]) {
  @start_at(corners[0].0, corners[0].1)
  for (x, y) in corners[1..] { @line_to(x, y) }
}

// Draws the points that the shape gives for the numbers from 0 to 1.
fn Hand.curve(edit self, shape: fn(F64) -> (F64, F64)) {
  pieces = 4000
  @lines(List.filled_by(pieces + 1, piece => shape(F64(piece) / F64(pieces))))
}

// Draws part of an ellipse. The angles are in turns, clockwise from the right.
fn Hand.arc(edit self, center: (F64, F64), radii: (F64, F64), from: F64, to: F64) {
  @curve(along => {
    angle = tau * (from + along * (to - from))
    (center.0 + radii.0 * angle.cos(), center.1 + radii.1 * angle.sin())
  })
}

pub fn cat(torus: Torus, center: Spot) -> List<Stroke> {
  var hand = Hand { torus, origin: center }
  hand.arc((0.0, 6.0), (42.0, 30.0), -0.085, 0.585)  // cheeks and chin
  hand.arc((0.0, 6.0), (42.0, 30.0), 0.70, 0.80)     // forehead
  for side in [-1.0, 1.0] {
    hand.lines([(side * 13.0, -23.0), (side * 35.0, -39.0), (side * 36.0, -9.0)])  // ear
    hand.lines([(side * 22.0, -22.0), (side * 31.0, -30.0), (side * 31.0, -17.0)])
    hand.arc((side * 17.0, -1.0), (8.0, 6.0), 0.0, 1.0)  // eye
    hand.arc((side * 17.0, -1.0), (1.0, 4.0), 0.0, 1.0)
    hand.arc((side * 6.0, 19.0), (6.0, 6.0), 0.0, 0.5)  // mouth
    for tilt in [-1.0, 0.0, 1.0] {                      // whiskers
      hand.lines([(side * 20.0, 15.0 + 3.0 * tilt), (side * 62.0, 15.0 + 11.0 * tilt)])
    }
  }

  hand.lines([(0.0, 19.0), (0.0, 15.0), (-5.0, 10.0), (5.0, 10.0), (0.0, 15.0)])  // nose
  take hand.strokes
}

// A spirograph's curve. Each seed has its own wheels.
pub fn flower(torus: Torus, center: Spot, seed: Int) -> List<Stroke> {
  var rng = random.new(seed), hand = Hand { torus, origin: center }
  petals = rng.between(5, 9)
  laps = if petals % 2 == 1 and rng.chance(0.5) { 2 } else { 1 }
  wheel = 14.0 + 8.0 * rng.float()
  arm = 44.0 - wheel
  hand.curve(along => {
    (around, spin) = (tau * along * F64(laps), tau * along * F64(laps - petals))
    (arm * around.sin() + wheel * spin.sin(), -arm * around.cos() - wheel * spin.cos())
  })

  take hand.strokes
}

// One stroke of exactly `length` spots, which loops about at random.
pub fn scribble(torus: Torus, start: Spot, seed: Int, length: Size) -> List<Stroke> {
  if length == 0 { return [] }

  var rng = random.new(seed), hand = Hand { torus, origin: start }
  var x = 0.0, y = 0.0, heading = tau * rng.float(), bend = 0.0
  hand.start_at(x, y)
  hand.strokes[0].reserve(length)
  while hand.strokes[0].size < length {
    bend = 0.98 * bend + 0.06 * (rng.float() - 0.5)
    heading += bend

    // A move of less than a dot adds at most one spot.
    x += 0.9 * heading.cos()
    y += 0.9 * heading.sin()
    hand.line_to(x, y)
  }

  take hand.strokes
}
