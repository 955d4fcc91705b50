// Finds the one place near the pen that fits a flawed glimpse.
//
// It locates each window that the glimpse could stand for, so the work is bounded however far the
// pen can reach. If unread dots make many such windows, it may look at each spot in reach instead.
import ./glimpses { Glimpse, may_be_seen, unread }
import ./paper { Paper, shown_once }
import ./torus { Side, Spot, forward }

const most_unread = 3

// All the spots that are at most so many steps from one.
pub data Reach { from: Spot, steps: Int }

pub spec fn Reach.has(self, paper: Paper, spot: Spot) -> Bool {
  paper.torus.has(spot) and paper.torus.steps_between(@from, spot) <= @steps
}

// Whether the glimpse differs from the window at a spot only at its unread dots or, if it has none,
// in exactly one dot.
pub spec fn resembles(paper: Paper, glimpse: Glimpse, spot: Spot) -> Bool {
  match glimpse {
    :partial(dots) => agrees(paper, dots, spot)
    :whole(seen) => any wrong in 0..paper.window_size() {
      differs_just_at(paper, seen, spot, wrong)
    }
  }
}

spec fn agrees(paper: Paper, dots: [u8], spot: Spot) -> Bool {
  every at, dot in dots { dot == unread or dot == paper.dot_in(spot, at) }
}

spec fn differs_just_at(paper: Paper, a: Spot, b: Spot, wrong: Int) -> Bool {
  every at in 0..paper.window_size() {
    (paper.dot_in(a, at) != paper.dot_in(b, at)) == (at == wrong)
  }
}

pub spec fn is_fit(paper: Paper, glimpse: Glimpse, reach: Reach, spot: Spot) -> Bool {
  reach.has(paper, spot)
    and resembles(paper, glimpse, spot)
    and not (glimpse is :partial(dots) and dots.count(dot => dot == unread) > 3)
}

pub spec fn is_only_fit(paper: Paper, glimpse: Glimpse, reach: Reach, spot: Spot) -> Bool {
  is_fit(paper, glimpse, reach, spot) and every other: Spot {
    if is_fit(paper, glimpse, reach, other) { other == spot }
  }
}

// Returns none if there's no fit, or if there are several.
pub fn only_fit(paper: Paper, glimpse: Glimpse, reach: Reach) -> Spot? {
  proved require glimpse.suits(paper)
  claim every spot: Spot { (result == spot) == is_only_fit(paper, glimpse, reach, spot) }

  fits = match glimpse {
    :whole(spot) => misread_fits(paper, spot, reach)
    :partial(dots) => unread_fits(paper, dots, reach)
  }

  first = try fits.first()
  if fits.all(fit => fit == first) { first } else { none }
}

// The spots whose windows differ from this one's in exactly one dot.
fn misread_fits(paper: Paper, spot: Spot, reach: Reach) -> List<Spot> {
  proved require paper.torus.has(spot)
  claim every fit: Spot { result.has(fit) == is_fit(paper, :whole(spot), reach, fit) }

  var window = List.filled(paper.window_size(), u8(0)), found = List<Spot>()
  paper.look(spot, edit window)
  spec seen = window
  for at in 0..window.size {
    invariant window == seen
    invariant every fit: Spot {
      if fit != spot {
        found.has(fit)
          == (reach.has(paper, fit)
            and any wrong in 0..at { differs_just_at(paper, spot, fit, wrong) })
      }
    }

    dot = replace(edit window[at], unread)
    prove every fit: Spot {
      if paper.torus.has(fit) and fit != spot {
        agrees(paper, window, fit) == differs_just_at(paper, spot, fit, at)
      }
    } by {
      one_dot_hidden(paper, spot, seen, at, fit)
    }

    add_matches(paper, edit window, reach, edit found)
    window[at] = dot
  }

  found.filter(fit => fit != spot)
}

fn unread_fits(paper: Paper, dots: [u8], reach: Reach) -> List<Spot> {
  proved require may_be_seen(paper.design, dots)
  claim every fit: Spot { result.has(fit) == is_fit(paper, :partial(dots), reach, fit) }

  unread_count = dots.count(dot => dot == unread)
  if unread_count > most_unread { return [] }

  // Ruling out a spot can take longer than locating a window, so there must be far fewer spots.
  side = 2 * reach.steps + 1
  spot_count = min(side, paper.torus.width) * min(side, paper.torus.height)
  if 2 * spot_count <= Int(paper.design.kinds).pow(unread_count) {
    return matches_in_reach(paper, dots, reach)
  }

  var window = copy dots, found = List<Spot>()
  add_matches(paper, edit window, reach, edit found)
  found
}

fn matches_in_reach(paper: Paper, dots: [u8], reach: Reach) -> List<Spot> {
  require paper.torus.has(reach.from)
  claim every spot: Spot {
    result.has(spot) == (reach.has(paper, spot) and agrees(paper, dots, spot))
  }

  xs = places_near(reach.from.x, reach.steps, paper.torus.width)
  ys = places_near(reach.from.y, reach.steps, paper.torus.height)
  var found = List<Spot>()
  for i, x in xs {
    invariant every spot: Spot {
      found.has(spot) == (xs[..i].has(spot.x) and ys.has(spot.y) and agrees(paper, dots, spot))
    }

    spec before = found
    for j, y in ys {
      invariant every spot: Spot {
        found.has(spot)
          == (before.has(spot) or spot.x == x and ys[..j].has(spot.y) and agrees(paper, dots, spot))
      }

      if is_seen_at(paper, dots, Spot { x, y }) { found.push(Spot { x, y }) }
    }
  }

  found
}

// The places in a loop of this size that are at most so many steps from one.
fn places_near(middle: Size, steps: Size, size: Side) -> List<u16> {
  require middle < size
  claim every place: u16 {
    apart = (middle - place).abs()
    result.has(place) == (place < size and min(apart, size - apart) <= steps)
  }

  (first, count) = (forward(min(steps, size - 1), middle, size), min(2 * steps + 1, size))
  var places = List<u16>()
  places.reserve(count)
  for at in first..first + count {
    invariant every place: u16 {
      places.has(place) == (place < size and (first <= place < at or place + size < at))
    }

    places.push(u16(if at < size { at } else { at - size }))
  }

  places
}

fn is_seen_at(paper: Paper, dots: [u8], spot: Spot) -> Bool {
  claim result == agrees(paper, dots, spot)

  columns = paper.design.columns
  for at, dot in dots {
    if dot != unread and dot != paper.dot(spot.x + at % columns, spot.y + at / columns) {
      return false
    }
  }

  true
}

// Tries every kind for each unread dot, and adds the spots that are within reach.
fn add_matches(paper: Paper, edit window: [u8], reach: Reach, edit found: List<Spot>) {
  proved require may_be_seen(paper.design, window)
  claim window == old window
  claim every spot: Spot {
    found.has(spot)
      == ((old found).has(spot) or reach.has(paper, spot) and agrees(paper, old window, spot))
  }

  at = window.find(unread) else {
    spot = paper.locate(window)
    if paper.torus.is_within(reach.from, spot, reach.steps) { found.push(spot) }
    return
  }

  for kind in 0..paper.design.kinds {
    invariant every spot: Spot {
      found.has(spot)
        == ((old found).has(spot)
          or reach.has(paper, spot)
            and agrees(paper, old window, spot)
            and paper.dot_in(spot, at) < kind)
    }

    window[at] = u8(kind)
    add_matches(paper, edit window, reach, edit found)
  }

  window[at] = unread
}

// No two spots have the same window, so another that agrees in every other dot differs in this one.
proof fn one_dot_hidden(paper: Paper, spot: Spot, seen: [u8], at: Int, other: Spot) {
  require paper.shows(spot, seen), 0 <= at < seen.size, paper.torus.has(other), other != spot
  claim agrees(paper, seen.with_item_at(at, unread), other)
    == differs_just_at(paper, spot, other, at)

  if paper.shows(other, seen) { shown_once(paper, spot, other, seen) }
}
