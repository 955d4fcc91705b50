// Finds the one place near the pen that fits a flawed glimpse.
//
// It locates each window that the glimpse could stand for, and doesn't search the paper. So the
// work is the same however far the pen can reach.
import ./glimpses { Glimpse, may_be_seen, unread }
import ./paper { Paper }
import ./torus { Spot }

const most_unread = 3

// All the spots that are at most so many steps from one.
pub data Reach { from: Spot, steps: Int }

// Returns none if there's no fit, or if there are several.
pub fn only_fit(paper: Paper, glimpse: Glimpse, reach: Reach) -> Spot? {
  proved require glimpse.suits(paper)

  fits = match glimpse {
    :whole(spot) => misread_fits(paper, spot, reach)
    :partial(dots) => unread_fits(paper, dots, reach)
  }

  first = try fits.first()
  if fits.all(fit => fit == first) { first } else { none }
}

// The spots whose windows differ from this one's in exactly one dot.
fn misread_fits(paper: Paper, spot: Spot, reach: Reach) -> List<Spot> {
  proved require paper.torus.has(spot)

  var window = List.filled(paper.window_size(), u8(0)), found = List<Spot>()
  paper.look(spot, edit window)
  for at in 0..window.size {
    dot = replace(edit window[at], unread)
    add_matches(paper, edit window, reach, edit found)
    window[at] = dot
  }

  found.filter(fit => fit != spot)
}

fn unread_fits(paper: Paper, dots: [u8], reach: Reach) -> List<Spot> {
  proved require may_be_seen(paper.design, dots)

  if dots.count(dot => dot == unread) > most_unread { return [] }

  var window = copy dots, found = List<Spot>()
  add_matches(paper, edit window, reach, edit found)
  found
}

// Tries every kind for each unread dot, and adds the spots that are within reach.
fn add_matches(paper: Paper, edit window: [u8], reach: Reach, edit found: List<Spot>) {
  proved require may_be_seen(paper.design, window)
  claim window == old window

  at = window.find(unread) else {
    spot = paper.locate(window)
    if paper.torus.is_within(reach.from, spot, reach.steps) { found.push(spot) }
    return
  }

  for kind in 0..paper.design.kinds {
    window[at] = u8(kind)
    add_matches(paper, edit window, reach, edit found)
  }

  window[at] = unread
}
