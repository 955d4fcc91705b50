// Papers that are small enough to try every window of.
const small_designs = [
  Design { kinds: 3, columns: 2, rows: 1 },
  Design { kinds: 3, columns: 2, rows: 2 },
  Design { kinds: 5, columns: 2, rows: 3 },
  Design { kinds: 9, columns: 2, rows: 2 },
  Design { kinds: 2, columns: 3, rows: 1 },
  Design { kinds: 2, columns: 3, rows: 2 },
  Design { kinds: 2, columns: 4, rows: 3 },
  Design { kinds: 3, columns: 3, rows: 2 },
  Design { kinds: 10, columns: 3, rows: 1 },
]

fn window_at(paper: Paper, spot: Spot) -> List<u8> {
  var window = List.filled(paper.window_size(), u8(0))
  paper.look(spot, edit window)
  window
}

// The plain decoder prints the whole sheet, cuts out every window and notes where each came from.
fn atlas(paper: Paper) -> Map<List<u8>, Spot> {
  Torus { width, height } = paper.torus
  sheet = List.filled_by(height, y => List.filled_by(width, x => paper.dot(x, y)))
  var spots = Map<List<u8>, Spot>()
  for y in 0..height {
    for x in 0..width {
      var window = List<u8>()
      for down in 0..paper.design.rows {
        for across in 0..paper.design.columns {
          window.push(sheet[(y + down) % height][(x + across) % width])
        }
      }

      spots[window] = Spot { x: u16(x), y: u16(y) }
    }
  }

  spots
}

test "every possible window is on the paper once, and is located there" {
  design = small_designs[each(0..small_designs.size)]
  paper = Paper(design)
  spots = atlas(paper)
  expect spots.size == paper.torus.area() == design.kinds.pow(design.columns * design.rows)
  for window, spot in spots {
    expect window.all(dot => dot < design.kinds)
    expect window_at(paper, spot) == window
    expect paper.locate(window) == spot
  }
}

test "windows are located all along the wrapped edges of large papers" {
  paper = Paper(each(standard, Design { kinds: 4, columns: 3, rows: 4 }))
  for along in 0..max(paper.torus.width, paper.torus.height) {
    for spot in [paper.torus.wrap(along, -1), paper.torus.wrap(-1, along)] {
      expect paper.locate(window_at(paper, spot)) == spot
    }
  }
}

test "any misread dot gives a real spot, but the wrong one" {
  paper = Paper(Design { kinds: 3, columns: 3, rows: 2 })
  error = each(u8(1), u8(2))
  for window, spot in atlas(paper) {
    for at in 0..window.size {
      var misread = copy window
      misread[at] = (misread[at] + error) % 3
      found = paper.locate(misread)
      expect found != spot and paper.torus.has(found) and window_at(paper, found) == misread
    }
  }
}

test "the standard paper has millions of dots, and tables of a few kilobytes" {
  paper = Paper(standard)
  expect paper.torus == Torus { width: 3125, height: 3125 }
  expect paper.table_bytes() == 31_250
}

test "a design that can't be made is refused" {
  expect Paper(Design { kinds: 3, columns: 1, rows: 4 }) fails :one_column
  expect Paper(Design { kinds: 4, columns: 2, rows: 4 }) fails :edges_differ
  expect Paper(Design { kinds: 3, columns: 2, rows: 11 }) fails :too_large
  expect Paper(Design { kinds: 2, columns: 18, rows: 1 }) fails :too_large
}

// The proofs start from checks that panic, so this shows that no design that's allowed fails them.
test "every design that fits can be made, and works across its corner" {
  set_time_limit(120s)
  kinds = each(2..=10)
  for columns in 2..=17 {
    for rows in 1..=16 {
      design = Design { kinds, columns, rows }
      fits = (kinds.checked_pow(rows * (columns - 1)) else Int.max_value()) <= 65_536
      if not fits or (columns == 2 and kinds % 2 == 0) {
        expect Paper(design) fails DesignError(_)
        continue
      }

      paper = Paper(design)
      corner = paper.torus.wrap(-1, -1)
      expect paper.torus.area() == kinds.pow(rows * columns)
      expect paper.locate(window_at(paper, corner)) == corner
    }
  }
}
