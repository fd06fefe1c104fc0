// An outline is a list of corners, of which the last is joined to the first. It may cross itself,
// and may go around the same place several times.
import ./plane { Point }

// An area is measured along level lines that are this far apart.
const row_height = 4.0

// How many times the outline goes around `spot`: positive if clockwise, and negative if not. It
// adds up the edges that cross a ray from the spot to the right.
pub fn winding(corners: [Point], spot: Point) -> Int {
  // It's the number of turns that someone at the spot makes in watching the outline go by.
  claim if is_clear_of(corners, spot) { 4 * result == quarter_turns(corners, spot, corners.size) }

  // Nothing is wound around unless the outline passes it on all four sides.
  claim result == 0 or corners.any(corner => corner.y > spot.y)
  claim result == 0 or not corners.all(corner => corner.y > spot.y)
  claim result == 0 or corners.any(corner => corner.x > spot.x)
  claim result == 0 or not corners.all(corner => corner.x > spot.x)

  var from = corners.last() else return 0
  var turns = 0
  for done, to in corners {
    invariant identical(from, corner_before(corners, done))
    invariant if is_clear_of(corners, spot) {
      quarter_turns(corners, spot, done)
        == 4 * turns + quarter_of(from, spot) - quarter_of(corner_before(corners, 0), spot)
    }

    // An outline that's all to the right crosses the ray down and up by turns.
    invariant if corners.all(corner => corner.x > spot.x) {
      turns == Int(from.y > spot.y) - Int(corners[corners.size - 1].y > spot.y)
    }

    turns += ray_crossing(from, to, spot)
    from = to
  }

  turns
}

// The four quarters around a spot are numbered clockwise, from the one below it and to its right.
spec fn quarter_of(corner: Point, spot: Point) -> Int {
  if corner.y > spot.y {
    if corner.x > spot.x { 0 } else { 1 }
  } else {
    if corner.x > spot.x { 3 } else { 2 }
  }
}

// How far an edge goes around the spot: -1, 0 or 1 quarters, or 2 if it goes to the opposite one.
spec fn quarters_along(corners: [Point], edge: Int, spot: Point) -> Int {
  change = quarter_of(corners[edge], spot) - quarter_of(corner_before(corners, edge), spot)
  (change + 5) % 4 - 1
}

spec fn corner_before(corners: [Point], index: Int) -> Point {
  corners[if index == 0 { corners.size - 1 } else { index - 1 }]
}

spec fn quarter_turns(corners: [Point], spot: Point, edges: Int) -> Int {
  range_list(0, edges).sum(edge => quarters_along(corners, edge, spot))
}

// An edge that goes to the opposite quarter could pass on either side. The body's edges are short,
// so that only happens at a spot that's under the body.
spec fn is_clear_of(corners: [Point], spot: Point) -> Bool {
  every edge in 0..corners.size { quarters_along(corners, edge, spot) != 2 }
}

// This is 1 if the edge crosses the ray going down, -1 if it crosses going up, and otherwise 0.
fn ray_crossing(from: Point, to: Point, spot: Point) -> Int {
  ends_below = to.y > spot.y
  if (from.y > spot.y) == ends_below { return 0 }

  is_on_one_side = (from.x > spot.x) == (to.x > spot.x)
  x = if is_on_one_side { to.x } else { x_at_height(from, to, spot.y) }
  if not (x > spot.x) { 0 } else if ends_below { 1 } else { -1 }
}

fn x_at_height(from: Point, to: Point, y: F64) -> F64 {
  from.x + (to.x - from.x) * (y - from.y) / (to.y - from.y)
}

// A place where an edge crosses a row, and what that adds to the winding.
data Cut { x: F64, turn: Int }

// The area of all that the outline winds around, with each place counted once. The shoelace formula
// won't do, since it would count a double coil twice and let a figure of eight cancel out.
pub fn enclosed_area(corners: [Point]) -> F64 {
  var length = 0.0
  for _, cuts in cuts_by_row(corners) {
    var turns = 0, last_x = 0.0
    for cut in cuts.sorted_by(cut => cut.x) {
      if turns != 0 { length += cut.x - last_x }
      turns += cut.turn
      last_x = cut.x
    }
  }

  length * row_height
}

fn cuts_by_row(corners: [Point]) -> Map<Int, List<Cut>> {
  var rows = Map<Int, List<Cut>>()
  var from = corners.last() else return rows
  for to in corners {
    turn = if to.y > from.y { 1 } else { -1 }
    for row in first_row_from(min(from.y, to.y))..first_row_from(max(from.y, to.y)) {
      rows.get_or_insert(row, [])
        .push(Cut { x: x_at_height(from, to, F64(row) * row_height), turn })
    }

    from = to
  }

  rows
}

fn first_row_from(y: F64) -> Int { (y / row_height).ceil().to_int_clamped() }
