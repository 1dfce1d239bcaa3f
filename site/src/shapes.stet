// Turns sets of cells into SVG paths.
import ./carpet { Cell }

// The side of a square, in the drawings' own units.
pub const unit = 100

fn box(x: Int, y: Int, width: Int, height: Int) -> Text { "M{x} {y}h{width}v{height}h{-width}z" }

pub fn filled(cells: [Cell]) -> Text {
  cells.map(cell => box(cell.x * unit, cell.y * unit, unit, unit)).join("")
}

// The part of `cells` that's at least `margin` away from the edge of `whole`. A carpet that lies at
// several heights is drawn in parts, and this lets its border run on from one to the next.
pub fn inset(cells: [Cell], whole: [Cell], margin: Int) -> Text {
  var path = ""
  inner = unit - 2 * margin

  // A cell is cut in nine, and each piece is kept if the carpet goes on in its direction.
  cuts = [(-1, 0, margin), (0, margin, inner), (1, margin + inner, margin)]
  for cell in cells {
    for (dy, y, height) in cuts {
      kept = cuts.filter(((dx, _, _)) => goes_on(whole, cell, dx, dy))
      (_, x, _) = kept.first() else continue
      path.add(box(cell.x * unit + x, cell.y * unit + y, kept.sum(cut => cut.2), height))
    }
  }

  path
}

fn goes_on(whole: [Cell], cell: Cell, dx: Int, dy: Int) -> Bool {
  whole.has(cell.plus(dx, 0)) and whole.has(cell.plus(0, dy)) and whole.has(cell.plus(dx, dy))
}

// The outer edges of some cells, as lines to stroke.
pub fn edges(cells: [Cell]) -> Text {
  var path = ""
  for cell in cells {
    (x, y) = (cell.x * unit, cell.y * unit)
    if not cells.has(cell.plus(0, -1)) { path.add("M{x} {y}h{unit}") }
    if not cells.has(cell.plus(0, 1)) { path.add("M{x} {y + unit}h{unit}") }
    if not cells.has(cell.plus(-1, 0)) { path.add("M{x} {y}v{unit}") }
    if not cells.has(cell.plus(1, 0)) { path.add("M{x + unit} {y}v{unit}") }
  }

  path
}

// What shows of the top of a cell, at any height. `far` and `near` are distances down the drawing.
pub data Face { cell: Cell, far: Int, near: Int }

pub fn filled_faces(faces: [Face]) -> Text {
  faces.map(face => box(face.cell.x * unit, face.far, unit, face.near - face.far)).join("")
}

// One line round some faces, which runs up and down the steps between them.
pub fn face_edges(faces: [Face]) -> Text {
  var path = "", ends = Map<Int, List<Int>>()
  for face in faces {
    x = face.cell.x * unit
    in_front = faces.first_where(other => other.cell == face.cell.plus(0, 1))
    if not faces.any(other => other.cell == face.cell.plus(0, -1)) {
      path.add("M{x} {face.far}h{unit}")
    }

    if in_front is none { path.add("M{x} {face.near}h{unit}") }
    for side in [x, x + unit] {
      ends.get_or_insert(side, []).extend([face.far, in_front?.far else face.near])
    }
  }

  // Taking the sides' ends in pairs leaves out each stretch that two columns share.
  for x, along in ends {
    for pair in along.sorted().chunks(2) {
      if pair[0] < pair[1] { path.add("M{x} {pair[0]}v{pair[1] - pair[0]}") }
    }
  }

  path
}

// A strip along each far edge of some cells, from `from` to `to` above that edge.
pub fn far_faces(cells: [Cell], from: Int, to: Int) -> Text {
  far = cells.filter(cell => not cells.has(cell.plus(0, -1)))
  far.map(cell => box(cell.x * unit, cell.y * unit - to, unit, to - from)).join("")
}

// Repeats a path of relative steps at the middle of each cell.
pub fn stamped(cells: [Cell], motif: Str) -> Text {
  cells.map(cell => "M{cell.x * unit + unit / 2} {cell.y * unit + unit / 2}{motif}").join("")
}
