// Makes new rooms to order. It only proposes them, and `Room.check` decides.
import random { Rng }
import ./carpet { Carpet, Cell, Turn, bounds, is_one_piece }
import ./plan { Plan, Square }
import ./room { Room, find_single_layer }
import ./sketch { Sketch }

part proofs/workshop

pub table Style | label: Str     | depth: u8 {
  two           | "Two deep"     | 2
  three         | "Three deep"   | 3
  sunken        | "Sunken floor" | 2
}

pub table Scale | label: Str {
  small         | "Small"
  medium        | "Medium"
  large         | "Large"
}

pub type Number = Int where 1 <= it <= 999_999

// The same order always gives the same room, so that a link to it can be shared.
pub data Order { style: Style, scale: Scale, number: Number }

pub fn Order.id(self) -> Text { "{@style.name}-{@scale.name}-{@number}" }

pub fn Order.name(self) -> Text { "Order No. {@number}" }

pub fn Order.from_id(id: Str) -> Order? {
  claim every order: Order {
    if id == order.id() { result == order }
  }

  (style, scale, digits) = try split_id(id)
  Order { style, scale, number: try Number.of(try digits.to_int()) }
}

// The floor and the size that an id such as "two-small-3" starts with, and the part after them.
pub fn split_id(id: Str) -> (Style, Scale, Str)? {
  [style, scale, ending] = id.split('-').list() else return none
  (try Style.from_name(style), try Scale.from_name(scale), ending)
}

// A carpet has to fit in a square this wide, which is the size of its box in the stock.
pub const max_carpet_span = 4

// The floor is a rectangle that has `walled` squares walled off and `sunken` ones lowered.
data Blueprint { width: Int, height: Int, walled: Int, carpets: Int, sunken: Int = 0 }

table blueprint(style: Style, scale: Scale) -> Blueprint {
  :two    | :small  => Blueprint { width: 4, height: 3, walled: 1, carpets: 4 }
  :two    | :medium => Blueprint { width: 5, height: 4, walled: 4, carpets: 6 }
  :two    | :large  => Blueprint { width: 5, height: 5, walled: 3, carpets: 8 }
  :three  | :small  => Blueprint { width: 4, height: 3, walled: 2, carpets: 5 }
  :three  | :medium => Blueprint { width: 4, height: 3, walled: 1, carpets: 6 }
  :three  | :large  => Blueprint { width: 4, height: 4, walled: 1, carpets: 8 }
  :sunken | :small  => Blueprint { width: 4, height: 3, walled: 2, carpets: 4, sunken: 3 }
  :sunken | :medium => Blueprint { width: 4, height: 4, walled: 2, carpets: 6, sunken: 4 }
  :sunken | :large  => Blueprint { width: 5, height: 4, walled: 1, carpets: 8, sunken: 5 }
}

// The floor and the size that each kind of order promises. The numbers are written out again, so
// that a slip in a blueprint can't change the claims along with the code.
pub spec fn is_of_kind(plan: Plan, style: Style, scale: Scale) -> Bool {
  (squares, sunken, carpets) = match (style, scale) {
    (:two, :small) => (11, 0, 4)
    (:two, :medium) => (16, 0, 6)
    (:two, :large) => (22, 0, 8)
    (:three, :small) => (10, 0, 5)
    (:three, :medium) => (11, 0, 6)
    (:three, :large) => (15, 0, 8)
    (:sunken, :small) => (10, 3, 4)
    (:sunken, :medium) => (14, 4, 6)
    (:sunken, :large) => (19, 5, 8)
  }

  plan.carpets.size == carpets
    and is_floor_of(plan.squares, squares, if style == :three { 3 } else { 2 }, sunken)
}

// There are `size` squares of this depth, except that `sunken` of them need one more layer.
spec fn is_floor_of(squares: [Square], size: Int, depth: Int, sunken: Int) -> Bool {
  squares.size == size
    and squares.count(square => square.depth == depth + 1) == sunken
    and every square in squares { square.depth == depth or square.depth == depth + 1 }
}

// One try at filling an order. Most come to nothing, so callers count up from 0 until one works.
pub fn attempt(order: Order, count: Int) -> Room? {
  claim if result is some(made) { is_of_kind(made.plan, order.style, order.scale) }

  var rng = random.stream(order.number, count)
  design = blueprint(order.style, order.scale)
  squares = try draw_floor(design, order.style.depth, edit rng)
  sketch = try Sketch.of(squares, try cut_pieces(squares, design.carpets, edit rng))
  if not is_varied(sketch.plan.carpets) or not is_tempting(sketch.plan) { return none }
  if has_plug(sketch.plan, order.style.depth) { return none }
  Room.check(sketch) catch flaw {
    // Trying again wouldn't mend any other flaw, and would keep the player waiting for ever.
    if flaw != :single_layer { panic("the workshop cut a room that's {flaw.name}") }
    none
  }
}

fn draw_floor(design: Blueprint, depth: u8, edit rng: Rng) -> List<Square>? {
  proved require design.width > 0
    and design.height > 0
    and design.walled >= 0
    and design.sunken >= 0
  claim if result is some(squares) {
    is_floor_of(squares, design.width * design.height - design.walled, depth, design.sunken)
  }

  Blueprint { width, height, walled, sunken, .. } = design
  var cells = List.filled_by(width * height, at => Cell { x: at % width, y: at / width })
  for done in 0..walled {
    invariant cells.size == width * height - done and cells.all_distinct(cell => cell)

    corner = try rng.choice(cells.filter(cell => neighbors_in(cells, cell) <= 2))
    proof walling_takes_one(cells, corner)
    cells.retain(cell => cell != corner)
  }

  if not is_one_piece(cells) { return none }
  var pit = List<Cell>()
  if sunken > 0 {
    pit.push(try rng.choice(cells.filter(cell => neighbors_in(cells, cell) == 4)))
    proof sinking_adds_one(cells, [], pit[0])
    while pit.size < sunken {
      invariant pit.size <= sunken and cells.count(cell => pit.has(cell)) == pit.size

      next = try rng.choice(fringe(pit, cells))
      proof sinking_adds_one(cells, pit, next)
      pit.push(next)
    }
  }

  cells.map(cell => Square { cell, depth: depth + u8(Int(pit.has(cell))) })
}

fn neighbors_in(cells: [Cell], cell: Cell) -> Int { cell.neighbors().count(it => cells.has(it)) }

// The cells of `free` that touch the piece.
fn fringe(piece: [Cell], free: [Cell]) -> List<Cell> {
  free.filter(cell => not piece.has(cell) and neighbors_in(piece, cell) > 0)
}

// Peels carpets off a level floor until none of its depth is left.
fn cut_pieces(squares: [Square], count: Int, edit rng: Rng) -> List<List<Cell>>? {
  var left = squares.list(), pieces = List<List<Cell>>()
  for to_cut in reverse 1..=count {
    spread = if to_cut == 1 { 0 } else { rng.between(-to_cut / 2, to_cut) }
    area = (left.sum(square => Int(square.depth)) + spread) / to_cut
    piece = try grow_piece(left, area, edit rng)
    for edit square in left {
      if piece.has(square.cell) { square.depth -= 1 }
    }

    left.retain(square => square.depth > 0)
    pieces.push(piece.sorted_by(cell => (cell.y, cell.x)))
  }

  rng.shuffle(edit pieces)
  pieces
}

// A piece grows toward deep squares and dead ends, which would otherwise be stranded.
fn grow_piece(left: [Square], area: Int, edit rng: Rng) -> List<Cell>? {
  free = left.map(square => square.cell)
  var piece = List<Cell>()
  while piece.size < area {
    reach = if piece.is_empty() { copy free } else { fringe(piece, free) }
    choices = left.filter(square => reach.has(square.cell))
    weights =
      choices.map(it => F64(Int(it.depth).pow(3) * (5 - neighbors_in(free, it.cell)).pow(2)))
    piece.push(choices[try rng.weighted(weights)].cell)
  }

  piece
}

// Every carpet has a shape of its own, which is neither a scrap nor too long for the stock.
fn is_varied(carpets: [Carpet]) -> Bool {
  for index, carpet in carpets {
    box = bounds(carpet.outline(:north))
    if carpet.area() < 4 or max(box.width, box.height) > max_carpet_span { return false }
    outlines = Turn.all.map(turn => carpet.outline(turn))
    if carpets[..index].any(other => outlines.has(other.outline(:north))) { return false }
  }

  true
}

// Some selection of the carpets has the floor's area, so counting can't rule out a single layer.
fn is_tempting(plan: Plan) -> Bool {
  var areas: List<Int> = [0]
  for carpet in plan.carpets { areas += areas.map(area => area + carpet.area()) }
  areas.has(plan.squares.size)
}

// Whether the sunken part could be filled flush by itself, which would leave an ordinary room.
fn has_plug(plan: Plan, depth: u8) -> Bool {
  pit = plan.squares.filter(square => square.depth > depth)
  not pit.is_empty() and find_single_layer(Plan { ..plan, squares: pit }) is not none
}
