// The press, which lays four plates on a sheet, wherever each of them happens to sit.
import ./inks { Ink, Inks, Shade, mix }

// Sheets and plates are square, with a cell in the very middle, so that a plate can turn on it.
pub const side = 17
pub const area = side * side

// Both of these go row by row from the top left. A cell of Plates says which plates ink it.
pub type Plates = List<Inks> where it.size == area
pub type Picture = List<Shade> where it.size == area

pub type QuarterTurns = Int where 0 <= it <= 3

// A plate turns clockwise on its own middle cell, and slides along the edges of the sheet. So turns
// and slides can be made in any order. The default is a plate that's lined up.
pub data Position { right: Int = 0, down: Int = 0, turns: QuarterTurns = 0 }

pub fn Position.plus(self, other: Position) -> Position {
  // The plate turns where it stands, about its own middle, and then slides along the sheet.
  claim every x in 0..side {
    every y in 0..side {
      turned = landing(Position { turns: @turns }, x, y)
      moved = landing(other, turned.0, turned.1)
      landing(result, x, y) == (moved.0 + @right, moved.1 + @down)
    }
  }

  Position {
    right: @right + other.right,
    down: @down + other.down,
    turns: (@turns + other.turns) % 4,
  }
}

pub fn Position.opposite(self) -> Position {
  claim @plus(result) == Position {}

  Position { right: -@right, down: -@down, turns: (4 - @turns) % 4 }
}

// A position for each plate.
pub data Layout {
  red: Position = Position {},
  yellow: Position = Position {},
  blue: Position = Position {},
  black: Position = Position {},
}

pub fn Layout.of(self, plate: Ink) -> Position {
  match plate {
    :red => @red
    :yellow => @yellow
    :blue => @blue
    :black => @black
  }
}

pub fn Layout.replacing(self, plate: Ink, position: Position) -> Layout {
  claim every ink: Ink {
    result.of(ink) == if ink == plate { position } else { @of(ink) }
  }

  match plate {
    :red => Layout { ..self, red: position }
    :yellow => Layout { ..self, yellow: position }
    :blue => Layout { ..self, blue: position }
    :black => Layout { ..self, black: position }
  }
}

pub fn Layout.plus(self, other: Layout) -> Layout {
  claim every ink: Ink { result.of(ink) == @of(ink).plus(other.of(ink)) }

  Layout {
    red: @red.plus(other.red),
    yellow: @yellow.plus(other.yellow),
    blue: @blue.plus(other.blue),
    black: @black.plus(other.black),
  }
}

// Where a plate's cell lands on the sheet. This follows the ink forward, as the player thinks of
// it, while the code looks back from the sheet.
spec fn landing(position: Position, column: Int, row: Int) -> (Int, Int) {
  once = quarter_turn((column, row))
  turned = match position.turns {
    0 => (column, row)
    1 => once
    2 => quarter_turn(once)
    else => quarter_turn(quarter_turn(once))
  }

  (turned.0 + position.right, turned.1 + position.down)
}

// Turning clockwise takes the top row to the right-hand column.
spec fn quarter_turn(cell: (Int, Int)) -> (Int, Int) { (side - 1 - cell.1, cell.0) }

// Returns the plate's cell that's over this cell of the sheet, or none if the plate has slid away.
fn cell_over(position: Position, column: Int, row: Int) -> Int? {
  claim if result is some(cell) { 0 <= cell < area }
  claim every x in 0..side {
    every y in 0..side {
      (result == some(y * side + x)) == (landing(position, x, y) == (column, row))
    }
  }

  x = column - position.right
  y = row - position.down
  if not (0 <= x < side and 0 <= y < side) { return none }

  last = side - 1
  match position.turns {
    0 => y * side + x
    1 => (last - x) * side + y
    2 => (last - y) * side + (last - x)
    else => x * side + (last - y)
  }
}

pub fn lays_ink(plates: Plates, layout: Layout, ink: Ink, cell: Int) -> Bool {
  claim result == any source in 0..area {
    plates[source].has(ink)
      and landing(layout.of(ink), source % side, source / side) == (cell % side, cell / side)
  }

  cell_over(layout.of(ink), cell % side, cell / side) is some(source) and plates[source].has(ink)
}

fn inks_on(plates: Plates, layout: Layout, cell: Int) -> Inks {
  claim every ink: Ink { result.has(ink) == lays_ink(plates, layout, ink, cell) }

  Inks {
    red: lays_ink(plates, layout, :red, cell),
    yellow: lays_ink(plates, layout, :yellow, cell),
    blue: lays_ink(plates, layout, :blue, cell),
    black: lays_ink(plates, layout, :black, cell),
  }
}

// Ink that misses the sheet is lost.
pub fn print(plates: Plates, layout: Layout) -> Picture {
  claim every cell in 0..area { result[cell] == mix(inks_on(plates, layout, cell)) }

  List.filled_by(area, cell => mix(inks_on(plates, layout, cell)))
}

// The picture that the plates were made to print.
pub fn artwork(plates: Plates) -> Picture { print(plates, Layout {}) }

pub proof fn artwork_is_the_plates_mixed(plates: Plates) {
  claim every cell in 0..area { artwork(plates)[cell] == mix(plates[cell]) }
}

// Turns a whole picture clockwise on its middle cell, just as a plate turns.
pub fn turned(picture: Picture, turns: QuarterTurns) -> Picture {
  claim every x in 0..side {
    every y in 0..side {
      (column, row) = landing(Position { turns }, x, y)
      result[row * side + column] == picture[y * side + x]
    }
  }

  List.filled_by(area, cell => {
    source = cell_over(Position { turns }, cell % side, cell / side)
      else panic("a square that's only turned covers every cell")
    picture[source]
  })
}

pub proof fn turning_the_artwork_turns_each_plate(plates: Plates, turns: QuarterTurns) {
  spec turn = Position { turns }
  spec layout = Layout { red: turn, yellow: turn, blue: turn, black: turn }
  claim every cell in 0..area {
    turned(artwork(plates), turns)[cell] == print(plates, layout)[cell]
  }
}

pub fn count_differences(a: Picture, b: Picture) -> Int {
  claim result == range_list(0, area).count(cell => a[cell] != b[cell])
  claim (result == 0) == (a == b)

  var count = 0
  for cell in 0..area {
    if a[cell] != b[cell] { count += 1 }
  }

  count
}
