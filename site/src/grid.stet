// The squares of the farmyard. x counts from the left, and y from the top.
import json { Json }

pub const columns = 7
pub const rows = 5
pub const square_count = columns * rows

// Links and saved strikes depend on the letters, so none may change.
pub table Direction | dx: Int | dy: Int | letter: Ascii {
  up                | 0       | -1      | 'U'
  right             | 1       | 0       | 'R'
  down              | 0       | 1       | 'D'
  left              | -1      | 0       | 'L'
}

pub Direction is Json

pub fn Direction.of_letter(letter: u8) -> Direction? {
  Direction.all.first_where(direction => direction.letter == letter)
}

pub table opposite(direction: Direction) -> Direction {
  :up    => :down
  :right => :left
  :down  => :up
  :left  => :right
}

pub data Square { x: Int, y: Int }

pub fn Square.toward(self, direction: Direction) -> Square {
  Square { x: @x + direction.dx, y: @y + direction.dy }
}

pub fn Square.is_in_yard(self) -> Bool { 0 <= @x < columns and 0 <= @y < rows }

// How many steps apart two squares are, if nothing is in the way.
pub fn Square.distance_to(self, other: Square) -> Int {
  (@x - other.x).abs() + (@y - other.y).abs()
}

// Squares are numbered from 0, in reading order.
pub type Spot = Int where 0 <= it < square_count

pub fn square_at(spot: Int) -> Square { Square { x: spot % columns, y: spot / columns } }

pub fn spot_of(square: Square) -> Spot {
  require square.is_in_yard()
  claim square_at(result) == square

  square.y * columns + square.x
}

pub fn spot_beside(spot: Int, side: Direction) -> Spot? {
  square = square_at(spot).toward(side)
  if square.is_in_yard() { spot_of(square) } else { none }
}

// Both the code and its claims rely on these helpers, so this says what they mean.
pub proof fn directions_are_true(square: Square, direction: Direction) {
  require square.is_in_yard()

  spec next = square.toward(direction)
  claim match direction {
    :up => next.x == square.x and next.y == square.y - 1
    :right => next.x == square.x + 1 and next.y == square.y
    :down => next.x == square.x and next.y == square.y + 1
    :left => next.x == square.x - 1 and next.y == square.y
  }

  claim next.toward(opposite(direction)) == square
}

pub proof fn the_yard_is_seven_by_five(square: Square) {
  claim square.is_in_yard() == (0 <= square.x <= 6 and 0 <= square.y <= 4)
}
