// Shared by the tests of the rules.
import ./design { Design }
import ./grid { Direction, Square }
import ./plan
import ./story { Recording }
import ./yard { Kind, Yard }

pub type StepNumber = Int where 1 <= it <= 30

// Makes a yard from the top left corner of its plan. The rest of it is bare.
pub fn yard_from(corner: [Str]) -> Yard {
  var lines = List<Text>()
  for y in 0..grid.rows {
    var line = Text(corner.get(y) else ".")
    while line.size < grid.columns * 2 - 1 { line.add(" .") }
    lines.push(line)
  }

  plan.read_yard(lines.join("\n")) else panic("the plan can't be read")
}

pub fn steps_from(letters: Str) -> List<Direction> {
  plan.read_steps(letters) else panic("the steps can't be read")
}

// Draws the first rows of a yard as a plan does, with P for the piglet and x for smashed eggs.
pub fn sketch(yard: Yard, rows: Int = 1) -> List<Text> {
  List.filled_by(
    rows,
    y => List.filled_by(grid.columns, x => mark_at(yard, Square { x, y })).join(" "),
  )
}

fn mark_at(yard: Yard, square: Square) -> Text {
  if yard.piglet == square { return "P" }
  if yard.things.first_where(thing => thing.at == square) is some(thing) {
    return mark_of(thing.kind)
  }

  if yard.nests.first_where(nest => nest.at == square) is some(nest) {
    return if nest.is_whole { "e" } else { "x" }
  }

  if yard.scale == square { "S" } else { "." }
}

table mark_of(kind: Kind) -> Str {
  :bale     => "H"
  :bucket   => "b"
  :gate(_)  => "="
  :goose(_) => "G"
  :post     => "+"
  :tree     => "T"
  :trough   => "W"
}

// Fills the recording out by bumping into the top fence, so the steps should end on the top row.
pub fn recording_from(corner: [Str], letters: Str) -> Recording {
  var steps = steps_from(letters)
  while steps.size < story.step_count { steps.push(:up) }
  Recording { start: yard_from(corner), steps }
}

pub fn busy_yard() -> Yard {
  yard_from([". e . H . . e", ". b . . = . .", ". . H S + . T", "e . . b . . .", ". W . . . e ."])
}

pub fn design_from(corner: [Str], letters: Str) -> Design {
  pieces = Design.copy_of(recording_from(corner, "")).pieces
  Design.of(pieces, steps_from(letters)) else panic("there are too many steps")
}

pub fn in_bucket_yard(letters: Str) -> Design { design_from([".", ".", ". . . S b e e"], letters) }
