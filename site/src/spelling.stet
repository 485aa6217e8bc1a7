// Writes a design with a letter for each square and each step, and reads it back. Links that have
// been sent and strikes that have been saved depend on these letters, so none may change.
import ./design { Design, Piece }
import ./grid { Direction }

// A gate's letter is the side that its post is on, and a goose's is its heading.
table letter_of(piece: Piece) -> Ascii {
  :grass         => 'o'
  :scale         => 'S'
  :nest          => 'e'
  :bale          => 'H'
  :bucket        => 'b'
  :tree          => 'T'
  :trough        => 'W'
  :post          => 'P'
  :gate(:up)     => 'u'
  :gate(:right)  => 'r'
  :gate(:down)   => 'd'
  :gate(:left)   => 'l'
  :goose(:up)    => 'U'
  :goose(:right) => 'R'
  :goose(:down)  => 'D'
  :goose(:left)  => 'L'
}

table piece_for(letter: u8) -> Piece? {
  'o'  => :grass
  'S'  => :scale
  'e'  => :nest
  'H'  => :bale
  'b'  => :bucket
  'T'  => :tree
  'W'  => :trough
  'P'  => :post
  'u'  => :gate(:up)
  'r'  => :gate(:right)
  'd'  => :gate(:down)
  'l'  => :gate(:left)
  'U'  => :goose(:up)
  'R'  => :goose(:right)
  'D'  => :goose(:down)
  'L'  => :goose(:left)
  else => none
}

// The claims below hold the letters in grid.stet to these.
spec fn step_for(letter: u8) -> Direction? {
  match letter {
    'U' => some(:up)
    'R' => some(:right)
    'D' => some(:down)
    'L' => some(:left)
    else => none
  }
}

pub fn spell_yard(design: Design) -> Text {
  claim result.size == design.pieces.size
  claim every i, piece in design.pieces { piece_for(result[i]) == piece }

  var letters = ""
  for piece in design.pieces { letters.push(letter_of(piece)) }
  letters
}

pub fn spell_steps(design: Design) -> Text {
  claim result.size == design.steps.size
  claim every i, step in design.steps { step_for(result[i]) == step }

  var letters = ""
  for step in design.steps { letters.push(step.letter) }
  letters
}

spec fn spells(yard_letters: Str, step_letters: Str, design: Design) -> Bool {
  yard_letters.size == design.pieces.size
    and step_letters.size == design.steps.size
    and (every i, piece in design.pieces { piece_for(yard_letters[i]) == piece })
    and every i, step in design.steps { step_for(step_letters[i]) == step }
}

pub fn read_design(yard_letters: Str, step_letters: Str) -> Design? {
  claim if result is some(design) { spells(yard_letters, step_letters, design) }
  claim every design: Design {
    if spells(yard_letters, step_letters, design) { result == design }
  }

  prove every letter: u8 { Direction.of_letter(letter) == step_for(letter) }
  var pieces = List<Piece>(), steps = List<Direction>()
  for letter in yard_letters.bytes { pieces.push(try piece_for(letter)) }
  for letter in step_letters.bytes { steps.push(try Direction.of_letter(letter)) }

  Design.of(pieces, steps)
}

pub proof fn a_design_reads_back(design: Design) {
  claim read_design(spell_yard(design), spell_steps(design)) == design
}
