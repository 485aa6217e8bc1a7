import ./chapters { chapters }
import ./helpers { design_from, in_bucket_yard }

fn words_on(design: Design) -> Text { Verdict.on(design).words() }

test "the verdict is the first that applies" {
  expect words_on(Design()) == "Put down a nest."
  expect words_on(design_from(["S"], "UD".repeat(15))) == "Put down a nest."
  for (letters, words) in [
    (Text(""), "30 steps to go."),
    ("UD".repeat(14) + "U", "1 step to go."),
    ("UD".repeat(15), "Nothing to repair."),
    ("UD".repeat(14) + "RL", "Par 2, with 1 repair."),
    ("UD".repeat(13) + "RRRR", "Par 4, with 1 repair."),
    ("UUUDD" + "UD".repeat(10) + "RRRRR", "No repair in 4 strikes or fewer."),
  ] {
    expect words_on(in_bucket_yard(letters)) == words
  }
}

test "the verdict on a copied chapter follows changes to its yard" {
  var design = Design.copy_of(chapters[0].rampage().recording)
  expect words_on(design) == "Par 1, with 4 repairs."
  design.place(:tree, 8)
  expect words_on(design) == "Par 4, with 1 repair."
  design.place(:nest, 8)
  expect words_on(design) == "No repair in 4 strikes or fewer."
  expect words_on(Design.copy_of(chapters[7].rampage().recording)) == "Par 3, with 6 repairs."
}

test "a piglet that's off the scale needs a repair, even if it breaks no eggs" {
  expect words_on(design_from(["e", ".", ". . . S"], "UD".repeat(14) + "RR"))
    == "Par 2, with 1 repair."
}

fn invented_in(design: Design, par: Par) -> Design? {
  for round in 0..40 {
    if reinvented(design, par, round, round) is some(found) { return found }
  }

  none
}

test "steps of any par are soon invented, in yards that are bare, cramped or safe for eggs" {
  set_time_limit(2m)
  corner: List<Str> = each(
    ["e", ".", ". . . S"],
    [".", ".", ". . . S b e e"],
    ["e T", "T", ". . . S"],
    ["S e", "e"],
    ["S . T e", "T T"],
    ["S . . . . . e", "T T T T T T T"],
    ["v . . . . . v", ". b H e", ". . . S = +", ". e", "> . . . . . <"],
  )

  for par in 1..=4 {
    found = invented_in(design_from(corner, ""), par) else panic("nothing was invented")
    expect words_on(found).starts_with("Par {par},")
  }
}
