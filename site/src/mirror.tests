import random
import ./chapters { chapters }
import ./helpers { StepNumber, design_from, in_bucket_yard, sketch }
import ./seeds { Seed }
import ./story { Recording, step_count }

test "in a mirror, every piece changes sides, and left and right change places" {
  design = design_from(["S e H b T W .", ". + = . . . >", "^ . . < . . v"], "ULDRR")
  image = design_from([". W T b H e S", "< . . . = + .", "v . . > . . ^"], "URDLL")
  expect mirrored(design) == image and mirrored(image) == design
}

test "in a mirror, a gate keeps its own post when there's one on every side" {
  (side, image) =
    each((Direction.up, Direction.up), (:right, :left), (:down, :down), (:left, :right))
  var design = design_from(["S +", "+ . +", ". +"], "")
  design.place(:gate(side), 8)
  expect mirrored(design).pieces[12] == :gate(image)
}

// Whether each moment of one story, as it's drawn, is the other's with its rows written backward.
fn are_images(recording: Recording, image: Recording, struck: [Int]) -> Bool {
  (frames, image_frames) = (recording.replay(struck), image.replay(struck))
  for moment, frame in frames {
    backward = sketch(frame.yard, 5).map(row => row.split(' ').list().reversed().join(" "))
    if sketch(image_frames[moment].yard, 5) != backward { return false }
  }

  true
}

fn expect_the_same_puzzle(choice: Choice) {
  chosen = Chosen(choice)
  (rampage, image) = (chosen.rampage, mirror_of(chosen).rampage())
  expect not may_play_differently(rampage.recording.start)
  expect image.repair == rampage.repair and image.allowance == rampage.allowance
  for struck in [List<Int>(), rampage.repair] {
    expect are_images(rampage.recording, image.recording, struck)
  }

  expect mirror_of(Chosen(mirror_of(chosen))).rampage().recording == rampage.recording
}

test "a chapter's mirror is the same puzzle, and its mirror is the chapter's yard and steps" {
  set_time_limit(2m)
  expect_the_same_puzzle(:chapter(each(0..chapters.size)))
}

test "a wild rampage's mirror is the same puzzle too" {
  set_time_limit(2m)
  expect_the_same_puzzle(:wild(each(1, 2, 3, 4), each(0, 500, 4711, 999_999)))
}

// A yard that's crowded enough for its geese to meet.
fn crowded(seed: Int) -> Design {
  var dice = random.new(seed), design = Design()
  for _ in 0..20 {
    way = Direction.all[dice.below(4)]
    pieces: List<Piece> = [
      :scale,
      :nest,
      :bale,
      :bucket,
      :post,
      :post,
      :gate(way),
      :gate(way),
      :goose(way),
      :goose(way),
    ]
    design.place(pieces[dice.below(pieces.size)], dice.below(square_count)) catch _ { continue }
  }

  for number in 1..=step_count { design.insert_step(number, Direction.all[dice.below(4)]) }
  design
}

fn recording_of(design: Design) -> Recording {
  Recording { start: design.yard(), steps: design.steps }
}

test "any strikes tell the same story in the mirror, unless it's known that they may not" (
  seed: Seed,
  struck: List<StepNumber>,
) {
  design = crowded(seed)
  expect may_play_differently(design.yard())
    or are_images(recording_of(design), recording_of(mirrored(design)), struck)
}

// The proof that two flips change nothing is about designs, and a mirror starts from a recording.
test "a rampage's recording gives back just the design that it was made from" (seed: Seed) {
  design = crowded(seed)
  expect Design.copy_of(recording_of(design)) == design
}

test "only geese that start in one row, and could meet, may play differently" {
  may_differ = each((". > . <", true), (". v . <", true), (". v . ^", false), (". > . H", false))
  design = design_from(["S", may_differ.0, ". . . . . >"], "")
  expect may_play_differently(design.yard()) == may_differ.1
  expect may_play_differently(mirrored(design).yard()) == may_differ.1
}

fn chosen_from(design: Design, title: Title = "") -> Chosen {
  Chosen(:homemade(Homemade.of(design), title))
}

// Both geese want the square between them, and the one on the left gets it.
fn under_geese(letters: Str) -> Design {
  design_from(["e", ".", ".", ". . > . <", ". . S"], letters)
}

test "where geese meet differently, the mirror has its own par, and its mirror is still the first" {
  chosen = chosen_from(under_geese("UURRR" + "D".repeat(25)))
  image = Chosen(mirror_of(chosen))
  expect chosen.rampage.par() == 1 and image.rampage.par() == 3 and image.rampage.allowance == 4
  expect mirror_of(image).name() == chosen.choice.name()
}

test "there's no mirror where the geese leave nothing to repair, or no repair" {
  harmless = chosen_from(under_geese("UULRU" + "D".repeat(25)))
  expect mirror_of(harmless) fails Flaw.nothing_to_repair
  hopeless = chosen_from(under_geese("UURRR" + "D".repeat(23) + "RR"))
  expect mirror_of(hopeless) fails Flaw.no_repair
}

test "a mirror is titled after what was showing, up to forty characters" {
  design = in_bucket_yard("UD".repeat(14) + "RL")
  for (typed, shown) in [
    (Text(""), Text("Mirror of Homemade Rampage")),
    ("  ", "Mirror of Homemade Rampage"),
    ("The Great Bucket Disaster of Market Day", "Mirror of The Great Bucket Disaster of M"),
    ("🐷".repeat(40), "Mirror of " + "🐷".repeat(30)),
  ] {
    expect mirror_of(chosen_from(design, typed)).title() == shown
  }
}
