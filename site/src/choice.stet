// Which rampage to play.
import ./chapters { chapters }
import ./draft { Title, design_named, name_of, shown_title }
import ./homemade { Homemade }
import ./rampage { Par, Rampage }
import ./seeds { Seed }
import ./wild { wild_rampage }

pub type Choice =
  | chapter(index: Int)
  | wild(par: Par, seed: Seed)
  | homemade(made: Homemade, title: Title)

// A choice's name is in the page's address, and in what's saved.
pub fn Choice.name(self) -> Text {
  match self {
    :chapter(index) => "{index + 1}"
    :wild(par, seed) => "{par}-{seed}"
    :homemade(made, _) => name_of(made.design)
  }
}

// Only a homemade rampage takes the title.
pub fn Choice.named(name: Str, title: Str = "") -> Choice? {
  claim if result is some(:chapter(index)) { 0 <= index < chapters.size }

  if design_named(name) is some(design) {
    made = Homemade.of(design) catch _ { return none }
    return Choice.homemade(made, try Title.of(title))
  }

  (first, second) = name.cut('-')
  number = try first.to_int()
  if second is some(seed) {
    return Choice.wild(try Par.of(number), try Seed.of(try seed.to_int()))
  }

  if 1 <= number <= chapters.size { Choice.chapter(number - 1) } else { none }
}

// An address leads back to the choice that it was made for, so no two rampages share a name.
pub proof fn a_name_reads_back(choice: Choice, any_title: Str) {
  require if choice is :chapter(index) { 0 <= index < chapters.size }
  claim match choice {
    :homemade(made, title) => Choice.named(choice.name(), title) is some(:homemade(again, shown))
      and again.design == made.design
      and again.rampage.recording == made.rampage.recording
      and again.rampage.allowance == made.rampage.allowance
      and shown == title
    else => Choice.named(choice.name(), any_title) == some(choice)
  }
}

// Homemade rampages share their strikes and score just when they have the same yard and steps, and
// never with a chapter or a wild rampage.
pub proof fn a_homemade_name_is_its_own(made: Homemade, title: Title, other: Choice) {
  spec is_same = other is :homemade(twin, _) and twin.design == made.design
  claim (Choice.homemade(made, title).name() == other.name()) == is_same
}

// The title that a maker typed, which has to be kept beside the name.
pub fn Choice.typed_title(self) -> Text {
  if self is :homemade(_, title) { title } else { "" }
}

pub fn Choice.is_called(self, name: Str, title: Str) -> Bool {
  @name() == name and @typed_title() == title
}

pub fn Choice.title(self) -> Text {
  match self {
    :chapter(index) => "{index + 1}. {chapters[index].title}"
    :wild(_, seed) => "Wild Rampage No. {seed}"
    :homemade(_, title) => shown_title(title)
  }
}

pub fn Choice.blurb(self) -> Text {
  match self {
    :chapter(index) => chapters[index].blurb
    :wild(_, _) => "Made up on the spot. Send a friend the address to challenge them."
    :homemade(_, _) => "Made in the workshop. Send a friend the address to challenge them."
  }
}

pub fn Choice.rampage(self) -> Rampage {
  match self {
    :chapter(index) => chapters[index].rampage()
    :wild(par, seed) => wild_rampage(par, seed)
    :homemade(made, _) => made.rampage
  }
}

// A choice along with its rampage, which is kept because a wild one is slow to invent.
pub type Chosen { pub readonly choice: Choice, pub readonly rampage: Rampage }
  claim @rampage == @choice.rampage()

pub fn Chosen.new(choice: Choice) -> Chosen {
  claim result.choice == choice

  Chosen { choice, rampage: choice.rampage() }
}
