// Which rampage to play.
import ./chapters { chapters }
import ./rampage { Rampage }

pub type Choice = chapter(index: Int)

// A choice's name is in the page's address, and in what's saved.
pub fn Choice.name(self) -> Text {
  match self {
    :chapter(index) => "{index + 1}"
  }
}

pub fn Choice.named(name: Str) -> Choice? {
  number = try name.to_int()
  if 1 <= number <= chapters.size { Choice.chapter(number - 1) } else { none }
}

pub fn Choice.title(self) -> Text {
  match self {
    :chapter(index) => "{index + 1}. {chapters[index].title}"
  }
}

pub fn Choice.blurb(self) -> Text {
  match self {
    :chapter(index) => chapters[index].blurb
  }
}

pub fn Choice.rampage(self) -> Rampage {
  match self {
    :chapter(index) => chapters[index].rampage()
  }
}
