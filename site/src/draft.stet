// A design with its title, which is what the workshop keeps and what a link holds.
import json { Json }
import unicode
import ./design { Design }
import ./spelling { read_design, spell_steps, spell_yard }

pub const longest_title = 40
pub type Title = Text where it.char_count() <= longest_title

pub data Draft { design: Design, title: Title = "" }

pub Draft is Json

pub fn is_untitled(title: Str) -> Bool { unicode.trim(title).is_empty() }

pub fn shown_title(title: Str) -> Text {
  if is_untitled(title) { "Homemade Rampage" } else { title }
}

// The name that a design's strikes and score are saved under. The title is no part of it.
pub fn name_of(design: Design) -> Text {
  claim result.starts_with("homemade-") and design_named(result) == design

  name_with(spell_yard(design), spell_steps(design))
}

pub fn name_with(yard_letters: Str, step_letters: Str) -> Text {
  "homemade-{yard_letters}-{step_letters}"
}

pub fn design_named(name: Str) -> Design? {
  (yard_letters, step_letters) = (try name.strip_prefix("homemade-")).cut('-')
  read_design(yard_letters, try step_letters)
}
