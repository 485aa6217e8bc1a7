// Why the workshop's latest request came to nothing, said where its maker will see it.

// The parts of the workshop that a request can come from. Each has a place for the notice.
pub type Part = yard | recording | editing | title

pub var words = ""
var part = Part.yard
pub live is_by_yard = @part == :yard and not @words.is_empty()

// The words go under the yard, where they move nothing. But in the smallest windows narrow.css lets
// the yard scroll away, and a phone's keyboard can push it away from the title.
pub fn tell(said: Str, from: Part) {
  is_yard_loose = Window.matches_media("(max-height: 500px) and (max-width: 620px)")
  @words = said
  @part = if is_yard_loose or from == :title { from } else { :yard }
  Window.scroll_into_view("notice-{@part.name}")
}

pub fn clear() { @words = "" }

pub view Notice(at: Part) {
  <p id="notice-{at.name}" class="notice" role="status">
    if at == @part { {@words} }
  </p>
}
