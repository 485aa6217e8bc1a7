// Tells the player why a request came to nothing, in the page and in sight. Whoever says a refusal
// also withdraws it, when it no longer applies.

// A subject has one refusal at a time, which comes and goes whatever the others do.
pub type Subject = strike | mirror | draft

pub type Place =
  | under_step(Int)
  | in_caption
  | over_mirror_button
  | under_yard
  | under_recording
  | under_editing
  | under_title

data Refusal { words: Text, place: Place }

var standing = Map<Subject, Refusal>()

table subject_at(place: Place) -> Subject {
  :under_step(_) or :in_caption => :strike
  :over_mirror_button           => :mirror
  else                          => :draft
}

// The element that the page scrolls to. The mirror's words may push its button down, so for those
// it's the button.
pub table id_at(place: Place) -> Literal {
  :under_step(_) or :in_caption => "strike-refusal"
  :over_mirror_button           => "mirror-button"
  :under_yard                   => "yard-refusal"
  :under_recording              => "recording-refusal"
  :under_editing                => "editing-refusal"
  :under_title                  => "title-refusal"
}

pub fn say(words: Str, wanted: Place) {
  place = settled(wanted)
  @standing[subject_at(place)] = Refusal { words, place }
  Window.scroll_into_view(id_at(place))
  if place == :in_caption { give_caption_back() }
}

// Words about the workshop's steps go under the yard, where they move nothing. They stay by their
// buttons only in the smallest windows, where narrow.css lets the yard scroll away.
fn settled(wanted: Place) -> Place {
  is_about_steps = wanted is :under_recording | :under_editing
  if is_about_steps and not Window.matches_media("(max-height: 500px) and (max-width: 620px)") {
    :under_yard
  } else {
    wanted
  }
}

// A row of the timeline stays, since the steps would move if it went. The caption has to come back.
action give_caption_back() {
  restart if running

  await sleep(5s)
  if is_said(:in_caption) { withdraw(:strike) }
}

pub fn withdraw(subject: Subject) {
  // This is called at every step that plays, and an edit would draw the timeline again.
  if @standing.has(subject) { _ = @standing.swap_remove(subject) }
}

pub fn words_at(place: Place) -> Text? {
  refusal = try @standing.get(subject_at(place))
  if refusal.place == place { refusal.words } else { none }
}

pub fn is_said(place: Place) -> Bool { words_at(place) is not none }

// The game draws this only when there's something to say, so it's an alert. The workshop's are
// always there, for a screen reader to watch.
pub view RefusalLine(at: Place) {
  <p
    id={id_at(at)}
    class="refusal"
    role={if subject_at(at) == :strike { "alert" } else { "status" }}
  >
    if words_at(at) is some(words) { {words} }
  </p>
}
