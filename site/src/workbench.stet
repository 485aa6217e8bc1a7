// The workshop's draft, which every tab shares, and this page's history of it.
import storage
import extra/undo
import ./design { Design, Piece, EditError }
import ./draft { Draft, Title, longest_title }
import ./grid { Direction, Spot }
import ./playhead
import ./refusals { Place }

live saved =
  storage.slot("piglet-draft", Draft { design: Design() }, on.outside_change: note_change())

pub live draft = @saved.value
pub live frames = @draft.design.frames()

// The moment that's showing, whose step is the one to change.
pub live moment = min(playhead.moment, @draft.design.steps.size)

// Another tab's change is a step here too, so Undo never takes back more than one.
var history = undo.History<Draft>.new(max_steps: Size.largest())
var last_seen = @saved.value
pub live can_undo = @history.can_undo()

// The keystrokes of one visit to the title's field are one step.
var is_typing = false

fn note_change() {
  if @draft == @last_seen { return }
  @is_typing = false
  @history.record(replace(edit @last_seen, @draft))
  refusals.withdraw(:draft)
}

// A tab that's been frozen may not have heard what the others have saved.
fn catch_up() {
  @saved.read_again()
  note_change()
}

// Returns false if the change is refused, and says why for the controls at `place`.
pub fn change(place: Place, make_change: pure fn(edit Draft) fails EditError) -> Bool {
  catch_up()
  @saved.change(it => make_change(edit it)) catch error {
    refusals.say(reason_for(error), place)
    return false
  }

  refusals.withdraw(:draft)
  note_change()
  true
}

table reason_for(error: EditError) -> Str {
  :on_the_scale   => "Nothing can replace the scale. Move it first."
  :no_post        => "A gate needs a post beside it."
  :too_many_geese => "There's room for four geese at most."
  :too_many_steps => "There are thirty steps already."
  :no_such_step   => "That step isn't there any more."
}

pub fn undo_change() {
  catch_up()
  var earlier = @draft
  if not @history.undo(edit earlier) { return }
  @is_typing = false
  @last_seen = earlier
  @saved.set(earlier)
  refusals.withdraw(:draft)
}

// A phone's keyboard can push the yard out of sight, so a title is refused under its field.
pub fn retitle(typed: Str) {
  title = Title.of(typed)
    else return refusals.say("A title has up to {longest_title} characters.", :under_title)

  catch_up()
  if not @is_typing { @history.record(@draft) }
  @saved.change(it => it.title = copy title)
  @last_seen = @draft
  @is_typing = true
  refusals.withdraw(:draft)
}

pub fn end_typing() { @is_typing = false }

// Pieces go in the yard as it starts, so that's what is shown next.
pub fn place(piece: Piece, spot: Spot) {
  if change(:under_yard, it => it.design.place(piece, spot)) { playhead.jump_to(0) }
}

pub fn start_from(design: Design) {
  if change(:under_yard, it => it = Draft { design }) { playhead.jump_to(0) }
}

pub fn record_step(direction: Direction) {
  if change(:under_recording, it => it.design.insert_step(it.design.steps.size + 1, direction)) {
    playhead.watch(@draft.design.steps.size)
  }
}

pub fn insert_step(number: Int, direction: Direction) {
  if change(:under_editing, it => it.design.insert_step(number, direction)) {
    playhead.watch(number)
  }
}

pub fn change_step(number: Int, direction: Direction) {
  if change(:under_editing, it => it.design.change_step(number, direction)) {
    playhead.watch(number)
  }
}

pub fn remove_step(number: Int) {
  if change(:under_editing, it => it.design.remove_step(number)) {
    playhead.jump_to(min(number, @draft.design.steps.size))
  }
}

// A refusal is about what was showing, so it makes way for the next moment's words.
task drop_refusal {
  restart on playhead.moment

  refusals.withdraw(:draft)
}

// Does nothing if another tab has changed the design since it was `before`.
pub fn replace_design(before: Design, after: Design) {
  if change(:under_recording, it => if it.design == before { it.design = copy after }) {
    playhead.jump_to(after.steps.size)
  }
}
