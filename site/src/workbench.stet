// The workshop's draft, which every tab shares, and this page's history of it.
import storage
import extra/undo
import ./design { Design, Piece, Refusal, Spot }
import ./draft { Draft, Title, longest_title }
import ./grid { Direction }
import ./notice { Part }
import ./playhead

live saved =
  storage.slot("piglet-draft", Draft { design: Design() }, on.outside_change: note_change())

pub live draft = @saved.value
pub live frames = @draft.design.frames()

// The moment that's showing, whose step is the one to change.
pub live moment = min(playhead.moment, @draft.design.steps.size)

// Another tab's change is a step here too, so Undo never takes back more than one.
var history = undo.History<Draft>.new(max_steps: Size.largest())
var last_seen = @saved.value
pub live can_undo = @history.can_undo()

// The keystrokes of one visit to the title's field are one step.
var is_typing = false

fn note_change() {
  if @draft == @last_seen { return }
  @is_typing = false
  @history.record(replace(edit @last_seen, @draft))
  notice.clear()
}

// A tab that's been frozen may not have heard what the others have saved.
fn catch_up() {
  @saved.read_again()
  note_change()
}

// Returns false if the change is refused.
pub fn change(from: Part, make_change: pure fn(edit Draft) fails Refusal) -> Bool {
  catch_up()
  @saved.change(it => make_change(edit it)) catch refusal {
    notice.tell(reason_for(refusal), from)
    return false
  }

  notice.clear()
  note_change()
  true
}

table reason_for(refusal: Refusal) -> Str {
  :on_the_scale   => "Nothing can replace the scale. Move it first."
  :no_post        => "A gate needs a post beside it."
  :too_many_geese => "There's room for four geese at most."
  :too_many_steps => "There are thirty steps already."
  :no_such_step   => "That step isn't there any more."
}

pub fn undo_change() {
  catch_up()
  var earlier = @draft
  if not @history.undo(edit earlier) { return }
  @is_typing = false
  @last_seen = earlier
  @saved.set(earlier)
  notice.clear()
}

pub fn retitle(typed: Str) {
  title =
    Title.of(typed) else return notice.tell("A title has up to {longest_title} characters.", :title)
  catch_up()
  if not @is_typing { @history.record(@draft) }
  @saved.change(it => it.title = copy title)
  @last_seen = @draft
  @is_typing = true
  notice.clear()
}

pub fn end_typing() { @is_typing = false }

// Pieces go in the yard as it starts, so that's what is shown next.
pub fn place(piece: Piece, spot: Spot) {
  if change(:yard, it => it.design.place(piece, spot)) { playhead.jump_to(0) }
}

pub fn start_from(design: Design) {
  if change(:yard, it => it = Draft { design }) { playhead.jump_to(0) }
}

pub fn record_step(direction: Direction) {
  if change(:recording, it => it.design.insert_step(it.design.steps.size + 1, direction)) {
    playhead.watch(@draft.design.steps.size)
  }
}

pub fn insert_step(number: Int, direction: Direction) {
  if change(:editing, it => it.design.insert_step(number, direction)) { playhead.watch(number) }
}

pub fn change_step(number: Int, direction: Direction) {
  if change(:editing, it => it.design.change_step(number, direction)) { playhead.watch(number) }
}

pub fn remove_step(number: Int) {
  if change(:editing, it => it.design.remove_step(number)) {
    playhead.jump_to(min(number, @draft.design.steps.size))
  }
}

// A refusal is about what was showing, so it makes way for the next moment's words.
task drop_notice {
  restart on playhead.moment

  notice.clear()
}

// Does nothing if another tab has changed the design since it was `before`.
pub fn replace_design(before: Design, after: Design) {
  if change(:recording, it => if it.design == before { it.design = copy after }) {
    playhead.jump_to(after.steps.size)
  }
}
