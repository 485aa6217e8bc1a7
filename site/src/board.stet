// The workshop's yard, and the pieces that can be put in it.
import ./address
import ./design { Piece }
import ./grid { Direction, Spot, spot_beside, square_at, square_count }
import ./playhead
import ./refusals
import ./stage { Stage }
import ./workbench

// The gate stands for one on any post.
const pieces: List<Piece> = [
  :grass, :scale, :nest, :bale, :bucket, :tree, :trough, :post, :gate(:up),
  :goose(:up), :goose(:right), :goose(:down), :goose(:left),
]

table label_of(piece: Piece) -> Literal {
  :grass         => "Grass"
  :scale         => "Scale"
  :nest          => "Nest"
  :bale          => "Bale"
  :bucket        => "Bucket"
  :tree          => "Tree"
  :trough        => "Trough"
  :post          => "Post"
  :gate(_)       => "Gate"
  :goose(:up)    => "Goose up"
  :goose(:right) => "Goose right"
  :goose(:down)  => "Goose down"
  :goose(:left)  => "Goose left"
}

table sprite_of(piece: Piece) -> Literal? {
  :grass    => none
  :scale    => "scale"
  :nest     => "nest"
  :bale     => "bale"
  :bucket   => "bucket"
  :tree     => "tree"
  :trough   => "trough"
  :post     => "post"
  :gate(_)  => "hinged"
  :goose(_) => "goose"
}

table side_words(side: Direction) -> Str {
  :up    => "Above"
  :right => "Right"
  :down  => "Below"
  :left  => "Left"
}

table arrow_for(key: Str) -> Direction? {
  "ArrowUp"    => :up
  "ArrowRight" => :right
  "ArrowDown"  => :down
  "ArrowLeft"  => :left
  else         => none
}

var held = Piece.nest

// The one square that Tab stops at.
var cursor: Spot = square_count / 2

// The square of a gate that's waiting for its maker to choose a post.
pub var waiting_gate: Spot? = none

task drop_question {
  restart on workbench.draft, @held, address.is_workshop()

  @waiting_gate = none
}

pub view Palette() {
  <div class="pieces" role="group" aria-label="Pieces">
    for i, piece in pieces key i {
      <button
        class="plain piece"
        aria-pressed={piece == @held}
        on.click={
          @held = piece
          playhead.jump_to(0)
        }
      >
        <svg class="sprite" viewBox="-58 -58 116 116" aria-hidden="true">
          if sprite_of(piece) is some(sprite) {
            <use href="#{sprite}" class.mirrored={piece == :goose(:left)}/>
          }
          if piece is :goose(heading) { <use href="#pointer" class="pointing-{heading.name}"/> }
        </svg>
        {label_of(piece)}
      </button>
    }
  </div>
}

// The side of the waiting gate that this square is on, if it has one of the posts on offer.
fn offered_side(spot: Spot) -> Direction? {
  gate = try @waiting_gate
  workbench.draft.design.post_sides(gate).first_where(side => spot_beside(gate, side) == spot)
}

fn press(spot: Spot) {
  if offered_side(spot) is some(side) { return hang_gate(side) }
  @waiting_gate = none
  design = workbench.draft.design
  if @held is not :gate(_) { return workbench.place(@held, spot) }

  // A gate that has no post, or that's on the scale, is left for the rules to refuse.
  sides = design.post_sides(spot)
  if sides.size > 1 and design.pieces[spot] != :scale {
    refusals.withdraw(:draft)
    playhead.jump_to(0)
    @waiting_gate = spot
    Window.scroll_into_view("post-question")
  } else {
    workbench.place(:gate(sides.first() else :up), spot)
  }
}

fn hang_gate(side: Direction) {
  if @waiting_gate.take() is some(spot) { workbench.place(:gate(side), spot) }
}

// The arrow keys move between squares only for someone who is placing pieces by keyboard.
fn settle_focus(click: PointerEvent) {
  if @waiting_gate is not none { return }
  Window.focus(if click.click_count == 0 { "square-{@cursor}" } else { "board" })
}

fn steer(event: KeyEvent) {
  if event.alt or event.ctrl or event.meta { return }
  side = arrow_for(event.key) else return
  event.prevent_default()
  event.stop_propagation()
  if spot_beside(@cursor, side) is some(spot) { Window.focus("square-{spot}") }
}

pub view Board() {
  live design = workbench.draft.design

  <div id="board" class="proscenium" tabindex="-1">
    <Stage frames={workbench.frames} old_frames={workbench.frames} steps={@design.steps}/>
    <div class="squares" role="group" aria-label="Squares, as they start">
      for spot in 0..square_count {
        at = square_at(spot)
        <button
          id="square-{spot}"
          class="plain"
          class.waiting={@waiting_gate == spot}
          class.offered={offered_side(spot) is not none}
          tabindex={if spot == @cursor { 0 } else { -1 }}
          aria-label="Column {at.x + 1}, row {at.y + 1}: {label_of(@design.pieces[spot])}"
          on.focus={@cursor = spot}
          on.keydown={steer(event)}
          on.click={
            press(spot)
            settle_focus(event)
          }
        ></button>
      }
    </div>
  </div>
}

// This isn't a dialog, which would cover the posts.
pub view PostQuestion(gate: Spot) {
  fn cancel() {
    @waiting_gate = none
    Window.focus("square-{@cursor}")
  }

  <div
    id="post-question"
    class="post-question"
    role="group"
    aria-label="Which post?"
    on.keydown={
      event.stop_propagation()
      if event.key == "Escape" { cancel() }
    }
  >
    <b>"Which post?"</b>
    for i, side in workbench.draft.design.post_sides(gate) key side {
      <button
        class="small"
        autofocus={i == 0}
        on.click={
          hang_gate(side)
          settle_focus(event)
        }
      >
        {side_words(side)}
      </button>
    }
    <button class="ghost small" on.click={cancel()}>"Cancel"</button>
  </div>
}
