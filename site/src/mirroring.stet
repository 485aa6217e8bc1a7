// The button that opens the present rampage's mirror, and its note about geese.
import icons { Icon }
import ./game
import ./homemade { Flaw, Verdict }
import ./mirror { may_play_differently, mirror_of }
import ./playhead

// Why the present rampage's mirror wouldn't open.
var refusal: Flaw? = none

task drop_refusal {
  restart on game.choice

  @refusal = none
}

fn open_mirror() {
  claim never uses Storage.set

  image = mirror_of(game.chosen) catch flaw {
    @refusal = flaw

    // The note is just above the button, and may push it down.
    Window.scroll_into_view("mirror")
    return
  }

  game.go_to(image)

  // A rampage that's its own mirror may keep its title too, and then the address doesn't change.
  playhead.play_from(1)

  // The page scrolls to the top, which would leave the focus out of sight.
  Window.focus("title")
}

pub view MirrorButton() {
  <p class="mirror-note" class.refused={@refusal is not none} role="status">
    if @refusal is some(flaw) {
      "The geese meet differently in the mirror, so it can't be played. "
      {Verdict.flawed(flaw).words()}
    } else if may_play_differently(game.chosen.rampage.recording.start) {
      "Geese in one row move in the other order in the mirror, so its par and repairs may differ."
    }
  </p>
  <button id="mirror" class="ghost" on.click={open_mirror()}>
    <Icon name={icons.flip_vertical_2}/>"Mirror it"
  </button>
}
