// The button that opens the present rampage's mirror, and its note about geese.
import icons { Icon }
import ./homemade { Verdict }
import ./mirror { may_play_differently, mirror_of }
import ./navigation
import ./playhead
import ./refusals

task drop_refusal {
  restart on navigation.choice

  refusals.withdraw(:mirror)
}

fn open_mirror() {
  claim never uses Storage.set

  image = mirror_of(navigation.chosen) catch flaw {
    words = "The geese meet differently in the mirror, so it can't be played."
    return refusals.say("{words} {Verdict.flawed(flaw).words()}", :over_mirror_button)
  }

  navigation.go_to(image)

  // A rampage that's its own mirror may keep its title too, and then the address doesn't change.
  playhead.play_from(1)

  // The page scrolls to the top, which would leave the focus out of sight.
  Window.focus("title")
}

pub view MirrorButton() {
  live refusal = refusals.words_at(:over_mirror_button)

  <p class="mirror-note" class.refusal={@refusal is not none} role="status">
    if @refusal is some(words) {
      {words}
    } else if may_play_differently(navigation.chosen.rampage.recording.start) {
      "Geese in one row move in the other order in the mirror, so its par and repairs may differ."
    }
  </p>
  <button id={refusals.id_at(:over_mirror_button)} class="ghost" on.click={open_mirror()}>
    <Icon name={icons.flip_vertical_2}/>"Mirror it"
  </button>
}
