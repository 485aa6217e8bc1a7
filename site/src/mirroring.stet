// The button that opens the present rampage's mirror.
import icons { Icon }
import ./game
import ./mirror { mirror_of }
import ./playhead

pub view MirrorButton() {
  claim never uses Storage.set

  fn open_mirror() {
    game.go_to(mirror_of(game.chosen))

    // A rampage that's its own mirror may keep its title too, and then the address doesn't change.
    playhead.play_from(1)
  }

  <button class="ghost" on.click={open_mirror()}>
    <Icon name={icons.flip_horizontal_2}/>"Mirror it"
  </button>
}
