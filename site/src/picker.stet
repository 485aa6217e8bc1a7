// The dialog in which a rampage is chosen.
import icons { Icon }
import widgets/dialog
import ./chapters { chapters }
import ./choice { Choice }
import ./figures { Ground, Miniature, Piglet, Things }
import ./game
import ./motion { Scene }
import ./rosette { Rosette }
import ./story { Frame }

pub view Picker(on.close) {
  fn pick(choice: Choice) {
    game.go_to(choice)
    on.close()
  }

  <dialog.Dialog class="picker" aria-label="Rampages" on.close={on.close()}>
    <header>
      <h2>"Rampages"</h2>
      <button class="ghost icon" aria-label="Close" on.click={on.close()}>
        <Icon name={icons.x}/>
      </button>
    </header>
    <ol class="chapters">
      for index in 0..chapters.size {
        <li><ChapterTile index={index} on.pick={pick(:chapter(index))}/></li>
      }
    </ol>
    <div class="wild">
      <p><b>"Wild rampages"</b>" are made up on the spot, and they never run out."</p>
      for par in 1..=4 {
        <button on.click={pick(:wild(par, game.new_seed()))}>
          <Icon name={icons.dices}/>"Wild, par {par}"
        </button>
      }
    </div>
  </dialog.Dialog>
}

view ChapterTile(index: Int, on.pick) {
  live choice = Choice.chapter(index)
  live start = Frame { yard: chapters[index].yard() }
  live scene = Scene { before: @start, after: @start, facing: :down, progress: 1.0 }
  par = chapters[index].par

  <button
    class="plain chapter"
    id="chapter-{index + 1}"
    aria-current={@choice == game.choice}
    on.click={on.pick()}
  >
    <Miniature>
      <Ground scene={@scene}/>
      <Things scene={@scene}/>
      <Piglet scene={@scene}/>
    </Miniature>
    <b>{@choice.title()}</b>
    if game.progress.best_for(@choice) is some(best) {
      <small>"Par {par}, repaired in {best}"</small>
      <Rosette is_gold={best <= par}/>
    } else {
      <small>"Par {par}"</small>
    }
  </button>
}
