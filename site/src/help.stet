// The dialog that explains the game.
import icons { Icon }
import widgets/dialog
import widgets/shortcuts
import ./address
import ./keys
import ./symbols { Badge }

table Entry | sprite: Literal | words: Str {
  scale     | "scale"         | "The piglet starts on the scale, and has to end there."
  nest      | "nest"          | "Eggs smash under a trotter, a bale, a bucket or a gate."
  bale      | "bale"          | "A bale moves one square, if there's room behind it."
  bucket    | "bucket"        | "A bucket rolls until it meets something solid."
  gate      | "hinged"        | "A gate that's pushed from the side swings a quarter turn."
  tree      | "tree"          | "Trees, troughs, posts and the fence never budge."
  goose     | "goose"         | "A goose waddles once a turn, and turns round when it's stuck."
}

pub view Help(on.close) {
  <dialog.Dialog class="help" aria-label="How to play" on.close={on.close()}>
    <header>
      <h2>"How to play"</h2>
      <button class="ghost icon" aria-label="Close" on.click={on.close()}>
        <Icon name={icons.x}/>
      </button>
    </header>
    <p>
      "The piglet took thirty steps, and the timeline shows them all. Press the scissors under one "
      "to strike it out. The rest replay in the same order and the same directions, but from "
      "different squares. A step that bumps into something still uses its turn."
    </p>
    <p>
      "Leave every egg whole and the piglet on the scale. Par is the fewest strikes that will do, "
      "and you're allowed one more. You can restore a step and try another as often as you like."
    </p>
    <ul class="cast">
      for entry in Entry.all {
        <li><Badge sprite={entry.sprite}/>{entry.words}</li>
      }
    </ul>
    <section class="wide-only">
      <h3>"Keys"</h3>
      if address.is_workshop() {
        <shortcuts.Sheet commands={keys.workshop_commands}/>
      } else {
        <shortcuts.Sheet commands={keys.commands}/>
      }
    </section>
  </dialog.Dialog>
}
