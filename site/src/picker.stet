// The dialog in which a rampage is chosen.
import icons { Icon }
import router
import widgets/dialog
import ./address
import ./chapters { chapters }
import ./choice { Choice }
import ./draft { name_of, shown_title }
import ./figures { Ground, Miniature, Piglet, Things }
import ./listing
import ./motion { Scene }
import ./navigation
import ./rampage { highest_par }
import ./rosette { Rosette }
import ./scorebook
import ./seeds { new_seed }
import ./shelf { Listed }
import ./story { Frame }
import ./yard { Yard }

pub view Picker(on.close) {
  fn pick(choice: Choice) { open(address.of_choice(choice)) }

  fn open(to: Href) {
    router.push(to)
    on.close()
  }

  <dialog.Dialog class="picker" aria-label="Rampages" on.close={on.close()}>
    <header>
      <h2>"Rampages"</h2>
      <button class="ghost icon" aria-label="Close" on.click={on.close()}>
        <Icon name={icons.x}/>
      </button>
    </header>
    <ol class="tiles">
      for index in 0..chapters.size {
        <li><ChapterTile index={index} on.pick={pick(:chapter(index))}/></li>
      }
    </ol>
    <div class="offer">
      <p><b>"Wild rampages"</b>" are made up on the spot, and they never run out."</p>
      for par in 1..=highest_par {
        <button on.click={pick(:wild(par, new_seed()))}>
          <Icon name={icons.dices}/>"Wild, par {par}"
        </button>
      }
    </div>
    <div class="offer">
      <p><b>"Homemade rampages"</b>" are your own, and those that friends have sent you."</p>
      <button on.click={open(address.of_workshop())}><Icon name={icons.hammer}/>"Workshop"</button>
    </div>
    <ol class="tiles homemade" aria-label="Homemade rampages" tabindex="-1">
      for item in listing.items key name_of(item.draft.design) {
        <li><HomemadeTile item={item} on.pick={open(address.of_draft(item.draft))}/></li>
      }
    </ol>
  </dialog.Dialog>
}

view ChapterTile(index: Int, on.pick) {
  choice = Choice.chapter(index)

  <Tile
    id="chapter-{index + 1}"
    name={choice.name()}
    heading={choice.title()}
    yard={chapters[index].yard()}
    par={chapters[index].par}
    on.click={on.pick()}
  />
}

view HomemadeTile(item: Listed, on.pick) {
  heading = shown_title(item.draft.title)

  <Tile
    name={name_of(item.draft.design)}
    heading={heading}
    yard={item.draft.design.yard()}
    par={item.par}
    on.click={on.pick()}
  />
  <button
    class="ghost small"
    aria-label="Remove {heading}"
    on.click={listing.remove(item.draft.design)}
  >
    <Icon name={icons.x}/>"Remove"
  </button>
}

view Tile(name: Str, heading: Str, yard: Yard, par: Int, ...button) {
  live start = Frame { yard }
  live scene = Scene { before: @start, after: @start, facing: :down, progress: 1.0 }

  <button
    class="plain tile"
    aria-current={name == navigation.choice.name() and not address.is_workshop()}
    ...
  >
    <Miniature>
      <Ground scene={@scene}/>
      <Things scene={@scene}/>
      <Piglet scene={@scene}/>
    </Miniature>
    <b>{heading}</b>
    if scorebook.progress.best_for(name, par) is some(best) {
      <small>"Par {par}, repaired in {best}"</small>
      <Rosette is_gold={best <= par}/>
    } else {
      <small>"Par {par}"</small>
    }
  </button>
}
