// The verdict on the workshop's draft, and the ways to play it and send it.
import icons { Icon }
import ./address
import ./background
import ./choice { Choice }
import ./draft { Draft }
import ./homemade { Judged, Verdict }
import ./listing
import ./navigation
import ./refusals { RefusalLine }
import ./story { step_count }
import ./workbench

live design = workbench.draft.design
var judged: Judged? = none

// This is none while the present draft is being judged.
pub live verdict: Verdict? = @judged?.verdict_on(@design)

task judge {
  run while address.is_workshop()
  restart on @design

  // Only a whole recording needs a search, which is slow enough to hold up the next press.
  asked = @design
  @judged = if asked.steps.size < step_count {
    Judged(asked)
  } else {
    var runner = await background.start()
    await runner.run(() => Judged(asked))
  }
}

live playable: Choice? = if @verdict is some(:playable(made, _)) {
  some(:homemade(made, workbench.draft.title))
} else {
  none
}

// Playing the draft or copying its link lists it.
fn use_draft() -> Choice? {
  choice = try @playable
  listing.note_use(choice)
  choice
}

fn play() {
  if use_draft() is some(choice) { navigation.go_to(choice) }
}

data Copying { draft: Draft, link: Text, is_copied: Bool }

pub view Sharing() {
  var latest: Copying? = none

  action copy_link() {
    skip if running

    choice = use_draft() else return
    (shared, link) = (copy workbench.draft, address.in_full(address.of_choice(choice)))
    is_copied = await Clipboard.write(link)
    @latest = Copying { draft: shared, link, is_copied }
    if not is_copied { Window.scroll_into_view("link-to-copy") }
  }

  live copying = if @latest?.draft == workbench.draft { @latest } else { none }

  <div class="sharing">
    <TitleField/>
    <button class="primary" disabled={@playable is none} on.click={play()}>
      <Icon name={icons.play}/>"Play it"
    </button>
    <button disabled={@playable is none} on.click={copy_link()}>
      <Icon name={icons.link}/>"Copy link"
    </button>
    <RefusalLine at={:under_title}/>
    <p class="copying" role="status">
      if @copying is some(copying) {
        if copying.is_copied {
          "Link copied."
        } else {
          "This browser wouldn't copy it, so here it is."
        }
      }
    </p>
    if @copying is some(copying) and not copying.is_copied {
      <input id="link-to-copy" aria-label="Link" readonly autofocus value={copying.link}/>
    }
  </div>
}

// The field has a var of its own, so that typing which is refused can be taken out of it again.
view TitleField() {
  var typed = Text(workbench.draft.title)

  task follow_draft {
    restart on workbench.draft.title

    @typed = workbench.draft.title
  }

  <label>
    "Title"
    <input
      placeholder="Homemade Rampage"
      autocomplete="off"
      value={edit @typed}
      on.input={
        workbench.retitle(value)
        @typed = workbench.draft.title
      }
      on.blur={workbench.end_typing()}
    />
  </label>
}
