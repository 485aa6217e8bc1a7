// The page's layout, and the claims that cover the whole page. The only state here is which dialog
// is open. README.md lists the files that have the rest.
import icons { Icon }
import site
import worker
import widgets/tooltips
import ./address
import ./background
import ./controls { Caption, StrikeButton, Transport }
import ./footnote { Footnote }
import ./game
import ./help { Help }
import ./hinting
import ./keys
import ./listing
import ./mirroring { MirrorButton }
import ./navigation
import ./picker { Picker }
import ./playhead
import ./refusals { RefusalLine }
import ./rosette { Banner }
import ./save_warning { SaveWarning }
import ./scoreboard { Scoreboard }
import ./scorebook
import ./sharing
import ./speaker { SoundButton }
import ./sprites { Sprites }
import ./stage { Stage }
import ./symbols { Badge }
import ./timeline { Timeline }
import ./workbench
import ./workshop { CopyButton, Workshop }

const config = site.Config { base: "./" }

// Only these save anything, so opening a rampage or a link can't change what's saved.
claim never uses Storage.set except [
  listing.remove,
  scorebook.apply,
  sharing.use_draft,
  workbench.change,
  workbench.retitle,
  workbench.undo_change,
]

// Strikes and scores are saved only by the game's own controls, and by nothing in the workshop.
claim never uses scorebook.apply except [
  keys.press,
  timeline.StepCard,
  controls.StrikeButton,
  footnote.Footnote,
]

// Once the page has loaded, nothing may depend on the network. A worker's script has to be
// fetched, so workers are used only by the code that can do without one.
claim never uses network
claim never uses worker.Workers except [background.start, background.Runner.run]

var is_picking = false
var is_helping = false

view Page() {
  <div
    class="page"
    on.keydown={
      if address.is_workshop() { keys.press_in_workshop(event) } else { keys.press(event) }
    }
  >
    <Sprites/>
    <Masthead/>
    if navigation.is_link_broken {
      <p class="alert warning broken-link" role="alert">
        "That link isn't a rampage that can be played."
      </p>
    }
    if address.is_workshop() { <Workshop/> } else { <Game/> }
    if @is_picking { <Picker on.close={@is_picking = false}/> }
    if @is_helping { <Help on.close={@is_helping = false}/> }
    // Beside a hint, the footnote has the warning.
    if hinting.hint is none or address.is_workshop() { <SaveWarning is_floating/> }
    <tooltips.Tooltips/>
  </div>
}

view Game() {
  <main>
    <section class="story" aria-label="The yard">
      <hgroup>
        <h2 id="title" tabindex="-1">{navigation.choice.title()}</h2>
        <p>{navigation.choice.blurb()}</p>
      </hgroup>
      <div class="theater">
        <div class="proscenium">
          <Stage
            frames={game.current.frames}
            old_frames={game.current.old_frames}
            steps={game.steps}
          />
          if playhead.has_ended and game.current.is_won() { <Banner/> }
        </div>
        <Transport/>
      </div>
      <div class="narrator">
        if refusals.is_said(:in_caption) { <RefusalLine at={:in_caption}/> } else { <Caption/> }
        <StrikeButton/>
      </div>
    </section>
    <section class="history" aria-label="The history">
      <Scoreboard/>
      <div class="sheet">
        <Timeline/>
        <Footnote/>
      </div>
      <div class="spin-offs">
        <MirrorButton/>
        <CopyButton/>
      </div>
    </section>
  </main>
}

view Masthead() {
  <header class="masthead">
    <Badge sprite="piglet-front"/>
    <h1>"Undo the Piglet"</h1>
    <p>"Strike out a few steps, so that the eggs stay whole and the piglet ends on the scale."</p>
    if not address.is_workshop() { <SoundButton/> }
    <button class="ghost" aria-label="How to play" on.click={@is_helping = true}>
      <Icon name={icons.circle_help}/>
      <span class="wide-only">"How to play"</span>
    </button>
    <button aria-label="Rampages" on.click={@is_picking = true}>
      <Icon name={icons.book_open}/>
      <span class="wide-only">"Rampages"</span>
    </button>
  </header>
}
