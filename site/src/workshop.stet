// The workshop's layout. workbench.stet has its draft.
import icons { Icon }
import router
import ./address
import ./board { Board, Palette, PostQuestion }
import ./design { Design }
import ./game
import ./narration
import ./recorder { Recorder }
import ./refusals { RefusalLine }
import ./sharing { Sharing }
import ./workbench

pub view Workshop() {
  <main class="workshop">
    <section class="story" aria-label="The yard">
      <hgroup>
        <h2>"Workshop"</h2>
        <p class="wide-only">"Lay out a yard, and record thirty steps that go wrong."</p>
      </hgroup>
      <div class="theater">
        <Board/>
        <div class="outcome">
          <p class="verdict" class.success={sharing.verdict is some(:playable(_, _))} role="status">
            if sharing.verdict is some(verdict) { {verdict.words()} } else { "Checking…" }
          </p>
          <button disabled={not workbench.can_undo} on.click={workbench.undo_change()}>
            <Icon name={icons.undo_2}/>"Undo"
          </button>
        </div>
        <div class="remark">
          <RefusalLine at={:under_yard}/>
          if board.waiting_gate is some(gate) {
            <PostQuestion gate={gate}/>
          } else if not refusals.is_said(:under_yard) {
            <p class="moment-words">
              if workbench.moment > 0 { <b>"Step {workbench.moment}. "</b> }
              {narration.describe_moment(
                workbench.frames, workbench.draft.design.steps, workbench.moment,
              )}
            </p>
          }
        </div>
      </div>
    </section>
    <div class="bench">
      <section aria-label="Lay out the yard">
        <header>
          <h3>"Yard"</h3>
          <p>"Choose a piece, and press a square."</p>
          <button class="small" on.click={workbench.start_from(Design())}>
            <Icon name={icons.eraser}/>"Clear"
          </button>
        </header>
        <Palette/>
      </section>
      <section aria-label="Record the steps">
        <header>
          <h3>"Steps"</h3>
          <p>"The arrow keys record too. Pick a step to see it or change it."</p>
        </header>
        <Recorder/>
      </section>
      <section aria-label="Play it and share it"><Sharing/></section>
    </div>
  </main>
}

// This goes with the rampage that's being played.
pub view CopyButton() {
  <button
    class="ghost"
    on.click={
      workbench.start_from(Design.copy_of(game.current.rampage.recording))
      router.push(address.of_workshop())
    }
  >
    <Icon name={icons.hammer}/>"Copy to the workshop"
  </button>
}
