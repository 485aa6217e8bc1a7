// The workshop's layout. workbench.stet has its draft.
import icons { Icon }
import ./board { Board, Palette, PostQuestion }
import ./design { Design }
import ./workbench

pub view Workshop() {
  <main class="workshop">
    <section class="story" aria-label="The yard">
      <hgroup>
        <h2>"Workshop"</h2>
        <p>"Lay out a yard, and record thirty steps that go wrong."</p>
      </hgroup>
      <div class="theater">
        <Board/>
        <div class="outcome">
          <button disabled={not workbench.can_undo} on.click={workbench.undo_change()}>
            <Icon name={icons.undo_2}/>"Undo"
          </button>
        </div>
        <div class="remark">
          <p class="notice" role="status">{workbench.notice}</p>
          if board.waiting_gate is some(gate) { <PostQuestion gate={gate}/> }
        </div>
      </div>
    </section>
    <div class="bench">
      <section aria-label="Lay out the yard">
        <header>
          <h3>"Yard"</h3>
          <p>"Choose a piece, and press a square."</p>
          <button class="small" on.click={workbench.start_from(Design())}>
            <Icon name={icons.eraser}/>"Clear"
          </button>
        </header>
        <Palette/>
      </section>
    </div>
  </main>
}
