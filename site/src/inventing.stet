// "Invent steps", whose search runs beside the page for up to five seconds.
import icons { Icon }
import ./background
import ./design { Design }
import ./homemade { reinvented }
import ./rampage { Par, highest_par }
import ./refusals
import ./seeds { new_seed }
import ./workbench

const patience = 5s

data Request { design: Design, par: Par }

pub view Inventing() {
  var par: Par = 2
  var request: Request? = none

  fn begin() {
    if not workbench.draft.design.pieces.has(:nest) {
      return refusals.say("Found no steps, since there's no nest to break.", :under_recording)
    }

    refusals.withdraw(:draft)
    if @request is none {
      @request = Request { design: workbench.draft.design, par: @par }
    }
  }

  task search {
    run while @request is not none

    Request { design, par: wanted } = @request else return
    var runner = await background.start(), round = 0
    loop {
      (seed, this_round) = (new_seed(), round)
      if await runner.run(() => reinvented(design, wanted, seed, this_round)) is some(found) {
        @request = none
        return workbench.replace_design(design, found)
      }

      // Without a worker, this is when the page can hear a press.
      await sleep(20ms)
      round += 1
    }
  }

  task give_up {
    run while @request is not none

    await sleep(patience)
    asked = @request.take() else return
    refusals.say("Found no steps of par {asked.par} for this yard.", :under_recording)
  }

  // Steps that were asked for before a change mustn't overwrite it.
  task drop_request {
    restart on workbench.draft.design

    @request = none
  }

  <div class="inventing">
    <select aria-label="Par to invent" value={edit @par}>
      for choice in 1..=highest_par { <option value={choice}>"Par {choice}"</option> }
    </select>
    <button aria-busy={@request is not none} on.click={begin()}>
      <Icon name={icons.dices}/>"Invent steps"
    </button>
  </div>
}
