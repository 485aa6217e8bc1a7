// The hint that's showing. hints.stet works it out.
import ./game
import ./hints { Hint, first_hint }
import ./navigation
import ./refusals

pub var hint: Hint? = none

// A hint is only about the strikes that it was given for.
task drop_hint {
  restart on navigation.choice, game.current.struck

  @hint = none
}

pub fn ask_for_hint() {
  @hint = if @hint is some(given) { given.plainer() } else { first_hint(game.current) }
  given = @hint else return
  refusals.withdraw(:strike)

  // The words are just under the first step, so each scroll leaves the other in sight.
  Window.scroll_into_view("advice")
  Window.scroll_into_view("moment-{given.span().0}")
}

pub fn is_hinted(step: Int) -> Bool {
  (first, last) = (@hint else return false).span()
  first <= step <= last
}
