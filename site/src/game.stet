// The rampage that's being played, and the player's attempt at it.
import router
import storage
import ./address
import ./choice { Choice, Chosen }
import ./hints { Hint, first_hint }
import ./listing
import ./playhead
import ./progress { Change, Progress }
import ./refusals { Place }
import ./wild { Seed, seed_count }

live saved = storage.slot("piglet-progress", Progress())
pub live progress = @saved.value

// The address, the title, the story and what's saved all go by this one value.
pub var chosen = @progress.open(address.name(), address.typed_title())
pub live choice = @chosen.choice

pub var hint: Hint? = none

// The strikes are kept only in what's saved, so that every tab has the same ones.
pub live current = @progress.resume(@chosen)

pub live steps = @chosen.rampage.recording.steps
pub live has_made_par = @current.is_won() and @current.struck.size <= @chosen.rampage.par()
pub live departure = @current.departure()
pub live reunion = @current.reunion()

// Whether the page came here by a link to a homemade rampage that can't be played.
pub var is_link_broken = false

task follow_address {
  restart on router.url

  refusals.withdraw(:strike)
  if router.arrival != :replaced { @is_link_broken = false }
  if address.is_workshop() { return playhead.jump_to(0) }

  // Comparing the words first saves checking a homemade rampage twice.
  if address.name() != @choice.name() or address.typed_title() != @choice.typed_title() {
    match Choice.named(address.name(), address.typed_title()) {
      some(named) => @chosen = Chosen(named)

      // Only the first address can name no rampage, and `chosen` began with the one for that.
      none => @is_link_broken = address.is_homemade()
    }
  }

  router.replace(address.of_choice(@choice))
  playhead.play_from(1)
}

// A hint is only about the strikes that it was given for.
task drop_hint {
  restart on @choice, @current.struck

  @hint = none
}

task drop_refusal {
  run while @current.strikes_left() > 0

  refusals.withdraw(:strike)
}

pub fn go_to(choice: Choice) { router.push(address.of_choice(choice)) }

pub fn go_on() { go_to(@progress.after(@choice, new_seed())) }

pub fn new_seed() -> Seed { Random.below(seed_count) }

pub fn is_struck(step: Int) -> Bool { @current.struck.has(step) }

// Strikes a step or restores it, and replays the story from there. A refusal is said at `place`.
pub fn toggle(step: Int, place: Place) {
  change: Change = if is_struck(step) { :restore(step) } else { :strike(step) }
  apply(change) catch error {
    if error == :no_strikes_left {
      refusals.say("No strikes left. Restore a step first.", place)
    }

    return
  }

  playhead.play_from(step)
}

pub fn restore_all() {
  apply(:restore_all)
  playhead.jump_to(0)
}

fn apply(change: Change) {
  played = @chosen
  @saved.change(it => it.apply(change, played))
  listing.note_use(played.choice)
}

pub fn ask_for_hint() {
  @hint = if @hint is some(given) { given.plainer() } else { first_hint(@current) }
  given = @hint else return
  refusals.withdraw(:strike)

  // The words are just under the first step, so each scroll leaves the other in sight.
  Window.scroll_into_view("advice")
  Window.scroll_into_view("moment-{given.span().0}")
}

pub fn is_hinted(step: Int) -> Bool {
  (first, last) = (@hint else return false).span()
  first <= step <= last
}
