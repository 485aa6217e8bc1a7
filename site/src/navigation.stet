// Which rampage is open. That follows the page's address, so to open another, go to its address.
import router
import ./address
import ./choice { Choice, Chosen }
import ./playhead
import ./scorebook
import ./seeds { new_seed }

// `follow_address` runs before anything is drawn, and before the tasks of files that import this.
var opened: Chosen? = none

// The address, the title, the story and what's saved all go by this one value.
pub live chosen = @opened else panic("the first address hasn't been followed yet")
pub live choice = @chosen.choice

// Whether the page came here by a link to a homemade rampage that can't be played.
pub var is_link_broken = false

task follow_address {
  restart on router.url

  (name, title) = (address.name(), address.typed_title())
  open(name, title)

  // Putting the address right brings this task round again, which mustn't forget a broken link.
  if router.arrival != :replaced {
    is_link = address.is_homemade() and not address.is_workshop()
    @is_link_broken = is_link and not @choice.is_called(name, title)
  }

  if address.is_workshop() { return playhead.jump_to(0) }
  router.replace(address.of_choice(@choice))
  playhead.play_from(1)
}

// The first address always opens a rampage. A later one that names none leaves that as it is.
fn open(name: Str, title: Str) {
  if @opened is none {
    @opened = scorebook.progress.open(name, title)
    return
  }

  // Comparing the words first saves checking or inventing a rampage twice.
  if address.is_workshop() or @choice.is_called(name, title) { return }
  if Choice.named(name, title) is some(named) { @opened = Chosen(named) }
}

pub fn go_to(choice: Choice) { router.push(address.of_choice(choice)) }

pub fn go_on() { go_to(scorebook.progress.after(@choice, new_seed())) }
