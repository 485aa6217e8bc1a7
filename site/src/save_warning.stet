// The warning that nothing can be saved, which Stet's storage raises by itself.
import browser
import notices { Notices }

pub view SaveWarning(is_floating: Bool = false) {
  <Notices status class="save-warning alert" on.mount={if is_floating { uncover_focus() }}/>
}

// At the foot of the window, the warning may land on the control that was just pressed.
fn uncover_focus() {
  if document.active_element is some(focused) { focused.scroll_into_view(block: :nearest) }
}
