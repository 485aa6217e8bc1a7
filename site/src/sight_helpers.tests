// Shared by the page tests that look at the layout.
import json { Json }
import test_tabs { BrowserTab, css }

data WindowSizes { fitting_widths: List<Int>, fitting_heights: List<Int>, hints: List<(Int, Int)> }

WindowSizes is Json

// The scripts in test/ take their sizes from this file too.
const sizes_file: Str = embed "../../test/lib/window_sizes.json"

fn window_sizes() -> WindowSizes { json.decode<WindowSizes>(sizes_file) }

// Each width with each height, for the tests that nothing overflows.
pub fn fitting_windows() -> List<(Int, Int)> {
  sizes = window_sizes()
  sizes.fitting_widths.flat_map(width => sizes.fitting_heights.map(height => (width, height)))
}

pub fn hint_windows() -> List<(Int, Int)> { window_sizes().hints }

// Whether all of an element is in the window, with nothing over it. A page test can't ask what's on
// top, as `checkSight` in test/lib/sight.mjs does, so this looks for the one thing that the page
// scrolls under, which is the yard's picture with its controls.
pub fn is_in_sight(
  tab: BrowserTab,
  selector: Str,
  width: Int,
  height: Int,
  slack: F64 = 0.0,
) -> Bool {
  box = tab.bounding_box(css(selector))
  is_in_window = -slack <= box.x
    and box.x + box.width <= F64(width) + slack
    and -slack <= box.y
    and box.y + box.height <= F64(height) + slack
  is_in_window
    and (tab.count(css(".theater :is({selector})")) == 1
      or not tab.bounding_box(css(".theater")).overlaps(box))
}

// Goes to a control by Tab or Shift+Tab, and each one on the way has to be in sight. The browser
// scrolls it just to the window's edge, and rounds that to a whole pixel.
pub fn tab_to(tab: BrowserTab, target: Str, key: Str, width: Int, height: Int) {
  while not tab.is_focused(target) {
    tab.press(key)
    expect is_in_sight(tab, ":focus", width, height, slack: 0.5)
  }
}
