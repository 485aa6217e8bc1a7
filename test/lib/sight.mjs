// What it means for something to be in sight.

// These are on each side of the limits between layouts in narrow.css, or are from bug reports.
export const windowSizes = [
  [320, 320], [320, 480], [620, 500], [621, 501], [683, 325], [915, 340], [1101, 320], [1101, 560],
  [1280, 500], [1366, 650], [320, 320, "touch"], [320, 501, "touch"], [390, 700, "touch"],
  [621, 320, "touch"], [801, 501, "touch"], [844, 390, "touch"],
]

// This runs in the page. All of the element has to be in the window, with nothing over it.
function checkSight(element) {
  const name = `"${element.ariaLabel ?? element.textContent}", in ${innerWidth} by ${innerHeight},`
  const { left, top, right, bottom, width, height } = element.getBoundingClientRect()
  if (left < -1 || top < -1 || right > innerWidth + 1 || bottom > innerHeight + 1) {
    throw new Error(`${name} is from ${top} to ${bottom}`)
  }

  // The corners may be rounded, so this looks at the middle of each edge.
  const [x, y] = [left + width / 2, top + height / 2]
  for (const point of [[x, y], [x, top + 2], [x, bottom - 2], [left + 2, y], [right - 2, y]]) {
    const cover = document.elementFromPoint(...point)
    if (!element.contains(cover)) throw new Error(`${name} is under ${cover?.cloneNode().outerHTML}`)
  }
}

// This runs in the page too.
function tabStops() {
  return [...(document.querySelector("dialog") ?? document).querySelectorAll(":enabled")]
    .filter(control => control.tabIndex >= 0 && control.checkVisibility())
}

export function expectInSight(tab, selector) {
  return tab.run((check, selector) => check(document.querySelector(selector)), checkSight, selector)
}

// Goes by Tab from the first control to the last, and back by Shift+Tab. Each has to be in sight.
export async function tabThrough(tab) {
  const count = await tab.run(stops => (stops()[0].focus(), stops().length), tabStops)
  for (const key of ["Tab", "Shift+Tab"]) {
    for (let i = 1; i < count; i++) {
      await tab.press(key)
      await expectInSight(tab, ":focus")
    }
  }
}

// Each control has to be in sight when it takes the focus, wherever the page had been scrolled to.
export function focusEach(tab) {
  return tab.run((stops, check) => {
    for (const control of stops()) {
      for (const share of [0, 0.25, 0.5, 0.75, 1]) {
        control.blur()
        scrollTo(0, share * (document.documentElement.scrollHeight - innerHeight))
        control.focus()
        check(control)
      }
    }
  }, tabStops, checkSight)
}
