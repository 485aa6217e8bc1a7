// What it means for something to be in sight. The page tests have site/src/sight_helpers.tests.
import { controlCalled } from "./chromium.mjs"
import sizes from "./window_sizes.json" with { type: "json" }

export const windowSizes = [
  ...sizes.controls_by_mouse,
  ...sizes.controls_by_touch.map(size => [...size, "touch"]),
]

// This runs in the page. All of the element has to be in the window, with nothing over it.
function checkSight(element) {
  const name = `"${element.ariaLabel ?? element.textContent}", in ${innerWidth} by ${innerHeight},`
  const { left, top, right, bottom, width, height } = element.getBoundingClientRect()
  if (left < -1 || top < -1 || right > innerWidth + 1 || bottom > innerHeight + 1) {
    throw new Error(`${name} is from ${top} to ${bottom}`)
  }

  // The corners may be rounded, so this looks at the middle of each edge.
  const [x, y] = [left + width / 2, top + height / 2]
  for (const point of [[x, y], [x, top + 2], [x, bottom - 2], [left + 2, y], [right - 2, y]]) {
    const cover = document.elementFromPoint(...point)
    if (!element.contains(cover)) throw new Error(`${name} is under ${cover?.cloneNode().outerHTML}`)
  }
}

// This runs in the page too.
function tabStops() {
  return [...(document.querySelector("dialog") ?? document).querySelectorAll(":enabled")]
    .filter(control => control.tabIndex >= 0 && control.checkVisibility())
}

export function expectInSight(tab, selector) {
  return tab.run((check, selector) => check(document.querySelector(selector)), checkSight, selector)
}

// Goes by Tab from the first control to the last, and back by Shift+Tab. Each has to be in sight.
export async function tabThrough(tab) {
  const count = await tab.run(stops => (stops()[0].focus(), stops().length), tabStops)
  for (const key of ["Tab", "Shift+Tab"]) {
    for (let i = 1; i < count; i++) {
      await tab.press(key)
      await expectInSight(tab, ":focus")
    }
  }
}

// Each control has to be in sight when it takes the focus, wherever the page had been scrolled to.
export function focusEach(tab) {
  return tab.run((stops, check) => {
    for (const control of stops()) {
      for (const share of [0, 0.25, 0.5, 0.75, 1]) {
        control.blur()
        scrollTo(0, share * (document.documentElement.scrollHeight - innerHeight))
        control.focus()
        check(control)
      }
    }
  }, tabStops, checkSight)
}

// Scrolls from the page's top or foot just far enough to show a control, and gives it the focus.
export function reach(tab, label, from) {
  return tab.run((find, label, from) => {
    scrollTo(0, from === "top" ? 0 : document.documentElement.scrollHeight)
    find(label).scrollIntoView({ block: "nearest" })
    find(label).focus()
  }, controlCalled, label, from)
}

// The words have to be said once, be in sight, and cover no control. In one column the page scrolls
// under the yard, so what's said there is compared only with the yard's own controls.
export async function expectSaid(tab, words, milliseconds = 2000) {
  await tab.expectText("body", words, milliseconds)
  await tab.run(async (check, words) => {
    await new Promise(requestAnimationFrame)
    const [said, ...copies] = [...document.querySelectorAll("body *")]
      .filter(element => element.textContent.includes(words) && element.childElementCount === 0)
    if (copies.length > 0) throw new Error(`"${words}" is said ${copies.length + 1} times`)
    check(said)

    const box = said.getBoundingClientRect()
    for (const control of (said.closest(".theater") ?? document).querySelectorAll(":enabled")) {
      const { left, top, right, bottom } = control.getBoundingClientRect()
      if (left < box.right && box.left < right && top < box.bottom && box.top < bottom) {
        throw new Error(`"${words}" covers "${control.ariaLabel ?? control.textContent}"`)
      }
    }
  }, checkSight, words)
}

// In every window, and from either end of the page, `ask` is refused in sight of the control.
export async function expectRefusedEverywhere(tab, label, words, ask = () => tab.press("Enter")) {
  for (const size of windowSizes) {
    await tab.resize(...size)
    for (const from of ["top", "foot"]) {
      await reach(tab, label, from)
      await ask()
      await expectSaid(tab, words)
      await expectInSight(tab, ":focus")
    }
  }
}
