#!/usr/bin/env node
// The warning that nothing can be saved can be read, and is never in the way.
import assert from "node:assert/strict"
import { test } from "./lib/chromium.mjs"
import {
  expectInSight, expectRefusedEverywhere, focusEach, reach, tabThrough, windowSizes,
} from "./lib/sight.mjs"

const words = "Your changes couldn't be saved on this device."

async function visitWithStorageFull(tab, query) {
  await tab.visit(query)
  await tab.run(() => {
    Storage.prototype.setItem = () => { throw new DOMException("", "QuotaExceededError") }
  })
}

// This runs in the page. It gives each button's words, with their contrast as WCAG measures it.
function contrasts() {
  const pen = new OffscreenCanvas(1, 1).getContext("2d", { willReadFrequently: true })
  const luminanceOf = layers => {
    for (const color of layers) {
      pen.fillStyle = color
      pen.fillRect(0, 0, 1, 1)
    }

    const [r, g, b] = [...pen.getImageData(0, 0, 1, 1).data]
      .map(level => ((level / 255 + 0.055) / 1.055) ** 2.4)
    return 0.2126 * r + 0.7152 * g + 0.0722 * b + 0.05
  }

  const layersOf = element =>
    element ? [...layersOf(element.parentElement), getComputedStyle(element).backgroundColor] : []
  for (const animation of document.getAnimations()) animation.cancel()
  return [...document.querySelectorAll("button:enabled")].filter(it => it.innerText).map(button => {
    const ground = luminanceOf(layersOf(button))
    const ink = luminanceOf([...layersOf(button), getComputedStyle(button).color])
    return [button.innerText, Math.max(ink / ground, ground / ink)]
  })
}

async function expectReadableButtons(tab) {
  for (const value of ["light", "dark"]) {
    const features = [{ name: "prefers-color-scheme", value }]
    await tab.send("Emulation.setEmulatedMedia", { features })
    for (const [label, contrast] of await tab.run(contrasts)) {
      const least = label === "Dismiss" ? 4.5 : 3
      assert(contrast >= least, `in ${value} mode, "${label}" has a contrast of ${contrast}`)
    }
  }
}

await test("on a phone, the warning can be read, covers no focus, and can be dismissed", async tab => {
  await tab.resize(390, 700)
  await visitWithStorageFull(tab, "?rampage=1")
  await reach(tab, "Strike step 2", "top")
  await tab.press("Enter")
  await tab.expectText("body", words, 2000)
  await expectReadableButtons(tab)
  await expectInSight(tab, ":focus")
  await tabThrough(tab)
  await tab.click("Dismiss")
  assert(!(await tab.text("body")).includes(words))
})

// The presses that lead to each. By the last, the score, the list and the draft are all unsaved.
const screens = [
  ["Strike step 2"],
  ["Strike step 2", "Hint"],
  ["Strike this step", "Rampages"],
  ["Mirror it", "Strike step 2", "Hint", "Copy to the workshop", "Watch step 9"],
]

await test("on any screen, every button can be read, and the warning covers no focus", async tab => {
  for (const labels of screens) {
    await visitWithStorageFull(tab, "?rampage=1")
    await tab.press("End")
    for (const label of labels) await tab.click(label)
    await tab.expectText("body", words, 2000)
    await expectReadableButtons(tab)
    for (const size of windowSizes) {
      await tab.resize(...size)
      await focusEach(tab)
    }
  }
})

await test("in any window, the warning comes into sight, and not over what was pressed", async tab => {
  for (const size of windowSizes) {
    await tab.resize(...size)
    for (const label of ["Record up", "Column 1, row 5: Grass"]) {
      await visitWithStorageFull(tab, "?workshop")
      await reach(tab, label, "top")
      await tab.press("Enter")
      await tab.expectText("body", words, 2000)
      await expectInSight(tab, "[role=alert]")
      await expectInSight(tab, ":focus")
    }
  }
})

await test("in any window, the warning covers no refusal", async tab => {
  await visitWithStorageFull(tab, "?rampage=1")
  for (const step of [1, 2]) await tab.click(`Strike step ${step}`)
  await tab.press("End")
  for (const label of ["Strike step 17", "Strike this step"]) {
    await expectRefusedEverywhere(tab, label, "No strikes left.")
  }

  await tab.click("Copy to the workshop")
  await expectRefusedEverywhere(tab, "Record up", "There are thirty steps already.")
})
