#!/usr/bin/env node
// A control that the keyboard reaches is in sight, with nothing over it.
import { test } from "./lib/chromium.mjs"
import { focusEach, tabThrough, windowSizes } from "./lib/sight.mjs"

const link = "?yard=oooooooooooooooooSbeeoooooooooooooo&steps=UDUDUDUDUDUDUDUDUDUDUDUDUDUDRL&title="
const longTitle = "The Great Bucket Disaster of Market Day"

for (const query of ["?rampage=1", link + longTitle]) {
  await test("Tab and Shift+Tab keep the focus in sight in a short, wide window", async tab => {
    await tab.visit(query)
    await tab.press("End")
    for (const size of [[932, 360], [915, 340], [683, 325]]) {
      await tab.resize(...size)
      await tabThrough(tab)
    }
  })
}

async function focusEachInEveryWindow(tab) {
  for (const size of windowSizes) {
    await tab.resize(...size)
    await focusEach(tab)
  }
}

// A win adds the banner's button, at the very top of the picture.
await test("every control is in sight in any window, under any title", async tab => {
  await tab.visit(link)
  for (const step of [29, 30]) await tab.click(`Strike step ${step}`)
  for (const title of ["Ham", "W".repeat(40), "a%0A".repeat(8), "a%0A".repeat(20)]) {
    await tab.visit(link + title)
    await tab.press("End")
    await focusEachInEveryWindow(tab)
  }
})

await test("every control is in sight in any window, beside a long caption", async tab => {
  await tab.visit("?rampage=1")
  for (const label of ["Strike step 3", "Watch step 11"]) await tab.click(label)
  await tab.expectText(".caption", /tries to go/, 10_000)
  await focusEachInEveryWindow(tab)
})

await test("every control of the workshop is in sight in any window", async tab => {
  await tab.visit("?rampage=12")
  for (const label of ["Copy to the workshop", "Watch step 9"]) await tab.click(label)
  await tab.expectText(".verdict", /^Par/, 10_000)
  await focusEachInEveryWindow(tab)
})

await test("every control of a dialog is in sight in any window", async tab => {
  await tab.visit(link)
  for (const label of ["Strike step 1", "Rampages"]) await tab.click(label)
  await focusEachInEveryWindow(tab)
})
