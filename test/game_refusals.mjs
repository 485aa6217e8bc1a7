#!/usr/bin/env node
// Whatever the game refuses, the reason is in sight with what was pressed, and covers nothing.
import { test } from "./lib/chromium.mjs"
import {
  expectInSight, expectRefusedEverywhere, expectSaid, reach, tabThrough, windowSizes,
} from "./lib/sight.mjs"

const noStrikes = "No strikes left. Restore a step first."

async function useEveryStrike(tab) {
  await tab.visit("?rampage=1")
  for (const step of [1, 2]) await tab.click(`Strike step ${step}`)
  await tab.press("End")
}

await test("by keyboard, a refused strike is said once, and hides no control", async tab => {
  await useEveryStrike(tab)
  for (const size of [[390, 700], [320, 568]]) {
    await tab.resize(...size)
    await reach(tab, "Strike step 3", "top")
    for (let i = 0; i < 3; i++) await tab.press("Enter")
    await expectSaid(tab, noStrikes)
    for (const label of ["Restore step 1", "Restore step 2", "Strike step 3"]) {
      await expectInSight(tab, `[aria-label="${label}"]`)
    }

    await tabThrough(tab)
  }
})

await test("a strike is refused in sight, however it's asked for", async tab => {
  await useEveryStrike(tab)
  for (const label of ["Strike step 3", "Strike step 30", "Strike this step"]) {
    await expectRefusedEverywhere(tab, label, noStrikes)
  }

  await tab.click("Hint")
  await tab.click("Watch step 17")
  await expectRefusedEverywhere(tab, "Strike step 17", noStrikes, () => tab.press("x"))
})

await test("a strike by the X key is refused in sight of its step, from anywhere", async tab => {
  await useEveryStrike(tab)
  await tab.click("Watch step 12")
  for (const size of windowSizes) {
    await tab.resize(...size)
    for (const label of ["Rampages", "Mirror it"]) {
      await reach(tab, label, "top")
      await tab.press("x")
      await expectSaid(tab, noStrikes)
      await expectInSight(tab, "[aria-label='Strike step 12']")
    }
  }
})

await test("a mirror and a link are refused in sight", async tab => {
  await tab.visit(`?yard=e${"o".repeat(22)}RoLooooSoooo&steps=UURRR${"D".repeat(23)}RR`)
  await tab.press("End")
  await expectRefusedEverywhere(tab, "Mirror it", "The geese meet differently in the mirror")
  await tab.resize(320, 320)
  await tab.visit("?yard=x")
  await expectSaid(tab, "That link isn't a rampage that can be played.")
})
