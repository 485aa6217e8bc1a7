#!/usr/bin/env node
// Once the page has loaded, the network changes no verdict, and never stops "Invent steps".
import assert from "node:assert/strict"
import { setTimeout as sleep } from "node:timers/promises"
import { test } from "./lib/chromium.mjs"

async function copyLastChapter(tab) {
  await tab.click("Copy to the workshop")
  await tab.expectText(".verdict", /^Par 4, with 56 repairs\.$/, 2000)
  await tab.expectText(".sharing .primary:enabled", /^Play it$/, 2000)
}

async function inventForOneNest(tab) {
  for (const label of ["Clear", "Nest", "Column 1, row 1: Grass", "Invent steps"]) {
    await tab.click(label)
  }

  await tab.expectText(".strip li:last-child", /^30$/, 5000)
  await tab.expectText(".verdict", /^Par 2, /, 2000)
}

for (const delay of [8000, Infinity]) {
  await test(`the workshop judges and invents when requests take ${delay} ms`, async tab => {
    await tab.visit("?rampage=12")
    tab.network.delay = delay
    await copyLastChapter(tab)
    await inventForOneNest(tab)

    const state = async () => [await tab.run(() => ({ ...localStorage })), await tab.text(".story")]
    const before = await state()
    await sleep(8500)
    assert.deepEqual(await state(), before)
  })
}

// A worker that's stopped halfway has to be fetched again, so it isn't enough to have had one.
await test("the network may slow down by any amount, at any time", async tab => {
  await tab.visit("?rampage=12")
  await copyLastChapter(tab)
  for (const delay of [Infinity, 0, 100, 380, 1000, 1900, 4900]) {
    await tab.click("Invent steps")
    tab.network.delay = delay
    for (const label of ["Clear", "Undo", "Clear", "Undo"]) await tab.click(label)
    await tab.expectText(".verdict", /^Par /, 2000)
    await inventForOneNest(tab)
  }
})
