#!/usr/bin/env node
// Whatever the workshop refuses, the reason is in sight with what was pressed, and covers nothing.
import { controlCalled, test } from "./lib/chromium.mjs"
import {
  expectInSight, expectRefusedEverywhere, expectSaid, focusEach, reach, windowSizes,
} from "./lib/sight.mjs"

const grass = (column, row) => `Column ${column}, row ${row}: Grass`

async function put(tab, piece, ...squares) {
  for (const label of [piece, ...squares.map(square => grass(...square))]) await tab.click(label)
}

await test("a piece is refused in sight", async tab => {
  await tab.visit("?workshop")
  await tab.click("Gate")
  for (const square of [grass(5, 3), grass(1, 1)]) {
    await expectRefusedEverywhere(tab, square, "A gate needs a post beside it.")
  }

  await expectRefusedEverywhere(tab, "Column 4, row 3: Scale", "Nothing can replace the scale.")
  await put(tab, "Goose up", [1, 1], [2, 1], [3, 1], [4, 1])
  await expectRefusedEverywhere(tab, grass(7, 5), "There's room for four geese at most.")
})

// A press by the pointer gives the focus to the whole board, which may scroll the page too.
async function pointAt(tab, label) {
  const point = await tab.run((find, label) => {
    const { x, y, width, height } = find(label).getBoundingClientRect()
    return { x: x + width / 2, y: y + height / 2, button: "left", clickCount: 1 }
  }, controlCalled, label)

  for (const type of ["mousePressed", "mouseReleased"]) {
    await tab.send("Input.dispatchMouseEvent", { type, ...point })
  }
}

await test("a piece that's put down by the pointer is refused in sight", async tab => {
  await tab.visit("?workshop")
  await put(tab, "Post", [2, 2], [2, 4])
  await tab.click("Gate")
  for (const size of windowSizes) {
    await tab.resize(...size)
    for (const from of ["top", "foot"]) {
      await reach(tab, grass(5, 3), from)
      await pointAt(tab, grass(5, 3))
      await expectSaid(tab, "A gate needs a post beside it.")
      await reach(tab, grass(2, 3), from)
      await pointAt(tab, grass(2, 3))
      await expectSaid(tab, "Which post?")
      await expectInSight(tab, ".post-question")
    }
  }
})

await test("a step, a title and a link are refused in sight", async tab => {
  await tab.visit("?rampage=1")
  for (const label of ["Copy to the workshop", "Watch step 9"]) await tab.click(label)
  for (const label of ["Record up", "Insert before step 9 left"]) {
    await expectRefusedEverywhere(tab, label, "There are thirty steps already.")
  }

  const text = "The Great Bucket Disaster of Last Market Day"
  const paste = () => tab.send("Input.insertText", { text })
  await expectRefusedEverywhere(tab, "Title", "A title has up to 40 characters.", paste)

  await tab.expectText(".verdict", /^Par/, 10_000)
  await tab.send("Browser.grantPermissions", { permissions: [] })
  await expectRefusedEverywhere(tab, "Copy link", "This browser wouldn't copy it", async () => {
    await tab.press("Enter")

    // The clipboard answers later, and the last refusal's words are still there meanwhile.
    await tab.run(() => navigator.clipboard.writeText("").catch(() => {}))
  })
})

await test("that no steps were found is said in sight, even if the page has scrolled", async tab => {
  await tab.visit("?workshop")
  await expectRefusedEverywhere(tab, "Invent steps", "Found no steps, since there's no nest")
  await put(tab, "Nest", [1, 1])
  await put(tab, "Tree", [4, 2], [3, 3], [5, 3], [4, 4])
  for (const size of [[844, 390, "touch"], [1280, 500], [320, 320]]) {
    await tab.resize(...size)
    await tab.click("Invent steps")
    await reach(tab, "Rampages", "top")
    await expectSaid(tab, "Found no steps of par 2 for this yard.", 10_000)
  }
})

await test("the question about a post is in sight with its buttons, and hides no control", async tab => {
  await tab.visit("?workshop")
  await put(tab, "Scale", [1, 1])
  for (const posts of [[[5, 2], [5, 4]], [[4, 3], [6, 3]]]) {
    await put(tab, "Post", ...posts)
    await tab.click("Gate")
    for (const size of windowSizes) {
      await tab.resize(...size)
      await reach(tab, grass(5, 3), "top")
      await tab.press("Enter")
      await expectSaid(tab, "Which post?")
      await expectInSight(tab, ".post-question")
      await focusEach(tab)
      await tab.click("Cancel")
    }
  }
})
