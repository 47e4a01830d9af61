#!/usr/bin/env node
// Clicks the built site's slate with the middle button, which a page test doesn't have.
import assert from "node:assert/strict"
import { runTests, until } from "./lib/chromium.mjs"

const readout = page => page.run(() => document.querySelector(".readout").textContent)

// The cells fill the canvas but for a margin that's 7% of their own width.
async function clickE1(page, button) {
  const box = await page.run(() => document.querySelector("#board").getBoundingClientRect().toJSON())
  const at = { x: box.x + box.width * 0.97 / 1.14, y: box.y + box.height * 0.17 / 1.14 }
  await page.mouse({ type: "mouseMoved", ...at })
  for (const type of ["mousePressed", "mouseReleased"]) {
    await page.mouse({ type, ...at, button, clickCount: 1 })
  }
}

await runTests({
  async "the middle button shades nothing where the left one does"(page) {
    await clickE1(page, "middle")
    await until("E1 is read out", async () => (await readout(page)).startsWith("E1"))
    assert.equal(await readout(page), "E1: unshaded.")
    await clickE1(page, "left")
    await until("E1 is water", async () => (await readout(page)).startsWith("E1: water."))
  },
})
