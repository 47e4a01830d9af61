#!/usr/bin/env node
// Crashes Chromium's GPU process under the built site, which a page test can't do, and expects the
// pictures to come back by themselves.
import assert from "node:assert/strict"
import { runTests, until } from "./lib/chromium.mjs"

const click = (page, label) => page.run(label => {
  [...document.querySelectorAll("button")].find(it => it.textContent.trim() == label).click()
}, label)

async function takeHints(page, count) {
  for (let i = 0; i < 2 * count; i++) {
    await page.run(() => document.querySelector(".note button").click())
  }
}

// Every canvas that shows, shrunk to 16 × 16 pixels. Reading a copy leaves the real one on the GPU.
const pictures = page => page.run(() =>
  [...document.querySelectorAll("canvas:not([hidden])")].map(canvas => {
    const scratch = side =>
      new OffscreenCanvas(side, side).getContext("2d", { willReadFrequently: true })
    const [copy, small] = [scratch(canvas.width), scratch(16)]
    copy.drawImage(canvas, 0, 0)
    small.imageSmoothingQuality = "high"
    small.drawImage(copy.canvas, 0, 0, 16, 16)
    return [...small.getImageData(0, 0, 16, 16).data]
  })
)

// A browser may smooth edges differently once it has been reset.
const areAlike = (before, after) =>
  before.every((picture, i) => picture.every((level, at) => Math.abs(level - after[i][at]) <= 8))

// Waits until `count` canvases are painted and have stopped changing.
async function settledPictures(page, count) {
  let latest = []
  await until(`${count} pictures are painted`, async () => {
    const earlier = latest
    latest = await pictures(page)
    return earlier.length == count && latest.length == count && areAlike(earlier, latest) &&
      latest.every(picture => picture.some(level => level > 0))
  })

  return latest
}

async function expectRecovery(page, count) {
  const before = await settledPictures(page, count)
  await page.run(() => {
    window.lost = new Set()
    document.addEventListener("contextlost", event => lost.add(event.target), true)
  })

  await page.crashGpu()
  await until("the canvases are lost", () => page.run(count => lost.size >= count, count))
  await until("the pictures come back", async () => areAlike(before, await pictures(page)))
}

const tests = {
  async "the slate and the key come back, and Undo still gives the fresh slate"(page) {
    const fresh = await settledPictures(page, 5)
    await takeHints(page, 1)
    assert(!areAlike(fresh, await settledPictures(page, 5)))
    await expectRecovery(page, 5)
    await click(page, "Undo")
    await until("the slate is fresh", async () => areAlike(fresh, await pictures(page)))
  },

  async "a finished cave and every picture in Dives come back, time after time"(page) {
    await takeHints(page, 18)
    assert.equal(await page.run(() => document.querySelector(".note h3").textContent), "Mapped")
    await click(page, "Dives")
    for (let i = 0; i < 2; i++) await expectRecovery(page, 5 + 12)
  },

  async "a hint and the symbols in How to play come back"(page) {
    await click(page, "Hint")
    await click(page, "How to play")
    await expectRecovery(page, 5 + 4)
  },
}

await runTests(tests)
