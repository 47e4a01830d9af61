#!/usr/bin/env node
// Crashes Chromium's GPU process under the built site, which a page test can't do, and expects the
// pictures to come back by themselves.
import assert from "node:assert/strict"
import { spawn } from "node:child_process"
import { once } from "node:events"
import { mkdtemp, readFile, rm } from "node:fs/promises"
import { createServer } from "node:http"
import { tmpdir } from "node:os"
import { extname, join } from "node:path"
import { setTimeout as sleep } from "node:timers/promises"

const types = { ".html": "text/html", ".js": "text/javascript", ".css": "text/css" }
const server = createServer(async (request, response) => {
  const path = new URL(request.url, origin).pathname.replace(/\/$/, "/index.html")
  const body = await readFile(join(process.env.SITE, path)).catch(() => null)
  response.writeHead(body ? 200 : 404, { "content-type": types[extname(path)] ?? "text/plain" })
  response.end(body)
}).listen(0, "127.0.0.1")

await once(server, "listening")
const origin = `http://127.0.0.1:${server.address().port}`

// Runs `use` on the first dive, in a new browser, since one gives up its GPU after a few crashes.
async function withPage(use) {
  const profile = await mkdtemp(join(tmpdir(), "graphics-reset-"))
  const flags = [
    "--headless", "--no-sandbox", "--remote-debugging-pipe", `--user-data-dir=${profile}`,
    "--use-angle=swiftshader", "--enable-unsafe-swiftshader", "--ignore-gpu-blocklist",
    "--force-prefers-reduced-motion", "--window-size=1280,900",
  ]
  const chromium = spawn(process.env.CHROME_PATH ?? process.env.CHROME ?? "chromium", flags, {
    stdio: ["ignore", "ignore", "ignore", "pipe", "pipe"],
    timeout: 300_000,
  })

  const exit = once(chromium, "exit").then(() => ({ error: new Error("Chromium has ended") }))
  const waiting = new Map()
  let count = 0, unread = ""
  chromium.stdio[4].setEncoding("utf8").on("data", text => {
    const messages = (unread + text).split("\0")
    unread = messages.pop()
    for (const message of messages.map(it => JSON.parse(it))) waiting.get(message.id)?.(message)
  })

  async function send(method, params = {}, sessionId) {
    const id = ++count
    chromium.stdio[3].write(JSON.stringify({ id, method, params, sessionId }) + "\0")
    const reply = new Promise(resolve => waiting.set(id, resolve))
    const { result, error } = await Promise.race([reply, exit])
    assert.ifError(error)
    return result
  }

  try {
    const { targetId } = await send("Target.createTarget", { url: "about:blank" })
    const { sessionId } = await send("Target.attachToTarget", { targetId, flatten: true })
    const page = {
      crashGpu: () => send("Browser.crashGpuProcess"),
      async run(code, ...args) {
        const expression = `(${code})(...${JSON.stringify(args)})`
        const reply = await send("Runtime.evaluate", { expression, returnByValue: true }, sessionId)
        assert.ifError(reply.exceptionDetails)
        return reply.result.value
      },
    }

    await send("Page.navigate", { url: `${origin}/?dive=1` }, sessionId)
    await until("the page opens", () => page.run(() => document.querySelector("#board") != null))
    await use(page)
  } finally {
    chromium.stdio[3].end() // Chromium quits when its pipe is closed.
    await exit
    await rm(profile, { recursive: true, force: true, maxRetries: 10 })
  }
}

async function until(what, condition) {
  const deadline = Date.now() + 60_000
  while (!(await condition())) {
    assert(Date.now() < deadline, `waited in vain until ${what}`)
    await sleep(200)
  }
}

const click = (page, label) => page.run(label => {
  [...document.querySelectorAll("button")].find(it => it.textContent.trim() == label).click()
}, label)

async function takeHints(page, count) {
  for (let i = 0; i < 2 * count; i++) {
    await page.run(() => document.querySelector(".note button").click())
  }
}

// Every canvas that shows, shrunk to 16 × 16 pixels. Reading a copy leaves the real one on the GPU.
const pictures = page => page.run(() =>
  [...document.querySelectorAll("canvas:not([hidden])")].map(canvas => {
    const scratch = side =>
      new OffscreenCanvas(side, side).getContext("2d", { willReadFrequently: true })
    const [copy, small] = [scratch(canvas.width), scratch(16)]
    copy.drawImage(canvas, 0, 0)
    small.imageSmoothingQuality = "high"
    small.drawImage(copy.canvas, 0, 0, 16, 16)
    return [...small.getImageData(0, 0, 16, 16).data]
  })
)

// A browser may smooth edges differently once it has been reset.
const areAlike = (before, after) =>
  before.every((picture, i) => picture.every((level, at) => Math.abs(level - after[i][at]) <= 8))

// Waits until `count` canvases are painted and have stopped changing.
async function settledPictures(page, count) {
  let latest = []
  await until(`${count} pictures are painted`, async () => {
    const earlier = latest
    latest = await pictures(page)
    return earlier.length == count && latest.length == count && areAlike(earlier, latest) &&
      latest.every(picture => picture.some(level => level > 0))
  })

  return latest
}

async function expectRecovery(page, count) {
  const before = await settledPictures(page, count)
  await page.run(() => {
    window.lost = new Set()
    document.addEventListener("contextlost", event => lost.add(event.target), true)
  })

  await page.crashGpu()
  await until("the canvases are lost", () => page.run(count => lost.size >= count, count))
  await until("the pictures come back", async () => areAlike(before, await pictures(page)))
}

const tests = {
  async "the slate and the key come back, and Undo still gives the fresh slate"(page) {
    const fresh = await settledPictures(page, 5)
    await takeHints(page, 1)
    assert(!areAlike(fresh, await settledPictures(page, 5)))
    await expectRecovery(page, 5)
    await click(page, "Undo")
    await until("the slate is fresh", async () => areAlike(fresh, await pictures(page)))
  },

  async "a finished cave and every picture in Dives come back, time after time"(page) {
    await takeHints(page, 18)
    assert.equal(await page.run(() => document.querySelector(".note h3").textContent), "Mapped")
    await click(page, "Dives")
    for (let i = 0; i < 2; i++) await expectRecovery(page, 5 + 12)
  },

  async "a hint and the symbols in How to play come back"(page) {
    await click(page, "Hint")
    await click(page, "How to play")
    await expectRecovery(page, 5 + 4)
  },
}

for (const [title, test] of Object.entries(tests)) {
  await withPage(test).then(
    () => console.log(`ok: ${title}`),
    error => {
      console.log(`FAILED: ${title}: ${error.message}`)
      process.exitCode = 1
    },
  )
}

server.close()
