// Driving the built site in Chromium, for what a page test can't do.
import assert from "node:assert/strict"
import { spawn } from "node:child_process"
import { once } from "node:events"
import { mkdtemp, readFile, rm } from "node:fs/promises"
import { createServer } from "node:http"
import { tmpdir } from "node:os"
import { extname, join } from "node:path"
import { setTimeout as sleep } from "node:timers/promises"

const types = { ".html": "text/html", ".js": "text/javascript", ".css": "text/css" }
const server = createServer(async (request, response) => {
  const path = new URL(request.url, origin).pathname.replace(/\/$/, "/index.html")
  const body = await readFile(join(process.env.SITE, path)).catch(() => null)
  response.writeHead(body ? 200 : 404, { "content-type": types[extname(path)] ?? "text/plain" })
  response.end(body)
}).listen(0, "127.0.0.1")

await once(server, "listening")
const origin = `http://127.0.0.1:${server.address().port}`

// Runs `use` on the first dive, in a new browser, since one gives up its GPU after a few crashes.
async function withPage(use) {
  const profile = await mkdtemp(join(tmpdir(), "open-air-"))
  const flags = [
    "--headless", "--no-sandbox", "--remote-debugging-pipe", `--user-data-dir=${profile}`,
    "--use-angle=swiftshader", "--enable-unsafe-swiftshader", "--ignore-gpu-blocklist",
    "--force-prefers-reduced-motion", "--window-size=1280,900",
  ]
  const chromium = spawn(process.env.CHROME_PATH ?? process.env.CHROME ?? "chromium", flags, {
    stdio: ["ignore", "ignore", "ignore", "pipe", "pipe"],
    timeout: 300_000,
  })

  const exit = once(chromium, "exit").then(() => ({ error: new Error("Chromium has ended") }))
  const waiting = new Map()
  let count = 0, unread = ""
  chromium.stdio[4].setEncoding("utf8").on("data", text => {
    const messages = (unread + text).split("\0")
    unread = messages.pop()
    for (const message of messages.map(it => JSON.parse(it))) waiting.get(message.id)?.(message)
  })

  async function send(method, params = {}, sessionId) {
    const id = ++count
    chromium.stdio[3].write(JSON.stringify({ id, method, params, sessionId }) + "\0")
    const reply = new Promise(resolve => waiting.set(id, resolve))
    const { result, error } = await Promise.race([reply, exit])
    assert.ifError(error)
    return result
  }

  try {
    const { targetId } = await send("Target.createTarget", { url: "about:blank" })
    const { sessionId } = await send("Target.attachToTarget", { targetId, flatten: true })
    const page = {
      crashGpu: () => send("Browser.crashGpuProcess"),
      mouse: event => send("Input.dispatchMouseEvent", event, sessionId),
      async run(code, ...args) {
        const expression = `(${code})(...${JSON.stringify(args)})`
        const reply = await send("Runtime.evaluate", { expression, returnByValue: true }, sessionId)
        assert.ifError(reply.exceptionDetails)
        return reply.result.value
      },
    }

    await send("Page.navigate", { url: `${origin}/?dive=1` }, sessionId)
    await until("the page opens", () => page.run(() => document.querySelector("#board") != null))
    await use(page)
  } finally {
    chromium.stdio[3].end() // Chromium quits when its pipe is closed.
    await exit
    await rm(profile, { recursive: true, force: true, maxRetries: 10 })
  }
}

export async function until(what, condition) {
  const deadline = Date.now() + 60_000
  while (!(await condition())) {
    assert(Date.now() < deadline, `waited in vain until ${what}`)
    await sleep(200)
  }
}

// Runs each test on a page of its own.
export async function runTests(tests) {
  for (const [title, test] of Object.entries(tests)) {
    await withPage(test).then(
      () => console.log(`ok: ${title}`),
      error => {
        console.log(`FAILED: ${title}: ${error.message}`)
        process.exitCode = 1
      },
    )
  }

  server.close()
}
